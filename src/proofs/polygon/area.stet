// Why a polygon's area is positive, and why a cut neither loses area nor adds any.
part of polygon

// The area of the triangles that the apex makes with each edge of a path.
spec fn fan(zone: Zone, apex: Point, corners: [Corner], end: Point) -> Rational {
  last = corners.last() else return rational.zero()
  fan(zone, apex, corners[..corners.size - 1], last.point)
    .plus(triangle(zone, apex, last.point, end))
}

// Moving the apex from the origin makes a difference only at a path's two ends.
proof fn fan_differs_at_ends(zone: Zone, apex: Point, corners: [Corner], end: Point) {
  spec first = if corners.size == 0 { end } else { corners[0].point }
  spec direct = swept(zone, apex, first).plus(shoelace_in(zone, corners, end))
  spec fanned = fan(zone, apex, corners, end).plus(swept(zone, apex, end))
  claim direct == fanned

  if corners.last() is some(last) {
    fan_differs_at_ends(zone, apex, corners[..corners.size - 1], last.point)
    zones.return_sweeps_nothing(zone, apex.value(), end.value())
  }

  rational.compare_sums(direct, fanned)
}

proof fn any_apex_gives_area(zone: Zone, polygon: Polygon, apex: Point) {
  spec first = polygon.corners[0].point
  claim polygon.measure_in(zone) == fan(zone, apex, polygon.corners, first)

  fan_differs_at_ends(zone, apex, polygon.corners, first)
  rational.plus_cancels(
    shoelace_in(zone, polygon.corners, first),
    fan(zone, apex, polygon.corners, first),
    swept(zone, apex, first),
  )
}

// If no triangle turns right, then one that turns left makes the fan's area positive.
proof fn fan_is_positive(apex: Point, corners: [Corner], end: Point, base: Int) {
  require every index, corner in corners {
    turn(corner.point, edge_end(corners, index, end), apex) >= 0
  }

  claim fan(:everything, apex, corners, end).top >= 0
  claim if 0 <= base < corners.size
      and turn(corners[base].point, edge_end(corners, base, end), apex) > 0 {
    fan(:everything, apex, corners, end).top > 0
  }

  if corners.last() is some(last) {
    path = corners[..corners.size - 1]
    fan_is_positive(apex, path, last.point, base)
    spec_plane.turn_starts_anywhere(last.point.value(), end.value(), apex.value())
    spec_plane.sweeps_add_up(apex.value(), last.point.value(), end.value())
    rational.plus_keeps_sign(
      fan(:everything, apex, path, last.point),
      triangle(:everything, apex, last.point, end),
    )
  }
}

// The area is measured from a corner that's off one of the edges.
pub proof fn area_is_positive(polygon: Polygon) {
  claim polygon.measure().top > 0

  corners = polygon.corners
  if corners.find_where(corner => reaches_inside(corners, corner.onward)) is some(base)
      and corners.find_where(corner => corners[base].onward.at(corner.point) > 0) is some(tip) {
    apex = corners[tip].point
    plane.inner_side_is_left(corners[base].onward, corners[base].point, polygon.end_of(base), apex)
    edges_face_inward(polygon, apex)
    prove polygon.contains_or_touches(apex)
    any_apex_gives_area(:everything, polygon, apex)
    fan_is_positive(apex, corners, corners[0].point, base)
  }
}

// The part of a fan that's inside the line, for this many edges from the polygon's first corner.
spec fn inner_fan(zone: Zone, polygon: Polygon, line: Line, apex: Point, edges: Int) -> Rational {
  if not (0 < edges <= 2 * polygon.corners.size) { return rational.zero() }
  inner_fan(zone, polygon, line, apex, edges - 1)
    .plus(inner_blade(zone, polygon, line, apex, polygon.wrapped(edges - 1)))
}

spec fn inner_blade(zone: Zone, polygon: Polygon, line: Line, apex: Point, index: Int) -> Rational {
  require 0 <= index < polygon.corners.size

  inner_triangle(zone, line, apex, polygon.corners[index].point, polygon.end_of(index))
}

// The fan of the edges that a clip has finished.
spec fn kept_fan(zone: Zone, line: Line, apex: Point, kept: [Corner], end: Point) -> Rational {
  if line.at(end) < 0 and kept.last() is some(last) {
    fan(zone, apex, kept[..kept.size - 1], last.point)
  } else {
    fan(zone, apex, kept, end)
  }
}

// Whether a clip has kept just the inner part of each triangle that it has passed. With the apex
// on the line, the new edge adds nothing.
spec fn is_measured_so_far(
  polygon: Polygon,
  line: Line,
  start: Int,
  steps: Int,
  kept: [Corner],
  end: Point,
) -> Bool {
  opaque
  every zone: Zone {
    every apex: Point {
      if line.at(apex) == 0 {
        inner_fan(zone, polygon, line, apex, start).plus(kept_fan(zone, line, apex, kept, end))
          == inner_fan(zone, polygon, line, apex, start + steps)
      }
    }
  }
}

proof fn step_keeps_inner_triangle(
  zone: Zone,
  line: Line,
  apex: Point,
  corner: Corner,
  end: Point,
  before: [Corner],
  kept: [Corner],
) {
  require is_step(line, corner, end, before, kept), corner.onward.runs(corner.point, end)
  require line.at(apex) == 0, not line.is_everywhere()
  require line.at(corner.point) >= 0 or (before.last() is some(exit) and line.at(exit.point) == 0)
  claim kept_fan(zone, line, apex, kept, end)
    == kept_fan(zone, line, apex, before, corner.point)
      .plus(inner_triangle(zone, line, apex, corner.point, end))

  so_far = kept_fan(zone, line, apex, before, corner.point)
  if line.crosses(corner.onward, corner.point, end) {
    crossing_ends_inner_triangle(
      zone,
      line,
      corner.onward,
      apex,
      corner.point,
      kept[kept.size - 1].point,
      end,
    )
  }

  if line.at(corner.point) < 0 and line.at(end) >= 0 {
    exit = before[before.size - 1].point
    entry = if line.at(end) == 0 { end } else { kept[kept.size - 1].point }
    zones.triangle_is_flat(zone, line.value(), apex.value(), exit.value(), entry.value())
    rational.zero_adds_nothing(so_far, triangle(zone, apex, exit, entry))
  }
}

proof fn step_is_measured(
  polygon: Polygon,
  line: Line,
  start: Int,
  steps: Int,
  before: [Corner],
  kept: [Corner],
) {
  spec index = polygon.wrapped(start + steps)

  require 0 <= start < polygon.corners.size, 0 <= steps < polygon.corners.size
  require reaches_inside(polygon.corners, line)
  require is_step(line, polygon.corners[index], polygon.end_of(index), before, kept)
  require is_convex_so_far(polygon, line, before, polygon.corners[index].point)
  require is_measured_so_far(polygon, line, start, steps, before, polygon.corners[index].point)

  claim is_measured_so_far(polygon, line, start, steps + 1, kept, polygon.end_of(index))

  (corner, end) = (polygon.corners[index], polygon.end_of(index))
  edge_bounds_polygon(polygon, index)
  prove every zone: Zone {
    every apex: Point {
      if line.at(apex) == 0 {
        inner_fan(zone, polygon, line, apex, start).plus(kept_fan(zone, line, apex, kept, end))
          == inner_fan(zone, polygon, line, apex, start + steps + 1)
      }
    }
  } by {
    step_keeps_inner_triangle(zone, line, apex, corner, end, before, kept)
    rational.plus_associates(
      inner_fan(zone, polygon, line, apex, start),
      kept_fan(zone, line, apex, before, corner.point),
      inner_blade(zone, polygon, line, apex, index),
    )
  }
}

proof fn second_lap_repeats_first(
  zone: Zone,
  polygon: Polygon,
  line: Line,
  apex: Point,
  edges: Int,
) {
  spec lap = inner_fan(zone, polygon, line, apex, polygon.corners.size)

  require 0 <= edges <= polygon.corners.size

  claim inner_fan(zone, polygon, line, apex, edges + polygon.corners.size)
    == lap.plus(inner_fan(zone, polygon, line, apex, edges))

  if edges > 0 {
    second_lap_repeats_first(zone, polygon, line, apex, edges - 1)
    rational.plus_associates(
      lap,
      inner_fan(zone, polygon, line, apex, edges - 1),
      inner_blade(zone, polygon, line, apex, edges - 1),
    )
  }
}

// Whether the part has as much area as the polygon has inside the line, measured from any apex on
// the line. If the line cuts the polygon, then one of the part's corners is such an apex.
spec fn has_inner_area(part: Polygon, polygon: Polygon, line: Line) -> Bool {
  opaque
  (are_within(polygon.corners, line) or any corner in part.corners { line.at(corner.point) == 0 })
    and every zone: Zone {
      every apex: Point {
        if line.at(apex) == 0 {
          part.measure_in(zone) == inner_fan(zone, polygon, line, apex, polygon.corners.size)
        }
      }
    }
}

proof fn part_is_measured(polygon: Polygon, line: Line, start: Int, part: Polygon) {
  spec (size, first) = (polygon.corners.size, part.corners[0].point)

  require 0 <= start < size, are_within(part.corners, line)
  require is_cut_or_whole(polygon, line, start, size, part.corners)
  require is_measured_so_far(polygon, line, start, size, part.corners, first)

  claim has_inner_area(part, polygon, line)

  prove every zone: Zone {
    every apex: Point {
      if line.at(apex) == 0 {
        part.measure_in(zone) == inner_fan(zone, polygon, line, apex, size)
      }
    }
  } by {
    any_apex_gives_area(zone, part, apex)
    second_lap_repeats_first(zone, polygon, line, apex, start)
    rational.plus_cancels(
      part.measure_in(zone),
      inner_fan(zone, polygon, line, apex, size),
      inner_fan(zone, polygon, line, apex, start),
    )
  }
}

proof fn sides_share_fan(
  zone: Zone,
  polygon: Polygon,
  line: Line,
  flipped: Line,
  apex: Point,
  edges: Int,
) {
  require every point: Point { flipped.at(point) == -line.at(point) }
  require line.at(apex) == 0, not line.is_everywhere(), 0 <= edges <= polygon.corners.size
  claim inner_fan(zone, polygon, line, apex, edges)
      .plus(inner_fan(zone, polygon, flipped, apex, edges))
    == fan(zone, apex, polygon.corners[..edges], polygon.end_of(edges - 1))

  if edges > 0 {
    index = edges - 1
    sides_share_fan(zone, polygon, line, flipped, apex, index)
    sides_share_triangle(
      zone,
      line,
      flipped,
      apex,
      polygon.corners[index].point,
      polygon.end_of(index),
    )
    rational.pairs_regroup(
      inner_fan(zone, polygon, line, apex, index),
      inner_blade(zone, polygon, line, apex, index),
      inner_fan(zone, polygon, flipped, apex, index),
      inner_blade(zone, polygon, flipped, apex, index),
    )
  }
}

proof fn parts_add_up(
  polygon: Polygon,
  line: Line,
  flipped: Line,
  inside: Polygon,
  outside: Polygon,
) {
  require every point: Point { flipped.at(point) == -line.at(point) }
  require reaches_inside(polygon.corners, flipped)
  require has_inner_area(inside, polygon, line), has_inner_area(outside, polygon, flipped)
  claim is_shared_out(polygon, inside, outside)

  if inside.corners.find_where(corner => line.at(corner.point) == 0) is some(index) {
    apex = inside.corners[index].point
    prove every zone: Zone {
      outside.measure_in(zone).plus(inside.measure_in(zone)) == polygon.measure_in(zone)
    } by {
      any_apex_gives_area(zone, polygon, apex)
      sides_share_fan(zone, polygon, line, flipped, apex, polygon.corners.size)
    }
  }
}

// Whether two parts have the polygon's area between them, in any zone.
spec fn is_shared_out(polygon: Polygon, inside: Polygon, outside: Polygon) -> Bool {
  opaque
  every zone: Zone {
    outside.measure_in(zone).plus(inside.measure_in(zone)) == polygon.measure_in(zone)
  }
}
