// Why what's left of a polygon has just the area that it had outside the shape that's taken away.
part of polygon

// Whether the point is strictly inside each line that has no corner outside it. So it's the
// polygon's counterpart of a triangle's `is_strictly_amid`.
pub spec fn Polygon.hull_strictly_contains(self, point: SpecPoint) -> Bool {
  opaque
  every line: SpecLine {
    if (every corner in @corners { line.at(corner.point.value()) >= 0 }) {
      line.at(point) > 0 or line.is_everywhere()
    }
  }
}

// Whether, inside the polygon, the whole has each point that the part has.
pub spec fn is_part_in(polygon: Polygon, part: Zone, whole: Zone) -> Bool {
  every point: SpecPoint {
    if polygon.hull_strictly_contains(point) and part.has(point) { whole.has(point) }
  }
}

pub proof fn part_has_no_more(polygon: Polygon, part: Zone, whole: Zone) {
  require is_part_in(polygon, part, whole)
  claim not polygon.measure_in(whole).is_below(polygon.measure_in(part))

  any_apex_gives_area(part, polygon, polygon.corners[0].point)
  any_apex_gives_area(whole, polygon, polygon.corners[0].point)
  fan_has_no_more(polygon, part, whole, polygon.corners.size)
}

proof fn fan_has_no_more(polygon: Polygon, part: Zone, whole: Zone, edges: Int) {
  spec (apex, path, end) =
    (polygon.corners[0].point, polygon.corners[..edges], polygon.end_of(edges - 1))

  require is_part_in(polygon, part, whole), 0 <= edges <= polygon.corners.size

  claim not fan(whole, apex, path, end).is_below(fan(part, apex, path, end))

  if edges > 0 {
    (earlier, from) = (polygon.corners[..edges - 1], polygon.corners[edges - 1].point)
    fan_has_no_more(polygon, part, whole, edges - 1)
    blade_has_no_more(polygon, part, whole, edges - 1)
    rational.sums_stay_at_most(
      fan(part, apex, earlier, from),
      fan(whole, apex, earlier, from),
      triangle(part, apex, from, end),
      triangle(whole, apex, from, end),
    )
  }
}

proof fn blade_has_no_more(polygon: Polygon, part: Zone, whole: Zone, index: Int) {
  spec (apex, from, to) =
    (polygon.corners[0].point, polygon.corners[index].point, polygon.end_of(index))

  require is_part_in(polygon, part, whole), 0 <= index < polygon.corners.size

  claim not triangle(whole, apex, from, to).is_below(triangle(part, apex, from, to))

  edge_bounds_polygon(polygon, index)
  plane.inner_side_is_left(polygon.corners[index].onward, from, to, apex)
  spec_plane.turn_starts_anywhere(from.value(), to.value(), apex.value())
  prove every point: SpecPoint {
    if point.is_strictly_amid(apex.value(), from.value(), to.value()) {
      polygon.hull_strictly_contains(point)
    }
  }

  zones.part_has_no_more(part, whole, apex.value(), from.value(), to.value())
}

pub proof fn same_points_have_same_area(polygon: Polygon, one: Zone, other: Zone) {
  require every point: SpecPoint {
    if polygon.hull_strictly_contains(point) { one.has(point) == other.has(point) }
  }

  claim polygon.measure_in(one) == polygon.measure_in(other)

  part_has_no_more(polygon, one, other)
  part_has_no_more(polygon, other, one)  // Each is a part of the other.
  rational.order_is_total(polygon.measure_in(one), polygon.measure_in(other))
}

pub proof fn points_are_beyond(polygon: Polygon, line: Line) {
  require polygon.is_beyond(line)
  claim every point: SpecPoint {
    if polygon.hull_strictly_contains(point) { line.value().at(point) < 0 }
  }

  prove every corner in polygon.corners { line.value().flipped().at(corner.point.value()) >= 0 }
}

proof fn clear_piece_loses_nothing(piece: Polygon, edges: [Line]) {
  claim if (any edge in edges { piece.is_beyond(edge) }) {
    has_area_outside([piece], [piece], edges)
  }

  if edges.find_where(edge => piece.is_beyond(edge)) is some(index) {
    shape_takes_nothing(piece, edges, index)
  }
}

proof fn shape_takes_nothing(piece: Polygon, edges: [Line], index: Int) {
  require 0 <= index < edges.size, piece.is_beyond(edges[index])
  claim every zone: Zone {
    piece.measure_in(zone.without(values_of(edges))) == piece.measure_in(zone)
  } by {
    points_are_beyond(piece, edges[index])
    same_points_have_same_area(piece, zone, zone.without(values_of(edges)))
  }
}

proof fn shape_takes_all(piece: Polygon, edges: [Line], zone: Zone) {
  require every edge in edges { are_within(piece.corners, edge) }
  claim piece.measure_in(zone.without(values_of(edges))) == rational.zero()

  same_points_have_same_area(piece, :nothing, zone.without(values_of(edges)))
  nothing_has_no_area(piece.corners, piece.corners[0].point)
}

proof fn nothing_has_no_area(corners: [Corner], end: Point) {
  claim shoelace_in(:nothing, corners, end) == rational.zero()

  if corners.last() is some(last) { nothing_has_no_area(corners[..corners.size - 1], last.point) }
}

// Whether the pieces and the rest share the polygon's area in any zone, where the pieces are
// outside the shape, and the rest is inside the edges that are done.
spec fn is_shared_so_far(
  polygon: Polygon,
  edges: [Line],
  done: Int,
  pieces: [Polygon],
  rest: Polygon,
) -> Bool {
  opaque
  0 <= done <= edges.size
    and (every edge in edges[..done] { are_within(rest.corners, edge) })
    and every zone: Zone { is_shared_in(zone, polygon, edges, pieces, rest) }
}

spec fn is_shared_in(
  zone: Zone,
  polygon: Polygon,
  edges: [Line],
  pieces: [Polygon],
  rest: Polygon,
) -> Bool {
  opaque
  open = zone.without(values_of(edges))
  total_in(zone, pieces).plus(rest.measure_in(zone)) == polygon.measure_in(zone)
    and total_in(zone, pieces).plus(rest.measure_in(open)) == polygon.measure_in(open)
}

// The next edge may have all of the rest on one side.
proof fn uncut_rest_keeps_shares(
  polygon: Polygon,
  edges: [Line],
  done: Int,
  pieces: [Polygon],
  rest: Polygon,
) {
  require 0 <= done < edges.size, is_shared_so_far(polygon, edges, done, pieces, rest)
  claim if are_within(rest.corners, edges[done]) {
    is_shared_so_far(polygon, edges, done + 1, pieces, rest)
  }

  claim if rest.is_beyond(edges[done]) { has_area_outside([polygon], [polygon], edges) } by {
    prove every zone: Zone {
      polygon.measure_in(zone.without(values_of(edges))) == polygon.measure_in(zone)
    } by {
      prove is_shared_in(zone, polygon, edges, pieces, rest)
      shape_takes_nothing(rest, edges, done)
    }
  }
}

proof fn cut_keeps_shares(
  polygon: Polygon,
  edges: [Line],
  done: Int,
  pieces: [Polygon],
  rest: Polygon,
  inside: Polygon,
  outside: Polygon,
) {
  require 0 <= done < edges.size, is_shared_so_far(polygon, edges, done, pieces, rest)
  require is_shared_out(rest, inside, outside), outside.is_beyond(edges[done])
  require stays_within(inside.corners, rest.corners, edges[done])
  claim is_shared_so_far(polygon, edges, done + 1, pieces + [outside], inside)

  prove every zone: Zone {
    is_shared_in(zone, polygon, edges, pieces + [outside], inside)
  } by {
    (open, total) = (zone.without(values_of(edges)), total_in(zone, pieces))
    prove outside.measure_in(open) == outside.measure_in(zone) by {
      shape_takes_nothing(outside, edges, done)
    }

    prove total_in(zone, pieces + [outside]) == total.plus(outside.measure_in(zone))
    rational.plus_associates(total, outside.measure_in(zone), inside.measure_in(zone))
    rational.plus_associates(total, outside.measure_in(open), inside.measure_in(open))
  }
}

proof fn last_rest_is_taken(polygon: Polygon, edges: [Line], pieces: [Polygon], rest: Polygon) {
  require is_shared_so_far(polygon, edges, edges.size, pieces, rest)
  claim has_area_outside(pieces, [polygon], edges)
  claim total_measure(pieces).is_below(polygon.measure()) by {
    prove is_shared_in(:everything, polygon, edges, pieces, rest)
    a_piece_adds_area(total_measure(pieces), rest)
  }

  prove every zone: Zone {
    total_in(zone, pieces) == polygon.measure_in(zone.without(values_of(edges)))
  } by {
    prove is_shared_in(zone, polygon, edges, pieces, rest)
    shape_takes_all(rest, edges, zone)
    rational.zero_adds_nothing(total_in(zone, pieces), rational.zero())
  }
}

proof fn shares_join(zone: Zone, first: [Polygon], second: [Polygon]) {
  claim total_in(zone, first + second) == total_in(zone, first).plus(total_in(zone, second))

  if second.last() is some(last) {
    others = second[..second.size - 1]
    shares_join(zone, first, others)
    rational.plus_associates(total_in(zone, first), total_in(zone, others), last.measure_in(zone))
  } else {
    rational.zero_adds_nothing(total_in(zone, first), rational.zero())
  }
}

proof fn next_piece_loses_the_shape(
  pieces: [Polygon],
  edges: [Line],
  done: Int,
  before: [Polygon],
  left: [Polygon],
) {
  require 0 <= done < pieces.size, before.is_prefix_of(left)
  require has_area_outside(before, pieces[..done], edges),
    has_area_outside(left[before.size..], [pieces[done]], edges)
  claim has_area_outside(left, pieces[..done + 1], edges)

  prove left == before + left[before.size..]
    and pieces[..done + 1] == pieces[..done] + [pieces[done]]
  prove every zone: Zone {
    total_in(zone, left) == total_in(zone.without(values_of(edges)), pieces[..done + 1])
  } by {
    shares_join(zone, before, left[before.size..])
    shares_join(zone.without(values_of(edges)), pieces[..done], [pieces[done]])
  }
}
