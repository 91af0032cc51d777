// Why the part of a convex polygon that a cut keeps is convex too.
part of polygon

// The corner that's this many steps from the first, on the first lap or the second.
spec fn Polygon.wrapped(self, steps: Int) -> Int {
  if steps < @corners.size { steps } else { steps - @corners.size }
}

// Whether `kept` is what a clip makes of `before`, by following the edge from `corner` to `end`.
spec fn is_step(line: Line, corner: Corner, end: Point, before: [Corner], kept: [Corner]) -> Bool {
  side = line.at(corner.point)
  with_corner = if side == 0 and line.at(end) < 0 {
    before + [Corner { point: corner.point, onward: line }]
  } else if side >= 0 {
    before + [corner]
  } else {
    before
  }

  if not line.crosses(corner.onward, corner.point, end) { return kept == with_corner }
  crossing = kept.last() else return false
  kept == with_corner + [crossing]
    and line.at(crossing.point) == 0
    and corner.onward.at(crossing.point) == 0
    and crossing.onward == if side > 0 { line } else { corner.onward }
}

// Whether the point is where the line of one of the polygon's edges heads out of `line`.
spec fn is_exit(polygon: Polygon, line: Line, point: Point) -> Bool {
  line.at(point) == 0 and any corner in polygon.corners {
    corner.onward.at(point) == 0 and plane.veer(corner.onward, line) > 0
  }
}

// Whether the path that a clip has kept runs forward along the line and the polygon's edges. While
// the clip is beyond the line, the last edge has no end yet.
spec fn is_convex_so_far(polygon: Polygon, line: Line, kept: [Corner], end: Point) -> Bool {
  opaque
  (every corner in kept {
    corner.onward == line or are_within(polygon.corners, corner.onward)
  })
    and if line.at(end) >= 0 {
      heads_forward(kept, end)
    } else {
      kept.last() is some(last)
        and last.onward == line
        and is_exit(polygon, line, last.point)
        and heads_forward(kept[..kept.size - 1], last.point)
    }
}

proof fn edge_bounds_polygon(polygon: Polygon, index: Int) {
  require 0 <= index < polygon.corners.size
  claim polygon.corners[index].onward.runs(polygon.corners[index].point, polygon.end_of(index))
  claim are_within(polygon.corners, polygon.corners[index].onward)
}

proof fn step_is_convex(
  polygon: Polygon,
  line: Line,
  index: Int,
  before: [Corner],
  kept: [Corner],
) {
  require 0 <= index < polygon.corners.size, reaches_inside(polygon.corners, line)
  require is_step(line, polygon.corners[index], polygon.end_of(index), before, kept)
  require is_convex_so_far(polygon, line, before, polygon.corners[index].point)
  claim is_convex_so_far(polygon, line, kept, polygon.end_of(index))

  corner = polygon.corners[index]
  end = polygon.end_of(index)
  edge_bounds_polygon(polygon, index)

  if line.at(corner.point) >= 0 and line.at(end) < 0 {
    exit = kept[kept.size - 1].point
    plane.parts_run_forward(line, corner.onward, corner.point, exit, end)
  }

  if line.at(corner.point) < 0 and line.at(end) >= 0 {
    exit = before[before.size - 1]
    entry = if line.at(end) == 0 { end } else { kept[kept.size - 1].point }
    plane.parts_run_forward(line, corner.onward, corner.point, entry, end)
    cut_runs_forward(polygon, line, index, exit.point, entry)
  }
}

// The new edge along the line runs forward, from where the outline left to where it comes back.
proof fn cut_runs_forward(polygon: Polygon, line: Line, index: Int, exit: Point, entry: Point) {
  require 0 <= index < polygon.corners.size, line.at(polygon.corners[index].point) < 0
  require reaches_inside(polygon.corners, line), is_exit(polygon, line, exit)
  require line.at(entry) == 0, polygon.corners[index].onward.at(entry) == 0
  require plane.veer(polygon.corners[index].onward, line) < 0
  claim line.advance(exit, entry) > 0

  corners = polygon.corners
  edge_bounds_polygon(polygon, index)
  if corners.find_where(
    corner => corner.onward.at(exit) == 0 and plane.veer(corner.onward, line) > 0
  ) is some(leaving) {
    outward = corners[leaving].onward
    edge_bounds_polygon(polygon, leaving)
    no_line_holds_a_polygon(polygon, outward, line)
    if corners.find_where(corner => line.at(corner.point) > 0) is some(inner)
        and corners.find_where(corner => outward.at(corner.point) != 0) is some(off) {
      plane.entry_is_ahead(
        line,
        outward,
        exit,
        corners[index].onward,
        entry,
        corners[inner].point,
        corners[index].point,
        corners[off].point,
      )
    }
  }
}

proof fn no_line_holds_a_polygon(polygon: Polygon, line: Line, other: Line) {
  require plane.veer(line, other) != 0
  claim any corner in polygon.corners { line.at(corner.point) != 0 }

  corners = polygon.corners
  if corners.find_where(corner => reaches_inside(corners, corner.onward)) is some(base)
      and corners.find_where(corner => corners[base].onward.at(corner.point) > 0) is some(tip) {
    (from, to) = (corners[base].point, polygon.end_of(base))
    plane.inner_side_is_left(corners[base].onward, from, to, corners[tip].point)
    plane.no_line_holds_a_triangle(line, other, from, to, corners[tip].point)
  }
}

// Whether a clip has begun an edge along the line, or else has kept each corner that it has passed.
spec fn is_cut_or_whole(
  polygon: Polygon,
  line: Line,
  start: Int,
  steps: Int,
  kept: [Corner],
) -> Bool {
  opaque
  (any corner in kept { corner.onward == line }) or every index, corner in polygon.corners {
    if start <= index < start + steps or index + polygon.corners.size < start + steps {
      kept.has(corner)
    }
  }
}

proof fn step_is_cut_or_whole(
  polygon: Polygon,
  line: Line,
  start: Int,
  steps: Int,
  before: [Corner],
  kept: [Corner],
) {
  spec index = polygon.wrapped(start + steps)

  require 0 <= start < polygon.corners.size, 0 <= steps < polygon.corners.size
  require is_step(line, polygon.corners[index], polygon.end_of(index), before, kept)
  require is_convex_so_far(polygon, line, before, polygon.corners[index].point)
  require is_cut_or_whole(polygon, line, start, steps, before)

  claim is_cut_or_whole(polygon, line, start, steps + 1, kept)
}

// The part isn't flat, since it has either the whole polygon's corners or one that's off the line.
proof fn part_is_convex(polygon: Polygon, line: Line, start: Int, kept: [Corner]) {
  require has_walked(polygon, start, polygon.corners.size, start, kept), line.at(kept[0].point) > 0
  require stays_within(kept, polygon.corners, line)
  require is_convex_so_far(polygon, line, kept, kept[0].point)
  require is_cut_or_whole(polygon, line, start, polygon.corners.size, kept)
  claim is_convex(kept)

  unfold is_convex(polygon.corners)
}
