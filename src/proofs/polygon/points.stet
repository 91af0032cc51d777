// Why cutting a polygon loses no point and adds none.
part of polygon

// Whether a clip that began by keeping the corner at `start` has come this many steps around to
// `at`.
spec fn has_walked(polygon: Polygon, start: Int, steps: Int, at: Int, kept: [Corner]) -> Bool {
  size = polygon.corners.size
  0 <= start < size
    and at == (if start + steps < size { start + steps } else { start + steps - size })
    and if steps == 0 {
      kept.size == 0
    } else {
      kept.size > 0 and kept[0].point == polygon.corners[start].point
    }
}

// Whether the path that a clip has kept, on its way to `end`, has neither added a point nor lost
// one.
spec fn is_clipped_so_far(polygon: Polygon, line: Line, kept: [Corner], end: Point) -> Bool {
  is_joined_so_far(kept, end, line)
    and stays_within(kept, polygon.corners, line)
    and loses_nothing(polygon, line, kept, end)
}

spec fn loses_nothing(polygon: Polygon, line: Line, kept: [Corner], end: Point) -> Bool {
  every point: Point {
    if polygon.strictly_contains(point) and line.at(point) > 0 { passes_around(kept, end, point) }
  }
}

// While a clip is beyond the line, the path that it has kept ends with an edge along that line.
spec fn is_joined_so_far(kept: [Corner], end: Point, line: Line) -> Bool {
  if line.at(end) >= 0 { return is_joined(kept, end) }
  last = kept.last() else return false
  last.onward == line and is_joined(kept, last.point)
}

// Whether the kept corners are within the line, and within every line that the others are.
spec fn stays_within(kept: [Corner], corners: [Corner], line: Line) -> Bool {
  are_within(kept, line) and every other: Line {
    if are_within(corners, other) { are_within(kept, other) }
  }
}

// A path that's beyond the line can skip a corner, and still pass around the points inside the
// line.
proof fn skip_corner(polygon: Polygon, line: Line, kept: [Corner], skipped: Point, end: Point) {
  require kept.size > 0, line.at(kept[kept.size - 1].point) <= 0
  require line.at(skipped) <= 0, line.at(end) <= 0
  require loses_nothing(polygon, line, kept, skipped)
  require every point: Point {
    if polygon.strictly_contains(point) { turn(skipped, end, point) > 0 }
  }

  claim loses_nothing(polygon, line, kept, end)

  prove every point: Point {
    if polygon.strictly_contains(point) and line.at(point) > 0 { passes_around(kept, end, point) }
  } by {
    last = kept[kept.size - 1].point
    spec_plane.turns_add_up(line.value(), last.value(), skipped.value(), end.value(), point.value())
  }
}

spec fn is_cut_off(polygon: Polygon, line: SpecLine, point: Point) -> Bool {
  every corner in polygon.corners { line.separates(corner.point.value(), point.value()) }
}

// No line separates a polygon's corners from a point that's strictly inside it. If one did, the
// turns around the point would add up to a turn from the first corner to itself.
proof fn inside_is_never_cut_off(polygon: Polygon) {
  claim every line: Line {
    every point: Point {
      if polygon.strictly_contains(point) {
        (if line.at(point) > 0 { reaches_inside(polygon.corners, line) })
          and (if line.at(point) < 0 { not are_within(polygon.corners, line) })
      }
    }
  } by {
    if is_cut_off(polygon, line.value(), point) {
      turns_from_first(polygon, line.value(), point, polygon.corners.size - 1)
    }
  }
}

proof fn turns_from_first(polygon: Polygon, line: SpecLine, point: Point, index: Int) {
  spec (first, end) = (polygon.corners[0].point, polygon.end_of(index))

  require polygon.strictly_contains(point), is_cut_off(polygon, line, point)
  require 0 <= index < polygon.corners.size

  claim turn(first, end, point) > 0

  if index > 0 {
    start = polygon.corners[index].point
    turns_from_first(polygon, line, point, index - 1)
    spec_plane.turns_add_up(line, first.value(), start.value(), end.value(), point.value())
  }
}

// A point that's strictly inside a polygon is within any line that all of its corners are within.
pub proof fn inside_follows_corners(polygon: Polygon, line: SpecLine, point: Point) {
  require polygon.strictly_contains(point),
    every corner in polygon.corners { line.at(corner.point.value()) >= 0 }
  claim line.at(point.value()) >= 0

  if line.at(point.value()) < 0 {
    turns_from_first(polygon, line, point, polygon.corners.size - 1)
  }
}

// A part that's within the polygon and the line, and loses no point of theirs, has just their
// points.
proof fn clip_is_exact(polygon: Polygon, part: Polygon, line: Line) {
  require stays_within(part.corners, polygon.corners, line)
  require every point: Point {
    if polygon.strictly_contains(point) and line.at(point) > 0 { part.strictly_contains(point) }
  }

  claim every point: Point {
    if polygon.is_off_border(point) and line.at(point) != 0 {
      part.strictly_contains(point) == (polygon.strictly_contains(point) and line.at(point) > 0)
        and part.is_off_border(point)
    }
  }

  inside_is_never_cut_off(part)
}
