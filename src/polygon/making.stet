// Makes a polygon from a list of points, or says why they aren't one.
part of polygon

pub table Flaw | message: Str {
  no_area      | "the corners enclose no area"
  not_convex   | "the corners don't go around a convex shape"
}

// The points may run either way around. A point that's repeated at once counts as one, and one that
// lies along an edge isn't kept.
pub fn Polygon.new(points: [Point]) -> Polygon {
  // The polygon is the smallest convex one that has all the points, and goes around them once.
  claim if succeeds {
    are_apart(result.corners) and every corner in result.corners {
      points.has(corner.point) and every point in points { corner.onward.at(point) >= 0 }
    }
  }

  forward = outline(points)
  first = forward.first() else fail Flaw.no_area
  is_clockwise = points.any(point => first.onward.side(point) < 0)
  corners = if is_clockwise { outline(points.reversed()) } else { forward }
  if corners.any(corner => points.any(point => corner.onward.side(point) < 0)) {
    fail Flaw.not_convex
  }

  if not corners.any(corner => corners[0].onward.side(corner.point) > 0) { fail Flaw.no_area }

  // An outline that goes around twice would have twice the area.
  if repeats_a_corner(corners) { fail Flaw.not_convex }

  prove every corner in corners {
    every point in points { corner.onward.at(point) >= 0 }
  }

  prove every corner in corners { are_within(corners, corner.onward) }
  prove reaches_inside(corners, corners[0].onward)
  prove corners.size > 1
  prove heads_forward(corners, corners[0].point)
  Polygon { corners }
}

fn repeats_a_corner(corners: [Corner]) -> Bool {
  claim result == not are_apart(corners)

  any index, one in corners {
    corners[..index].any(earlier => earlier.point.is_at(one.point))
  }
}

fn outline(points: [Point]) -> List<Corner> {
  claim result.size == 0 or is_joined(result, result[0].point)
  claim every corner in result { points.has(corner.point) }
  claim every index, corner in result {
    end = edge_end(result, index, result[0].point)
    plane.coincide(corner.point, end) or corner.onward.advance(corner.point, end) > 0
  }

  ring = turning_points(without_repeats(points))
  List.filled_by(ring.size, at => Corner {
    point: ring[at],
    onward: plane.line_through(ring[at], ring[after(at, ring.size)]),
  })
}

fn without_repeats(points: [Point]) -> List<Point> {
  claim every kept in result { points.has(kept) }

  var ring = List<Point>()
  for point in points {
    if ring.last() is some(last) and last.is_at(point) { continue }
    ring.push(point)
  }

  if ring.size > 1 and ring[0].is_at(ring[ring.size - 1]) { ring.truncate(ring.size - 1) }
  ring
}

// Leaves out the points that a ring goes straight through. One where it doubles back is kept.
fn turning_points(ring: [Point]) -> List<Point> {
  claim every kept in result { ring.has(kept) }

  var turning = List<Point>()
  for at, point in ring {
    if not point.lies_between(ring[previous(at, ring.size)], ring[after(at, ring.size)]) {
      turning.push(point)
    }
  }

  turning
}
