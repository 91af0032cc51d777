import ./test_helpers/values { point }

// The rays from a segment at height 2, along which s runs, to one at height 6, along which t runs.
fn crossed_segments() -> Fan {
  Fan {
    low: Patch(Whole(2), point(1, 0, 2), point(14, 0, 3), point(1, 0, 2)),
    high: Patch(Whole(6), point(0, -4), point(0, -4), point(0, 4)),
  }
}

test "a ray is on the same side of an edge as its point is of the edge's projection" {
  // The ray for (3/5, 3/4) goes through (3, 0) and (0, 2).
  (height, x, y) = each((-2, 6, -2), (2, 3, 0), (6, 0, 2), (10, -3, 4))
  patch = crossed_segments().at(Whole(height))
  (run, rise) = each((1, 0), (0, 1), (-2, 3))
  for side in -1..=1 {
    from = point(x + side * rise, y - side * run)
    edge = plane.line_through(from, point(x + side * rise + run, y - side * run + rise))
    expect patch.project(edge).side(point(12, 15, 20)) == side
  }
}

test "an edge that every ray meets projects to nothing" {
  edge = plane.line_through(point(0, 0), point(1, 0))
  expect crossed_segments().at(Whole(2)).project(edge)
    == Line { a: Whole(0), b: Whole(0), c: Whole(0) }
}
