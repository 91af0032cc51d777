// A polygon's area, and where it lies beside a point or a line.
part of polygon

pub fn Polygon.area(self) -> Fraction {
  claim result.value() == @measure()
  claim result.top() > 0 by { area_is_positive(self) }

  var total = fraction.of_int(0)
  for index, corner in @corners {
    invariant total.value() == shoelace(@corners[..index], @end_of(index - 1))

    total = total.add(plane.swept_area(corner.point, @corners[after(index, @corners.size)].point))
  }

  total
}

pub fn Polygon.is_rectangle(self) -> Bool {
  @corners.size == 4
    and [1, 2, 3].all(at => @corners[at - 1].onward.is_perpendicular_to(@corners[at].onward))
}

// Whether the point is inside the polygon or on its border. This goes by the edges' lines.
pub fn Polygon.edges_contain_or_touch(self, point: Point) -> Bool {
  @corners.all(corner => corner.onward.side(point) >= 0)
}

// Returns a point that's strictly inside, which is a weighted mean of the corners.
pub fn Polygon.inner_point(self) -> Point {
  var sum = copy @corners[0].point
  for corner in @corners[1..] {
    sum = Point(sum.x.add(corner.point.x), sum.y.add(corner.point.y), sum.w.add(corner.point.w))
  }

  sum
}

// Returns the position of a corner that's furthest toward the line's outer side.
pub fn Polygon.outermost(self, line: Line) -> Int {
  for index, corner in @corners {
    next = after(index, @corners.size)
    if line.turn_to(corner.onward) < 0 <= line.turn_to(@corners[next].onward) { return next }
  }

  panic("an outline that heads outward has to turn back")
}

// Whether some of the polygon is on the line's inner side.
pub fn Polygon.enters(self, line: Line) -> Bool {
  @corners.any(corner => line.side(corner.point) > 0)
}

// Whether some of the polygon is on the line's outer side.
pub fn Polygon.leaves(self, line: Line) -> Bool {
  @corners.any(corner => line.side(corner.point) < 0)
}

// Whether one of a shape's edges has the whole polygon outside it. This is only a quick test, which
// can be false of a polygon that narrowly misses one of the shape's corners.
pub fn Polygon.is_clear_of(self, edges: [Line]) -> Bool {
  claim if result {
    every point: Point {
      not (@strictly_contains(point)
        and is_off(edges, point)
        and edges_contain_or_touch(edges, point))
    }
  }

  claim if is_boundless(edges) { not result }
  claim if result {
    any edge in edges { @is_beyond(edge) }
  }

  proof inside_is_never_cut_off(self)
  edges.any(edge => not @enters(edge) and @leaves(edge))
}
