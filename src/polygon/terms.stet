// The terms that claims about polygons are written in. None of this is built.
part of polygon

// ---- The shape of an outline ----

// Where an edge ends, on a path that goes through the corners and then on to `end`.
pub spec fn edge_end(corners: [Corner], index: Int, end: Point) -> Point {
  if 0 <= index + 1 < corners.size { corners[index + 1].point } else { end }
}

spec fn Polygon.end_of(self, index: Int) -> Point { edge_end(@corners, index, @corners[0].point) }

// Whether each corner's line goes through both ends of its edge.
pub spec fn is_joined(corners: [Corner], end: Point) -> Bool {
  every index, corner in corners {
    corner.onward.at(corner.point) == 0 and corner.onward.at(edge_end(corners, index, end)) == 0
  }
}

// Whether each edge has a length, and has its line's inner side on the left.
pub spec fn heads_forward(corners: [Corner], end: Point) -> Bool {
  every index, corner in corners {
    corner.onward.advance(corner.point, edge_end(corners, index, end)) > 0
  }
}

// Whether no corner is on the line's outer side.
pub spec fn are_within(corners: [Corner], line: Line) -> Bool {
  every corner in corners { line.at(corner.point) >= 0 }
}

pub spec fn reaches_inside(corners: [Corner], line: Line) -> Bool {
  any corner in corners { line.at(corner.point) > 0 }
}

pub spec fn Polygon.is_beyond(self, line: Line) -> Bool {
  not line.is_everywhere() and not reaches_inside(@corners, line)
}

// Whether each edge's line faces inward and has no corner outside it, and the shape isn't flat.
pub spec fn is_convex(corners: [Corner]) -> Bool {
  opaque
  corners.size > 0
    and heads_forward(corners, corners[0].point)
    and (every corner in corners { are_within(corners, corner.onward) })
    and any corner in corners { reaches_inside(corners, corner.onward) }
}

// Whether no two corners are in the same place.
pub spec fn are_apart(corners: [Corner]) -> Bool {
  every i, one in corners {
    every j, other in corners { i == j or not plane.coincide(one.point, other.point) }
  }
}

// ---- Which points a shape contains ----

// Whether the point is strictly to the left of each edge of the path.
pub spec fn passes_around(corners: [Corner], end: Point, point: Point) -> Bool {
  every index, corner in corners { turn(corner.point, edge_end(corners, index, end), point) > 0 }
}

// Whether the point is strictly inside the polygon.
pub spec fn Polygon.strictly_contains(self, point: Point) -> Bool {
  opaque
  passes_around(@corners, @corners[0].point, point)
}

// Whether the point is inside the polygon or on its border. This goes by the corners' points alone.
pub spec fn Polygon.contains_or_touches(self, point: Point) -> Bool {
  opaque
  every index, corner in @corners { turn(corner.point, @end_of(index), point) >= 0 }
}

// Whether the point is inside the shape that has these edges, or on its border.
pub spec fn edges_contain_or_touch(edges: [Line], point: Point) -> Bool {
  every edge in edges { edge.at(point) >= 0 }
}

// The corners' lines enclose the same shape that their points do.
pub proof fn edges_face_inward(polygon: Polygon, point: Point) {
  claim polygon.contains_or_touches(point)
    == every corner in polygon.corners { corner.onward.at(point) >= 0 }

  prove every index, corner in polygon.corners {
    turn(corner.point, polygon.end_of(index), point).sign() == corner.onward.at(point).sign()
  } by {
    plane.inner_side_is_left(corner.onward, corner.point, polygon.end_of(index), point)
  }
}

// Whether no point at all is outside the shape that has these edges.
pub spec fn is_boundless(edges: [Line]) -> Bool {
  every point: Point { edges_contain_or_touch(edges, point) }
}

// Whether the point is strictly inside the polygon, or else a line separates it from every corner.
pub spec fn Polygon.is_off_border(self, point: Point) -> Bool {
  opaque
  @strictly_contains(point) or any line: Line { are_within(@corners, line) and line.at(point) < 0 }
}

// Whether the point is on none of the lines, apart from those that every point is on.
pub spec fn is_off(lines: [Line], point: Point) -> Bool {
  every line in lines { line.at(point) != 0 or line.is_everywhere() }
}

// ---- Which points several pieces contain ----

// How many of the pieces have the point strictly inside them.
pub spec fn holders(pieces: [Polygon], point: Point) -> Int {
  pieces.count(piece => piece.strictly_contains(point))
}

pub spec fn is_off_borders(pieces: [Polygon], point: Point) -> Bool {
  every piece in pieces { piece.is_off_border(point) }
}

// Whether just one of the pieces holds the point if it's wanted, and none does otherwise.
pub spec fn tiles(pieces: [Polygon], point: Point, is_wanted: Bool) -> Bool {
  holders(pieces, point) == (if is_wanted { 1 } else { 0 }) and is_off_borders(pieces, point)
}

// ---- Plain area ----

// The shoelace formula, for a path that goes through the corners and then on to `end`.
pub spec fn shoelace(corners: [Corner], end: Point) -> Rational {
  last = corners.last() else return rational.zero()
  shoelace(corners[..corners.size - 1], last.point).plus(plane.swept(last.point, end))
}

// The area, as claims name it.
pub spec fn Polygon.measure(self) -> Rational {
  opaque
  shoelace(@corners, @corners[0].point)
}

pub spec fn total_measure(pieces: [Polygon]) -> Rational {
  last = pieces.last() else return rational.zero()
  total_measure(pieces[..pieces.size - 1]).plus(last.measure())
}

// Whether the pieces are just as they were, or else have less area.
pub spec fn is_same_or_smaller(pieces: [Polygon], before: [Polygon]) -> Bool {
  pieces == before or total_measure(pieces).is_below(total_measure(before))
}

// ---- Area within a zone ----

// The shoelace formula, for just the area that's in a zone.
pub spec fn shoelace_in(zone: Zone, corners: [Corner], end: Point) -> Rational {
  claim if zone is :everything { result == shoelace(corners, end) }

  last = corners.last() else return rational.zero()
  shoelace_in(zone, corners[..corners.size - 1], last.point)
    .plus(zone.swept(last.point.value(), end.value()))
}

// The area of the polygon's part of a zone.
pub spec fn Polygon.measure_in(self, zone: Zone) -> Rational {
  opaque

  claim if zone is :everything { result == @measure() }

  shoelace_in(zone, @corners, @corners[0].point)
}

pub spec fn total_in(zone: Zone, pieces: [Polygon]) -> Rational {
  claim if zone is :everything { result == total_measure(pieces) }

  last = pieces.last() else return rational.zero()
  total_in(zone, pieces[..pieces.size - 1]).plus(last.measure_in(zone))
}

pub spec fn values_of(edges: [Line]) -> [SpecLine] { edges.map(edge => edge.value()) }

// Whether, in any zone, what's left has just the area that the pieces had outside the shape.
pub spec fn has_area_outside(left: [Polygon], pieces: [Polygon], edges: [Line]) -> Bool {
  opaque
  every zone: Zone {
    total_in(zone, left) == total_in(zone.without(values_of(edges)), pieces)
  }
}
