// Why a polygon's area is positive.
part of polygon

// The area of the triangles that the apex makes with each edge of a path.
spec fn fan(apex: Point, corners: [Corner], end: Point) -> Rational {
  last = corners.last() else return rational.zero()
  fan(apex, corners[..corners.size - 1], last.point).plus(plane.triangle(apex, last.point, end))
}

// Moving the apex from the origin makes a difference only at a path's two ends.
proof fn fan_differs_at_ends(apex: Point, corners: [Corner], end: Point) {
  spec first = if corners.size == 0 { end } else { corners[0].point }
  claim plane.swept(apex, first).plus(shoelace(corners, end))
    == fan(apex, corners, end).plus(plane.swept(apex, end))

  if corners.last() is some(last) {
    (path, point) = (corners[..corners.size - 1], last.point)
    fan_differs_at_ends(apex, path, point)
    plane.detour_sweeps_triangle(apex, point, end)
    rational.plus_associates(
      plane.swept(apex, first),
      shoelace(path, point),
      plane.swept(point, end),
    )
    rational.plus_associates(
      fan(apex, path, point),
      plane.swept(apex, point),
      plane.swept(point, end),
    )
    rational.plus_associates(
      fan(apex, path, point),
      plane.triangle(apex, point, end),
      plane.swept(apex, end),
    )
  } else {
    rational.zero_adds_nothing(plane.swept(apex, end), rational.zero())
  }
}

proof fn any_apex_gives_area(polygon: Polygon, apex: Point) {
  spec first = polygon.corners[0].point
  claim polygon.measure() == fan(apex, polygon.corners, first)

  fan_differs_at_ends(apex, polygon.corners, first)
  rational.plus_cancels(
    shoelace(polygon.corners, first),
    fan(apex, polygon.corners, first),
    plane.swept(apex, first),
  )
}

// If no triangle turns right, then one that turns left makes the fan's area positive.
proof fn fan_is_positive(apex: Point, corners: [Corner], end: Point, base: Int) {
  require every index, corner in corners {
    turn(corner.point, edge_end(corners, index, end), apex) >= 0
  }

  claim fan(apex, corners, end).top >= 0
  claim if 0 <= base < corners.size
      and turn(corners[base].point, edge_end(corners, base, end), apex) > 0 {
    fan(apex, corners, end).top > 0
  }

  if corners.last() is some(last) {
    path = corners[..corners.size - 1]
    fan_is_positive(apex, path, last.point, base)
    rational.plus_keeps_sign(fan(apex, path, last.point), plane.triangle(apex, last.point, end))
  }
}

// The area is measured from a corner that's off one of the edges.
pub proof fn area_is_positive(polygon: Polygon) {
  claim polygon.measure().top > 0

  corners = polygon.corners
  unfold is_convex(corners)
  if corners.find_where(corner => reaches_inside(corners, corner.onward)) is some(base)
      and corners.find_where(corner => corners[base].onward.at(corner.point) > 0) is some(tip) {
    apex = corners[tip].point
    edge_bounds_polygon(polygon, base)
    plane.inner_side_is_left(corners[base].onward, corners[base].point, polygon.end_of(base), apex)
    edges_face_inward(polygon, apex)
    prove polygon.covers(apex)
    any_apex_gives_area(polygon, apex)
    fan_is_positive(apex, corners, corners[0].point, base)
  }
}
