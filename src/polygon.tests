fn shape(corners: [(Int, Int)]) -> Polygon {
  Polygon(corners.map(((x, y)) => Point(Whole(x), Whole(y))))
}

test "the area is the same either way around" {
  expect "{shape([(0, 0), (3, 0), (0, 3)]).area()}" == "9/2"
  expect "{shape([(0, 3), (3, 0), (0, 0)]).area()}" == "9/2"
}

test "a corner may be repeated at once, or lie on an edge" {
  expect "{shape([(1, 1), (2, 1), (3, 1), (3, 1), (3, 2), (1, 2), (1, 1)]).area()}" == "2"
}

test "a shape with no area is refused" {
  expect shape([]) fails :no_area
  expect shape([(1, 1), (1, 1), (1, 1)]) fails :no_area
  expect shape([(0, 0), (1, 1), (5, 5)]) fails :no_area
}

test "a dent, a bow tie, a star, a step back and a second lap are refused" {
  expect shape([(0, 0), (4, 0), (1, 1), (0, 4)]) fails :not_convex
  expect shape([(0, 0), (4, 4), (4, 0), (0, 4)]) fails :not_convex
  expect shape([(0, 10), (6, -8), (-10, 3), (10, 3), (-6, -8)]) fails :not_convex
  expect shape([(0, 0), (4, 0), (2, 0), (5, 0), (0, 4)]) fails :not_convex
  expect shape([(0, 0), (4, 0), (0, 4), (0, 0), (4, 0), (0, 4)]) fails :not_convex
  expect shape([(2, 0), (4, 0), (0, 4), (0, 0), (4, 0), (0, 4), (0, 0)]) fails :not_convex
}
