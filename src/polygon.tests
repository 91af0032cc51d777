import random
import ./model
import ./test_helpers/values { point, shape }

test "the area is the same either way around" {
  expect "{shape([(0, 0), (3, 0), (0, 3)]).area()}" == "9/2"
  expect "{shape([(0, 3), (3, 0), (0, 0)]).area()}" == "9/2"
}

test "a corner may be repeated at once, or lie on an edge" {
  expect "{shape([(1, 1), (2, 1), (3, 1), (3, 1), (3, 2), (1, 2), (1, 1)]).area()}" == "2"
}

test "a shape with no area is refused" {
  expect shape([]) fails :no_area
  expect shape([(1, 1), (1, 1), (1, 1)]) fails :no_area
  expect shape([(0, 0), (1, 1), (5, 5)]) fails :no_area
}

test "a dent, a bow tie, a star, a step back and a second lap are refused" {
  expect shape([(0, 0), (4, 0), (1, 1), (0, 4)]) fails :not_convex
  expect shape([(0, 0), (4, 4), (4, 0), (0, 4)]) fails :not_convex
  expect shape([(0, 10), (6, -8), (-10, 3), (10, 3), (-6, -8)]) fails :not_convex
  expect shape([(0, 0), (4, 0), (2, 0), (5, 0), (0, 4)]) fails :not_convex
  expect shape([(0, 0), (4, 0), (0, 4), (0, 0), (4, 0), (0, 4)]) fails :not_convex
  expect shape([(2, 0), (4, 0), (0, 4), (0, 0), (4, 0), (0, 4), (0, 0)]) fails :not_convex
}

test "a corner is repeated even if it's written with another denominator" {
  triangle = [(0, 0), (4, 0), (0, 4)]
  lap = triangle.map(((x, y)) => point(x, y))
  again = triangle.map(((x, y)) => point(2 * x, 2 * y, 2))
  expect Polygon(lap + again) fails :not_convex
  expect Polygon(lap + [again[2], again[0]]) == Polygon(lap)
}

fn is_accepted(corners: [(Int, Int)]) -> Bool {
  _ = shape(corners) catch _ { return false }
  true
}

test "four corners on a 3 by 3 grid are accepted just if the model calls them convex" {
  for code in 0..Int(9).pow(4) {
    corners = [1, 9, 81, 729].map(place => (code / place % 3, code / place / 3 % 3))
    expect is_accepted(corners) == model.is_convex(corners)
  }
}

test "a walk around an octagon is accepted just if the model calls it convex" (seed: u64) {
  rim = [(1, 0), (2, 0), (3, 0), (4, 1), (4, 3), (3, 4), (2, 4), (1, 4), (0, 3), (0, 2), (0, 1)]
  var rng = random.new(seed), at = 99 + rng.below(rim.size), corners = List<(Int, Int)>()
  for _ in 0..12 {
    at += rng.choice([-1, 0, 0, 1, 1, 1, 1, 1, 2, 2, 2, 3, 3, 4]) else panic("there are strides")
    corners.push(if rng.below(20) == 0 { (2, 2) } else { rim[at % rim.size] })
    expect is_accepted(corners) == model.is_convex(corners)
    expect is_accepted(corners.reversed()) == model.is_convex(corners)
  }
}

fn box(left: Int, bottom: Int, right: Int, top: Int) -> Polygon {
  shape([(left, bottom), (right, bottom), (right, top), (left, top)])
}

fn areas_left(polygon: Polygon, hole: Polygon) -> Text {
  polygon.subtract(hole.edges()).map(piece => "{piece.area()}").join(" ")
}

test "a hole leaves a piece beyond each of its edges" {
  expect areas_left(box(0, 0, 4, 4), box(1, 1, 3, 3)) == "4 3 3 2"
}

test "a cut may pass through corners, or between whole numbers" {
  expect areas_left(box(0, 0, 4, 4), shape([(0, 0), (4, 4), (0, 4)])) == "8"
  expect areas_left(box(0, 0, 1, 1), shape([(0, 0), (3, 1), (0, 3)])) == "1/6"
}

test "a shape that just covers the polygon leaves nothing" {
  expect areas_left(box(0, 0, 4, 4), box(0, 0, 4, 4)) == ""
}

test "a shape that touches or misses the polygon leaves it whole" {
  square = box(0, 0, 4, 4)
  other = each(box(4, 0, 8, 4), box(4, 4, 5, 5), shape([(5, 2), (9, 0), (9, 4)]))
  expect square.subtract(other.edges()) == [square]
}

test "a polygon is clear of a shape that it touches, but not of one that it overlaps" {
  expect box(0, 0, 4, 4).is_clear_of(box(4, 0, 8, 4).edges())
  expect not box(0, 0, 4, 4).is_clear_of(box(3, 3, 8, 8).edges())
}

test "two shapes intersect in what they share, unless that has no area" {
  square = box(0, 0, 4, 4)
  expect square.intersect(box(3, 2, 8, 8).edges())?.area() == fraction.of_int(2)
  expect square.intersect(square.edges()) == square
  expect square.intersect(each(box(4, 0, 8, 4), box(4, 4, 5, 5), box(6, 0, 8, 4)).edges()) is none
}

test "the corners that lie along an edge aren't kept" {
  triangle = shape([(2, 0), (3, 0), (4, 0), (0, 4), (0, 0)])
  expect triangle.corners.map(corner => "{corner.point}").join(" ") == "4,0 0,4 0,0"
}

test "a corner that's barely out of line is kept, and one that's barely a dent is refused" {
  far = 1_000_000_000_000_000_000
  expect shape([(0, 0), (far + 1, 1), (2 * far, 2), (0, 9)]).corners.size == 4
  expect shape([(0, 0), (far - 1, 1), (2 * far, 2), (0, 9)]) fails :not_convex
}
