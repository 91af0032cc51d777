fn shape(corners: [(Int, Int)]) -> Polygon {
  Polygon(corners.map(((x, y)) => Point(Whole(x), Whole(y))))
}

fn box(height: Int, left: Int, bottom: Int, right: Int, top: Int) -> Blocker {
  outline = shape([(left, bottom), (right, bottom), (right, top), (left, top)])
  Blocker { height: Whole(height), outline }
}

// What (x, 0) sees of an 8 by 8 light that's centered 10 above the origin.
fn seen(blockers: [Blocker], x: Int = 0) -> Text {
  light = Light { height: Whole(10), outline: box(10, -4, -4, 4, 4).outline }
  "{visible_fraction(light, blockers, Point(Whole(x), Whole(0)))}"
}

test "a blocker halfway up hides four times its area" {
  expect seen([]) == "1"
  expect seen([box(5, 0, 0, 1, 1)]) == "15/16"
}

test "the shadow of an edge starts and ends where the light's edges put it" {
  wall = box(5, 0, -50, 50, 50)
  expect [-5, -4, -3, 0, 3, 4, 5].map(x => seen([wall], x)).join(" ") == "1 1 7/8 1/2 1/8 0 0"
}

test "blockers that line up hide their part once" {
  expect seen([box(5, 0, 0, 1, 1), box(5, 0, 0, 1, 1), box(10, 0, 0, 2, 2)]) == "15/16"
  expect seen([box(5, 0, -9, 9, 9), box(3, -9, 0, 9, 9)]) == "1/4"
}

test "no light leaks through the seam between blockers at different heights" {
  expect seen([box(3, -9, -9, 0, 9), box(7, 0, -9, 9, 9)]) == "0"
}

test "the thinnest sliver of light keeps a sample out of full shadow" {
  far = 1_000_000_000_000_000_000
  lower = Blocker { height: Whole(10), outline: shape([(-4, 0), (-4, -9), (far, 0)]) }
  upper = Blocker { height: Whole(10), outline: shape([(-4, 0), (far - 4, 1), (-4, 9)]) }
  expect seen([lower, upper]) == "1/2000000000000000000"
}

test "a blocker above the light or below the floor hides nothing" {
  expect seen([box(each(11, 1000, -1), -99, -99, 99, 99)]) == "1"
}

test "a blocker at the light's height masks what it covers" {
  expect seen([box(10, 0, 0, 9, 9)], each(0, 100)) == "3/4"
}

test "a blocker on the floor darkens just the samples that it covers or touches" {
  mat = box(0, 1, 0, 3, 2)
  expect [0, 1, 2, 3, 4].map(x => seen([mat], x)).join(" ") == "1 0 0 0 1"
}

test "only exactly 0 is full shadow, and only exactly 1 is full light" {
  huge = Whole(i128.max_value()).mul(Whole(i128.max_value()))
  expect region_of(fraction.of_int(0)) == :shadow
  expect region_of(Fraction(Whole(1), huge)) == :partial
  expect region_of(Fraction(huge.sub(Whole(1)), huge)) == :partial
  expect region_of(fraction.of_int(1)) == :lit
}
