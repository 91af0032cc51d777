import ./test_helpers/values { ratio }

type Positive = Int where it > 0

expect "{ratio(6, 8)}" == "3/4"
expect "{ratio(-6, 3)}" == "-2"
expect "{ratio(0, 7)}" == "0"
expect ratio(1, 6).add(ratio(1, 3)) == ratio(1, 2)
expect ratio(1, 6).add(ratio(-1, 6)) == of_int(0)
expect ratio(2, 3).compare(ratio(3, 5)) == 1

test "a sum is in its lowest terms" (a: Int, b: Positive, c: Int, d: Positive) {
  top = Whole(a).mul(Whole(d)).add(Whole(c).mul(Whole(b)))
  expect ratio(a, b).add(ratio(c, d)) == Fraction(top, Whole(b).mul(Whole(d)))
}

test "a product is in its lowest terms" (a: Int, b: Positive, c: Int, d: Positive) {
  expect ratio(a, b).mul(ratio(c, d)) == Fraction(Whole(a).mul(Whole(c)), Whole(b).mul(Whole(d)))
}

test "a quotient is in its lowest terms" (a: Int, b: Positive, c: Positive, d: Positive) {
  expect ratio(a, b).div(ratio(c, d)) == Fraction(Whole(a).mul(Whole(d)), Whole(b).mul(Whole(c)))
}

test "a decimal or a ratio is read exactly" {
  expect parse(each("0.02", ".020", "1/50", "2/100")) == ratio(1, 50)
  expect parse("3") == of_int(3)
  expect parse(each("", ".", "-0.1", ".-1", "1/0", "1/", "/2", "1/2/3", "0.1.2", "1e-3")) is none
}
