test "arithmetic carries on past the ends of an i128" {
  top = Whole(i128.max_value())
  expect "{top.add(Whole(1))}" == "170141183460469231731687303715884105728"
  expect Whole(i128.min_value()).neg() == top.add(Whole(1))
  expect top.add(Whole(1)).sub(Whole(1)) == top
  expect top.mul(top).exact_div(top) == top
  expect top.mul(top).neg().compare(top) == -1
}

test "a number reads back from its text" (a: i128, b: i128) {
  product = Whole(a).mul(Whole(b))
  expect parse("{product}") == product
}

test "only digits and a sign make a number" {
  expect parse(each("", "-", "1.5", "1e3", " 1", "0x10", "--1")) is none
}

test "the greatest common divisor leaves no common factor" (a: i128, b: i128, shared: Int) {
  first = Whole(a).mul(Whole(shared))
  second = Whole(b).mul(Whole(shared))
  divisor = first.gcd(second)
  if first.sign() == 0 and second.sign() == 0 {
    expect divisor == Whole(0)
  } else {
    expect first.exact_div(divisor).gcd(second.exact_div(divisor)) == Whole(1)
  }
}

expect Whole(-12).gcd(Whole(18)) == Whole(6)
expect Whole(Int.min_value()).gcd(Whole(6)) == Whole(2)
expect Whole(-7).floor_div(Whole(2)) == Whole(-4)
