import ./test_helpers/values { ratio }

test "a decimal keeps its zeros, at any number of places" {
  places = each(1..=40)
  zeros = "0".repeat(places - 1)
  expect text_for(ratio(0, 1), places) == "0.0{zeros}"
  expect text_for(ratio(1, 2), places) == "0.5{zeros}"
  expect text_for(ratio(1, 1), places) == "1.0{zeros}"
}

test "a decimal is the nearest, and a half goes up" {
  expect text_for(ratio(1, 3), 4) == "0.3333"
  expect text_for(ratio(2, 300), 4) == "0.0067"
  expect text_for(ratio(17, 32), 4) == "0.5313"
  expect text_for(ratio(1999, 20_000), 4) == "0.1000"
}

test "the last digit of a long ratio can decide the rounding" {
  places = each(1..=40)
  zeros = "0".repeat(places - 1)
  tie = Fraction(Whole(25), Whole(10).pow(places + 1))
  sliver = Fraction(Whole(1), Whole(7).pow(1500))
  expect text_for(tie.add(sliver.neg()), places) == "0.{zeros}2"
  expect text_for(tie, places) == "0.{zeros}3"
  expect text_for(tie.add(sliver), places) == "0.{zeros}3"
}

test "a sliver of light isn't a zero, and a sliver of shadow isn't a one" {
  places = each(1..=40)
  half_unit = Fraction(Whole(5), Whole(10).pow(places + 1))
  for sliver in [half_unit, Fraction(Whole(1), Whole(7).pow(1500))] {
    expect text_for(sliver, places) == "0.{"0".repeat(places - 1)}1"
    expect text_for(ratio(1, 1).add(sliver.neg()), places) == "0.{"9".repeat(places)}"
  }
}
