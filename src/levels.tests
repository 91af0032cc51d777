fn ratio(top: Int, bottom: Int) -> Fraction { Fraction(Whole(top), Whole(bottom)) }

test "a fraction takes the nearest level" {
  expect level_for(ratio(1, 3)) == 21845
  expect level_for(ratio(1, 4)) == 16384
  expect level_for(ratio(3, 4)) == 49151
}

test "a sliver of light isn't black, and a sliver of shadow isn't white" {
  expect level_for(ratio(1, 1_000_000_000)) == 1
  expect level_for(ratio(999_999_999, 1_000_000_000)) == 65534
}
