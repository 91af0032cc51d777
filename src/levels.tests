import ./test_helpers/values { ratio }

test "a fraction takes the nearest level" {
  expect level_for(ratio(1, 3)) == 21845
  expect level_for(ratio(1, 4)) == 16384
  expect level_for(ratio(3, 4)) == 49151
}

test "a sliver of light isn't black, and a sliver of shadow isn't white" {
  expect level_for(ratio(1, 1_000_000_000)) == 1
  expect level_for(ratio(999_999_999, 1_000_000_000)) == 65534
}

test "with only three levels, all of partial shadow takes the middle one" {
  expect level_out_of(ratio(each(1..10), 10), Whole(2)) == Whole(1)
}

test "there can be more levels than an i128 holds" {
  third = Whole(i128.max_value())
  expect level_out_of(ratio(2, 3), third.mul(Whole(3))) == third.mul(Whole(2))
}
