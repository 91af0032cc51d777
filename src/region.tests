import ./whole { Whole }

test "only exactly 0 is full shadow, and only exactly 1 is full light" {
  huge = Whole(i128.max_value()).mul(Whole(i128.max_value()))
  expect region_of(fraction.of_int(0)) == :shadow
  expect region_of(Fraction(Whole(1), huge)) == :partial
  expect region_of(Fraction(huge.sub(Whole(1)), huge)) == :partial
  expect region_of(fraction.of_int(1)) == :lit
}
