import ./levels
import ./test_helpers/values { ratio }

// The tolerances are in hundredths, as are the levels.
fn verdict(level: u16, visible: Fraction, full: Int = 0, partial: Int = 0) -> Fault? {
  tolerances = Tolerances { full: ratio(full, 100), partial: ratio(partial, 100) }
  fault_in(Pixel { level, white: 100 }, visible, tolerances)
}

test "a pixel may round either way, and no further" {
  expect verdict(32, ratio(1, 3)) == :too_dark
  expect verdict(each(33, 34), ratio(1, 3)) is none
  expect verdict(35, ratio(1, 3)) == :too_bright
  expect verdict(51, ratio(1, 2)) == :too_bright
}

test "an error of exactly the tolerance agrees" {
  expect verdict(each(45, 55), ratio(1, 2), partial: 5) is none
  expect verdict(44, ratio(1, 2), partial: 5) == :too_dark
  expect verdict(2, ratio(0, 1), full: 2) is none
  expect verdict(3, ratio(0, 1), full: 2) == :leak
}

test "a tolerance for noise excuses no leak or false shadow" {
  expect verdict(1, ratio(0, 1), partial: 100) == :leak
  expect verdict(99, ratio(1, 1), partial: 100) == :false_shadow
}

test "the reference picture agrees with itself" (seen: u32, hidden: u32) {
  visible = ratio(Int(seen), max(Int(seen) + hidden, 1))
  pixel = Pixel { level: u16(levels.level_for(visible)), white: Int(pgm.white) }
  expect fault_in(pixel, visible, Tolerances { full: ratio(0, 1), partial: ratio(0, 1) }) is none
}
