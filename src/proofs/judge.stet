// Why a pixel's verdict depends on the fraction's value, and not on how that was worked out.
part of judge

pub proof fn only_the_value_matters(pixel: Pixel, visible: Fraction, tolerances: Tolerances) {
  claim every same: Fraction {
    if same.value() == visible.value() {
      agrees(pixel, same, tolerances) == agrees(pixel, visible, tolerances)
    }
  } by {
    compare_alike(same, visible, 1, 1)
    compare_alike(same, visible, pixel.level - 1, pixel.white)
    compare_alike(same, visible, pixel.level + 1, pixel.white)
    are_within_alike(pixel, same, visible, tolerances.full)
    are_within_alike(pixel, same, visible, tolerances.partial)
  }
}

proof fn compare_alike(one: Fraction, other: Fraction, top: Int, bottom: Int) {
  spec gap = one.top() * bottom - top * one.bottom()
  spec other_gap = other.top() * bottom - top * other.bottom()

  require one.value() == other.value()

  claim gap.sign() == other_gap.sign()
}

proof fn are_within_alike(pixel: Pixel, one: Fraction, other: Fraction, tolerance: Fraction) {
  require one.value() == other.value()
  claim is_within(pixel, one, tolerance) == is_within(pixel, other, tolerance)

  (level, slack) = (pixel.level * tolerance.bottom(), tolerance.top() * pixel.white)
  compare_alike(one, other, level - slack, tolerance.bottom() * pixel.white)
  compare_alike(one, other, level + slack, tolerance.bottom() * pixel.white)
}
