// How a fraction's parts give its value.
part of fraction

proof fn sum_has_value(one: Fraction, other: Fraction, sum: Fraction) {
  spec top = one.top() * other.bottom() + other.top() * one.bottom()

  require sum.is_ratio(top, one.bottom() * other.bottom())

  claim sum.value() == one.value().plus(other.value())

  rational.ratios_add(one.top(), one.bottom(), other.top(), other.bottom())
  rational.ratios_are_equal(sum.top(), sum.bottom(), top, one.bottom() * other.bottom())
}

proof fn quotient_has_value(one: Fraction, divisor: Fraction, quotient: Fraction) {
  spec (top, bottom) = (one.top() * divisor.bottom(), one.bottom() * divisor.top())

  require divisor.top() > 0, quotient.is_ratio(top, bottom)

  claim quotient.value() == one.value().over(divisor.value())

  rational.ratios_divide(one.top(), one.bottom(), divisor.top(), divisor.bottom())
  rational.ratios_are_equal(quotient.top(), quotient.bottom(), top, bottom)
}

// A share compares with 0 and 1 as the part does with nothing and all.
pub proof fn share_follows_part(share: Fraction, part: Rational, all: Rational) {
  require all.top > 0, share.value() == part.over(all)
  claim share.top().sign() == part.top.sign()
  claim (share.top() < share.bottom()) == part.is_below(all)
  claim if part == all { share.top() == share.bottom() }

  (top, bottom) = (part.top * all.bottom, part.bottom * all.top)
  rational.ratios_compare(share.top(), share.bottom(), 1, 1)
  rational.ratios_compare(top, bottom, 1, 1)
  rational.ratios_compare(1, 1, share.top(), share.bottom())
  rational.ratios_compare(1, 1, top, bottom)
}
