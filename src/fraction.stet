// Exact fractions, always in their lowest terms.
import ./rational { Rational }
import ./whole { Whole }

part proofs/fraction

pub type Fraction { pub readonly numerator: Whole, pub readonly denominator: Whole }
  claim @denominator.value() > 0

Fraction is Shown {
  fn text(self) -> Text {
    if @denominator == Whole(1) { "{@numerator}" } else { "{@numerator}/{@denominator}" }
  }
}

pub spec fn Fraction.top(self) -> Int { @numerator.value() }
pub spec fn Fraction.bottom(self) -> Int { @denominator.value() }

pub spec fn Fraction.value(self) -> Rational { rational.ratio(@top(), @bottom()) }

// Whether the fraction's value is `top` divided by `bottom`.
pub spec fn Fraction.is_ratio(self, top: Int, bottom: Int) -> Bool {
  @top() * bottom == top * @bottom()
}

pub fn Fraction.new(numerator: Whole, denominator: Whole) -> Fraction {
  require denominator.sign() > 0
  claim result.is_ratio(numerator.value(), denominator.value())
  claim result.value() == rational.ratio(numerator.value(), denominator.value()) by {
    rational.ratios_are_equal(result.top(), result.bottom(), numerator.value(), denominator.value())
  }

  common = numerator.gcd(denominator)
  Fraction { numerator: numerator.exact_div(common), denominator: denominator.exact_div(common) }
}

pub fn of_int(n: Int) -> Fraction {
  claim result.top() == n and result.bottom() == 1

  Fraction { numerator: Whole(n), denominator: Whole(1) }
}

// Reads a number with no sign, such as 3, 0.02 or 1/50.
pub fn parse(text: Str) -> Fraction? {
  if text.cut('/') is (top, some(bottom)) {
    denominator = try parse_digits(bottom)
    if denominator.sign() == 0 { return none }
    return Fraction(try parse_digits(top), denominator)
  }

  (units, after_point) = text.cut('.')
  places = after_point else ""
  Fraction(try parse_digits(units + places), try parse_digits("1" + "0".repeat(places.size)))
}

fn parse_digits(text: Str) -> Whole? {
  if text.bytes.all(byte => byte.is_digit()) { whole.parse(text) } else { none }
}

pub fn Fraction.add(self, other: Fraction) -> Fraction {
  claim result.is_ratio(
    @top() * other.bottom() + other.top() * @bottom(),
    @bottom() * other.bottom(),
  )

  claim result.value() == @value().plus(other.value()) by { sum_has_value(self, other, result) }

  // Only a factor of both denominators can cancel (Knuth, volume 2, 4.5.1). So adding a short term
  // to a long sum never takes the greatest common divisor of two long numbers.
  common = @denominator.gcd(other.denominator)
  own_part = @denominator.exact_div(common)
  other_part = other.denominator.exact_div(common)
  sum = @numerator.mul(other_part).add(other.numerator.mul(own_part))
  canceled = sum.gcd(common)
  Fraction {
    numerator: sum.exact_div(canceled),
    denominator: own_part.mul(other.denominator.exact_div(canceled)),
  }
}

pub fn Fraction.neg(self) -> Fraction {
  claim result.top() == -@top() and result.bottom() == @bottom()

  Fraction { numerator: @numerator.neg(), denominator: @denominator }
}

pub fn Fraction.mul(self, other: Fraction) -> Fraction {
  claim result.is_ratio(@top() * other.top(), @bottom() * other.bottom())

  // Canceling first keeps the greatest common divisors short.
  one = Fraction(@numerator, other.denominator)
  two = Fraction(other.numerator, @denominator)
  Fraction {
    numerator: one.numerator.mul(two.numerator),
    denominator: one.denominator.mul(two.denominator),
  }
}

pub fn Fraction.div(self, divisor: Fraction) -> Fraction {
  require divisor.numerator.sign() > 0
  claim result.is_ratio(@top() * divisor.bottom(), @bottom() * divisor.top())

  claim result.value() == @value().over(divisor.value()) by {
    quotient_has_value(self, divisor, result)
  }

  // Canceling first keeps each greatest common divisor quick when the divisor is short.
  tops = Fraction(@numerator, divisor.numerator)
  bottoms = Fraction(divisor.denominator, @denominator)
  Fraction {
    numerator: tops.numerator.mul(bottoms.numerator),
    denominator: tops.denominator.mul(bottoms.denominator),
  }
}

// Returns -1, 0 or 1, as this fraction is less than, equal to or greater than the other.
pub fn Fraction.compare(self, other: Fraction) -> Int {
  claim (result < 0) == (@top() * other.bottom() < other.top() * @bottom())
  claim (result > 0) == (@top() * other.bottom() > other.top() * @bottom())

  @numerator.mul(other.denominator).compare(other.numerator.mul(@denominator))
}
