// The rational numbers that claims about areas are written in. None of this is built.

// It's in its lowest terms, so `==` compares values.
pub spec type Rational { pub readonly top: Int, pub readonly bottom: Int }
  claim @bottom > 0 and lowest_terms(@top, @bottom) == (@top, @bottom)

// Euclid's algorithm, whose steps depend only on the value.
spec fn lowest_terms(top: Int, bottom: Int) -> (Int, Int) {
  opaque

  require bottom > 0
  decreases bottom
  claim result.1 > 0 and result.0 * bottom == top * result.1

  (units, rest) = (top.floor_div(bottom), top.floor_mod(bottom))
  if rest == 0 { return (units, 1) }
  inverse = lowest_terms(bottom, rest)
  (units * inverse.0 + inverse.1, inverse.0)
}

proof fn floors_are_ordered(a: Int, b: Int, c: Int, d: Int) {
  require b > 0, d > 0, a * d <= c * b
  claim a.floor_div(b) <= c.floor_div(d)

  prove a.floor_div(b) * d * b <= c * b
}

proof fn lowest_terms_are_unique(a: Int, b: Int, c: Int, d: Int) {
  require b > 0, d > 0, a * d == c * b
  decreases b
  claim lowest_terms(a, b) == lowest_terms(c, d)

  floors_are_ordered(a, b, c, d)
  floors_are_ordered(c, d, a, b)
  prove a.floor_mod(b) * d == c.floor_mod(d) * b

  if a.floor_mod(b) > 0 {
    lowest_terms_are_unique(b, a.floor_mod(b), d, c.floor_mod(d))
  }
}

pub spec fn ratio(top: Int, bottom: Int) -> Rational {
  opaque

  require bottom > 0
  claim result.is_ratio(top, bottom) and result.top.sign() == top.sign()

  terms = lowest_terms(top, bottom)
  lowest_terms_are_unique(top, bottom, terms.0, terms.1)
  Rational { top: terms.0, bottom: terms.1 }
}

pub spec fn Rational.is_ratio(self, top: Int, bottom: Int) -> Bool {
  @top * bottom == top * @bottom
}

pub proof fn ratio_is_unique(value: Rational, top: Int, bottom: Int) {
  require bottom > 0, value.is_ratio(top, bottom)
  claim value == ratio(top, bottom)

  lowest_terms_are_unique(value.top, value.bottom, top, bottom)
}

pub proof fn ratios_are_equal(a: Int, b: Int, c: Int, d: Int) {
  require b > 0, d > 0, a * d == c * b
  claim ratio(a, b) == ratio(c, d)

  lowest_terms_are_unique(a, b, c, d)
}

pub spec fn zero() -> Rational {
  opaque

  claim result.top == 0

  ratio(0, 1)
}

pub spec fn Rational.plus(self, other: Rational) -> Rational {
  opaque
  ratio(@top * other.bottom + other.top * @bottom, @bottom * other.bottom)
}

pub spec fn Rational.over(self, divisor: Rational) -> Rational {
  opaque

  require divisor.top > 0

  ratio(@top * divisor.bottom, @bottom * divisor.top)
}

pub spec fn Rational.is_below(self, other: Rational) -> Bool {
  opaque
  @top * other.bottom < other.top * @bottom
}

pub proof fn ratios_add(a: Int, b: Int, c: Int, d: Int) {
  require b > 0, d > 0
  claim ratio(a, b).plus(ratio(c, d)) == ratio(a * d + c * b, b * d)

  (x, y) = (ratio(a, b), ratio(c, d))
  ratios_are_equal(x.top * y.bottom + y.top * x.bottom, x.bottom * y.bottom, a * d + c * b, b * d)
}

pub proof fn tops_add(a: Int, b: Int, bottom: Int) {
  require bottom > 0
  claim ratio(a, bottom).plus(ratio(b, bottom)) == ratio(a + b, bottom)

  ratios_add(a, bottom, b, bottom)
  ratios_are_equal(a * bottom + b * bottom, bottom * bottom, a + b, bottom)
}

pub proof fn plus_associates(x: Rational, y: Rational, z: Rational) {
  claim x.plus(y).plus(z) == x.plus(y.plus(z))

  ratio_is_unique(x, x.top, x.bottom)
  ratio_is_unique(z, z.top, z.bottom)
  ratios_add(x.top * y.bottom + y.top * x.bottom, x.bottom * y.bottom, z.top, z.bottom)
  ratios_add(x.top, x.bottom, y.top * z.bottom + z.top * y.bottom, y.bottom * z.bottom)
}

pub proof fn pairs_regroup(a: Rational, b: Rational, c: Rational, d: Rational) {
  claim a.plus(b).plus(c.plus(d)) == a.plus(c).plus(b.plus(d))

  plus_associates(a, b, c)
  plus_associates(a, c, b)
}

pub proof fn zero_adds_nothing(x: Rational, nothing: Rational) {
  require nothing.top == 0
  claim x.plus(nothing) == x and nothing.plus(x) == x

  ratio_is_unique(x, x.top * nothing.bottom + nothing.top * x.bottom, x.bottom * nothing.bottom)
}

pub proof fn plus_cancels(x: Rational, y: Rational, common: Rational) {
  require common.plus(x) == y.plus(common)
  claim x == y

  opposite = ratio(-common.top, common.bottom)
  plus_associates(opposite, common, x)
  plus_associates(opposite, common, y)
  zero_adds_nothing(x, opposite.plus(common))
  zero_adds_nothing(y, opposite.plus(common))
}

pub proof fn plus_keeps_sign(x: Rational, y: Rational) {
  require x.top >= 0, y.top >= 0
  claim x.plus(y).top.sign() == max(x.top, y.top).sign()
}

pub proof fn ratios_divide(a: Int, b: Int, c: Int, d: Int) {
  require b > 0, c > 0, d > 0
  claim ratio(a, b).over(ratio(c, d)) == ratio(a * d, b * c)

  (x, y) = (ratio(a, b), ratio(c, d))
  ratios_are_equal(x.top * y.bottom, x.bottom * y.top, a * d, b * c)
}

pub proof fn ratios_compare(a: Int, b: Int, c: Int, d: Int) {
  require b > 0, d > 0
  claim ratio(a, b).is_below(ratio(c, d)) == (a * d < c * b)
}

pub proof fn order_is_transitive(x: Rational, y: Rational, z: Rational) {
  claim if x.is_below(y) and y.is_below(z) { x.is_below(z) }
}

pub proof fn plus_keeps_order(x: Rational, y: Rational, common: Rational) {
  claim if x.is_below(y) {
    x.plus(common).is_below(y.plus(common)) and common.plus(x).is_below(common.plus(y))
  }

  ratios_compare(
    x.top * common.bottom + common.top * x.bottom,
    x.bottom * common.bottom,
    y.top * common.bottom + common.top * y.bottom,
    y.bottom * common.bottom,
  )
}

pub proof fn over_keeps_order(x: Rational, y: Rational, divisor: Rational) {
  require divisor.top > 0
  claim x.over(divisor).is_below(y.over(divisor)) == x.is_below(y)

  (gap, scale) = (y.top * x.bottom - x.top * y.bottom, divisor.top * divisor.bottom)
  prove (gap * scale > 0) == (gap > 0)
  ratios_compare(
    x.top * divisor.bottom,
    x.bottom * divisor.top,
    y.top * divisor.bottom,
    y.bottom * divisor.top,
  )
}

pub proof fn sums_keep_order(a: Rational, b: Rational, c: Rational, d: Rational) {
  require a == b or a.is_below(b), c == d or c.is_below(d)
  claim if a.is_below(b) or c.is_below(d) { a.plus(c).is_below(b.plus(d)) }

  plus_keeps_order(a, b, c)
  plus_keeps_order(c, d, b)
}

// The value in whole ticks, of which this many make one.
pub spec fn Rational.ticks(self, scale: Int) -> Int {
  opaque
  (@top * scale).floor_div(@bottom)
}

// At this scale, x and y are at least 100 ticks apart unless they're equal.
pub spec fn scale_for(x: Rational, y: Rational) -> Int {
  opaque

  claim result > 0

  100 * x.bottom * y.bottom
}

// This lets the prover compare x and y by adding whole numbers, in any order and grouping. Each sum
// that it uses is a tick off at most, and a few dozen of those can't hide a real difference.
pub proof fn compare_sums(x: Rational, y: Rational) {
  spec scale = scale_for(x, y)
  claim every a: Rational {
    every b: Rational {
      0 <= a.plus(b).ticks(scale) - a.ticks(scale) - b.ticks(scale) <= 1
    }
  } by {
    ticks_add_up(a, b, scale)
  }

  claim zero().ticks(scale) == 0
  claim x == y or x.is_below(y) or y.is_below(x)
  claim if x.is_below(y) { x.ticks(scale) + 100 <= y.ticks(scale) }
  claim if y.is_below(x) { y.ticks(scale) + 100 <= x.ticks(scale) }

  order_is_total(x, y)
  prove x.ticks(scale) == 100 * x.top * y.bottom
  prove y.ticks(scale) == 100 * y.top * x.bottom
}

proof fn ticks_add_up(x: Rational, y: Rational, scale: Int) {
  claim 0 <= x.plus(y).ticks(scale) - x.ticks(scale) - y.ticks(scale) <= 1

  (sum, ticks) = (x.plus(y), x.ticks(scale) + y.ticks(scale))
  (top, bottom) = ((x.top * y.bottom + y.top * x.bottom) * scale, x.bottom * y.bottom)
  prove x.ticks(scale) * x.bottom <= x.top * scale < (x.ticks(scale) + 1) * x.bottom
  prove y.ticks(scale) * y.bottom <= y.top * scale < (y.ticks(scale) + 1) * y.bottom
  prove ticks <= top.floor_div(bottom) < ticks + 2
  floors_are_ordered(top, bottom, sum.top * scale, sum.bottom)
  floors_are_ordered(sum.top * scale, sum.bottom, top, bottom)
}

pub proof fn order_is_total(x: Rational, y: Rational) {
  claim (x == y or x.is_below(y)) == not y.is_below(x)

  if x.top * y.bottom == y.top * x.bottom {
    lowest_terms_are_unique(x.top, x.bottom, y.top, y.bottom)
  }
}

pub proof fn sums_stay_at_most(a: Rational, b: Rational, c: Rational, d: Rational) {
  require not b.is_below(a), not d.is_below(c)
  claim not b.plus(d).is_below(a.plus(c))

  order_is_total(a, b)
  sums_keep_order(a, b, c, d)
}
