// Whole numbers of any size. Those that fit in an i128, as nearly all in a scene do, need no
// allocation.
import big

type Storage = small(i128) | large(big.Integer)

pub type Whole { storage: Storage }
  // A number is only `large` if it doesn't fit in an i128, so `==` compares values.
  claim if @storage is :large(n) { not (i128.min_value() <= n.value() <= i128.max_value()) }

Whole is Shown {
  fn text(self) -> Text { @to_big().decimal() }
}

pub spec fn Whole.value(self) -> Int {
  match @storage {
    :small(n) => n
    :large(n) => n.value()
  }
}

pub fn Whole.new(n: i128) -> Whole {
  claim result.value() == n

  Whole { storage: :small(n) }
}

fn from_big(take n: big.Integer) -> Whole {
  claim result.value() == (old n).value()

  if n.to_i128() is some(small) { Whole(small) } else { Whole { storage: :large(n) } }
}

fn Whole.to_big(self) -> big.Integer {
  claim result.value() == @value()

  match @storage {
    :small(n) => big.Integer.from_i128(n)
    :large(n) => n
  }
}

// Reads decimal digits, with an optional sign.
pub fn parse(text: Str) -> Whole? {
  from_big(try big.Integer.parse_decimal(text, max_digits: text.size))
}

pub fn Whole.to_int(self) -> Int? {
  claim if result is some(n) { n == @value() }
  claim (result is not none) == (Int.min_value() <= @value() <= Int.max_value())

  if @storage is :small(n) { Int.of(n) } else { none }
}

pub fn Whole.add(self, other: Whole) -> Whole {
  claim result.value() == @value() + other.value()

  if @storage is :small(a) and other.storage is :small(b) and a.checked_add(b) is some(sum) {
    return Whole(sum)
  }

  from_big(@to_big().add(other.to_big()))
}

pub fn Whole.sub(self, other: Whole) -> Whole {
  claim result.value() == @value() - other.value()

  if @storage is :small(a) and other.storage is :small(b) and a.checked_sub(b) is some(rest) {
    return Whole(rest)
  }

  from_big(@to_big().sub(other.to_big()))
}

pub fn Whole.mul(self, other: Whole) -> Whole {
  claim result.value() == @value() * other.value()

  if @storage is :small(a) and other.storage is :small(b) and a.checked_mul(b) is some(product) {
    return Whole(product)
  }

  from_big(@to_big().mul(other.to_big()))
}

pub fn Whole.pow(self, exponent: Size) -> Whole {
  claim result.value() == big.power(@value(), exponent)

  from_big(@to_big().pow(exponent))
}

pub fn Whole.neg(self) -> Whole {
  claim result.value() == -@value()

  Whole(0).sub(self)
}

pub fn Whole.sign(self) -> Int {
  claim result == if @value() < 0 { -1 } else if @value() == 0 { 0 } else { 1 }

  match @storage {
    :small(n) => Int(n.sign())
    :large(n) => n.sign()
  }
}

// Returns -1, 0 or 1, as this number is less than, equal to or greater than the other.
pub fn Whole.compare(self, other: Whole) -> Int {
  claim result
    == if @value() < other.value() { -1 } else if @value() == other.value() { 0 } else { 1 }

  @sub(other).sign()
}

pub fn Whole.floor_div(self, divisor: Whole) -> Whole {
  proved require divisor.value() > 0
  claim 0 <= @value() - result.value() * divisor.value() < divisor.value()

  if @storage is :small(a) and divisor.storage is :small(b) { return Whole(a.floor_div(b)) }
  division = @to_big().div_rem_floor(divisor.to_big()) else panic("the divisor is positive")
  from_big(division.quotient)
}

// Divides by a number that the caller knows to be a positive factor of this one.
pub fn Whole.exact_div(self, factor: Whole) -> Whole {
  claim factor.value() > 0 and result.value() * factor.value() == @value()

  if factor.sign() <= 0 { panic("the factor isn't positive") }
  quotient = @floor_div(factor)
  if quotient.mul(factor).compare(self) != 0 { panic("the division left a remainder") }
  quotient
}

// Returns the greatest common divisor, which is 0 only if both numbers are.
pub fn Whole.gcd(self, other: Whole) -> Whole {
  if @to_int() is some(a) and other.to_int() is some(b) and min(a, b) > Int.min_value() {
    return Whole(a.gcd(b))
  }

  from_big(@to_big().magnitude.gcd(other.to_big().magnitude).to_integer())
}
