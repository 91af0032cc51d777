// Writes visible fractions as decimals.
import big
import ./fraction { Fraction }
import ./levels
import ./whole { Whole }

part proofs/decimals

// How many digits follow the point.
pub type Places = Int where 1 <= it <= 40, "must be from 1 to 40"

// Whether the text is one digit, a point and this many more digits.
spec fn has_places(text: [u8], places: Int) -> Bool {
  text.size == places + 2 and every at in 0..text.size {
    if at == 1 { text[at] == '.' } else { '0' <= text[at] <= '9' }
  }
}

// What such a text reads as, in units of its last place.
spec fn units_in(text: [u8]) -> Int {
  require text.size >= 2

  value_of_digits(text[..1] + text[2..], 10)
}

// Returns the nearest decimal, except that zero and one are kept for full shadow and full light.
pub fn text_for(visible: Fraction, places: Places) -> Text {
  spec top = visible.top()
  spec bottom = visible.bottom()
  spec one = big.power(10, places)

  claim has_places(result.bytes, places)
  claim (units_in(result.bytes) == 0) == (top == 0)
  claim (units_in(result.bytes) == one) == (top == bottom)

  // It's less than one unit from the true fraction.
  claim if 0 <= top <= bottom {
    -bottom < units_in(result.bytes) * bottom - top * one < bottom
  }

  // Unless that would be zero or one, it's within half a unit, and a half goes up.
  claim if bottom <= 2 * top * one < (2 * one - 1) * bottom {
    -bottom < 2 * (units_in(result.bytes) * bottom - top * one) <= bottom
  }

  with_point(levels.level_out_of(visible, Whole(10).pow(places)), places)
}

fn with_point(units: Whole, places: Places) -> Text {
  proved require 0 <= units.value() <= big.power(10, places)
  claim has_places(result.bytes, places) and units_in(result.bytes) == units.value()

  digits = units.text().pad_start(places + 1, '0')
  proof padded_digits_read_back(units.value(), places + 1)
  proof digits_take_a_byte_each(units.value())
  "{digits[..1]}.{digits[1..]}"
}
