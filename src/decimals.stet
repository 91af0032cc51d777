// Writes visible fractions as decimals.
import ./fraction { Fraction }
import ./levels
import ./whole { Whole }

// How many digits follow the point.
pub type Places = Int where 1 <= it <= 40, "must be from 1 to 40"

// Returns the nearest decimal, except that zero and one are kept for full shadow and full light.
pub fn text_for(visible: Fraction, places: Places) -> Text {
  units = levels.level_out_of(visible, Whole(10).pow(places))
  digits = units.text().pad_start(places + 1, '0')
  "{digits[..1]}.{digits[1..]}"
}
