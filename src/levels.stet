// Rounds exact fractions to evenly spaced levels, such as a picture's grays.
import ./fraction { Fraction }
import ./pgm { white }
import ./region { region_of }
import ./whole { Whole }

// Returns the nearest level, except that black and white are kept for full shadow and full light.
pub fn level_for(visible: Fraction) -> Int {
  claim (result == 0) == (visible.top() == 0)
  claim (result == white) == (visible.top() == visible.bottom())
  claim if 0 <= visible.top() <= visible.bottom() {
    -visible.bottom() < result * visible.bottom() - visible.top() * white < visible.bottom()
  }

  // Unless that would be black or white, it's within half a level, and a half goes up.
  claim if visible.bottom() <= 2 * visible.top() * white < (2 * Int(white) - 1) * visible.bottom() {
    -visible.bottom() < 2 * (result * visible.bottom() - visible.top() * white) <= visible.bottom()
  }

  level_out_of(visible, Whole(white)).to_int() else panic("a level is from black to white")
}

// Returns the nearest of the levels from 0 to `full`, except that those two are kept for full
// shadow and full light.
pub fn level_out_of(visible: Fraction, full: Whole) -> Whole {
  spec top = visible.top()
  spec bottom = visible.bottom()
  spec steps = full.value()

  proved require steps >= 2
  claim 0 <= result.value() <= steps
  claim (result.value() == 0) == (top == 0)
  claim (result.value() == steps) == (top == bottom)
  claim if 0 <= top <= bottom { -bottom < result.value() * bottom - top * steps < bottom }

  // Unless that would be the first or the last, it's within half a level, and a half goes up.
  claim if bottom <= 2 * top * steps < (2 * steps - 1) * bottom {
    -bottom < 2 * (result.value() * bottom - top * steps) <= bottom
  }

  match region_of(visible) {
    :shadow => Whole(0)
    :lit => full
    :partial => {
      doubled = visible.numerator.mul(full.mul(Whole(2))).add(visible.denominator)
      nearest = doubled.floor_div(visible.denominator.mul(Whole(2)))
      if nearest.sign() <= 0 { return Whole(1) }
      if nearest.compare(full) >= 0 { full.sub(Whole(1)) } else { nearest }
    }
  }
}
