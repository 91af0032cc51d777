// How exact fractions relate to a picture's gray levels.
import ./fraction { Fraction }
import ./pgm { white }
import ./shadow
import ./whole { Whole }

// Returns the nearest level, except that black and white are kept for full shadow and full light.
pub fn level_for(visible: Fraction) -> Int {
  claim (result == 0) == (visible.top() == 0)
  claim (result == white) == (visible.top() == visible.bottom())
  claim if 0 <= visible.top() <= visible.bottom() {
    -visible.bottom() < result * visible.bottom() - visible.top() * white < visible.bottom()
  }

  // Unless that would be black or white, it's within half a level, and a half goes up.
  claim if visible.bottom() <= 2 * visible.top() * white < (2 * Int(white) - 1) * visible.bottom() {
    -visible.bottom() < 2 * (result * visible.bottom() - visible.top() * white) <= visible.bottom()
  }

  match shadow.region_of(visible) {
    :shadow => 0
    :lit => Int(white)
    :partial => {
      doubled = visible.numerator.mul(Whole(2 * Int(white))).add(visible.denominator)
      nearest = doubled.floor_div(visible.denominator.mul(Whole(2)))
      level = nearest.to_int() else panic("a visible fraction is from 0 to 1")
      level.clamp(1, white - 1)
    }
  }
}
