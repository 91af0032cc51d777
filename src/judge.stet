// Decides whether a render's pixel agrees with the exact fraction.
import ./fraction { Fraction }
import ./pgm { White }
import ./region { Region, region_of }
import ./whole { Whole }

part proofs/judge

// The render shows `level / white` of the light.
pub data Pixel { level: u16, white: White }

// How far a pixel may be from the exact fraction, as a share of the whole light. The noise of a
// sampling renderer is all in the partial shadow, so that has a tolerance of its own.
pub data Tolerances { full: Fraction, partial: Fraction }

pub table Fault | label: Str {
  leak          | "leak"
  false_shadow  | "false-shadow"
  too_bright    | "too-bright"
  too_dark      | "too-dark"
}

// Whether the pixel is the fraction, rounded up or down to a level.
spec fn is_rounded(pixel: Pixel, visible: Fraction) -> Bool {
  (pixel.level - 1) * visible.bottom()
    < visible.top() * pixel.white
    < (pixel.level + 1) * visible.bottom()
}

// Whether visible - tolerance <= level / white <= visible + tolerance, multiplied out.
spec fn is_within(pixel: Pixel, visible: Fraction, tolerance: Fraction) -> Bool {
  exact = visible.top() * tolerance.bottom() * pixel.white
  slack = tolerance.top() * visible.bottom() * pixel.white
  exact - slack <= pixel.level * visible.bottom() * tolerance.bottom() <= exact + slack
}

pub spec fn agrees(pixel: Pixel, visible: Fraction, tolerances: Tolerances) -> Bool {
  is_full = visible.top() == 0 or visible.top() == visible.bottom()
  is_rounded(pixel, visible)
    or is_within(pixel, visible, if is_full { tolerances.full } else { tolerances.partial })
}

// Returns what's wrong with the pixel, or none if it agrees.
pub fn fault_in(pixel: Pixel, visible: Fraction, tolerances: Tolerances) -> Fault? {
  claim (result is none) == agrees(pixel, visible, tolerances)

  // However much noise is allowed, the faintest leak or false shadow is found.
  claim if tolerances.full.top() == 0 {
    (result == :leak) == (visible.top() == 0 and pixel.level > 0)
      and (result == :false_shadow)
        == (visible.top() == visible.bottom() and pixel.level < pixel.white)
  }

  // A fault says which way the pixel is wrong.
  claim if result is some(fault) {
    (fault is :leak | :too_bright) == (pixel.level * visible.bottom() > visible.top() * pixel.white)
  }

  // Whatever the tolerances, only full shadow can leak, and only full light be falsely shadowed.
  claim if result is some(fault) {
    (fault == :leak) == (visible.top() == 0)
      and (fault == :false_shadow)
        == (visible.top() == visible.bottom() and pixel.level < pixel.white)
  }

  region = region_of(visible)
  tolerance = if region == :partial { tolerances.partial } else { tolerances.full }

  // In these units one level is the fraction's denominator, and the whole light is `scale`.
  scale = visible.denominator.mul(Whole(pixel.white))
  excess =
    visible.denominator.mul(Whole(pixel.level)).sub(visible.numerator.mul(Whole(pixel.white)))
  is_bright = excess.sign() > 0
  error = if is_bright { excess } else { excess.neg() }
  if error.compare(visible.denominator) < 0 { return none }
  prove is_within(pixel, visible, tolerance)
    == (error.value() * tolerance.bottom() <= tolerance.top() * scale.value())

  if error.mul(tolerance.denominator).compare(tolerance.numerator.mul(scale)) <= 0 { return none }
  fault_for(region, is_bright)
}

table fault_for(region: Region, is_bright: Bool) -> Fault {
  :shadow | true  => :leak
  :lit    | false => :false_shadow
  _       | true  => :too_bright
  _       | false => :too_dark
}
