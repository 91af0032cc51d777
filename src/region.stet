// Whether a visible fraction is full shadow, full light or the partial shadow between them.
import ./fraction { Fraction }

pub type Region = shadow | partial | lit

pub fn region_of(visible: Fraction) -> Region {
  claim (result == :shadow) == (visible.top() == 0)
  claim (result == :lit) == (visible.top() == visible.bottom())

  if visible.numerator.sign() == 0 { return :shadow }
  if visible.numerator.compare(visible.denominator) == 0 { :lit } else { :partial }
}
