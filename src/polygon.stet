// Convex polygons, and the area that they enclose.
import ./fraction { Fraction }
import ./plane { Line, Point, turn }
import ./rational { Rational }
import ./spec_plane { SpecLine, SpecPoint }
import ./zone as zones { Zone }

part polygon/making, polygon/measuring, polygon/cutting, polygon/terms
part proofs/polygon/points, proofs/polygon/convex, proofs/polygon/triangles
part proofs/polygon/area, proofs/polygon/pieces, proofs/polygon/remainder

// Each corner keeps the line of the edge that leaves it. A cut then makes its new corners from two
// of the scene's own lines, so the numbers don't grow however often a polygon is cut.
pub data Corner { point: Point, onward: Line }

// The corners run counterclockwise.
pub type Polygon { pub readonly corners: List<Corner> }
  claim @corners.size > 0 and is_joined(@corners, @corners[0].point)
  claim is_convex(@corners)

pub fn Polygon.edges(self) -> List<Line> { @corners.map(corner => corner.onward) }

// Returns the next position around a ring of this size.
fn after(index: Int, size: Int) -> Int {
  if index == size - 1 { 0 } else { index + 1 }
}

fn previous(index: Int, size: Int) -> Int {
  if index == 0 { size - 1 } else { index - 1 }
}
