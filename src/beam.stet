// A cell's beam is all the rays from any point of the cell to any point of the light. This finds
// the blockers and edges that matter to it, which are usually few.
import ./fraction { Fraction }
import ./plane { Line, Point }
import ./polygon { Polygon }
import ./shadow { Blocker, Light }
import ./whole { Whole }

// `from` and `to` are the ends of the whole straight side that the edge is part of.
pub data Edge { line: Line, from: Point, to: Point }

// Whether the edge crosses or touches the other's line, and doesn't lie along it.
pub fn Edge.meets_line_of(self, other: Edge) -> Bool {
  other.line.side(@from) != other.line.side(@to)
}

// The area of a parallelogram that has both edges as sides.
pub fn Edge.span_with(self, other: Edge) -> Fraction {
  area = plane.cross_product(@from, @to, other.from, other.to)
  if area.numerator.sign() < 0 { area.neg() } else { area }
}

// How far inside the edge a point is, times the edge's length.
pub fn Edge.depth_of(self, point: Point) -> Fraction {
  plane.cross_product(@from, @to, @from, point)
}

// A level convex shape. A ray hits it by passing inside all of these edges.
pub data Sheet { height: Whole, edges: List<Edge> }

pub fn whole_sheet(height: Whole, outline: Polygon) -> Sheet {
  Sheet { height, edges: List.filled_by(outline.corners.size, index => edge_of(outline, index)) }
}

fn edge_of(outline: Polygon, index: Int) -> Edge {
  (from, to) = outline.side_ends(index)
  Edge { line: outline.corners[index].onward, from, to }
}

// Returns the blockers that may stop some of the beam, each with just the edges that cut the beam.
// So one that has no edges stops it all.
pub fn obstacles(light: Light, blockers: [Blocker], cell: Polygon) -> List<Sheet> {
  var sheets = List<Sheet>()
  for blocker in blockers {
    if blocker.height.sign() < 0 or blocker.height.compare(light.height) > 0 { continue }
    if obstacle(blocker, light, cell) is some(sheet) { sheets.push(sheet) }
  }

  sheets
}

fn obstacle(blocker: Blocker, light: Light, cell: Polygon) -> Sheet? {
  var edges = List<Edge>()
  for index, corner in blocker.outline.corners {
    match passage(corner.onward, blocker.height, light, cell) {
      :outside => return none
      :inside => {}
      :cut => edges.push(edge_of(blocker.outline, index))
    }
  }

  Sheet { height: blocker.height, edges }
}

// Which side of an edge's line a beam passes, though it may touch the line.
type Passage = inside | outside | cut

// The rays from a corner of the cell to a corner of the light are the furthest to either side.
fn passage(edge: Line, height: Whole, light: Light, cell: Polygon) -> Passage {
  views = cell.corners.map(corner => shadow.project(edge, height, light.height, corner.point))
  if not views.any(view => light.outline.enters(view)) { return :outside }
  if views.any(view => light.outline.leaves(view)) { :cut } else { :inside }
}
