// A cell's beam is all the rays from any point of the cell to any point of the light. This finds
// the blockers and edges that matter to it, which are usually few.
import ./fraction { Fraction }
import ./plane { Line, Point }
import ./polygon { Polygon }
import ./ray { grazes, hides, ray_side }
import ./scene { Blocker, Light }
import ./whole { Whole }

part proofs/beam

pub data Edge { line: Line, from: Point, to: Point }

// Whether the edge crosses or touches the other's line, and doesn't lie along it.
pub fn Edge.meets_line_of(self, other: Edge) -> Bool {
  other.line.side(@from) != other.line.side(@to)
}

// The area of a parallelogram that has both edges as sides.
pub fn Edge.span_with(self, other: Edge) -> Fraction {
  area = plane.cross_product(@from, @to, other.from, other.to)
  if area.numerator.sign() < 0 { area.neg() } else { area }
}

// How far inside the edge a point is, times the edge's length.
pub fn Edge.depth_of(self, point: Point) -> Fraction {
  plane.cross_product(@from, @to, @from, point)
}

// A level convex shape. A ray hits it by passing inside all of these edges.
pub data Sheet { height: Whole, edges: List<Edge> }

pub fn whole_sheet(height: Whole, outline: Polygon) -> Sheet {
  Sheet { height, edges: List.filled_by(outline.corners.size, index => edge_of(outline, index)) }
}

fn edge_of(outline: Polygon, index: Int) -> Edge {
  (corner, next) = (outline.corners[index], outline.corners[(index + 1) % outline.corners.size])
  Edge { line: corner.onward, from: corner.point, to: next.point }
}

spec fn is_in_beam(light: Light, cell: Polygon, sample: Point, target: Point) -> Bool {
  cell.strictly_contains(sample) and light.outline.strictly_contains(target)
}

spec fn hits(sheet: Sheet, light: Light, sample: Point, target: Point) -> Bool {
  every edge in sheet.edges {
    ray_side(edge.line, sheet.height.value(), light.height.value(), sample, target) >= 0
  }
}

// Whether the ray hits one of the sheets just if one of the blockers stops it, unless it grazes
// one.
spec fn stop_alike(
  sheets: [Sheet],
  blockers: [Blocker],
  light: Light,
  sample: Point,
  target: Point,
) -> Bool {
  (any blocker in blockers { grazes(blocker, light, sample, target) })
    or (any sheet in sheets { hits(sheet, light, sample, target) })
      == (any blocker in blockers { hides(blocker, light, sample, target) })
}

// Returns the blockers that may stop some of the beam, each with just the edges that cut the beam.
// So one that has no edges stops it all.
pub fn obstacles(light: Light, blockers: [Blocker], cell: Polygon) -> List<Sheet> {
  // What's left out makes no difference to any ray.
  claim every sample: Point {
    every target: Point {
      if is_in_beam(light, cell, sample, target) {
        stop_alike(result, blockers, light, sample, target)
      }
    }
  }

  // It depends only on the blockers that are in reach.
  claim result
    == scene.in_reach(blockers, light).filter_map(blocker => obstacle(blocker, light, cell))

  var sheets = List<Sheet>()
  for blocker in blockers {
    if not light.reaches(blocker) { continue }
    if obstacle(blocker, light, cell) is some(sheet) { sheets.push(sheet) }
  }

  sheets
}

pub proof fn only_reach_matters(light: Light, one: [Blocker], other: [Blocker], cell: Polygon) {
  require scene.in_reach(one, light) == scene.in_reach(other, light)
  claim if obstacles(light, one, cell) returns first
      and obstacles(light, other, cell) returns second {
    first == second
  }
}

fn obstacle(blocker: Blocker, light: Light, cell: Polygon) -> Sheet? {
  proved require scene.is_in_reach(blocker, light)
  claim every sample: Point {
    every target: Point {
      if is_in_beam(light, cell, sample, target) and not grazes(blocker, light, sample, target) {
        hides(blocker, light, sample, target)
          == (result is some(sheet) and hits(sheet, light, sample, target))
      }
    }
  }

  var edges = List<Edge>()
  for index, corner in blocker.outline.corners {
    invariant every sample: Point {
      every target: Point {
        if is_in_beam(light, cell, sample, target) {
          (every edge in edges {
            ray_side(edge.line, blocker.height.value(), light.height.value(), sample, target) >= 0
          })
            == (every done in blocker.outline.corners[..index] {
              ray_side(done.onward, blocker.height.value(), light.height.value(), sample, target)
                >= 0
            })
        }
      }
    }

    match passage(corner.onward, blocker.height, light, cell) {
      :outside => return none
      :inside => {}
      :cut => edges.push(edge_of(blocker.outline, index))
    }
  }

  Sheet { height: blocker.height, edges }
}

// Which side of an edge's line a beam passes, though it may touch the line.
type Passage = inside | outside | cut

// The rays from a corner of the cell to a corner of the light are the furthest to either side.
fn passage(edge: Line, height: Whole, light: Light, cell: Polygon) -> Passage {
  claim every sample: Point {
    every target: Point {
      if is_in_beam(light, cell, sample, target) {
        side = ray_side(edge, height.value(), light.height.value(), sample, target)
        (if result == :inside { side >= 0 }) and (if result == :outside { side <= 0 })
      }
    }
  }

  views = cell.corners.map(corner => ray.project(edge, height, light.height, corner.point))
  proof corners_bound_the_beam(1, edge, height.value(), light, cell)
  proof corners_bound_the_beam(-1, edge, height.value(), light, cell)
  if not views.any(view => light.outline.enters(view)) { return :outside }
  if views.any(view => light.outline.leaves(view)) { :cut } else { :inside }
}
