// How much of the light a point on the floor sees. The floor is at height 0.
import ./fraction { Fraction }
import ./plane { Line, Point }
import ./polygon { Polygon }
import ./whole { Whole }

pub data Light { height: Whole, outline: Polygon } where height.sign() > 0
pub data Blocker { height: Whole, outline: Polygon }

// The share of the light's area that no blocker hides from the sample.
pub fn visible_fraction(light: Light, blockers: [Blocker], sample: Point) -> Fraction {
  var area = fraction.of_int(0)
  for piece in visible_pieces(light, blockers, sample) { area = area.add(piece.area()) }
  area.div(light.outline.area())
}

// Returns the parts of the light that the sample sees. Each blocker is taken away from what the
// earlier ones left, so none can hide what's already hidden.
fn visible_pieces(light: Light, blockers: [Blocker], sample: Point) -> List<Polygon> {
  var pieces: List<Polygon> = [light.outline]
  for blocker in blockers {
    if blocker.height.sign() < 0 or blocker.height.compare(light.height) > 0 { continue }
    edges = blocker.outline.corners.map(
      corner => project(corner.onward, blocker.height, light.height, sample)
    )
    if light.outline.is_clear_of(edges) { continue }

    var left = List<Polygon>()
    for piece in take pieces {
      if piece.is_clear_of(edges) { left.push(piece) } else { left.append(piece.subtract(edges)) }
    }

    pieces = left
  }

  pieces
}

// Positive if the ray from the sample to a target on the light passes inside an edge at this
// height. It gets there `height / light_height` of the way along, which is at (x / w, y / w).
spec fn ray_side(edge: Line, height: Int, light_height: Int, sample: Point, target: Point) -> Int {
  sample_weight = (light_height - height) * target.w.value()
  target_weight = height * sample.w.value()
  x = sample_weight * sample.x.value() + target_weight * target.x.value()
  y = sample_weight * sample.y.value() + target_weight * target.y.value()
  w = light_height * sample.w.value() * target.w.value()
  edge.a.value() * x + edge.b.value() * y + edge.c.value() * w
}

// Projects a blocker's edge from the sample onto the light's plane. An edge on the floor gives a
// line whose a and b are 0, so that the whole plane is on the sample's side of it.
fn project(edge: Line, height: Whole, light_height: Whole, sample: Point) -> Line {
  claim every target: Point {
    result.at(target) == ray_side(edge, height.value(), light_height.value(), sample, target)
  }

  scale = height.mul(sample.w)
  offset = edge.a.mul(sample.x).add(edge.b.mul(sample.y)).mul(light_height.sub(height))
  Line {
    a: edge.a.mul(scale),
    b: edge.b.mul(scale),
    c: offset.add(edge.c.mul(light_height).mul(sample.w)),
  }
}

pub type Region = shadow | partial | lit

pub fn region_of(visible: Fraction) -> Region {
  claim (result == :shadow) == (visible.top() == 0)
  claim (result == :lit) == (visible.top() == visible.bottom())

  if visible.numerator.sign() == 0 { return :shadow }
  if visible.numerator.compare(visible.denominator) == 0 { :lit } else { :partial }
}
