// How a ray, from a sample on the floor to a target on the light, passes a blocker's edges. Both a
// cell's center and the whole cell are worked out from this.
import ./plane { Line, Point }
import ./polygon
import ./scene { Blocker, Light, is_in_reach }
import ./spec_plane { SpecLine }
import ./whole { Whole }

part proofs/ray

// Projects a blocker's edge from the sample onto the light's plane. An edge on the floor gives a
// line whose a and b are 0, so that the whole plane is on the sample's side of it.
pub fn project(edge: Line, height: Whole, light_height: Whole, sample: Point) -> Line {
  claim every target: Point {
    result.at(target) == ray_side(edge, height.value(), light_height.value(), sample, target)
  }

  claim if height.value() == 0 and light_height.value() > 0 {
    every target: Point { result.at(target).sign() == edge.at(sample).sign() }
  }

  claim result.value() == seen_by(sample, edge, height.value(), light_height.value(), 1)

  proof rays_start_at_the_sample(edge, light_height.value(), sample)
  scale = height.mul(sample.w)
  offset = edge.a.mul(sample.x).add(edge.b.mul(sample.y)).mul(light_height.sub(height))
  Line {
    a: edge.a.mul(scale),
    b: edge.b.mul(scale),
    c: offset.add(edge.c.mul(light_height).mul(sample.w)),
  }
}

// ---- The terms that claims about rays are written in ----

// Positive if the ray from the sample to a target on the light passes inside an edge at this
// height. It gets there `height / light_height` of the way along, which is at (x / w, y / w).
pub spec fn ray_side(
  edge: Line,
  height: Int,
  light_height: Int,
  sample: Point,
  target: Point,
) -> Int {
  opaque
  sample_weight = (light_height - height) * target.w.value()
  target_weight = height * sample.w.value()
  x = sample_weight * sample.x.value() + target_weight * target.x.value()
  y = sample_weight * sample.y.value() + target_weight * target.y.value()
  w = light_height * sample.w.value() * target.w.value()
  edge.a.value() * x + edge.b.value() * y + edge.c.value() * w
}

// Which side of an edge a ray passes, times a sign, as a function of where the ray starts.
pub spec fn seen_from(
  target: Point,
  edge: Line,
  height: Int,
  light_height: Int,
  sign: Int,
) -> SpecLine {
  opaque

  claim every sample: Point {
    result.at(sample.value()) == sign * ray_side(edge, height, light_height, sample, target)
  }

  (a, b, w) = (sign * edge.a.value(), sign * edge.b.value(), target.w.value())
  SpecLine {
    a: a * (light_height - height) * w,
    b: b * (light_height - height) * w,
    c: height * (a * target.x.value() + b * target.y.value())
      + sign * edge.c.value() * light_height * w,
  }
}

// The same, as a function of where the ray ends.
pub spec fn seen_by(
  sample: Point,
  edge: Line,
  height: Int,
  light_height: Int,
  sign: Int,
) -> SpecLine {
  opaque

  claim every target: Point {
    result.at(target.value()) == sign * ray_side(edge, height, light_height, sample, target)
  } by {
    prove ray_side(edge, height, light_height, sample, target)
      == ray_side(edge, light_height - height, light_height, target, sample)
  }

  seen_from(sample, edge, light_height - height, light_height, sign)
}

pub spec fn hides(blocker: Blocker, light: Light, sample: Point, target: Point) -> Bool {
  is_in_reach(blocker, light) and every corner in blocker.outline.corners {
    ray_side(corner.onward, blocker.height.value(), light.height.value(), sample, target) >= 0
  }
}

// `hides` goes by a blocker's lines. This says what that means for its corners: a blocker hides the
// target just if it covers `hit`, which is where the ray gets to its height.
pub proof fn a_blocker_hides_what_it_covers(
  blocker: Blocker,
  light: Light,
  sample: Point,
  target: Point,
  hit: Point,
) {
  spec (height, light_height) = (blocker.height.value(), light.height.value())

  require 0 <= height <= light_height, plane.is_part_way(sample, hit, target, height, light_height)

  claim hides(blocker, light, sample, target) == blocker.outline.contains_or_touches(hit)

  polygon.edges_face_inward(blocker.outline, hit)
  prove every edge: Line {
    ray_side(edge, height, light_height, sample, target).sign() == edge.at(hit).sign()
  } by {
    ray_passes_on_same_side(edge, height, light_height, sample, target, hit)
  }
}

// Whether the ray meets the line of one of the blocker's edges. Such rays are no share of a beam.
pub spec fn grazes(blocker: Blocker, light: Light, sample: Point, target: Point) -> Bool {
  any corner in blocker.outline.corners {
    ray_side(corner.onward, blocker.height.value(), light.height.value(), sample, target) == 0
  }
}

// The same, for just a blocker that's in reach and off the floor. All of one sample's rays may
// graze a blocker on the floor, so claims about a single sample can't leave those out.
pub spec fn grazes_raised(blocker: Blocker, light: Light, sample: Point, target: Point) -> Bool {
  0 < blocker.height.value() <= light.height.value() and grazes(blocker, light, sample, target)
}
