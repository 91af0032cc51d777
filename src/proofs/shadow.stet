// The facts about rays, and about the area that's left open, that the proofs about shadows rest on.
part of shadow

proof fn ray_passes_on_same_side(
  edge: Line,
  height: Int,
  light_height: Int,
  sample: Point,
  target: Point,
  hit: Point,
) {
  require light_height > 0, plane.is_part_way(sample, hit, target, height, light_height)
  claim ray_side(edge, height, light_height, sample, target).sign() == edge.at(hit).sign()

  prove ray_side(edge, height, light_height, sample, target) * hit.w.value()
    == edge.at(hit) * (light_height * sample.w.value() * target.w.value())
}

proof fn rays_start_at_the_sample(edge: Line, light_height: Int, sample: Point) {
  claim every target: Point {
    if light_height > 0 {
      ray_side(edge, 0, light_height, sample, target).sign() == edge.at(sample).sign()
    }
  }
}

// Which side of an edge a ray passes, times a sign, as a function of where the ray starts.
pub spec fn seen_from(
  target: Point,
  edge: Line,
  height: Int,
  light_height: Int,
  sign: Int,
) -> SpecLine {
  opaque

  claim every sample: Point {
    result.at(sample.value()) == sign * ray_side(edge, height, light_height, sample, target)
  }

  (a, b, w) = (sign * edge.a.value(), sign * edge.b.value(), target.w.value())
  SpecLine {
    a: a * (light_height - height) * w,
    b: b * (light_height - height) * w,
    c: height * (a * target.x.value() + b * target.y.value())
      + sign * edge.c.value() * light_height * w,
  }
}

// The same, as a function of where the ray ends.
pub spec fn seen_by(
  sample: Point,
  edge: Line,
  height: Int,
  light_height: Int,
  sign: Int,
) -> SpecLine {
  opaque

  claim every target: Point {
    result.at(target.value()) == sign * ray_side(edge, height, light_height, sample, target)
  } by {
    prove ray_side(edge, height, light_height, sample, target)
      == ray_side(edge, light_height - height, light_height, target, sample)
  }

  seen_from(sample, edge, light_height - height, light_height, sign)
}

// Whether, in any zone, the pieces have just the light's area that the blockers leave open.
spec fn has_open_area(pieces: [Polygon], light: Light, blockers: [Blocker], sample: Point) -> Bool {
  opaque

  claim if result {
    polygon.total_in(:everything, pieces)
      == light.outline.measure_in(left_open(:everything, light, blockers, sample))
  }

  every zone: Zone {
    polygon.total_in(zone, pieces)
      == light.outline.measure_in(left_open(zone, light, blockers, sample))
  }
}

proof fn next_blocker_takes_its_area(
  light: Light,
  blockers: [Blocker],
  done: Int,
  sample: Point,
  edges: [Line],
  before: [Polygon],
  pieces: [Polygon],
) {
  require 0 <= done < blockers.size, is_in_reach(blockers[done], light)
  require polygon.values_of(edges) == silhouette(blockers[done], light, sample)
  require has_open_area(before, light, blockers[..done], sample)
  require polygon.has_area_outside(pieces, before, edges)
    or (pieces == before and any edge in edges { light.outline.is_beyond(edge) })
  claim has_open_area(pieces, light, blockers[..done + 1], sample)

  prove every zone: Zone {
    polygon.total_in(zone, pieces)
      == light.outline.measure_in(left_open(zone, light, blockers[..done + 1], sample))
  } by {
    open = left_open(zone.without(polygon.values_of(edges)), light, blockers[..done], sample)
    if edges.find_where(edge => light.outline.is_beyond(edge)) is some(index) {
      polygon.points_are_beyond(light.outline, edges[index])
      polygon.same_points_have_same_area(
        light.outline,
        open,
        left_open(zone, light, blockers[..done], sample),
      )
    }
  }
}

proof fn nothing_reopens(light: Light, blockers: [Blocker], done: Int, sample: Point) {
  spec open = left_open(:everything, light, blockers, sample)

  require 0 <= done <= blockers.size, has_open_area([], light, blockers[..done], sample)

  claim light.outline.measure_in(open) == rational.zero()

  again = left_open(open, light, blockers[..done], sample)
  polygon.same_points_have_same_area(light.outline, open, again)
}
