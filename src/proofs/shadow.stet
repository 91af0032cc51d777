// The facts about rays, and about two runs of `visible_pieces`, that the proofs about shadows rest
// on.
part of shadow

proof fn ray_passes_on_same_side(
  edge: Line,
  height: Int,
  light_height: Int,
  sample: Point,
  target: Point,
  hit: Point,
) {
  require light_height > 0, plane.is_part_way(sample, hit, target, height, light_height)
  claim ray_side(edge, height, light_height, sample, target).sign() == edge.at(hit).sign()

  prove ray_side(edge, height, light_height, sample, target) * hit.w.value()
    == edge.at(hit) * (light_height * sample.w.value() * target.w.value())
}

proof fn rays_start_at_the_sample(edge: Line, light_height: Int, sample: Point) {
  claim every target: Point {
    if light_height > 0 {
      ray_side(edge, 0, light_height, sample, target).sign() == edge.at(sample).sign()
    }
  }
}

// Which side of an edge a ray passes, times a sign, as a function of where the ray starts.
pub spec fn seen_from(
  target: Point,
  edge: Line,
  height: Int,
  light_height: Int,
  sign: Int,
) -> plane.Boundary {
  opaque

  claim every sample: Point {
    result.at(sample) == sign * ray_side(edge, height, light_height, sample, target)
  }

  (a, b, w) = (sign * edge.a.value(), sign * edge.b.value(), target.w.value())
  plane.Boundary {
    a: a * (light_height - height) * w,
    b: b * (light_height - height) * w,
    c: height * (a * target.x.value() + b * target.y.value())
      + sign * edge.c.value() * light_height * w,
  }
}

// The same, as a function of where the ray ends.
pub spec fn seen_by(
  sample: Point,
  edge: Line,
  height: Int,
  light_height: Int,
  sign: Int,
) -> plane.Boundary {
  opaque

  claim every target: Point {
    result.at(target) == sign * ray_side(edge, height, light_height, sample, target)
  } by {
    prove ray_side(edge, height, light_height, sample, target)
      == ray_side(edge, light_height - height, light_height, target, sample)
  }

  seen_from(sample, edge, light_height - height, light_height, sign)
}

// Two runs that have met the same blockers within reach have the same pieces.
proof fn runs_agree(
  light: Light,
  one: [Blocker],
  one_done: Int,
  other: [Blocker],
  other_done: Int,
  sample: Point,
) {
  require visible_pieces(light, one, sample) returns _,
    visible_pieces(light, other, sample) returns _
  require 0 <= one_done <= one.size, 0 <= other_done <= other.size
  require in_reach(one[..one_done], light) == in_reach(other[..other_done], light)
  decreases one_done + other_done
  claim visible_pieces.given(light, one, sample).after(one_done).pieces
    == visible_pieces.given(light, other, sample).after(other_done).pieces

  if one_done > 0 and not is_in_reach(one[one_done - 1], light) {
    runs_agree(light, one, one_done - 1, other, other_done, sample)
    return
  }

  if other_done > 0 and not is_in_reach(other[other_done - 1], light) {
    runs_agree(light, one, one_done, other, other_done - 1, sample)
    return
  }

  if one_done > 0 and other_done > 0 {
    prove one[one_done - 1] == other[other_done - 1]
    runs_agree(light, one, one_done - 1, other, other_done - 1, sample)
  }
}

proof fn run_never_gains_area(
  light: Light,
  blockers: [Blocker],
  sample: Point,
  from: Int,
  to: Int,
) {
  require visible_pieces(light, blockers, sample) returns _, 0 <= from <= to <= blockers.size
  claim polygon.is_same_or_smaller(
    visible_pieces.given(light, blockers, sample).after(to).pieces,
    visible_pieces.given(light, blockers, sample).after(from).pieces,
  )

  if from < to {
    run_never_gains_area(light, blockers, sample, from, to - 1)
    rational.order_is_transitive(
      total_measure(visible_pieces.given(light, blockers, sample).after(to).pieces),
      total_measure(visible_pieces.given(light, blockers, sample).after(to - 1).pieces),
      total_measure(visible_pieces.given(light, blockers, sample).after(from).pieces),
    )
  }
}

proof fn longer_run_has_no_more(light: Light, fewer: [Blocker], more: [Blocker], sample: Point) {
  require visible_pieces(light, fewer, sample) returns _,
    visible_pieces(light, more, sample) returns _
  require fewer.is_prefix_of(more)
  claim polygon.is_same_or_smaller(
    visible_pieces(light, more, sample),
    visible_pieces(light, fewer, sample),
  )

  runs_agree(light, fewer, fewer.size, more, fewer.size, sample)
  run_never_gains_area(light, more, sample, fewer.size, more.size)
}
