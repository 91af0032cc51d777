// The facts about triangles that the proofs about areas rest on.
part of plane

// The signed area of a triangle.
pub spec fn triangle(apex: Point, from: Point, to: Point) -> Rational {
  opaque

  claim result.top.sign() == turn(from, to, apex).sign()

  ratio(turn(from, to, apex), turn_per_area(apex, from, to))
}

spec fn turn_per_area(apex: Point, from: Point, to: Point) -> Int {
  claim result > 0

  2 * apex.w.value() * from.w.value() * to.w.value()
}

spec fn cross(from: Point, to: Point) -> Int {
  from.x.value() * to.y.value() - from.y.value() * to.x.value()
}

// A triangle's area is what a detour by one of its corners adds to the area that's swept.
pub proof fn detour_sweeps_triangle(apex: Point, from: Point, to: Point) {
  claim swept(apex, from).plus(swept(from, to)) == triangle(apex, from, to).plus(swept(apex, to))

  (a, f, t) = (apex.w.value(), from.w.value(), to.w.value())
  unit = turn_per_area(apex, from, to)
  rational.ratios_are_equal(cross(apex, from), 2 * a * f, cross(apex, from) * t, unit)
  rational.ratios_are_equal(cross(from, to), 2 * f * t, cross(from, to) * a, unit)
  rational.ratios_are_equal(cross(apex, to), 2 * a * t, cross(apex, to) * f, unit)
  rational.tops_add(cross(apex, from) * t, cross(from, to) * a, unit)
  rational.tops_add(turn(from, to, apex), cross(apex, to) * f, unit)
  prove cross(apex, from) * t + cross(from, to) * a == turn(from, to, apex) + cross(apex, to) * f
}

// The triangle that the apex makes with the part of an edge that's inside the line.
pub spec fn inner_triangle(line: Line, apex: Point, from: Point, to: Point) -> Rational {
  opaque
  if line.at(from) >= 0 and line.at(to) >= 0 { return triangle(apex, from, to) }
  if line.at(from) <= 0 and line.at(to) <= 0 { return rational.zero() }
  (inner, outer) = if line.at(from) > 0 { (from, to) } else { (to, from) }
  ratio(
    turn(from, to, apex) * line.at(inner) * outer.w.value(),
    turn_per_area(apex, from, to) * depth(line, inner, outer),
  )
}

// Three points on a line enclose no area, unless every point is on that line.
pub proof fn triangle_is_flat(line: Line, apex: Point, from: Point, to: Point) {
  require line.at(apex) == 0, line.at(from) == 0, line.at(to) == 0, not line.is_everywhere()
  claim triangle(apex, from, to).top == 0

  prove every point: Point {
    turn(from, to, apex) * line.at(point)
      == turn(from, to, point) * line.at(apex)
        + turn(to, apex, point) * line.at(from)
        + turn(apex, from, point) * line.at(to)
  }
}

pub proof fn crossing_ends_inner_triangle(
  line: Line,
  carrier: Line,
  apex: Point,
  from: Point,
  middle: Point,
  to: Point,
) {
  require line.crosses(carrier, from, to), carrier.runs(from, to)
  require line.at(middle) == 0, carrier.at(middle) == 0
  claim inner_triangle(line, apex, from, to)
    == if line.at(from) > 0 { triangle(apex, from, middle) } else { triangle(apex, middle, to) }

  parts_run_forward(line, carrier, from, middle, to)
  crossing_is_between(line, carrier, from, middle, to)
  prove splits_turn(line, from, middle, to, apex)
  (full, unit) = (turn(from, to, apex), turn_per_area(apex, from, to))
  if line.at(from) > 0 {
    rational.ratios_are_equal(
      full * line.at(from) * to.w.value(),
      unit * depth(line, from, to),
      turn(from, middle, apex),
      turn_per_area(apex, from, middle),
    )
  } else {
    rational.ratios_are_equal(
      full * line.at(to) * from.w.value(),
      unit * depth(line, to, from),
      turn(middle, to, apex),
      turn_per_area(apex, middle, to),
    )
  }
}

// The two sides of a line share out each triangle whose apex is on it.
pub proof fn sides_share_triangle(line: Line, flipped: Line, apex: Point, from: Point, to: Point) {
  require flipped.at(from) == -line.at(from), flipped.at(to) == -line.at(to)
  require line.at(apex) == 0, not line.is_everywhere()
  claim inner_triangle(line, apex, from, to).plus(inner_triangle(flipped, apex, from, to))
    == triangle(apex, from, to)

  (inside, outside) =
    (inner_triangle(line, apex, from, to), inner_triangle(flipped, apex, from, to))
  (full, unit) = (turn(from, to, apex), turn_per_area(apex, from, to))
  if line.at(from) == 0 and line.at(to) == 0 { triangle_is_flat(line, apex, from, to) }
  if inside.top == 0 { rational.zero_adds_nothing(outside, inside) }
  if line.at(from) > 0 > line.at(to) { shares_add_up(line, flipped, from, to, full, unit) }
  if line.at(to) > 0 > line.at(from) { shares_add_up(line, flipped, to, from, full, unit) }
}

proof fn shares_add_up(
  line: Line,
  flipped: Line,
  inner: Point,
  outer: Point,
  top: Int,
  bottom: Int,
) {
  spec inside = top * line.at(inner) * outer.w.value()
  spec outside = top * flipped.at(outer) * inner.w.value()
  spec unit = bottom * depth(line, inner, outer)

  require flipped.at(inner) == -line.at(inner), flipped.at(outer) == -line.at(outer)
  require line.at(inner) > 0, line.at(outer) < 0, bottom > 0

  claim ratio(inside, unit).plus(ratio(outside, bottom * depth(flipped, outer, inner)))
    == ratio(top, bottom)

  rational.tops_add(inside, outside, unit)
  rational.ratios_are_equal(inside + outside, unit, top, bottom)
}
