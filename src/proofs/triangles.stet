// The facts about triangles that the proofs about areas rest on.
part of plane

// The signed area of a triangle.
pub spec fn triangle(apex: Point, from: Point, to: Point) -> Rational {
  opaque

  claim result.top.sign() == turn(from, to, apex).sign()

  ratio(turn(from, to, apex), turn_per_area(apex, from, to))
}

spec fn turn_per_area(apex: Point, from: Point, to: Point) -> Int {
  claim result > 0

  2 * apex.w.value() * from.w.value() * to.w.value()
}

spec fn cross(from: Point, to: Point) -> Int {
  from.x.value() * to.y.value() - from.y.value() * to.x.value()
}

// A triangle's area is what a detour by one of its corners adds to the area that's swept.
pub proof fn detour_sweeps_triangle(apex: Point, from: Point, to: Point) {
  claim swept(apex, from).plus(swept(from, to)) == triangle(apex, from, to).plus(swept(apex, to))

  (a, f, t) = (apex.w.value(), from.w.value(), to.w.value())
  unit = turn_per_area(apex, from, to)
  rational.ratios_are_equal(cross(apex, from), 2 * a * f, cross(apex, from) * t, unit)
  rational.ratios_are_equal(cross(from, to), 2 * f * t, cross(from, to) * a, unit)
  rational.ratios_are_equal(cross(apex, to), 2 * a * t, cross(apex, to) * f, unit)
  rational.tops_add(cross(apex, from) * t, cross(from, to) * a, unit)
  rational.tops_add(turn(from, to, apex), cross(apex, to) * f, unit)
  prove cross(apex, from) * t + cross(from, to) * a == turn(from, to, apex) + cross(apex, to) * f
}
