// Why a zone's area doesn't depend on where it's cut.
part of zone

// A straight path sweeps as much in two steps as in one.
pub proof fn steps_add_up(zone: Zone, carrier: SpecLine, a: SpecPoint, b: SpecPoint, c: SpecPoint) {
  require carrier.carries(a, b, c)
  decreases (zone.splits(), 1)
  claim zone.swept(a, b).plus(zone.swept(b, c)) == zone.swept(a, c)

  if zone is :split(border, inner, outer) {
    (is_a_in, is_b_in, is_c_in) = (border.at(a) >= 0, border.at(b) >= 0, border.at(c) >= 0)
    if is_a_in != is_c_in { steps_cross_once(border, inner, outer, carrier, a, b, c) }
    if is_a_in == is_c_in and is_a_in != is_b_in {
      steps_cross_twice(border, inner, outer, carrier, a, b, c)
    }

    steps_add_up(inner, carrier, a, b, c)
    steps_add_up(outer, carrier, a, b, c)
  } else {
    spec_plane.carried_is_straight(carrier, a, b, c)
    spec_plane.sweeps_add_up(a, b, c)
    rational.zero_adds_nothing(rational.zero(), rational.zero())
  }
}

proof fn steps_cross_once(
  border: SpecLine,
  inner: Zone,
  outer: Zone,
  carrier: SpecLine,
  a: SpecPoint,
  b: SpecPoint,
  c: SpecPoint,
) {
  spec zone = Zone.split(border, inner, outer)

  require carrier.carries(a, b, c), (border.at(a) >= 0) != (border.at(c) >= 0)
  decreases (zone.splits(), 0)

  claim zone.swept(a, b).plus(zone.swept(b, c)) == zone.swept(a, c)

  (near, far) = if border.at(a) >= 0 { (inner, outer) } else { (outer, inner) }
  is_b_near = (border.at(a) >= 0) == (border.at(b) >= 0)
  cut = if is_b_near { border.cut(b, c) } else { border.cut(a, b) }
  (direct, anchor) = (border.cut(a, c), border.anchor())
  steps_add_up(near, carrier, a, b, cut)
  steps_add_up(near, carrier, a, cut, direct)
  steps_add_up(near, border, cut, direct, anchor)
  steps_add_up(far, border, anchor, direct, cut)
  steps_add_up(far, carrier, direct, cut, c)
  steps_add_up(far, carrier, cut, b, c)
  rational.compare_sums(zone.swept(a, b).plus(zone.swept(b, c)), zone.swept(a, c))
}

proof fn steps_cross_twice(
  border: SpecLine,
  inner: Zone,
  outer: Zone,
  carrier: SpecLine,
  a: SpecPoint,
  b: SpecPoint,
  c: SpecPoint,
) {
  spec zone = Zone.split(border, inner, outer)

  require carrier.carries(a, b, c)
  require (border.at(a) >= 0) != (border.at(b) >= 0), (border.at(b) >= 0) != (border.at(c) >= 0)
  decreases (zone.splits(), 0)

  claim zone.swept(a, b).plus(zone.swept(b, c)) == zone.swept(a, c)

  (near, far) = if border.at(a) >= 0 { (inner, outer) } else { (outer, inner) }
  (out, back, anchor) = (border.cut(a, b), border.cut(b, c), border.anchor())
  unfold zone.swept(a, c)
  steps_add_up(near, border, out, anchor, back)
  steps_add_up(near, carrier, a, out, back)
  steps_add_up(near, carrier, a, back, c)
  steps_add_up(far, carrier, out, b, back)
  steps_add_up(far, border, anchor, out, back)
  steps_add_up(far, border, anchor, back, anchor)
  steps_add_up(far, border, anchor, anchor, anchor)
  rational.compare_sums(zone.swept(a, b).plus(zone.swept(b, c)), zone.swept(a, c))
}

pub proof fn return_sweeps_nothing(zone: Zone, from: SpecPoint, to: SpecPoint) {
  claim zone.swept(from, from) == rational.zero()
  claim zone.swept(from, to).plus(zone.swept(to, from)) == rational.zero()

  carrier = spec_plane.carrier_of(from, to, from)
  steps_add_up(zone, carrier, from, to, from)  // Going there and back is like staying put.
  steps_add_up(zone, carrier, from, from, from)
  rational.compare_sums(zone.swept(from, from), rational.zero())
}

pub proof fn triangle_is_flat(
  zone: Zone,
  carrier: SpecLine,
  a: SpecPoint,
  b: SpecPoint,
  c: SpecPoint,
) {
  require carrier.carries(a, b, c)
  claim zone.triangle(a, b, c) == rational.zero()

  steps_add_up(zone, carrier, a, b, c)
  return_sweeps_nothing(zone, a, c)
}

spec fn Zone.splits(self) -> Int {
  claim result >= 0

  if self is :split(_, inner, outer) { 1 + inner.splits() + outer.splits() } else { 0 }
}

spec fn next_border(one: Zone, other: Zone) -> SpecLine {
  if one is :split(border, _, _) { return border }
  if other is :split(border, _, _) { border } else { SpecLine { a: 0, b: 0, c: 0 } }
}

// What's on one side of the border, if the zone is split by it.
spec fn Zone.beside(self, border: SpecLine, is_inner: Bool) -> Zone {
  if self is :split(own, inner, outer) and own == border {
    if is_inner { inner } else { outer }
  } else {
    self
  }
}

spec fn is_crossed(border: SpecLine, from: SpecPoint, to: SpecPoint) -> Bool {
  border.at(from) < 0 < border.at(to) or border.at(to) < 0 < border.at(from)
}

// How many of a triangle's edges the border crosses.
spec fn crossings(border: SpecLine, a: SpecPoint, b: SpecPoint, c: SpecPoint) -> Int {
  (if is_crossed(border, a, b) { 1 } else { 0 })
    + (if is_crossed(border, b, c) { 1 } else { 0 })
    + (if is_crossed(border, c, a) { 1 } else { 0 })
}

proof fn unsplit_part_has_no_more(
  part: Zone,
  whole: Zone,
  a: SpecPoint,
  b: SpecPoint,
  c: SpecPoint,
) {
  require turn(a, b, c) >= 0, part.is_part_of(whole, a, b, c)
  require part is :everything | :nothing, whole is :everything | :nothing
  claim not whole.triangle(a, b, c).is_below(part.triangle(a, b, c))

  spec_plane.sweeps_add_up(a, b, c)
  rational.zero_adds_nothing(rational.zero(), rational.zero())
  if turn(a, b, c) > 0 {
    middle = spec_plane.middle_of(a, b, c)
    prove if part.has(middle) { whole.has(middle) }
  }
}

proof fn one_side_is_enough(
  zone: Zone,
  border: SpecLine,
  a: SpecPoint,
  b: SpecPoint,
  c: SpecPoint,
) {
  spec side = zone.beside(border, border.holds(a, b, c))

  require crossings(border, a, b, c) == 0

  claim side.triangle(a, b, c) == zone.triangle(a, b, c) by {
    if zone is :split(own, inner, outer) and own == border and not border.holds(a, b, c) {
      outer_triangle(border, inner, outer, a, b, c)
    }
  }

  claim every point: SpecPoint {
    if point.is_strictly_amid(a, b, c) { side.has(point) == zone.has(point) }
  } by {
    prove border.holds(a, b, c) or border.flipped().holds(a, b, c)
  }
}

proof fn outer_triangle(
  border: SpecLine,
  inner: Zone,
  outer: Zone,
  a: SpecPoint,
  b: SpecPoint,
  c: SpecPoint,
) {
  spec zone = Zone.split(border, inner, outer)

  require border.at(a) <= 0, border.at(b) <= 0, border.at(c) <= 0, not border.is_everywhere()

  claim zone.triangle(a, b, c) == outer.triangle(a, b, c)

  outer_edge(border, inner, outer, a, b)
  outer_edge(border, inner, outer, b, c)
  outer_edge(border, inner, outer, c, a)
  rational.compare_sums(zone.triangle(a, b, c), outer.triangle(a, b, c))
}

// A point on a border counts as inside it. This is what's swept in taking it to the outer side.
spec fn detour(border: SpecLine, inner: Zone, outer: Zone, point: SpecPoint) -> Rational {
  opaque
  if border.at(point) < 0 { return rational.zero() }
  inner.swept(point, border.anchor()).plus(outer.swept(border.anchor(), point))
}

proof fn outer_edge(border: SpecLine, inner: Zone, outer: Zone, from: SpecPoint, to: SpecPoint) {
  spec zone = Zone.split(border, inner, outer)
  spec late = zone.swept(from, to).plus(detour(border, inner, outer, to))
  spec early = detour(border, inner, outer, from).plus(outer.swept(from, to))

  require border.at(from) <= 0, border.at(to) <= 0, not border.is_everywhere()

  claim late == early

  anchor = border.anchor()
  unfold zone.swept(from, to)
  return_sweeps_nothing(inner, from, anchor)
  return_sweeps_nothing(inner, to, anchor)
  return_sweeps_nothing(outer, to, anchor)
  if border.at(from) == 0 and border.at(to) == 0 {
    steps_add_up(inner, border, from, to, anchor)
    steps_add_up(outer, border, anchor, from, to)
  }

  rational.compare_sums(late, early)
}

proof fn triangle_starts_anywhere(
  part: Zone,
  whole: Zone,
  a: SpecPoint,
  b: SpecPoint,
  c: SpecPoint,
) {
  require turn(a, b, c) >= 0, part.is_part_of(whole, a, b, c)
  claim turn(b, c, a) >= 0
  claim part.is_part_of(whole, b, c, a)
  claim part.triangle(b, c, a) == part.triangle(a, b, c) by {
    rational.compare_sums(part.triangle(b, c, a), part.triangle(a, b, c))
  }

  claim whole.triangle(b, c, a) == whole.triangle(a, b, c) by {
    rational.compare_sums(whole.triangle(b, c, a), whole.triangle(a, b, c))
  }
}

proof fn halves_stay_inside(
  part: Zone,
  whole: Zone,
  border: SpecLine,
  from: SpecPoint,
  to: SpecPoint,
  tip: SpecPoint,
) {
  spec cut = border.cut(from, to)

  require is_crossed(border, from, to),
    turn(from, to, tip) >= 0,
    part.is_part_of(whole, from, to, tip)

  claim turn(from, cut, tip) >= 0 and turn(cut, to, tip) >= 0
  claim part.is_part_of(whole, from, cut, tip) and part.is_part_of(whole, cut, to, tip)

  spec_plane.turn_starts_anywhere(from, to, tip)
  prove every point: SpecPoint {
    if point.is_strictly_amid(from, cut, tip) or point.is_strictly_amid(cut, to, tip) {
      point.is_strictly_amid(from, to, tip)
    }
  }
}

proof fn halves_add_up(
  zone: Zone,
  border: SpecLine,
  from: SpecPoint,
  to: SpecPoint,
  tip: SpecPoint,
) {
  spec cut = border.cut(from, to)
  spec halves = zone.triangle(from, cut, tip).plus(zone.triangle(cut, to, tip))

  require is_crossed(border, from, to)

  claim halves == zone.triangle(from, to, tip)

  steps_add_up(zone, spec_plane.carrier_of(from, to, from), from, cut, to)
  return_sweeps_nothing(zone, cut, tip)
  rational.compare_sums(halves, zone.triangle(from, to, tip))
}
