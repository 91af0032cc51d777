// The facts about triangles that the proofs about areas rest on.
part of polygon

// The signed area of the zone's part of a triangle.
spec fn triangle(zone: Zone, apex: Point, from: Point, to: Point) -> Rational {
  zone.triangle(apex.value(), from.value(), to.value())
}

spec fn swept(zone: Zone, from: Point, to: Point) -> Rational {
  zone.swept(from.value(), to.value())
}

// The triangle that the apex makes with the part of an edge that's inside the line.
spec fn inner_triangle(zone: Zone, line: Line, apex: Point, from: Point, to: Point) -> Rational {
  opaque
  if line.at(from) >= 0 and line.at(to) >= 0 { return triangle(zone, apex, from, to) }
  if line.at(from) <= 0 and line.at(to) <= 0 { return rational.zero() }
  cut = line.value().cut(from.value(), to.value())
  if line.at(from) > 0 {
    zone.triangle(apex.value(), from.value(), cut)
  } else {
    zone.triangle(apex.value(), cut, to.value())
  }
}

proof fn crossing_ends_inner_triangle(
  zone: Zone,
  line: Line,
  carrier: Line,
  apex: Point,
  from: Point,
  middle: Point,
  to: Point,
) {
  require line.crosses(carrier, from, to), carrier.runs(from, to)
  require line.at(apex) == 0, line.at(middle) == 0, carrier.at(middle) == 0
  claim inner_triangle(zone, line, apex, from, to)
    == if line.at(from) > 0 {
      triangle(zone, apex, from, middle)
    } else {
      triangle(zone, apex, middle, to)
    }

  prove not carrier.value().is_everywhere()

  any_cut_will_do(
    zone,
    line.value(),
    carrier.value(),
    apex.value(),
    from.value(),
    middle.value(),
    to.value(),
  )
}

// Any point that's on both an edge's carrier and the border can stand for the cut.
proof fn any_cut_will_do(
  zone: Zone,
  border: SpecLine,
  carrier: SpecLine,
  apex: SpecPoint,
  from: SpecPoint,
  middle: SpecPoint,
  to: SpecPoint,
) {
  spec cut = border.cut(from, to)

  require border.at(from).sign() != border.at(to).sign(), carrier.carries(from, middle, to)
  require border.at(apex) == 0, border.at(middle) == 0

  claim zone.triangle(apex, from, cut) == zone.triangle(apex, from, middle) by {
    rational.compare_sums(zone.triangle(apex, from, cut), zone.triangle(apex, from, middle))
  }

  claim zone.triangle(apex, cut, to) == zone.triangle(apex, middle, to) by {
    rational.compare_sums(zone.triangle(apex, cut, to), zone.triangle(apex, middle, to))
  }

  zones.steps_add_up(zone, carrier, from, middle, cut)
  zones.steps_add_up(zone, border, middle, cut, apex)
  zones.steps_add_up(zone, border, apex, middle, cut)
  zones.steps_add_up(zone, carrier, middle, cut, to)
}

// The two sides of a line share out each triangle whose apex is on it.
proof fn sides_share_triangle(
  zone: Zone,
  line: Line,
  flipped: Line,
  apex: Point,
  from: Point,
  to: Point,
) {
  spec shares =
    inner_triangle(zone, line, apex, from, to).plus(inner_triangle(zone, flipped, apex, from, to))

  require flipped.at(from) == -line.at(from), flipped.at(to) == -line.at(to)
  require line.at(apex) == 0, not line.is_everywhere()

  claim shares == triangle(zone, apex, from, to)

  (border, tip, start, end) = (line.value(), apex.value(), from.value(), to.value())
  unfold inner_triangle(zone, line, apex, from, to)
  unfold inner_triangle(zone, flipped, apex, from, to)
  if line.at(from) == 0 and line.at(to) == 0 {
    zones.triangle_is_flat(zone, border, tip, start, end)
  }

  if line.at(from) < 0 < line.at(to) or line.at(to) < 0 < line.at(from) {
    cut = border.cut(start, end)
    prove flipped.value().cut(start, end) == cut
    zones.steps_add_up(zone, spec_plane.carrier_of(start, end, start), start, cut, end)
    zones.return_sweeps_nothing(zone, cut, tip)
  }

  rational.compare_sums(shares, triangle(zone, apex, from, to))
}
