// A zone is any part of the plane that has straight borders, such as what some blockers leave open.
// Claims use it to name an area without saying how that was cut into pieces. None of this is built.
import ./rational { Rational }
import ./spec_plane { SpecLine, SpecPoint, turn }

part proofs/zone

// A split has one zone on the line and its inner side, and another on its outer side.
pub spec type Zone = everything | nothing | split(SpecLine, inner: Zone, outer: Zone)

pub spec fn Zone.has(self, point: SpecPoint) -> Bool {
  match self {
    :everything => true
    :nothing => false
    :split(border, inner, outer) => if border.at(point) >= 0 {
      inner.has(point)
    } else {
      outer.has(point)
    }
  }
}

// What's left once the shape inside all the edges is taken away.
pub spec fn Zone.without(self, edges: [SpecLine]) -> Zone {
  opaque

  claim every point: SpecPoint {
    result.has(point) == (@has(point) and any edge in edges { edge.at(point) < 0 })
  }

  last = edges.last() else return :nothing
  :split(last, @without(edges[..edges.size - 1]), self)
}

// An edge's term in the shoelace formula, when only the area that's in the zone counts. Where the
// edge crosses a border, it follows that to one fixed point, changes sides there and comes back. So
// an outline is closed on each side of each border.
pub spec fn Zone.swept(self, from: SpecPoint, to: SpecPoint) -> Rational {
  opaque
  match self {
    :everything => spec_plane.swept(from, to)
    :nothing => rational.zero()
    :split(border, inner, outer) => {
      (near, far) = if border.at(from) >= 0 { (inner, outer) } else { (outer, inner) }
      if (border.at(from) >= 0) == (border.at(to) >= 0) { return near.swept(from, to) }
      (cut, anchor) = (border.cut(from, to), border.anchor())
      near.swept(from, cut)
        .plus(near.swept(cut, anchor))
        .plus(far.swept(anchor, cut))
        .plus(far.swept(cut, to))
    }
  }
}

// The area of the zone's part of a triangle, which is negative if the corners run clockwise.
pub spec fn Zone.triangle(self, a: SpecPoint, b: SpecPoint, c: SpecPoint) -> Rational {
  @swept(a, b).plus(@swept(b, c)).plus(@swept(c, a))
}

// Whether the other zone has each point of a triangle that this one has.
pub spec fn Zone.is_part_of(self, other: Zone, a: SpecPoint, b: SpecPoint, c: SpecPoint) -> Bool {
  opaque
  every point: SpecPoint {
    if point.is_strictly_amid(a, b, c) and @has(point) { other.has(point) }
  }
}

// A part has no more area than the whole, whichever borders each of them is split by.
pub proof fn part_has_no_more(part: Zone, whole: Zone, a: SpecPoint, b: SpecPoint, c: SpecPoint) {
  require turn(a, b, c) >= 0, part.is_part_of(whole, a, b, c)
  decreases (part.splits() + whole.splits(), crossings(next_border(part, whole), a, b, c))
  claim not whole.triangle(a, b, c).is_below(part.triangle(a, b, c))

  border = next_border(part, whole)
  if part.splits() + whole.splits() == 0 {
    unsplit_part_has_no_more(part, whole, a, b, c)
    return
  }

  // A triangle that's on one side of a border only meets what's on that side.
  if crossings(border, a, b, c) == 0 {
    is_inner = border.holds(a, b, c)
    one_side_is_enough(part, border, a, b, c)
    one_side_is_enough(whole, border, a, b, c)
    part_has_no_more(part.beside(border, is_inner), whole.beside(border, is_inner), a, b, c)
    return
  }

  // Any other is cut in two, from where the border crosses an edge to the opposite corner.
  (from, to, tip) = if is_crossed(border, a, b) {
    (a, b, c)
  } else if is_crossed(border, b, c) {
    (b, c, a)
  } else {
    (c, a, b)
  }

  cut = border.cut(from, to)
  triangle_starts_anywhere(part, whole, a, b, c)
  triangle_starts_anywhere(part, whole, b, c, a)
  halves_stay_inside(part, whole, border, from, to, tip)
  part_has_no_more(part, whole, from, cut, tip)
  part_has_no_more(part, whole, cut, to, tip)
  halves_add_up(part, border, from, to, tip)
  halves_add_up(whole, border, from, to, tip)
  rational.sums_stay_at_most(
    part.triangle(from, cut, tip),
    whole.triangle(from, cut, tip),
    part.triangle(cut, to, tip),
    whole.triangle(cut, to, tip),
  )
}
