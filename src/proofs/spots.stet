// Points that only a proof works out, so that their numbers needn't be Wholes.
part of plane

pub spec data Spot { x: Int, y: Int, w: Int } where w > 0

pub spec fn Point.spot(self) -> Spot { Spot { x: @x.value(), y: @y.value(), w: @w.value() } }

pub spec fn Line.boundary(self) -> Boundary {
  opaque

  claim every point: Point { result.on(point.spot()) == @at(point) }
  claim if result.is_everywhere() { @is_everywhere() }

  Boundary { a: @a.value(), b: @b.value(), c: @c.value() }
}

// Positive on the boundary's inner side, zero on the boundary, and negative on its outer side.
pub spec fn Boundary.on(self, spot: Spot) -> Int {
  opaque
  @a * spot.x + @b * spot.y + @c * spot.w
}

pub spec fn Boundary.is_everywhere(self) -> Bool { @a == 0 and @b == 0 and @c == 0 }

pub spec fn Boundary.flipped(self) -> Boundary {
  opaque

  claim every spot: Spot { result.on(spot) == -@on(spot) }
  claim result.is_everywhere() == @is_everywhere()

  Boundary { a: -@a, b: -@b, c: -@c }
}

// A spot that's on the boundary, if any is.
pub spec fn Boundary.anchor(self) -> Spot {
  opaque

  claim every spot: Spot {
    if @on(spot) == 0 { @on(result) == 0 }
  }

  if @a != 0 { return Spot { x: -@c * @a.sign(), y: 0, w: @a.abs() } }
  if @b != 0 { Spot { x: 0, y: -@c * @b.sign(), w: @b.abs() } } else { Spot { x: 0, y: 0, w: 1 } }
}

// Where the straight path between two spots meets the boundary.
pub spec fn Boundary.cut(self, from: Spot, to: Spot) -> Spot {
  opaque

  require @on(from).sign() != @on(to).sign()
  claim @on(result) == 0 and not @is_everywhere()
  claim (if @on(from) == 0 { result == from }) and (if @on(to) == 0 { result == to })
  claim every other: Boundary {
    (if other.on(from) >= 0 and other.on(to) >= 0 { other.on(result) >= 0 })
      and (if other.on(from) <= 0 and other.on(to) <= 0 { other.on(result) <= 0 })
  }

  if @on(from) == 0 { return from }
  if @on(to) == 0 { to } else { mix(from, @on(to).abs(), to, @on(from).abs()) }
}

spec fn mix(one: Spot, weight: Int, other: Spot, other_weight: Int) -> Spot {
  opaque

  require weight > 0, other_weight > 0
  claim every boundary: Boundary {
    boundary.on(result) == weight * boundary.on(one) + other_weight * boundary.on(other)
  }

  Spot {
    x: weight * one.x + other_weight * other.x,
    y: weight * one.y + other_weight * other.y,
    w: weight * one.w + other_weight * other.w,
  }
}

// It has its inner side on the left, and is everywhere if the spots are in the same place.
pub spec fn through(from: Spot, to: Spot) -> Boundary {
  opaque

  claim result.on(from) == 0 and result.on(to) == 0

  Boundary {
    a: from.y * to.w - from.w * to.y,
    b: from.w * to.x - from.x * to.w,
    c: from.x * to.y - from.y * to.x,
  }
}

// As `turn` is for points.
pub spec fn bend(a: Spot, b: Spot, c: Spot) -> Int { through(a, b).on(c) }

pub proof fn bend_starts_anywhere(a: Spot, b: Spot, c: Spot) {
  claim bend(a, b, c) == bend(b, c, a) and bend(a, b, c) == bend(c, a, b)
}

// A boundary that has three spots on it, though some may be in the same place.
pub spec fn carrier_of(a: Spot, b: Spot, c: Spot) -> Boundary {
  opaque

  require bend(a, b, c) == 0
  claim result.carries(a, b, c)

  proof bend_starts_anywhere(a, b, c)

  if not through(a, b).is_everywhere() { return through(a, b) }
  if not through(c, a).is_everywhere() { through(c, a) } else { Boundary { a: 0, b: a.w, c: -a.y } }
}

pub spec fn Boundary.carries(self, a: Spot, b: Spot, c: Spot) -> Bool {
  not @is_everywhere() and @on(a) == 0 and @on(b) == 0 and @on(c) == 0
}

pub proof fn carried_is_straight(carrier: Boundary, a: Spot, b: Spot, c: Spot) {
  require carrier.carries(a, b, c)
  claim bend(a, b, c) == 0

  (p, q, r) = (through(b, c), through(c, a), through(a, b))
  prove bend(a, b, c) * carrier.a == p.a * carrier.on(a) + q.a * carrier.on(b) + r.a * carrier.on(c)
  prove bend(a, b, c) * carrier.b == p.b * carrier.on(a) + q.b * carrier.on(b) + r.b * carrier.on(c)
  prove bend(a, b, c) * carrier.c == p.c * carrier.on(a) + q.c * carrier.on(b) + r.c * carrier.on(c)
}

// Whether no corner of a triangle is on the boundary's outer side.
pub spec fn Boundary.holds(self, a: Spot, b: Spot, c: Spot) -> Bool {
  @on(a) >= 0 and @on(b) >= 0 and @on(c) >= 0
}

// Whether the spot is strictly inside a triangle.
pub spec fn Spot.is_amid(self, a: Spot, b: Spot, c: Spot) -> Bool {
  opaque
  every boundary: Boundary {
    if boundary.holds(a, b, c) { boundary.on(self) > 0 or boundary.is_everywhere() }
  }
}

pub spec fn middle_of(a: Spot, b: Spot, c: Spot) -> Spot {
  opaque

  require bend(a, b, c) != 0
  claim result.is_amid(a, b, c)

  prove every boundary: Boundary { not boundary.carries(a, b, c) } by {
    carried_is_straight(boundary, a, b, c)
  }

  mix(mix(a, 1, b, 1), 1, c, 1)
}

// As `swept` is for points.
pub spec fn wedge(from: Spot, to: Spot) -> Rational {
  opaque
  ratio(from.x * to.y - from.y * to.x, 2 * from.w * to.w)
}

pub proof fn spots_stand_for_points(from: Point, to: Point, point: Point) {
  claim wedge(from.spot(), to.spot()) == swept(from, to)
  claim bend(point.spot(), from.spot(), to.spot()) == turn(from, to, point)
}

// The wedges around a triangle add up to its area, and those along a straight path to the path's.
pub proof fn wedges_add_up(a: Spot, b: Spot, c: Spot) {
  claim wedge(a, b).plus(wedge(b, c)).plus(wedge(c, a)).top.sign() == bend(a, b, c).sign()
  claim if bend(a, b, c) == 0 { wedge(a, b).plus(wedge(b, c)) == wedge(a, c) }

  unit = 2 * a.w * b.w * c.w
  (first, second, third) = (a.x * b.y - a.y * b.x, b.x * c.y - b.y * c.x, c.x * a.y - c.y * a.x)
  rational.ratios_are_equal(first, 2 * a.w * b.w, first * c.w, unit)
  rational.ratios_are_equal(second, 2 * b.w * c.w, second * a.w, unit)
  rational.ratios_are_equal(third, 2 * c.w * a.w, third * b.w, unit)
  rational.ratios_are_equal(a.x * c.y - a.y * c.x, 2 * a.w * c.w, -third * b.w, unit)
  rational.tops_add(first * c.w, second * a.w, unit)
  rational.tops_add(first * c.w + second * a.w, third * b.w, unit)
  prove bend(a, b, c) == first * c.w + second * a.w + third * b.w
}
