// The geometry that claims are written in. Its numbers are a proof's own, so a proof can make
// points and lines that the code never works out. `value()` turns one of plane.stet's Points or
// Lines into one of these, as it turns a Whole into an Int. None of this is built.
import ./rational { Rational, ratio }

// The point (x / w, y / w).
pub spec data SpecPoint { x: Int, y: Int, w: Int } where w > 0

// The line ax + by + c = 0.
pub spec data SpecLine { a: Int, b: Int, c: Int }

// Positive on the line's inner side, zero on the line, and negative on its outer side.
pub spec fn SpecLine.at(self, point: SpecPoint) -> Int {
  opaque
  @a * point.x + @b * point.y + @c * point.w
}

pub spec fn SpecLine.is_everywhere(self) -> Bool { @a == 0 and @b == 0 and @c == 0 }

pub spec fn SpecLine.flipped(self) -> SpecLine {
  opaque

  claim every point: SpecPoint { result.at(point) == -@at(point) }
  claim result.is_everywhere() == @is_everywhere()

  SpecLine { a: -@a, b: -@b, c: -@c }
}

// A point that's on the line, if any is.
pub spec fn SpecLine.anchor(self) -> SpecPoint {
  opaque

  claim every point: SpecPoint {
    if @at(point) == 0 { @at(result) == 0 }
  }

  if @a != 0 { return SpecPoint { x: -@c * @a.sign(), y: 0, w: @a.abs() } }
  if @b != 0 {
    SpecPoint { x: 0, y: -@c * @b.sign(), w: @b.abs() }
  } else {
    SpecPoint { x: 0, y: 0, w: 1 }
  }
}

// Where the straight path between two points meets the line.
pub spec fn SpecLine.cut(self, from: SpecPoint, to: SpecPoint) -> SpecPoint {
  opaque

  require @at(from).sign() != @at(to).sign()
  claim @at(result) == 0 and not @is_everywhere()
  claim (if @at(from) == 0 { result == from }) and (if @at(to) == 0 { result == to })
  claim every other: SpecLine {
    (if other.at(from) >= 0 and other.at(to) >= 0 { other.at(result) >= 0 })
      and (if other.at(from) <= 0 and other.at(to) <= 0 { other.at(result) <= 0 })
  }

  if @at(from) == 0 { return from }
  if @at(to) == 0 { to } else { mix(from, @at(to).abs(), to, @at(from).abs()) }
}

spec fn mix(one: SpecPoint, weight: Int, other: SpecPoint, other_weight: Int) -> SpecPoint {
  opaque

  require weight > 0, other_weight > 0
  claim every line: SpecLine {
    line.at(result) == weight * line.at(one) + other_weight * line.at(other)
  }

  SpecPoint {
    x: weight * one.x + other_weight * other.x,
    y: weight * one.y + other_weight * other.y,
    w: weight * one.w + other_weight * other.w,
  }
}

// It has its inner side on the left, and is everywhere if the points are in the same place.
pub spec fn line_through(from: SpecPoint, to: SpecPoint) -> SpecLine {
  opaque

  claim result.at(from) == 0 and result.at(to) == 0

  SpecLine {
    a: from.y * to.w - from.w * to.y,
    b: from.w * to.x - from.x * to.w,
    c: from.x * to.y - from.y * to.x,
  }
}

// Positive if the point is to the left of someone who walks from `from` to `to`.
pub spec fn turn(from: SpecPoint, to: SpecPoint, point: SpecPoint) -> Int {
  line_through(from, to).at(point)
}

pub proof fn turn_starts_anywhere(a: SpecPoint, b: SpecPoint, c: SpecPoint) {
  claim turn(a, b, c) == turn(b, c, a) and turn(a, b, c) == turn(c, a, b)
}

// How much further inside the line `near` is than `far`, times a positive number.
pub spec fn SpecLine.depth(self, near: SpecPoint, far: SpecPoint) -> Int {
  @at(near) * far.w - @at(far) * near.w
}

// Whether the point is strictly on one side of the line, and the corner isn't on that side.
pub spec fn SpecLine.separates(self, corner: SpecPoint, point: SpecPoint) -> Bool {
  @at(corner) <= 0 < @at(point) or @at(point) < 0 <= @at(corner)
}

// Seen from a point, whatever is beyond a line is within half a turn, so left turns there add up.
pub proof fn turns_add_up(
  line: SpecLine,
  first: SpecPoint,
  second: SpecPoint,
  third: SpecPoint,
  point: SpecPoint,
) {
  require line.separates(first, point), line.separates(second, point), line.separates(third, point)
  require turn(first, second, point) > 0, turn(second, third, point) > 0
  claim turn(first, third, point) > 0

  prove turn(first, third, point) * line.depth(point, second)
    == turn(first, second, point) * line.depth(point, third)
      + turn(second, third, point) * line.depth(point, first)
}

// A line that has three points on it, though some may be in the same place.
pub spec fn carrier_of(a: SpecPoint, b: SpecPoint, c: SpecPoint) -> SpecLine {
  opaque

  require turn(a, b, c) == 0
  claim result.carries(a, b, c)

  proof turn_starts_anywhere(a, b, c)

  if not line_through(a, b).is_everywhere() { return line_through(a, b) }
  if not line_through(c, a).is_everywhere() {
    line_through(c, a)
  } else {
    SpecLine { a: 0, b: a.w, c: -a.y }
  }
}

pub spec fn SpecLine.carries(self, a: SpecPoint, b: SpecPoint, c: SpecPoint) -> Bool {
  not @is_everywhere() and @at(a) == 0 and @at(b) == 0 and @at(c) == 0
}

pub proof fn carried_is_straight(carrier: SpecLine, a: SpecPoint, b: SpecPoint, c: SpecPoint) {
  require carrier.carries(a, b, c)
  claim turn(a, b, c) == 0

  (p, q, r) = (line_through(b, c), line_through(c, a), line_through(a, b))
  prove turn(a, b, c) * carrier.a == p.a * carrier.at(a) + q.a * carrier.at(b) + r.a * carrier.at(c)
  prove turn(a, b, c) * carrier.b == p.b * carrier.at(a) + q.b * carrier.at(b) + r.b * carrier.at(c)
  prove turn(a, b, c) * carrier.c == p.c * carrier.at(a) + q.c * carrier.at(b) + r.c * carrier.at(c)
}

// Whether no corner of a triangle is on the line's outer side.
pub spec fn SpecLine.holds(self, a: SpecPoint, b: SpecPoint, c: SpecPoint) -> Bool {
  @at(a) >= 0 and @at(b) >= 0 and @at(c) >= 0
}

// Whether the point is strictly inside a triangle.
pub spec fn SpecPoint.is_strictly_amid(self, a: SpecPoint, b: SpecPoint, c: SpecPoint) -> Bool {
  opaque
  every line: SpecLine {
    if line.holds(a, b, c) { line.at(self) > 0 or line.is_everywhere() }
  }
}

pub spec fn middle_of(a: SpecPoint, b: SpecPoint, c: SpecPoint) -> SpecPoint {
  opaque

  require turn(a, b, c) != 0
  claim result.is_strictly_amid(a, b, c)

  prove every line: SpecLine { not line.carries(a, b, c) } by { carried_is_straight(line, a, b, c) }

  mix(mix(a, 1, b, 1), 1, c, 1)
}

// The signed area of the triangle that the origin makes with two points.
pub spec fn swept(from: SpecPoint, to: SpecPoint) -> Rational {
  opaque
  ratio(from.x * to.y - from.y * to.x, 2 * from.w * to.w)
}

// A triangle's edges sweep its area, and a straight path sweeps as much in two steps as in one.
pub proof fn sweeps_add_up(a: SpecPoint, b: SpecPoint, c: SpecPoint) {
  claim swept(a, b).plus(swept(b, c)).plus(swept(c, a)).top.sign() == turn(a, b, c).sign()
  claim if turn(a, b, c) == 0 { swept(a, b).plus(swept(b, c)) == swept(a, c) }

  unit = 2 * a.w * b.w * c.w
  (first, second, third) = (a.x * b.y - a.y * b.x, b.x * c.y - b.y * c.x, c.x * a.y - c.y * a.x)
  rational.ratios_are_equal(first, 2 * a.w * b.w, first * c.w, unit)
  rational.ratios_are_equal(second, 2 * b.w * c.w, second * a.w, unit)
  rational.ratios_are_equal(third, 2 * c.w * a.w, third * b.w, unit)
  rational.ratios_are_equal(a.x * c.y - a.y * c.x, 2 * a.w * c.w, -third * b.w, unit)
  rational.tops_add(first * c.w, second * a.w, unit)
  rational.tops_add(first * c.w + second * a.w, third * b.w, unit)
  prove turn(a, b, c) == first * c.w + second * a.w + third * b.w
}
