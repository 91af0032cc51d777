// The facts of geometry that the proofs about polygons rest on.
part of plane

spec fn depth(line: Line, near: Point, far: Point) -> Int {
  line.value().depth(near.value(), far.value())
}

// Whether scale * middle == from_weight * from + to_weight * to.
spec fn is_blend(
  middle: Point,
  scale: Int,
  from: Point,
  from_weight: Int,
  to: Point,
  to_weight: Int,
) -> Bool {
  scale * middle.x.value() == from_weight * from.x.value() + to_weight * to.x.value()
    and scale * middle.y.value() == from_weight * from.y.value() + to_weight * to.y.value()
    and scale * middle.w.value() == from_weight * from.w.value() + to_weight * to.w.value()
}

proof fn blend_is_between(
  middle: Point,
  scale: Int,
  from: Point,
  from_weight: Int,
  to: Point,
  to_weight: Int,
) {
  require scale > 0, from_weight > 0, to_weight > 0
  require is_blend(middle, scale, from, from_weight, to, to_weight)
  claim is_between(from, middle, to)

  prove every line: Line {
    scale * line.at(middle) == from_weight * line.at(from) + to_weight * line.at(to)
  }

  prove every point: Point {
    scale * turn(from, middle, point) == to_weight * turn(from, to, point)
  }

  prove every point: Point {
    scale * turn(middle, to, point) == from_weight * turn(from, to, point)
  }
}

// Two lines that aren't parallel share just one point, so it's the blend of the edge's ends that's
// on both.
pub proof fn crossing_is_between(line: Line, carrier: Line, from: Point, middle: Point, to: Point) {
  require line.crosses(carrier, from, to), not are_parallel(carrier, line)
  require line.at(middle) == 0, carrier.at(middle) == 0
  claim is_between(from, middle, to)

  sign = if line.at(from) > 0 { 1 } else { -1 }
  from_weight = -sign * line.at(to) * middle.w.value()
  to_weight = sign * line.at(from) * middle.w.value()
  scale = sign * line.at(from) * to.w.value() - sign * line.at(to) * from.w.value()
  x = scale * middle.x.value() - from_weight * from.x.value() - to_weight * to.x.value()
  y = scale * middle.y.value() - from_weight * from.y.value() - to_weight * to.y.value()
  prove line.a.value() * x + line.b.value() * y
    == scale * line.at(middle) - from_weight * line.at(from) - to_weight * line.at(to)
  prove carrier.a.value() * x + carrier.b.value() * y
    == scale * carrier.at(middle) - from_weight * carrier.at(from) - to_weight * carrier.at(to)
  only_zero_is_on_both(carrier, line, x, y)
  blend_is_between(middle, scale, from, from_weight, to, to_weight)
}

proof fn only_zero_is_on_both(one: Line, other: Line, x: Int, y: Int) {
  require not are_parallel(one, other)
  require one.a.value() * x + one.b.value() * y == 0, other.a.value() * x + other.b.value() * y == 0
  claim x == 0 and y == 0
}

// Positive if the other line heads to the left of the first.
pub spec fn veer(one: Line, other: Line) -> Int {
  opaque
  one.a.value() * other.b.value() - one.b.value() * other.a.value()
}

spec fn alignment(one: Line, other: Line) -> Int {
  one.a.value() * other.a.value() + one.b.value() * other.b.value()
}

// A line that runs from one point to another has just the points on their left inside it.
pub proof fn inner_side_is_left(line: Line, from: Point, to: Point, point: Point) {
  require line.runs(from, to)
  claim turn(from, to, point).sign() == line.at(point).sign()

  prove alignment(line, line) > 0
  prove turn(from, to, point) * alignment(line, line)
    == line.at(point) * line.advance(from, to)
      + line.at(from) * line.advance(to, point)
      + line.at(to) * line.advance(point, from)
}

// A walk along `carrier` heads out of the lines that veer left of it, and into those that veer
// right.
proof fn depth_follows_veer(carrier: Line, line: Line, from: Point, to: Point) {
  require carrier.at(from) == 0, carrier.at(to) == 0
  require carrier.advance(from, to) != 0 or veer(carrier, line) != 0
  claim depth(line, from, to).sign()
    == carrier.advance(from, to).sign() * veer(carrier, line).sign()

  prove alignment(carrier, carrier) > 0
  prove depth(line, from, to) * alignment(carrier, carrier)
    == carrier.advance(from, to) * veer(carrier, line)
      + depth(carrier, from, to) * alignment(carrier, line)
}

// An edge that meets a line at `middle` is split into parts that both run forward.
pub proof fn parts_run_forward(line: Line, carrier: Line, from: Point, middle: Point, to: Point) {
  require carrier.runs(from, to), line.at(from).sign() != line.at(to).sign()
  require line.at(middle) == 0, carrier.at(middle) == 0
  claim if line.at(from) > line.at(to) { veer(carrier, line) > 0 } else { veer(carrier, line) < 0 }
  claim line.at(from) == 0 or carrier.runs(from, middle)
  claim line.at(to) == 0 or carrier.runs(middle, to)

  depth_follows_veer(carrier, line, from, to)
  depth_follows_veer(carrier, line, from, middle)
  depth_follows_veer(carrier, line, middle, to)
}

// No line that has a direction goes through all three corners of a triangle.
pub proof fn no_line_holds_a_triangle(
  line: Line,
  other: Line,
  one: Point,
  two: Point,
  three: Point,
) {
  require turn(one, two, three) > 0, veer(line, other) != 0
  claim line.at(one) != 0 or line.at(two) != 0 or line.at(three) != 0

  prove turn(one, two, three) * veer(line, other)
    == line.at(one) * depth(other, two, three)
      + line.at(two) * depth(other, three, one)
      + line.at(three) * depth(other, one, two)
}

// Positive if a walk along the three lines in turn goes forward along the middle one.
spec fn spread(first: Line, middle: Line, last: Line) -> Int {
  opaque
  first.c.value() * veer(middle, last)
    + middle.c.value() * veer(last, first)
    + last.c.value() * veer(first, middle)
}

proof fn spread_from(point: Point, first: Line, middle: Line, last: Line) {
  claim spread(first, middle, last) * point.w.value()
    == middle.at(point) * veer(last, first)
      + last.at(point) * veer(first, middle)
      - first.at(point) * veer(last, middle)
}

// An outline leaves a line along `outward`, and comes back along `inward`. If it has a corner on
// each side of the line, and one that's off `outward`, then it comes back ahead of where it left.
pub proof fn entry_is_ahead(
  line: Line,
  outward: Line,
  exit: Point,
  inward: Line,
  entry: Point,
  inner: Point,
  outer: Point,
  off: Point,
) {
  require line.at(exit) == 0, outward.at(exit) == 0, veer(outward, line) > 0
  require line.at(entry) == 0, inward.at(entry) == 0, veer(inward, line) < 0
  require line.at(inner) > 0, outward.at(inner) >= 0, inward.at(inner) >= 0
  require line.at(outer) < 0, outward.at(outer) >= 0, inward.at(outer) >= 0
  require outward.at(off) > 0, inward.at(off) >= 0
  claim line.advance(exit, entry) > 0

  bend = veer(inward, outward)
  prove spread(outward, line, inward) > 0 by {
    if bend > 0 {
      spread_from(inner, outward, line, inward)
    } else {
      if bend < 0 {
        spread_from(outer, outward, line, inward)
      } else {
        spread_from(off, outward, line, inward)
      }
    }
  }

  prove outward.at(entry) > 0 by { spread_from(entry, outward, line, inward) }
  depth_follows_veer(line, outward, exit, entry)
}
