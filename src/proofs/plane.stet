// The facts of geometry that the proofs about polygons rest on.
part of plane

// Whether the point is strictly on one side of the line, and the corner isn't on that side.
pub spec fn Line.separates(self, corner: Point, point: Point) -> Bool {
  @at(corner) <= 0 < @at(point) or @at(point) < 0 <= @at(corner)
}

// Seen from a point, whatever is beyond a line is within half a turn, so left turns there add up.
pub proof fn turns_add_up(line: Line, first: Point, second: Point, third: Point, point: Point) {
  require line.separates(first, point), line.separates(second, point), line.separates(third, point)
  require turn(first, second, point) > 0, turn(second, third, point) > 0
  claim turn(first, third, point) > 0

  prove turn(first, third, point) * depth(line, point, second)
    == turn(first, second, point) * depth(line, point, third)
      + turn(second, third, point) * depth(line, point, first)
}

// How much further inside the line `near` is than `far`, times a positive number.
spec fn depth(line: Line, near: Point, far: Point) -> Int {
  line.at(near) * far.w.value() - line.at(far) * near.w.value()
}

// Whether scale * middle == from_weight * from + to_weight * to.
spec fn is_blend(
  middle: Point,
  scale: Int,
  from: Point,
  from_weight: Int,
  to: Point,
  to_weight: Int,
) -> Bool {
  scale * middle.x.value() == from_weight * from.x.value() + to_weight * to.x.value()
    and scale * middle.y.value() == from_weight * from.y.value() + to_weight * to.y.value()
    and scale * middle.w.value() == from_weight * from.w.value() + to_weight * to.w.value()
}

proof fn blend_is_between(
  middle: Point,
  scale: Int,
  from: Point,
  from_weight: Int,
  to: Point,
  to_weight: Int,
) {
  require scale > 0, from_weight > 0, to_weight > 0
  require is_blend(middle, scale, from, from_weight, to, to_weight)
  claim is_between(from, middle, to)

  prove every line: Line {
    scale * line.at(middle) == from_weight * line.at(from) + to_weight * line.at(to)
  }

  prove every point: Point {
    scale * turn(from, middle, point) == to_weight * turn(from, to, point)
  }

  prove every point: Point {
    scale * turn(middle, to, point) == from_weight * turn(from, to, point)
  }
}

// Two lines that aren't parallel share just one point, so it's the blend of the edge's ends that's
// on both.
pub proof fn crossing_is_between(line: Line, carrier: Line, from: Point, middle: Point, to: Point) {
  require line.crosses(carrier, from, to), not are_parallel(carrier, line)
  require line.at(middle) == 0, carrier.at(middle) == 0
  claim is_between(from, middle, to)

  sign = if line.at(from) > 0 { 1 } else { -1 }
  from_weight = -sign * line.at(to) * middle.w.value()
  to_weight = sign * line.at(from) * middle.w.value()
  scale = sign * line.at(from) * to.w.value() - sign * line.at(to) * from.w.value()
  x = scale * middle.x.value() - from_weight * from.x.value() - to_weight * to.x.value()
  y = scale * middle.y.value() - from_weight * from.y.value() - to_weight * to.y.value()
  prove line.a.value() * x + line.b.value() * y
    == scale * line.at(middle) - from_weight * line.at(from) - to_weight * line.at(to)
  prove carrier.a.value() * x + carrier.b.value() * y
    == scale * carrier.at(middle) - from_weight * carrier.at(from) - to_weight * carrier.at(to)
  only_zero_is_on_both(carrier, line, x, y)
  blend_is_between(middle, scale, from, from_weight, to, to_weight)
}

proof fn only_zero_is_on_both(one: Line, other: Line, x: Int, y: Int) {
  require not are_parallel(one, other)
  require one.a.value() * x + one.b.value() * y == 0, other.a.value() * x + other.b.value() * y == 0
  claim x == 0 and y == 0
}
