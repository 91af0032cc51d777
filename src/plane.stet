// Exact points and lines in a horizontal plane. Claims go by their values in spec_plane.stet.
import ./fraction { Fraction }
import ./rational { Rational }
import ./spec_plane { SpecLine, SpecPoint }
import ./whole { Whole }

part proofs/plane

// The point (x / w, y / w). With one denominator that's never reduced, geometry needs no division.
pub type Point { pub readonly x: Whole, pub readonly y: Whole, pub readonly w: Whole }
  claim @w.value() > 0

pub fn Point.new(x: Whole, y: Whole, w: Whole = Whole(1)) -> Point {
  require w.sign() > 0

  Point { x, y, w }
}

Point is Shown {
  fn text(self) -> Text { "{Fraction(@x, @w)},{Fraction(@y, @w)}" }
}

pub spec fn Point.value(self) -> SpecPoint {
  SpecPoint { x: @x.value(), y: @y.value(), w: @w.value() }
}

// How far `to` is from `from` along each axis, times both their denominators.
spec fn run(from: Point, to: Point) -> Int {
  to.x.value() * from.w.value() - from.x.value() * to.w.value()
}

spec fn rise(from: Point, to: Point) -> Int {
  to.y.value() * from.w.value() - from.y.value() * to.w.value()
}

pub spec fn coincide(one: Point, other: Point) -> Bool {
  opaque
  run(one, other) == 0 and rise(one, other) == 0
}

// Whether `middle` is `part / all` of the way from `from` to `to`.
pub spec fn is_part_way(from: Point, middle: Point, to: Point, part: Int, all: Int) -> Bool {
  run(from, middle) * to.w.value() * all == run(from, to) * middle.w.value() * part
    and rise(from, middle) * to.w.value() * all == rise(from, to) * middle.w.value() * part
}

pub fn part_way(from: Point, to: Point, part: Whole, all: Whole) -> Point {
  require all.sign() > 0
  claim is_part_way(from, result, to, part.value(), all.value())

  (from_weight, to_weight) = (all.sub(part).mul(to.w), part.mul(from.w))
  Point(
    from.x.mul(from_weight).add(to.x.mul(to_weight)),
    from.y.mul(from_weight).add(to.y.mul(to_weight)),
    all.mul(from.w).mul(to.w),
  )
}

// Whether the points are in the same place. `==` would also compare their denominators.
pub fn Point.is_at(self, other: Point) -> Bool {
  claim result == coincide(self, other)

  determinant(@x, @w, other.x, other.w).sign() == 0
    and determinant(@y, @w, other.y, other.w).sign() == 0
}

// Whether the point is on the straight path between two others, and at neither end.
pub fn Point.lies_between(self, from: Point, to: Point) -> Bool {
  (x, y) = arrow(from, self)
  (next_x, next_y) = arrow(self, to)
  determinant(x, y, next_x, next_y).sign() == 0 and x.mul(next_x).add(y.mul(next_y)).sign() > 0
}

// The line ax + by + c = 0. Its inner side is where that sum is positive.
pub data Line { a: Whole, b: Whole, c: Whole }

pub spec fn Line.value(self) -> SpecLine {
  SpecLine { a: @a.value(), b: @b.value(), c: @c.value() }
}

// Positive on the line's inner side, zero on the line, and negative on its outer side.
pub spec fn Line.at(self, point: Point) -> Int { @value().at(point.value()) }

// The projection of an edge on the floor is such a line, from a sample that's in line with it.
pub spec fn Line.is_everywhere(self) -> Bool {
  every point: Point { @at(point) == 0 }
}

// Positive if the point is to the left of someone who walks from `from` to `to`.
pub spec fn turn(from: Point, to: Point, point: Point) -> Int {
  spec_plane.turn(from.value(), to.value(), point.value())
}

// Positive if `to` is ahead of `from`, for someone who has the line's inner side on their left.
pub spec fn Line.advance(self, from: Point, to: Point) -> Int {
  opaque
  @b.value() * run(from, to) - @a.value() * rise(from, to)
}

// Whether the line goes through one point and then the other, with its inner side on the left.
pub spec fn Line.runs(self, from: Point, to: Point) -> Bool {
  @at(from) == 0 and @at(to) == 0 and @advance(from, to) > 0
}

// Returns the line through two points, with its inner side on the left.
pub fn line_through(from: Point, to: Point) -> Line {
  claim every point: Point { result.at(point) == turn(from, to, point) }
  claim result.at(from) == 0 and result.at(to) == 0
  claim coincide(from, to) or result.advance(from, to) > 0

  Line {
    a: determinant(from.y, from.w, to.y, to.w),
    b: determinant(from.w, from.x, to.w, to.x),
    c: determinant(from.x, from.y, to.x, to.y),
  }
}

// Returns 1 for a point on the inner side, 0 for one on the line, and -1 for one outside.
pub fn Line.side(self, point: Point) -> Int {
  claim result == if @at(point) < 0 { -1 } else if @at(point) == 0 { 0 } else { 1 }

  if @small_sum(point) is some(sum) { return Int(sum.sign()) }
  @a.mul(point.x).add(@b.mul(point.y)).add(@c.mul(point.w)).sign()
}

// Most of a scene's time goes to `side`, and this is much quicker when each number fits in an Int.
fn Line.small_sum(self, point: Point) -> i128? {
  claim if result is some(sum) { sum == @at(point) }

  across = i128(try @a.to_int()) * i128(try point.x.to_int())
  up = i128(try @b.to_int()) * i128(try point.y.to_int())
  offset = i128(try @c.to_int()) * i128(try point.w.to_int())
  (try across.checked_add(up)).checked_add(offset)
}

// Returns the same line, with its sides swapped.
pub fn Line.flipped(self) -> Line {
  claim every point: Point { result.at(point) == -@at(point) }

  Line { a: @a.neg(), b: @b.neg(), c: @c.neg() }
}

// Returns 1 if the other line heads to the left of this one, -1 if to the right, and otherwise 0.
pub fn Line.turn_to(self, other: Line) -> Int { determinant(@a, @b, other.a, other.b).sign() }

pub fn Line.is_perpendicular_to(self, other: Line) -> Bool {
  @a.mul(other.a).add(@b.mul(other.b)).sign() == 0
}

// Whether the line crosses an edge, which runs along `carrier` from one point to another.
pub spec fn Line.crosses(self, carrier: Line, from: Point, to: Point) -> Bool {
  carrier.at(from) == 0
    and carrier.at(to) == 0
    and (@at(from) < 0 < @at(to) or @at(to) < 0 < @at(from))
}

// Whether a point is strictly between two others, in the terms that proofs about polygons need.
pub spec fn is_between(from: Point, middle: Point, to: Point) -> Bool {
  (every line: Line {
    if line.at(from) >= 0 and line.at(to) >= 0 { line.at(middle) >= 0 }
  })
    and every point: Point {
      if turn(from, to, point) > 0 {
        turn(from, middle, point) > 0 and turn(middle, to, point) > 0
      }
    }
}

pub spec fn are_parallel(one: Line, other: Line) -> Bool {
  one.a.value() * other.b.value() == one.b.value() * other.a.value()
}

// Returns the point where two lines meet, which mustn't be parallel.
pub fn Line.crossing(self, other: Line) -> Point {
  claim @at(result) == 0 and other.at(result) == 0
  claim not are_parallel(self, other)

  x = determinant(@b, @c, other.b, other.c)
  y = determinant(@c, @a, other.c, other.a)
  w = determinant(@a, @b, other.a, other.b)
  if w.sign() == 0 { panic("parallel lines don't cross") }
  if w.sign() < 0 { Point(x.neg(), y.neg(), w.neg()) } else { Point(x, y, w) }
}

// The signed area of the triangle that the origin makes with two points.
pub spec fn swept(from: Point, to: Point) -> Rational { spec_plane.swept(from.value(), to.value()) }

pub fn swept_area(from: Point, to: Point) -> Fraction {
  claim result.value() == swept(from, to)

  Fraction(determinant(from.x, from.y, to.x, to.y), from.w.mul(to.w).mul(Whole(2)))
}

// The area of the parallelogram between two arrows, which is negative if the second points to the
// right of the first.
pub fn cross_product(from: Point, to: Point, other_from: Point, other_to: Point) -> Fraction {
  (x, y) = arrow(from, to)
  (other_x, other_y) = arrow(other_from, other_to)
  Fraction(determinant(x, y, other_x, other_y), from.w.mul(to.w).mul(other_from.w).mul(other_to.w))
}

fn arrow(from: Point, to: Point) -> (Whole, Whole) {
  (determinant(to.x, to.w, from.x, from.w), determinant(to.y, to.w, from.y, from.w))
}

fn determinant(a: Whole, b: Whole, c: Whole, d: Whole) -> Whole {
  claim result.value() == a.value() * d.value() - b.value() * c.value()

  a.mul(d).sub(b.mul(c))
}
