// Convex polygons, and the area that they enclose.
import ./fraction { Fraction }
import ./plane { Line, Point, turn }
import ./rational { Rational }
import ./spec_plane { SpecLine, SpecPoint }
import ./zone as zones { Zone }

part proofs/polygon, proofs/convex, proofs/triangles, proofs/area, proofs/pieces, proofs/remainder

// Each corner keeps the line of the edge that leaves it. A cut then makes its new corners from two
// of the scene's own lines, so the numbers don't grow however often a polygon is cut.
pub data Corner { point: Point, onward: Line }

// The corners run counterclockwise.
pub type Polygon { pub readonly corners: List<Corner> }
  claim @corners.size > 0 and is_joined(@corners, @corners[0].point)
  claim is_convex(@corners)

// Where an edge ends, on a path that goes through the corners and then on to `end`.
pub spec fn edge_end(corners: [Corner], index: Int, end: Point) -> Point {
  if 0 <= index + 1 < corners.size { corners[index + 1].point } else { end }
}

spec fn Polygon.end_of(self, index: Int) -> Point { edge_end(@corners, index, @corners[0].point) }

// Whether each corner's line goes through both ends of its edge.
pub spec fn is_joined(corners: [Corner], end: Point) -> Bool {
  every index, corner in corners {
    corner.onward.at(corner.point) == 0 and corner.onward.at(edge_end(corners, index, end)) == 0
  }
}

// Whether the point is strictly to the left of each edge of the path.
pub spec fn passes_around(corners: [Corner], end: Point, point: Point) -> Bool {
  every index, corner in corners { turn(corner.point, edge_end(corners, index, end), point) > 0 }
}

// Whether no corner is on the line's outer side.
pub spec fn are_within(corners: [Corner], line: Line) -> Bool {
  every corner in corners { line.at(corner.point) >= 0 }
}

// Whether each edge has a length, and has its line's inner side on the left.
pub spec fn heads_forward(corners: [Corner], end: Point) -> Bool {
  every index, corner in corners {
    corner.onward.advance(corner.point, edge_end(corners, index, end)) > 0
  }
}

// Whether each edge's line faces inward and has no corner outside it, and the shape isn't flat.
pub spec fn is_convex(corners: [Corner]) -> Bool {
  opaque
  corners.size > 0
    and heads_forward(corners, corners[0].point)
    and (every corner in corners { are_within(corners, corner.onward) })
    and any corner in corners { reaches_inside(corners, corner.onward) }
}

pub spec fn reaches_inside(corners: [Corner], line: Line) -> Bool {
  any corner in corners { line.at(corner.point) > 0 }
}

// Whether the point is strictly inside the polygon.
pub spec fn Polygon.strictly_contains(self, point: Point) -> Bool {
  opaque
  passes_around(@corners, @corners[0].point, point)
}

// Whether the point is inside the polygon or on its border. This goes by the corners' points alone.
pub spec fn Polygon.contains_or_touches(self, point: Point) -> Bool {
  opaque
  every index, corner in @corners { turn(corner.point, @end_of(index), point) >= 0 }
}

// The corners' lines enclose the same shape that their points do.
pub proof fn edges_face_inward(polygon: Polygon, point: Point) {
  claim polygon.contains_or_touches(point)
    == every corner in polygon.corners { corner.onward.at(point) >= 0 }

  prove every index, corner in polygon.corners {
    turn(corner.point, polygon.end_of(index), point).sign() == corner.onward.at(point).sign()
  } by {
    edge_bounds_polygon(polygon, index)
    plane.inner_side_is_left(corner.onward, corner.point, polygon.end_of(index), point)
  }
}

// Whether the point is strictly inside the polygon, or else a line separates it from every corner.
pub spec fn Polygon.is_off_border(self, point: Point) -> Bool {
  opaque
  @strictly_contains(point) or any line: Line { are_within(@corners, line) and line.at(point) < 0 }
}

// Whether the point is inside the shape that has these edges, or on its border.
pub spec fn edges_contain_or_touch(edges: [Line], point: Point) -> Bool {
  every edge in edges { edge.at(point) >= 0 }
}

// Whether the point is on none of the lines, apart from those that every point is on.
pub spec fn is_off(lines: [Line], point: Point) -> Bool {
  every line in lines { line.at(point) != 0 or line.is_everywhere() }
}

// Whether no point at all is outside the shape that has these edges.
pub spec fn is_boundless(edges: [Line]) -> Bool {
  every point: Point { edges_contain_or_touch(edges, point) }
}

// How many of the pieces have the point strictly inside them.
pub spec fn holders(pieces: [Polygon], point: Point) -> Int {
  pieces.count(piece => piece.strictly_contains(point))
}

pub spec fn is_off_borders(pieces: [Polygon], point: Point) -> Bool {
  every piece in pieces { piece.is_off_border(point) }
}

// Whether just one of the pieces holds the point if it's wanted, and none does otherwise.
pub spec fn tiles(pieces: [Polygon], point: Point, is_wanted: Bool) -> Bool {
  holders(pieces, point) == (if is_wanted { 1 } else { 0 }) and is_off_borders(pieces, point)
}

pub table Flaw | message: Str {
  no_area      | "the corners enclose no area"
  not_convex   | "the corners don't go around a convex shape"
}

// The points may run either way around. A point that's repeated at once counts as one, and one that
// lies along an edge isn't kept.
pub fn Polygon.new(points: [Point]) -> Polygon {
  // The polygon is the smallest convex one that has all the points, and goes around them once.
  claim if succeeds {
    are_apart(result.corners) and every corner in result.corners {
      points.has(corner.point) and every point in points { corner.onward.at(point) >= 0 }
    }
  }

  forward = outline(points)
  first = forward.first() else fail Flaw.no_area
  is_clockwise = points.any(point => first.onward.side(point) < 0)
  corners = if is_clockwise { outline(points.reversed()) } else { forward }
  if corners.any(corner => points.any(point => corner.onward.side(point) < 0)) {
    fail Flaw.not_convex
  }

  if not corners.any(corner => corners[0].onward.side(corner.point) > 0) { fail Flaw.no_area }

  // An outline that goes around twice would have twice the area.
  if repeats_a_corner(corners) { fail Flaw.not_convex }

  prove every corner in corners {
    every point in points { corner.onward.at(point) >= 0 }
  }

  prove every corner in corners { are_within(corners, corner.onward) }
  prove reaches_inside(corners, corners[0].onward)
  prove corners.size > 1
  prove heads_forward(corners, corners[0].point)
  Polygon { corners }
}

// Whether no two corners are in the same place.
pub spec fn are_apart(corners: [Corner]) -> Bool {
  every i, one in corners {
    every j, other in corners { i == j or not plane.coincide(one.point, other.point) }
  }
}

fn repeats_a_corner(corners: [Corner]) -> Bool {
  claim result == not are_apart(corners)

  any index, one in corners {
    corners[..index].any(earlier => earlier.point.is_at(one.point))
  }
}

fn outline(points: [Point]) -> List<Corner> {
  claim result.size == 0 or is_joined(result, result[0].point)
  claim every corner in result { points.has(corner.point) }
  claim every index, corner in result {
    end = edge_end(result, index, result[0].point)
    plane.coincide(corner.point, end) or corner.onward.advance(corner.point, end) > 0
  }

  ring = turning_points(without_repeats(points))
  List.filled_by(ring.size, at => Corner {
    point: ring[at],
    onward: plane.line_through(ring[at], ring[after(at, ring.size)]),
  })
}

fn without_repeats(points: [Point]) -> List<Point> {
  claim every kept in result { points.has(kept) }

  var ring = List<Point>()
  for point in points {
    if ring.last() is some(last) and last.is_at(point) { continue }
    ring.push(point)
  }

  if ring.size > 1 and ring[0].is_at(ring[ring.size - 1]) { ring.truncate(ring.size - 1) }
  ring
}

// Leaves out the points that a ring goes straight through. One where it doubles back is kept.
fn turning_points(ring: [Point]) -> List<Point> {
  claim every kept in result { ring.has(kept) }

  var turning = List<Point>()
  for at, point in ring {
    if not point.lies_between(ring[previous(at, ring.size)], ring[after(at, ring.size)]) {
      turning.push(point)
    }
  }

  turning
}

// Returns the next position around a ring of this size.
fn after(index: Int, size: Int) -> Int {
  if index == size - 1 { 0 } else { index + 1 }
}

fn previous(index: Int, size: Int) -> Int {
  if index == 0 { size - 1 } else { index - 1 }
}

pub fn Polygon.edges(self) -> List<Line> { @corners.map(corner => corner.onward) }

// Whether the point is inside the polygon or on its border. This goes by the edges' lines.
pub fn Polygon.edges_contain_or_touch(self, point: Point) -> Bool {
  @corners.all(corner => corner.onward.side(point) >= 0)
}

// Returns a point that's strictly inside, which is a weighted mean of the corners.
pub fn Polygon.inner_point(self) -> Point {
  var sum = copy @corners[0].point
  for corner in @corners[1..] {
    sum = Point(sum.x.add(corner.point.x), sum.y.add(corner.point.y), sum.w.add(corner.point.w))
  }

  sum
}

// Returns the position of a corner that's furthest toward the line's outer side.
pub fn Polygon.outermost(self, line: Line) -> Int {
  for index, corner in @corners {
    next = after(index, @corners.size)
    if line.turn_to(corner.onward) < 0 <= line.turn_to(@corners[next].onward) { return next }
  }

  panic("an outline that heads outward has to turn back")
}

pub fn Polygon.is_rectangle(self) -> Bool {
  @corners.size == 4
    and [1, 2, 3].all(at => @corners[at - 1].onward.is_perpendicular_to(@corners[at].onward))
}

// The shoelace formula, for a path that goes through the corners and then on to `end`.
pub spec fn shoelace(corners: [Corner], end: Point) -> Rational {
  last = corners.last() else return rational.zero()
  shoelace(corners[..corners.size - 1], last.point).plus(plane.swept(last.point, end))
}

// The area, as claims name it.
pub spec fn Polygon.measure(self) -> Rational {
  opaque
  shoelace(@corners, @corners[0].point)
}

pub spec fn total_measure(pieces: [Polygon]) -> Rational {
  last = pieces.last() else return rational.zero()
  total_measure(pieces[..pieces.size - 1]).plus(last.measure())
}

// The shoelace formula, for just the area that's in a zone.
pub spec fn shoelace_in(zone: Zone, corners: [Corner], end: Point) -> Rational {
  claim if zone is :everything { result == shoelace(corners, end) }

  last = corners.last() else return rational.zero()
  shoelace_in(zone, corners[..corners.size - 1], last.point)
    .plus(zone.swept(last.point.value(), end.value()))
}

// The area of the polygon's part of a zone.
pub spec fn Polygon.measure_in(self, zone: Zone) -> Rational {
  opaque

  claim if zone is :everything { result == @measure() }

  shoelace_in(zone, @corners, @corners[0].point)
}

pub spec fn total_in(zone: Zone, pieces: [Polygon]) -> Rational {
  claim if zone is :everything { result == total_measure(pieces) }

  last = pieces.last() else return rational.zero()
  total_in(zone, pieces[..pieces.size - 1]).plus(last.measure_in(zone))
}

pub spec fn values_of(edges: [Line]) -> [SpecLine] { edges.map(edge => edge.value()) }

// Whether, in any zone, what's left has just the area that the pieces had outside the shape.
pub spec fn has_area_outside(left: [Polygon], pieces: [Polygon], edges: [Line]) -> Bool {
  opaque
  every zone: Zone {
    total_in(zone, left) == total_in(zone.without(values_of(edges)), pieces)
  }
}

// Whether the pieces are just as they were, or else have less area.
pub spec fn is_same_or_smaller(pieces: [Polygon], before: [Polygon]) -> Bool {
  pieces == before or total_measure(pieces).is_below(total_measure(before))
}

pub fn Polygon.area(self) -> Fraction {
  claim result.value() == @measure()
  claim result.top() > 0 by { area_is_positive(self) }

  var total = fraction.of_int(0)
  for index, corner in @corners {
    invariant total.value() == shoelace(@corners[..index], @end_of(index - 1))

    total = total.add(plane.swept_area(corner.point, @corners[after(index, @corners.size)].point))
  }

  total
}

// Whether some of the polygon is on the line's inner side.
pub fn Polygon.enters(self, line: Line) -> Bool {
  @corners.any(corner => line.side(corner.point) > 0)
}

// Whether some of the polygon is on the line's outer side.
pub fn Polygon.leaves(self, line: Line) -> Bool {
  @corners.any(corner => line.side(corner.point) < 0)
}

// Returns the part that's on the line's inner side, or none if that has no area.
fn Polygon.clip(self, line: Line) -> Polygon? {
  claim (result is not none) == reaches_inside(@corners, line)
  claim if result is some(part) { has_inner_area(part, self, line) }
  claim if result is some(part) { stays_within(part.corners, @corners, line) }
  claim every point: Point {
    if @is_off_border(point) and line.at(point) != 0 {
      is_kept = @strictly_contains(point) and line.at(point) > 0
      if result is some(part) {
        part.strictly_contains(point) == is_kept and part.is_off_border(point)
      } else {
        not is_kept
      }
    }
  }

  proof inside_is_never_cut_off(self)
  start = try @corners.find_where(corner => line.side(corner.point) > 0)
  var at = start, side = 1, kept = List<Corner>()
  for step in 0..@corners.size {
    invariant side == line.at(@corners[at].point).sign()
    invariant has_walked(self, start, step, at, kept)
    invariant is_clipped_so_far(self, line, kept, @corners[at].point)
    invariant is_convex_so_far(self, line, kept, @corners[at].point)
    invariant is_cut_or_whole(self, line, start, step, kept)

    // What's kept has the area of the part that's been passed and is inside the line.
    invariant is_measured_so_far(self, line, start, step, kept, @corners[at].point)

    spec (index, before) = (at, kept)
    corner = @corners[at]
    at = after(at, @corners.size)
    next_side = line.side(@corners[at].point)
    spec end = @corners[at].point
    if side == 0 and next_side < 0 {
      kept.push(Corner { point: corner.point, onward: line })
    } else if side >= 0 {
      kept.push(corner)
    }

    if side * next_side < 0 {
      point = corner.onward.crossing(line)
      proof plane.crossing_is_between(line, corner.onward, corner.point, point, end)
      proof if side < 0 { skip_corner(self, line, kept, corner.point, point) }
      kept.push(Corner { point, onward: if side > 0 { line } else { corner.onward } })
    }

    proof if side < 0 and next_side <= 0 { skip_corner(self, line, kept, corner.point, end) }
    proof step_is_convex(self, line, index, before, kept)
    proof step_is_cut_or_whole(self, line, start, step, before, kept)
    proof step_is_measured(self, line, start, step, before, kept)
    side = next_side
  }

  proof part_is_convex(self, line, start, kept)
  part = Polygon { corners: kept }
  proof clip_is_exact(self, part, line)
  proof part_is_measured(self, line, start, part)
  part
}

// The two parts that a line cuts a polygon into have the polygon's area between them.
pub proof fn a_cut_keeps_the_area(
  polygon: Polygon,
  line: Line,
  flipped: Line,
  inside: Polygon,
  outside: Polygon,
) {
  require every point: Point { flipped.at(point) == -line.at(point) }
  claim if polygon.clip(line) returns some(inside) and polygon.clip(flipped) returns some(outside) {
    outside.measure().plus(inside.measure()) == polygon.measure()
  } by {
    parts_add_up(polygon, line, flipped, inside, outside)
    prove outside.measure_in(:everything).plus(inside.measure_in(:everything))
      == polygon.measure_in(:everything)
  }
}

pub spec fn Polygon.is_beyond(self, line: Line) -> Bool {
  not line.is_everywhere() and not reaches_inside(@corners, line)
}

// Whether one of a shape's edges has the whole polygon outside it. This is only a quick test, which
// can be false of a polygon that narrowly misses one of the shape's corners.
pub fn Polygon.is_clear_of(self, edges: [Line]) -> Bool {
  claim if result {
    every point: Point {
      not (@strictly_contains(point)
        and is_off(edges, point)
        and edges_contain_or_touch(edges, point))
    }
  }

  claim if is_boundless(edges) { not result }
  claim if result {
    any edge in edges { @is_beyond(edge) }
  }

  proof inside_is_never_cut_off(self)
  edges.any(edge => not @enters(edge) and @leaves(edge))
}

// Returns convex pieces that make up what's left once the shape inside all the edges is taken away.
pub fn Polygon.subtract(self, edges: [Line]) -> List<Polygon> {
  claim every point: Point {
    if @is_off_border(point) and is_off(edges, point) {
      tiles(result, point, @strictly_contains(point) and not edges_contain_or_touch(edges, point))
    }
  }

  claim is_same_or_smaller(result, [self])
  claim has_area_outside(result, [self], edges)
  claim if is_boundless(edges) { result.is_empty() }

  var pieces = List<Polygon>(), rest = self
  for done, edge in edges {
    invariant is_tiled_so_far(self, edges, done, pieces, rest)

    // All of the area that's inside the shape is still in the rest.
    invariant is_shared_so_far(self, edges, done, pieces, rest)

    proof uncut_rest_keeps_shares(self, edges, done, pieces, rest)
    flipped = edge.flipped()
    outside = rest.clip(flipped) else continue

    // If nothing is left then the shape missed the polygon, which is best kept in one piece.
    inside = rest.clip(edge) else return [self]
    proof parts_add_up(rest, edge, flipped, inside, outside)
    proof cut_keeps_tiling(self, edges, done, pieces, rest, inside, outside)
    proof cut_keeps_shares(self, edges, done, pieces, rest, inside, outside)
    pieces.push(outside)
    rest = inside
  }

  proof last_rest_is_taken(self, edges, pieces, rest)
  pieces
}

// Takes the shape away from each of the pieces.
pub fn subtract_from_each(take pieces: List<Polygon>, edges: [Line]) -> List<Polygon> {
  claim every point: Point {
    if is_off(edges, point) and is_off_borders(old pieces, point) {
      holders(result, point)
          == (if edges_contain_or_touch(edges, point) { 0 } else { holders(old pieces, point) })
        and is_off_borders(result, point)
    }
  }

  claim is_same_or_smaller(result, old pieces)
  claim has_area_outside(result, old pieces, edges)
  claim if is_boundless(edges) { result.is_empty() }

  var left = List<Polygon>()
  for done, piece in take pieces {
    // The pieces that are done have lost the shape's points.
    invariant is_remainder((old pieces)[..done], edges, left)

    // They've gained no area.
    invariant is_same_or_smaller(left, (old pieces)[..done])

    // They've lost just the area that the shape had.
    invariant has_area_outside(left, (old pieces)[..done], edges)

    spec before = left
    proof clear_piece_loses_nothing(piece, edges)
    if piece.is_clear_of(edges) { left.push(piece) } else { left.append(piece.subtract(edges)) }
    proof next_piece_adds_no_area(old pieces, done, before, left)
    proof next_piece_loses_the_shape(old pieces, edges, done, before, left)
    proof next_piece_keeps_tiling(old pieces, edges, done, before, left)
  }

  left
}

// Returns the part that's inside all the edges, or none if that has no area.
pub fn Polygon.intersect(take self, edges: [Line]) -> Polygon? {
  var part = self
  for edge in edges {
    if part.leaves(edge) { part = try part.clip(edge) }
  }

  part
}
