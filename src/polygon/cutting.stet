// Cuts a polygon by a line, and by all the edges of another shape.
part of polygon

// Returns the part that's on the line's inner side, or none if that has no area.
fn Polygon.clip(self, line: Line) -> Polygon? {
  claim (result is not none) == reaches_inside(@corners, line)
  claim if result is some(part) { has_inner_area(part, self, line) }
  claim if result is some(part) { stays_within(part.corners, @corners, line) }
  claim every point: Point {
    if @is_off_border(point) and line.at(point) != 0 {
      is_kept = @strictly_contains(point) and line.at(point) > 0
      if result is some(part) {
        part.strictly_contains(point) == is_kept and part.is_off_border(point)
      } else {
        not is_kept
      }
    }
  }

  proof inside_is_never_cut_off(self)
  start = try @corners.find_where(corner => line.side(corner.point) > 0)
  var at = start, side = 1, kept = List<Corner>()
  for step in 0..@corners.size {
    invariant side == line.at(@corners[at].point).sign()
    invariant has_walked(self, start, step, at, kept)
    invariant is_clipped_so_far(self, line, kept, @corners[at].point)
    invariant is_convex_so_far(self, line, kept, @corners[at].point)
    invariant is_cut_or_whole(self, line, start, step, kept)

    // What's kept has the area of the part that's been passed and is inside the line.
    invariant is_measured_so_far(self, line, start, step, kept, @corners[at].point)

    spec (index, before) = (at, kept)
    corner = @corners[at]
    at = after(at, @corners.size)
    next_side = line.side(@corners[at].point)
    spec end = @corners[at].point
    if side == 0 and next_side < 0 {
      kept.push(Corner { point: corner.point, onward: line })
    } else if side >= 0 {
      kept.push(corner)
    }

    if side * next_side < 0 {
      point = corner.onward.crossing(line)
      proof plane.crossing_is_between(line, corner.onward, corner.point, point, end)
      proof if side < 0 { skip_corner(self, line, kept, corner.point, point) }
      kept.push(Corner { point, onward: if side > 0 { line } else { corner.onward } })
    }

    proof if side < 0 and next_side <= 0 { skip_corner(self, line, kept, corner.point, end) }
    proof step_is_convex(self, line, index, before, kept)
    proof step_is_cut_or_whole(self, line, start, step, before, kept)
    proof step_is_measured(self, line, start, step, before, kept)
    side = next_side
  }

  proof part_is_convex(self, line, start, kept)
  part = Polygon { corners: kept }
  proof clip_is_exact(self, part, line)
  proof part_is_measured(self, line, start, part)
  part
}

// The two parts that a line cuts a polygon into have the polygon's area between them.
pub proof fn a_cut_keeps_the_area(
  polygon: Polygon,
  line: Line,
  flipped: Line,
  inside: Polygon,
  outside: Polygon,
) {
  require every point: Point { flipped.at(point) == -line.at(point) }
  claim if polygon.clip(line) returns some(inside) and polygon.clip(flipped) returns some(outside) {
    outside.measure().plus(inside.measure()) == polygon.measure()
  } by {
    parts_add_up(polygon, line, flipped, inside, outside)
    prove outside.measure_in(:everything).plus(inside.measure_in(:everything))
      == polygon.measure_in(:everything)
  }
}

// Returns convex pieces that make up what's left once the shape inside all the edges is taken away.
pub fn Polygon.subtract(self, edges: [Line]) -> List<Polygon> {
  claim every point: Point {
    if @is_off_border(point) and is_off(edges, point) {
      tiles(result, point, @strictly_contains(point) and not edges_contain_or_touch(edges, point))
    }
  }

  claim is_same_or_smaller(result, [self])
  claim has_area_outside(result, [self], edges)
  claim if is_boundless(edges) { result.is_empty() }

  var pieces = List<Polygon>(), rest = self
  for done, edge in edges {
    invariant is_tiled_so_far(self, edges, done, pieces, rest)

    // All of the area that's inside the shape is still in the rest.
    invariant is_shared_so_far(self, edges, done, pieces, rest)

    proof uncut_rest_keeps_shares(self, edges, done, pieces, rest)
    flipped = edge.flipped()
    outside = rest.clip(flipped) else continue

    // If nothing is left then the shape missed the polygon, which is best kept in one piece.
    inside = rest.clip(edge) else return [self]
    proof parts_add_up(rest, edge, flipped, inside, outside)
    proof cut_keeps_tiling(self, edges, done, pieces, rest, inside, outside)
    proof cut_keeps_shares(self, edges, done, pieces, rest, inside, outside)
    pieces.push(outside)
    rest = inside
  }

  proof last_rest_is_taken(self, edges, pieces, rest)
  pieces
}

// Takes the shape away from each of the pieces.
pub fn subtract_from_each(take pieces: List<Polygon>, edges: [Line]) -> List<Polygon> {
  claim every point: Point {
    if is_off(edges, point) and is_off_borders(old pieces, point) {
      holders(result, point)
          == (if edges_contain_or_touch(edges, point) { 0 } else { holders(old pieces, point) })
        and is_off_borders(result, point)
    }
  }

  claim is_same_or_smaller(result, old pieces)
  claim has_area_outside(result, old pieces, edges)
  claim if is_boundless(edges) { result.is_empty() }

  var left = List<Polygon>()
  for done, piece in take pieces {
    // The pieces that are done have lost the shape's points.
    invariant is_remainder((old pieces)[..done], edges, left)

    // They've gained no area.
    invariant is_same_or_smaller(left, (old pieces)[..done])

    // They've lost just the area that the shape had.
    invariant has_area_outside(left, (old pieces)[..done], edges)

    spec before = left
    proof clear_piece_loses_nothing(piece, edges)
    if piece.is_clear_of(edges) { left.push(piece) } else { left.append(piece.subtract(edges)) }
    proof next_piece_adds_no_area(old pieces, done, before, left)
    proof next_piece_loses_the_shape(old pieces, edges, done, before, left)
    proof next_piece_keeps_tiling(old pieces, edges, done, before, left)
  }

  left
}

// Returns the part that's inside all the edges, or none if that has no area.
pub fn Polygon.intersect(take self, edges: [Line]) -> Polygon? {
  var part = self
  for edge in edges {
    if part.leaves(edge) { part = try part.clip(edge) }
  }

  part
}
