// How several pieces add up, in their areas and in the points that they hold.
part of polygon

pub proof fn one_piece_has_its_area(piece: Polygon) {
  claim total_measure([piece]) == piece.measure()
  claim rational.zero().plus(piece.measure()) == piece.measure()

  rational.zero_adds_nothing(piece.measure(), rational.zero())
}

proof fn a_piece_adds_area(area: Rational, piece: Polygon) {
  claim area.is_below(area.plus(piece.measure()))

  area_is_positive(piece)
}

pub proof fn any_piece_has_area(pieces: [Polygon]) {
  claim total_measure(pieces).top.sign() == pieces.size.sign()

  if pieces.last() is some(last) {
    any_piece_has_area(pieces[..pieces.size - 1])
    area_is_positive(last)
    rational.plus_keeps_sign(total_measure(pieces[..pieces.size - 1]), last.measure())
  }
}

// `before` is what's left of the pieces that are done, and `left` adds what's left of the next.
proof fn next_piece_adds_no_area(pieces: [Polygon], done: Int, before: [Polygon], left: [Polygon]) {
  require 0 <= done < pieces.size, before.is_prefix_of(left)
  require is_same_or_smaller(before, pieces[..done])
  require is_same_or_smaller(left[before.size..], [pieces[done]])
  claim is_same_or_smaller(left, pieces[..done + 1])

  (added, earlier, next) = (left[before.size..], pieces[..done], pieces[done..done + 1])
  shares_join(:everything, before, added)
  rational.sums_keep_order(
    total_measure(before),
    total_measure(earlier),
    total_measure(added),
    total_measure(next),
  )
}

// Whether `rest` is the part of the polygon that's inside the edges that are done, and the pieces
// make up the part that isn't.
spec fn is_tiled_so_far(
  polygon: Polygon,
  edges: [Line],
  done: Int,
  pieces: [Polygon],
  rest: Polygon,
) -> Bool {
  opaque
  0 <= done <= edges.size and every point: Point {
    if polygon.is_off_border(point) and is_off(edges, point) {
      tiles(
        pieces,
        point,
        polygon.strictly_contains(point) and not edges_contain_or_touch(edges[..done], point),
      )
        and rest.strictly_contains(point)
          == (polygon.strictly_contains(point) and edges_contain_or_touch(edges[..done], point))
        and rest.is_off_border(point)
    }
  }
}

proof fn cut_keeps_tiling(
  polygon: Polygon,
  edges: [Line],
  done: Int,
  pieces: [Polygon],
  rest: Polygon,
  inside: Polygon,
  outside: Polygon,
) {
  require 0 <= done < edges.size, not edges[done].is_everywhere()
  require is_tiled_so_far(polygon, edges, done, pieces, rest)
  require every point: Point {
    if rest.is_off_border(point) and edges[done].at(point) != 0 {
      inside.strictly_contains(point)
          == (rest.strictly_contains(point) and edges[done].at(point) > 0)
        and outside.strictly_contains(point)
          == (rest.strictly_contains(point) and edges[done].at(point) < 0)
        and inside.is_off_border(point)
        and outside.is_off_border(point)
    }
  }

  claim is_tiled_so_far(polygon, edges, done + 1, pieces + [outside], inside)

  prove every point: Point {
    holders(pieces + [outside], point)
      == holders(pieces, point) + (if outside.strictly_contains(point) { 1 } else { 0 })
  }
}

// Whether `left` is what's left of the pieces once the shape is taken away.
spec fn is_remainder(pieces: [Polygon], edges: [Line], left: [Polygon]) -> Bool {
  opaque
  every point: Point {
    if is_off(edges, point) and is_off_borders(pieces, point) {
      holders(left, point)
          == (if edges_contain_or_touch(edges, point) { 0 } else { holders(pieces, point) })
        and is_off_borders(left, point)
    }
  }
}

proof fn next_piece_keeps_tiling(
  pieces: [Polygon],
  edges: [Line],
  done: Int,
  before: [Polygon],
  left: [Polygon],
) {
  require 0 <= done < pieces.size, before.is_prefix_of(left)
  require is_remainder(pieces[..done], edges, before),
    is_remainder([pieces[done]], edges, left[before.size..])
  claim is_remainder(pieces[..done + 1], edges, left)

  remainders_join(pieces[..done], [pieces[done]], edges, before, left[before.size..])
}

proof fn remainders_join(
  first: [Polygon],
  second: [Polygon],
  edges: [Line],
  first_left: [Polygon],
  second_left: [Polygon],
) {
  require is_remainder(first, edges, first_left), is_remainder(second, edges, second_left)
  claim is_remainder(first + second, edges, first_left + second_left)

  unfold is_remainder(first, edges, first_left)
  unfold is_remainder(second, edges, second_left)
}
