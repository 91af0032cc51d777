// How the areas of several pieces add up.
part of polygon

pub proof fn one_piece_has_its_area(piece: Polygon) {
  claim total_measure([piece]) == piece.measure()
  claim rational.zero().plus(piece.measure()) == piece.measure()

  rational.zero_adds_nothing(piece.measure(), rational.zero())
}

proof fn a_piece_adds_area(area: Rational, piece: Polygon) {
  claim area.is_below(area.plus(piece.measure()))

  area_is_positive(piece)
  rational.zero_adds_nothing(area, rational.zero())
  rational.plus_keeps_order(rational.zero(), piece.measure(), area)
}

pub proof fn any_piece_has_area(pieces: [Polygon]) {
  claim total_measure(pieces).top.sign() == pieces.size.sign()

  if pieces.last() is some(last) {
    any_piece_has_area(pieces[..pieces.size - 1])
    area_is_positive(last)
    rational.plus_keeps_sign(total_measure(pieces[..pieces.size - 1]), last.measure())
  }
}

proof fn totals_join(first: [Polygon], second: [Polygon]) {
  claim total_measure(first + second) == total_measure(first).plus(total_measure(second))

  if second.last() is some(last) {
    others = second[..second.size - 1]
    totals_join(first, others)
    prove (first + second)[..first.size + others.size] == first + others
    rational.plus_associates(total_measure(first), total_measure(others), last.measure())
  } else {
    rational.zero_adds_nothing(total_measure(first), rational.zero())
  }
}

// `before` is what's left of the pieces that are done, and `left` adds what's left of the next.
proof fn next_piece_adds_no_area(pieces: [Polygon], done: Int, before: [Polygon], left: [Polygon]) {
  require 0 <= done < pieces.size, before.is_prefix_of(left)
  require is_same_or_smaller(before, pieces[..done])
  require is_same_or_smaller(left[before.size..], [pieces[done]])
  claim is_same_or_smaller(left, pieces[..done + 1])

  (added, earlier, next) = (left[before.size..], pieces[..done], pieces[done..done + 1])
  prove left == before + added and pieces[..done + 1] == earlier + next and next == [pieces[done]]
  totals_join(before, added)
  totals_join(earlier, next)
  rational.sums_keep_order(
    total_measure(before),
    total_measure(earlier),
    total_measure(added),
    total_measure(next),
  )
}
