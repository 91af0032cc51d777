// Why a cell's center and corners stay in place once their common factors are canceled.
part of grid

// `others` is the number of cells along the other axis.
proof fn center_is_midway(
  top: Whole,
  bottom: Whole,
  common: Whole,
  from: Whole,
  to: Whole,
  cell: Int,
  cells: Int,
  others: Int,
) {
  require common.value() > 0, bottom.value() * common.value() == 2 * cells * others
  require top.value() * common.value()
    == (2 * cells * from.value() + (2 * cell + 1) * (to.value() - from.value())) * others
  claim is_midway(top, bottom, from, to, cell, cells)
}

proof fn corner_is_at_start(
  top: Whole,
  bottom: Whole,
  common: Whole,
  from: Whole,
  to: Whole,
  cell: Int,
  cells: Int,
  others: Int,
) {
  require common.value() > 0, bottom.value() * common.value() == cells * others
  require top.value() * common.value()
    == (cells * from.value() + cell * (to.value() - from.value())) * others
  claim is_start(top, bottom, from, to, cell, cells)
}
