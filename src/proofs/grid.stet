// Why a sample is still at its cell's center once its common factor is canceled.
part of grid

// `others` is the number of cells along the other axis.
proof fn center_is_midway(
  top: Whole,
  bottom: Whole,
  common: Whole,
  from: Whole,
  to: Whole,
  cell: Int,
  cells: Int,
  others: Int,
) {
  require common.value() > 0, bottom.value() * common.value() == 2 * cells * others
  require top.value() * common.value()
    == (2 * cells * from.value() + (2 * cell + 1) * (to.value() - from.value())) * others
  claim is_midway(top, bottom, from, to, cell, cells)
}
