// Why a point of the floor stays in place once its common factors are canceled.
part of grid

// `others` is the number of cells along the other axis.
proof fn canceling_keeps_place(
  top: Whole,
  bottom: Whole,
  common: Whole,
  from: Whole,
  to: Whole,
  part: Int,
  all: Int,
  others: Int,
) {
  require common.value() > 0, bottom.value() * common.value() == all * others
  require top.value() * common.value()
    == (all * from.value() + part * (to.value() - from.value())) * others
  claim is_part_way(top, bottom, from, to, part, all)
}
