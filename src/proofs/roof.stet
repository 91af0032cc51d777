// Why blockers that are out of reach make no difference to the search for a roof.
part of roof

// Two runs that have met the same blockers within reach have the same heights.
proof fn runs_agree(
  light: Light,
  one: [Blocker],
  one_done: Int,
  other: [Blocker],
  other_done: Int,
  cell: Polygon,
) {
  require heights_to_try(light, one, cell) returns _, heights_to_try(light, other, cell) returns _
  require 0 <= one_done <= one.size, 0 <= other_done <= other.size
  require scene.in_reach(one[..one_done], light) == scene.in_reach(other[..other_done], light)
  decreases one_done + other_done
  claim heights_to_try.given(light, one, cell).after(one_done).heights
    == heights_to_try.given(light, other, cell).after(other_done).heights

  if one_done > 0 and not scene.is_in_reach(one[one_done - 1], light) {
    runs_agree(light, one, one_done - 1, other, other_done, cell)
    return
  }

  if other_done > 0 and not scene.is_in_reach(other[other_done - 1], light) {
    runs_agree(light, one, one_done, other, other_done - 1, cell)
    return
  }

  if one_done > 0 and other_done > 0 {
    prove one[one_done - 1] == other[other_done - 1]
    runs_agree(light, one, one_done - 1, other, other_done - 1, cell)
  }
}

proof fn level_is_in_reach(light: Light, blockers: [Blocker], height: Whole) {
  require 0 <= height.value() <= light.height.value()
  claim blockers.filter(blocker => blocker.height == height)
    == scene.in_reach(blockers, light).filter(blocker => blocker.height == height)
}
