import random
import ./test_helpers/drawn { between, draw_light, light_height }
import ./test_helpers/values { scene_of, shape }

// The beam is an octagon at height 5, with corners such as (4, 1) and (1, 4).
fn has_roof(blockers: [Str]) -> Bool {
  given = scene_of(light: "10 6,0 0,6 -6,0 0,-6", floor: "1x1 -2,-2 2,2", blockers)
  is_over(given.light, given.blockers, given.grid.cell(0))
}

test "a roof may be whole, or have parts that meet or overlap" {
  expect has_roof(["5 -4,-4 4,4"])
  expect has_roof(["5 -9,-9 9,-9 9,9", "3 0,0 1,1", "5 0,0 1,1", "5 -9,-9 9,9 -9,9"])
  expect has_roof(["5 -9,-9 1,9", "5 -1,-9 9,9"])
}

test "a roof needn't reach past the beam" {
  expect has_roof(["5 0,-4 1,-4 4,-1 4,1 1,4 0,4", "5 0,-4 -1,-4 -4,-1 -4,1 -1,4 0,4"])
}

test "a crack, a step, a hole or a missing corner makes it no roof" {
  expect not has_roof(["5 -9,-9 9,-9 1000000000,999999999", "5 -9,-9 9,9 -9,9"])
  expect not has_roof(["5 -9,-9 9,-9 9,9", "6 -9,-9 9,9 -9,9"])
  expect not has_roof(["5 -9,-9 1,9", "5 2,-9 9,9", "5 -9,-9 9,1", "5 -9,2 9,9"])
  expect not has_roof(["5 0,-4 1,-4 4,-1 4,1 0,4", "5 -9,-9 0,9"])
}

test "a cross section is the smallest convex shape that has each ray between corners" (seed: u64) {
  var rng = random.new(seed)
  (corners, first) = (draw_light(edit rng, 4).corners, rng.below(4))
  light = Light { height: Whole(light_height), outline: shape(corners[first..] + corners[..first]) }
  (x, y) = (between(edit rng, 2, 9), between(edit rng, 2, 9))
  cell = shape([(1, 1), (x, 1), (x, y), (1, y)], between(edit rng, 1, 3))
  height = Whole(between(edit rng, 0, light_height))
  rays = cell.corners.flat_map(
    start => light.outline.corners.map(
      end => plane.part_way(start.point, end.point, height, light.height)
    )
  )
  for corner in cross_section(light, cell, height).corners {
    expect rays.any(ray => ray.is_at(corner.point))
    expect rays.all(ray => corner.onward.side(ray) >= 0)
  }
}
