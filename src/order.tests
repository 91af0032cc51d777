import ./test_helpers/values { scene_of }

// The blockers' positions as they're listed, in the order that they're taken away.
fn order_of(blockers: [Str]) -> List<Int> {
  listed = scene_of(light: "10 -1,-1 1,1", floor: "1x1 -1,-1 1,1", blockers).blockers
  largest_first(listed).map(blocker => listed.find(blocker) else panic("none is new"))
}

test "a blocker comes earlier if it's larger or lower" {
  expect order_of([]) == []
  expect order_of(["5 0,0 1,1", "8 0,0 9,9", "1 0,0 2,2", "0 0,0 1,1"]) == [3, 2, 1, 0]
}

test "a mesh counts as one shape, and keeps its order" {
  expect order_of(["5 0,0 1,2", "5 10,0 13,3", "5 3,0 6,2", "5 1,0 3,2"]) == [0, 2, 3, 1]
  expect order_of(["5 0,0 1,2", "5 10,0 13,3", "5 3,0 6,2", "6 1,0 3,2"]) == [1, 2, 3, 0]
}
