import ./test_helpers/values { scene_of }

// How many edges each obstacle has, in a beam that's from -2 to 2 on both axes at height 5.
fn edge_counts(blockers: [Str]) -> List<Int> {
  given = scene_of(light: "10 -3,-3 3,3", floor: "1x1 -1,-1 1,1", blockers)
  obstacles(given.light, given.blockers, given.grid.cell(0)).map(sheet => sheet.edges.size)
}

test "only the edges that cut the beam are kept" {
  expect edge_counts(["5 -1,-1 1,1", "5 1,-2 2,2", "5 -2,-2 2,2"]) == [4, 1, 0]
}

test "a blocker that only touches the beam, or is out of its reach, is left out" {
  blocker = each("5 2,0 9,9", "0 1,1 9,9", "10 3,-9 9,9", "11 -9,-9 9,9", "-1 -9,-9 9,9")
  expect edge_counts([blocker]).is_empty()
}

test "a blocker that only the rays near one corner meet is kept" {
  expect edge_counts(["5 4,-1 9,9 -1,4"]) == [1]
}
