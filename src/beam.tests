import ./scene

// How many edges each obstacle has, in a beam that's from -2 to 2 on both axes at height 5.
fn edge_counts(blockers: Str) -> List<Int> {
  given = scene.parse("light 10 -3,-3 3,3\nfloor 1x1 -1,-1 1,1\n{blockers}")
  obstacles(given.light, given.blockers, given.grid.cell(0)).map(sheet => sheet.edges.size)
}

test "only the edges that cut the beam are kept" {
  expect edge_counts("blocker 5 -1,-1 1,1\nblocker 5 1,-2 2,2\nblocker 5 -2,-2 2,2") == [4, 1, 0]
}

test "a blocker that only touches the beam, or is out of its reach, is left out" {
  blocker = each("5 2,0 9,9", "0 1,1 9,9", "10 3,-9 9,9", "11 -9,-9 9,9", "-1 -9,-9 9,9")
  expect edge_counts("blocker {blocker}").is_empty()
}

test "a blocker that only the rays near one corner meet is kept" {
  expect edge_counts("blocker 5 4,-1 9,9 -1,4") == [1]
}
