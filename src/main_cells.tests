// Runs the commands with --whole-cell, on scenes whose answers are known.
import server/scenarios { CommandResult, run_command, write_file }
import ./main { check_wall, listing, run_on_cells, with_tool }

test "fractions gives each cell's mean, at its center's position" with scenarios {
  expected = """
    0 0 -4,4 partial 241/256
    1 0 0,4 partial 17/32
    2 0 4,4 partial 31/256
    0 1 -4,0 partial 31/32
    1 1 0,0 partial 3/4
    2 1 4,0 partial 17/32
    """
  with_tool(() => {
    command = each("fractions corner --whole-cell", "fractions --whole-cell corner")
    expect run_command(command) == CommandResult { stdout: "{expected}\n" }
  })
}

test "a cell's mean counts blockers on the floor and the light, and none above" with scenarios {
  lines = [
    "light 10 -4,-4 4,4",
    "blocker 0 0,0 6,4",
    "blocker 0 5,0 8,0 8,3",
    "blocker 10 2,-9 9,9",
    "blocker 11 -99,-99 99,99",
    "floor 3x1 0,0 12,4",
  ]
  with_tool(() => {
    expect run_on_cells("fractions", lines)
      == CommandResult { stdout: "0 0 2,2 shadow 0\n1 0 6,2 partial 3/16\n2 0 10,2 partial 3/4\n" }
  })
}

test "a cell's mean takes a turned light, slanted edges and a repeated blocker" with scenarios {
  lines = [
    "light 6 0,-2 2,0 0,2 -2,0",
    "blocker 3 -2,-2 3,-1 0,2",
    "blocker 2 0,-1 3,3",
    "blocker 3 0,2 3,-1 -2,-2",
    "floor 2x2 -4,-4 4,4",
  ]
  expected = """
    0 0 -2,2 partial 8929/12288
    1 0 2,2 partial 973/36864
    0 1 -2,-2 partial 323/768
    1 1 2,-2 partial 2213/7168
    """
  with_tool(() => {
    expect run_on_cells("fractions", lines) == CommandResult { stdout: "{expected}\n" }
  })
}

test "map shows no leak in cells that blockers only darken together" with scenarios {
  lines = [
    "light 12 -2,-2 2,2",
    "blocker 6 -6,-9 1,-9 1,9",
    "blocker 6 -6,-9 1,9 -6,9",
    "blocker 4 0,-9 7,9",
    "floor 10x1 -20,-2 20,2",
  ]
  with_tool(() => {
    expect run_on_cells("map", lines) == CommandResult { stdout: ".++####+..\n" }
  })
}

test "image shows the thinnest crack in a huge cell" with scenarios {
  zeros = "0".repeat(20)
  text = """
    light 2 -1,-1 1,1
    blocker 1 -3{zeros},-3{zeros} 0,3{zeros}
    blocker 1 1,-3{zeros} 1{zeros},3{zeros}
    floor 4x1 -3{zeros},-1{zeros} 5{zeros},1{zeros}
    """
  with_tool(() => {
    expect run_on_cells("image", text.lines())
      == CommandResult { stdout: "P2\n4 1\n65535\n0\n1\n32768\n65535\n" }
  })
}

const three_leaves = """
  light 1000 -1000,-1000 1000,1000
  blocker 595 -525,365 -485,375 -510,400
  blocker 430 -671,-278 -631,-268 -656,-243
  blocker 515 214,758 254,768 229,793
  """

test "a thin crack between a roof's parts lets light through" with scenarios {
  lines = [
    three_leaves,
    "blocker 800 -2000,-2000 2000,-2000 2000,1999",
    "blocker 800 -2000,-2000 2000,2000 -2000,2000",
    "floor 2x2 -400,-400 400,400",
  ]
  expected = """
    0 0 -200,200 partial 11396429/38390400000
    1 0 200,200 partial 6015737392259/19190401200000000
    0 1 -200,-200 partial 2959271130749/9825485414400000
    1 1 200,-200 partial 2917854923651/9825485414400000
    """
  with_tool(() => {
    expect run_on_cells("fractions", lines) == CommandResult { stdout: "{expected}\n" }
  })
}

test "a step between the heights of a roof's parts lets light through" with scenarios {
  lines = [
    three_leaves,
    "blocker 800 -2000,-2000 2000,-2000 2000,2000",
    "blocker 801 -2000,-2000 2000,2000 -2000,2000",
    "floor 3x3 -400,-400 400,400",
  ]
  expected = """
    0 0 -800/3,800/3 partial 107359/277171632
    1 0 0,800/3 partial 277181/1385858160
    2 0 800/3,800/3 partial 94523/2771716320
    0 1 -800/3,0 partial 277181/1385858160
    1 1 0,0 partial 94523/2771716320
    2 1 800/3,0 shadow 0
    0 2 -800/3,-800/3 partial 94523/2771716320
    1 2 0,-800/3 shadow 0
    2 2 800/3,-800/3 shadow 0
    """
  with_tool(() => {
    expect run_on_cells("fractions", lines) == CommandResult { stdout: "{expected}\n" }
  })
}

test "a corner that's just out of line counts, among others that lie along an edge" with scenarios {
  lines = [
    "light 100 -100,-100 100,100",
    "floor 3x3 -150,-150 150,150",
    "blocker 50 64,-32 64,0 64,32 64,64 32,64 0,64 -32,64 -64,64 -64,32 -64,0 -64,-32 -64,-64 0,-65 64,-64",
  ]
  expected = """
    0 0 -100,100 partial 369/625
    1 0 0,100 partial 5867/15625
    2 0 100,100 partial 369/625
    0 1 -100,0 partial 17569/46875
    1 1 0,0 partial 57241292831/1228800000000
    2 1 100,0 partial 17569/46875
    0 2 -100,-100 partial 367/625
    1 2 0,-100 partial 11830589/32000000
    2 2 100,-100 partial 367/625
    """
  with_tool(() => {
    expect run_on_cells("fractions", lines) == CommandResult { stdout: "{expected}\n" }
  })
}

test "check accepts a render that averages its pixels only with --whole-cell" with scenarios {
  with_tool(() => {
    write_file("render", "P2\n3 2\n255\n240 135 31 247 191 135\n")
    expect run_command("check corner render --whole-cell") == listing([])
    expect run_command("check corner render") == listing([
      "0 0 -4,4 lit 1 false-shadow 240/255",
      "1 0 0,4 partial 1/2 too-bright 135/255",
      "2 0 4,4 shadow 0 leak 31/255",
      "0 1 -4,0 lit 1 false-shadow 247/255",
      "2 1 4,0 partial 1/2 too-bright 135/255",
    ])
  })
}

test "a cell's region decides its tolerance, and what its fault is called" with scenarios {
  with_tool(() => {
    expect check_wall("--whole-cell --partial-tolerance 0.05") == listing([
      "0 0 -15/2,0 lit 1 false-shadow 254/255",
      "3 0 3/2,0 partial 1/6 too-bright 60/255",
      "5 0 15/2,0 shadow 0 leak 1/255",
    ])
  })
}
