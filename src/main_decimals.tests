// Runs the commands with --decimals, on scenes whose answers are known.
import server/scenarios { CommandResult, run_command, write_file }
import ./main { check_wall, listing, run_on_cells, with_tool }

test "fractions prints decimals in place of ratios" with scenarios {
  centers = """
    0 0 -4,4 lit 1.000
    1 0 0,4 partial 0.500
    2 0 4,4 shadow 0.000
    0 1 -4,0 lit 1.000
    1 1 0,0 partial 0.750
    2 1 4,0 partial 0.500
    """
  cells = """
    0 0 -4,4 partial 0.9414
    1 0 0,4 partial 0.5313
    2 0 4,4 partial 0.1211
    0 1 -4,0 partial 0.9688
    1 1 0,0 partial 0.7500
    2 1 4,0 partial 0.5313
    """
  with_tool(() => {
    expect run_command("fractions corner --decimals 3") == CommandResult { stdout: "{centers}\n" }
    expect run_command("fractions corner --whole-cell --decimals 4")
      == CommandResult { stdout: "{cells}\n" }
  })
}

test "all of a decimal's 40 places are right" with scenarios {
  lines = [
    "light 6 0,-2 2,0 0,2 -2,0",
    "blocker 3 -2,-2 3,-1 0,2",
    "blocker 2 0,-1 3,3",
    "floor 2x2 -4,-4 4,4",
  ]
  expected = """
    0 0 -2,2 partial 0.7266438802083333333333333333333333333333
    1 0 2,2 partial 0.0263943142361111111111111111111111111111
    0 1 -2,-2 partial 0.4205729166666666666666666666666666666667
    1 1 2,-2 partial 0.3087332589285714285714285714285714285714
    """
  with_tool(() => {
    expect run_on_cells("fractions --decimals 40", lines)
      == CommandResult { stdout: "{expected}\n" }
  })
}

test "check prints decimals, and leaves positions and pixels as ratios" with scenarios {
  with_tool(() => {
    write_file("render", "P2\n3 2\n255\n255 140 3 255 191 128\n")
    expect run_command("check corner render --decimals 1")
      == listing(["1 0 0,4 partial 0.5 too-bright 140/255", "2 0 4,4 shadow 0.0 leak 3/255"])

    expect check_wall("--whole-cell --partial-tolerance 0.05 --decimals 3") == listing([
      "0 0 -15/2,0 lit 1.000 false-shadow 254/255",
      "3 0 3/2,0 partial 0.167 too-bright 60/255",
      "5 0 15/2,0 shadow 0.000 leak 1/255",
    ])
  })
}

test "partial never stands beside a zero or a one" with scenarios {
  with_tool(() => {
    write_file("slivers", "light 2 -5000,0 5000,1\nblocker 1 0,-9 9999,9\nfloor 2x1 -9998,0 9998,2")
    write_file("render", "P2 2 1 255  0 255")
    expect run_command("fractions slivers").stdout
      == "0 0 -4999,1 partial 9999/10000\n1 0 4999,1 partial 1/10000\n"
    expect run_command("fractions slivers --decimals 3").stdout
      == "0 0 -4999,1 partial 0.999\n1 0 4999,1 partial 0.001\n"
    expect run_command("check slivers render --decimals 3") == listing(
      ["0 0 -4999,1 partial 0.999 too-dark 0/255", "1 0 4999,1 partial 0.001 too-bright 255/255"],
      samples: 2,
    )
  })
}

test "the last --decimals gives the places, from full light to full shadow" with scenarios {
  text = """
    light 2 -5000,0 5000,0 5000,1 -5000,1
    floor 4x1 -19996,0 19996,2
    blocker 1 0,-9 99999,-9 99999,9 0,9
    """
  expected = """
    0 0 -14997,1 lit 1.000
    1 0 -4999,1 partial 0.999
    2 0 4999,1 partial 0.001
    3 0 14997,1 shadow 0.000
    """
  with_tool(() => {
    write_file("strip", "{text}\n")
    expect run_command("fractions strip --decimals abc --decimals 3")
      == CommandResult { stdout: "{expected}\n" }
  })
}

fn expect_decimals_refused(command: Str) {
  refused = run_command(command)
  expect refused.exit_code == 2 and refused.stdout == "" and refused.stderr.contains("--decimals")
}

test "--decimals takes only a whole number from 1 to 40" with scenarios {
  with_tool(() => {
    write_file("render", "P2 3 2 1  1 1 1 1 1 1")
    for command in ["fractions corner", "check corner render"] {
      for value in ["", "=", " 0", " 41", " -1", " 2.5", " 1e1", " two", " --whole-cell"] {
        expect_decimals_refused("{command} --decimals{value}")
      }

      expect_decimals_refused("{command} --decimals 18446744073709551619")
    }
  })
}

test "map and image refuse --decimals" with scenarios {
  with_tool(() => expect_decimals_refused("{each("map", "image")} corner --decimals 3"))
}
