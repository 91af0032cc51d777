// These tests run the real main on a simulated machine. So do main_cells.tests, main_decimals.tests
// and main_modeled.tests, which share the helpers that come first here.
import server/scenarios { CommandResult, run_command, start_command, write_file }

// The blocker hides all of the light from x = 4 and y = 4 on, and none of it below -4 on either
// axis.
const corner = "light 10 -4,-4 4,4\nblocker 5 0,0 50,50\nfloor 3x2 -6,-2 6,6\n"

pub fn with_tool(steps: fn()) {
  scenarios.run(main, autostart: false, files: [("corner", corner)], steps)
}

fn refusal(message: Str) -> CommandResult {
  CommandResult { exit_code: 2, stderr: "softshadow: {message}\n" }
}

pub fn listing(lines: [Text], samples: Int = 6) -> CommandResult {
  CommandResult {
    exit_code: if lines.is_empty() { 0 } else { 1 },
    stdout: lines.map(line => "{line}\n").join(""),
    stderr: "the render disagrees at {lines.size} of {samples} samples\n",
  }
}

// Runs a command with --whole-cell on a scene that has these lines.
pub fn run_on_cells(command: Str, lines: [Str]) -> CommandResult {
  write_file("cells", lines.join("\n"))
  run_command("{command} cells --whole-cell")
}

// Checks a faulty render of six cells, which run from full light into a wall's full shadow.
pub fn check_wall(options: Str) -> CommandResult {
  write_file("wall", "light 10 -2,-2 2,2\nblocker 5 0,-50 50,50\nfloor 6x1 -9,-2 9,2\n")
  write_file("render", "P2\n6 1\n255\n254 255 225 60 0 1\n")
  run_command("check wall render {options}")
}

// ---- What fractions, map and image print ----

test "fractions lists every sample" with scenarios {
  expected = """
    0 0 -4,4 lit 1
    1 0 0,4 partial 1/2
    2 0 4,4 shadow 0
    0 1 -4,0 lit 1
    1 1 0,0 partial 3/4
    2 1 4,0 partial 1/2
    """
  with_tool(() => {
    expect run_command("fractions corner") == CommandResult { stdout: "{expected}\n" }
  })
}

test "map draws the regions, and image the fractions" with scenarios {
  with_tool(() => {
    expect run_command("map corner") == CommandResult { stdout: ".+#\n.++\n" }
    expect run_command("image corner")
      == CommandResult { stdout: "P2\n3 2\n65535\n65535\n32768\n0\n65535\n49151\n32768\n" }
  })
}

test "image takes a turned light, and blockers that overlap at two heights" with scenarios {
  text = """
    light 7 0,-3 4,-1 2,3 -2,1
    floor 5x3 -13,-5 14,6
    blocker 3 -5,-3 4,-2 0,5
    blocker 5 0,-1 6,-1 6,4 0,4
    """
  levels = "65535 47510 0 0 59  65535 13805 0 7657 8087  63745 3134 12647 26498 30583"
  with_tool(() => {
    write_file("turned", "{text}\n")
    expect run_command("image turned")
      == CommandResult { stdout: "P2\n5 3\n65535\n{levels.words().list().join("\n")}\n" }
  })
}

test "an untidy scene has blockers on the floor, on the light and beyond both" with scenarios {
  text = """
    # The lines come in any order.
    floor 4x1 6,1 -2,-1
    blocker 0 1,0 3,2 # touches two centers
    blocker 10 0,0 9,9

    blocker -1 -99,-99 99,99
    blocker 11 -99,-99 99,99
    blocker 5 0,-1 2,-1 4,-1 4,-1 0,-3 0,-1
    light 10 -4,-4 4,-4 4,4 -4,4 -4,-4
    """
  expected = """
    0 0 -1,0 partial 21/32
    1 0 1,0 shadow 0
    2 0 3,0 shadow 0
    3 0 5,0 partial 19/32
    """
  with_tool(() => {
    write_file("untidy", "{text}\n".replace("\n", "\r\n"))
    expect run_command("fractions untidy") == CommandResult { stdout: "{expected}\n" }
  })
}

test "samples stay in order from one batch to the next" with scenarios {
  count = batch_size + 2
  expected = List.filled_by(count, at => "{at} 0 {2 * at + 1},1 lit 1\n").join("")
  with_tool(() => {
    write_file("long", "light 1 0,0 1,1\nfloor {count}x1 0,0 {2 * count},2")
    expect run_command("fractions long") == CommandResult { stdout: expected }
  })
}

// ---- Checking a render ----

test "check accepts the tool's own image" with scenarios {
  with_tool(() => {
    write_file("render", run_command("image corner").stdout)
    expect run_command("check corner render") == listing([])
  })
}

test "check lists each kind of fault, unless it's within its tolerance" with scenarios {
  false_shadow = "0 0 -4,4 lit 1 false-shadow 98/100"
  too_bright = "1 0 0,4 partial 1/2 too-bright 55/100"
  leak = "2 0 4,4 shadow 0 leak 1/100"
  too_dark = "1 1 0,0 partial 3/4 too-dark 74/100"
  with_tool(() => {
    write_file("render", "P2 3 2 100  98 55 1  100 74 50")
    expect run_command("check corner render") == listing([false_shadow, too_bright, leak, too_dark])
    expect run_command("check corner render --tolerance 0.01")
      == listing([false_shadow, too_bright])
    expect run_command("check corner render --partial-tolerance 1/20")
      == listing([false_shadow, leak])
    expect run_command("check corner render --tolerance 1 --partial-tolerance 0")
      == listing([too_bright, too_dark])
  })
}

test "--tolerance alone applies in partial shadow too" with scenarios {
  with_tool(() => {
    write_file("render", "P2\n3 2\n100\n98 53 2 97 73 47\n")
    expect run_command("check corner render --tolerance 1/50") == listing([
      "1 0 0,4 partial 1/2 too-bright 53/100",
      "0 1 -4,0 lit 1 false-shadow 97/100",
      "2 1 4,0 partial 1/2 too-dark 47/100",
    ])
  })
}

test "check judges raw pixels that look like a line break or a comment" with scenarios {
  with_tool(() => {
    write_file("render", "P5\n# raw\n3 2\n100\nd2\ndK#")
    expect run_command("check corner render")
      == listing(["2 0 4,4 shadow 0 leak 10/100", "2 1 4,0 partial 1/2 too-dark 35/100"])
  })
}

test "with a white level of 1, any pixel agrees in partial shadow" with scenarios {
  with_tool(() => {
    write_file("render", "P2\n3 2\n1\n{each("1 0 1 1 1 0", "1 1 1 1 0 1")}\n")
    expect run_command("check corner render") == listing(["2 0 4,4 shadow 0 leak 1/1"])
  })
}

test "only the last value of an option is read" with scenarios {
  option = each("--decimals", "--tolerance", "--partial-tolerance")
  with_tool(() => {
    write_file("render", "P2 3 2 100  98 55 1  100 74 50")
    expect run_command("check corner render {option} abc {option} 1")
      == run_command("check corner render {option} 1")
  })
}

// ---- Bad input and lost output ----

test "check refuses a bad render or tolerance" with scenarios {
  with_tool(() => {
    write_file("turned", "P2 2 3 1  1 1 1 1 1 1")
    write_file("reshaped", "P2\n2 3\n4\n4 2 0 4 3 2\n")  // Its pixels would all agree.
    write_file("short", "P2 3 2 1  1")
    write_file("white", "P2 3 2 1  1 1 1 1 1 1")
    expect run_command("check corner turned") == refusal("turned: it's 2x3, but the floor is 3x2")
    expect run_command("check corner reshaped")
      == refusal("reshaped: it's 2x3, but the floor is 3x2")
    expect run_command("check corner short")
      == refusal("short: it has fewer pixels than its header says")
    expect run_command("check corner missing") == refusal("missing: no such file or folder")
    for option in ["--tolerance", "--partial-tolerance"] {
      for value in ["5", "1.000000000000000000001", "1/0"] {
        refused = run_command("check corner white {option} {value}")
        expect refused.exit_code == 2 and refused.stderr.contains("from 0 to 1")
      }
    }
  })
}

test "a scene that can't be read is refused" with scenarios {
  with_tool(() => {
    write_file("flat", "\nlight 1 0,0 0,1")
    expect run_command("fractions flat") == refusal("flat: line 2: the corners enclose no area")
    expect run_command("fractions missing") == refusal("missing: no such file or folder")
    expect run_command("").exit_code == 2
    expect run_command("--help").stdout.contains("usage")
  })
}

test "a light with a corner along an edge is refused" with scenarios {
  with_tool(() => {
    write_file("five", "light 10 -4,-4 0,-4 4,-4 4,4 -4,4\nfloor 3x2 -6,-2 6,6\n")
    expect run_command("map five")
      == refusal("five: line 1: the light must have four corners, at right angles")
  })
}

test "a blocker that isn't convex is refused, even above the light" with scenarios {
  with_tool(() => {
    write_file("dented", "{corner}blocker 11 0,0 4,0 1,1 0,4\n")
    expect run_command("map dented")
      == refusal("dented: line 4: the corners don't go around a convex shape")
  })
}

test "a reader that goes away ends the tool with 141" with scenarios {
  with_tool(() => {
    process = start_command("fractions corner")
    process.close_output()
    expect process.wait_for_exit(1m) == 141
  })
}
