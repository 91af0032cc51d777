// These tests run the real main on a simulated machine. So do main_cells.tests, main_decimals.tests
// and main_modeled.tests, which share the helpers that come first here.
import server/scenarios { CommandResult, run_command, start_command, write_file }

// The blocker hides all of the light from x = 4 and y = 4 on, and none of it below -4 on either
// axis.
const corner = "light 10 -4,-4 4,4\nblocker 5 0,0 50,50\nfloor 3x2 -6,-2 6,6\n"

pub fn with_tool(steps: fn()) {
  scenarios.run(main, autostart: false, files: [("corner", corner)], steps)
}

fn refusal(message: Str) -> CommandResult {
  CommandResult { exit_code: 2, stderr: "softshadow: {message}\n" }
}

pub fn listing(lines: [Text], samples: Int = 6) -> CommandResult {
  CommandResult {
    exit_code: if lines.is_empty() { 0 } else { 1 },
    stdout: lines.map(line => "{line}\n").join(""),
    stderr: "the render disagrees at {lines.size} of {samples} samples\n",
  }
}

// Runs a command with --whole-cell on a scene that has these lines.
pub fn run_on_cells(command: Str, lines: [Str]) -> CommandResult {
  write_file("cells", lines.join("\n"))
  run_command("{command} cells --whole-cell")
}

// Checks a faulty render of six cells, which run from full light into a wall's full shadow.
pub fn check_wall(options: Str) -> CommandResult {
  write_file("wall", "light 10 -2,-2 2,2\nblocker 5 0,-50 50,50\nfloor 6x1 -9,-2 9,2\n")
  write_file("render", "P2\n6 1\n255\n254 255 225 60 0 1\n")
  run_command("check wall render {options}")
}

// ---- What fractions, map and image print ----

test "fractions lists every sample" with scenarios {
  expected = """
    0 0 -4,4 lit 1
    1 0 0,4 partial 1/2
    2 0 4,4 shadow 0
    0 1 -4,0 lit 1
    1 1 0,0 partial 3/4
    2 1 4,0 partial 1/2
    """
  with_tool(() => {
    expect run_command("fractions corner") == CommandResult { stdout: "{expected}\n" }
  })
}

test "map draws the regions, and image the fractions" with scenarios {
  with_tool(() => {
    expect run_command("map corner") == CommandResult { stdout: ".+#\n.++\n" }
    expect run_command("image corner")
      == CommandResult { stdout: "P2\n3 2\n65535\n65535\n32768\n0\n65535\n49151\n32768\n" }
  })
}

test "samples stay in order from one batch to the next" with scenarios {
  count = batch_size + 2
  expected = List.filled_by(count, at => "{at} 0 {2 * at + 1},1 lit 1\n").join("")
  with_tool(() => {
    write_file("long", "light 1 0,0 1,1\nfloor {count}x1 0,0 {2 * count},2")
    expect run_command("fractions long") == CommandResult { stdout: expected }
  })
}

// ---- Checking a render ----

test "check accepts the tool's own image" with scenarios {
  with_tool(() => {
    write_file("render", run_command("image corner").stdout)
    expect run_command("check corner render") == listing([])
  })
}

test "check lists each kind of fault, unless it's within its tolerance" with scenarios {
  false_shadow = "0 0 -4,4 lit 1 false-shadow 98/100"
  too_bright = "1 0 0,4 partial 1/2 too-bright 55/100"
  leak = "2 0 4,4 shadow 0 leak 1/100"
  too_dark = "1 1 0,0 partial 3/4 too-dark 74/100"
  with_tool(() => {
    write_file("render", "P2 3 2 100  98 55 1  100 74 50")
    expect run_command("check corner render") == listing([false_shadow, too_bright, leak, too_dark])
    expect run_command("check corner render --tolerance 0.01")
      == listing([false_shadow, too_bright])
    expect run_command("check corner render --partial-tolerance 1/20")
      == listing([false_shadow, leak])
    expect run_command("check corner render --tolerance 1 --partial-tolerance 0")
      == listing([too_bright, too_dark])
  })
}

test "with a white level of 1, any pixel agrees in partial shadow" with scenarios {
  with_tool(() => {
    write_file("render", "P2\n3 2\n1\n{each("1 0 1 1 1 0", "1 1 1 1 0 1")}\n")
    expect run_command("check corner render") == listing(["2 0 4,4 shadow 0 leak 1/1"])
  })
}

test "only the last value of an option is read" with scenarios {
  option = each("--decimals", "--tolerance", "--partial-tolerance")
  with_tool(() => {
    write_file("render", "P2 3 2 100  98 55 1  100 74 50")
    expect run_command("check corner render {option} abc {option} 1")
      == run_command("check corner render {option} 1")
  })
}

// ---- Bad input and lost output ----

test "check refuses a bad render or tolerance" with scenarios {
  with_tool(() => {
    write_file("turned", "P2 2 3 1  1 1 1 1 1 1")
    write_file("short", "P2 3 2 1  1")
    write_file("white", "P2 3 2 1  1 1 1 1 1 1")
    expect run_command("check corner turned") == refusal("turned: it's 2x3, but the floor is 3x2")
    expect run_command("check corner short")
      == refusal("short: it has fewer pixels than its header says")
    expect run_command("check corner missing") == refusal("missing: no such file or folder")
    for option in ["--tolerance", "--partial-tolerance"] {
      for value in ["5", "1.000000000000000000001", "1/0"] {
        refused = run_command("check corner white {option} {value}")
        expect refused.exit_code == 2 and refused.stderr.contains("from 0 to 1")
      }
    }
  })
}

test "a scene that can't be read is refused" with scenarios {
  with_tool(() => {
    write_file("flat", "\nlight 1 0,0 0,1")
    expect run_command("fractions flat") == refusal("flat: line 2: the corners enclose no area")
    expect run_command("fractions missing") == refusal("missing: no such file or folder")
    expect run_command("").exit_code == 2
    expect run_command("--help").stdout.contains("usage")
  })
}

test "a reader that goes away ends the tool with 141" with scenarios {
  with_tool(() => {
    process = start_command("fractions corner")
    process.close_output()
    expect process.wait_for_exit(1m) == 141
  })
}
