// These tests run the real main on a simulated machine.
import server/scenarios { CommandResult, run_command, start_command, write_file }

// The blocker hides all of the light from x = 4 and y = 4 on, and none of it below -4 on either
// axis.
const corner = "light 10 -4,-4 4,4\nblocker 5 0,0 50,50\nfloor 3x2 -6,-2 6,6\n"

fn with_tool(steps: fn()) {
  scenarios.run(main, autostart: false, files: [("corner", corner)], steps)
}

fn refusal(message: Str) -> CommandResult {
  CommandResult { exit_code: 2, stderr: "softshadow: {message}\n" }
}

test "fractions lists every sample" with scenarios {
  expected = """
    0 0 -4,4 lit 1
    1 0 0,4 partial 1/2
    2 0 4,4 shadow 0
    0 1 -4,0 lit 1
    1 1 0,0 partial 3/4
    2 1 4,0 partial 1/2
    """
  with_tool(() => {
    expect run_command("fractions corner") == CommandResult { stdout: "{expected}\n" }
  })
}

test "map draws the regions, and image the fractions" with scenarios {
  with_tool(() => {
    expect run_command("map corner") == CommandResult { stdout: ".+#\n.++\n" }
    expect run_command("image corner")
      == CommandResult { stdout: "P2\n3 2\n65535\n65535\n32768\n0\n65535\n49151\n32768\n" }
  })
}

test "samples stay in order from one batch to the next" with scenarios {
  count = batch_size + 2
  expected = List.filled_by(count, at => "{at} 0 {2 * at + 1},1 lit 1\n").join("")
  with_tool(() => {
    write_file("long", "light 1 0,0 1,1\nfloor {count}x1 0,0 {2 * count},2")
    expect run_command("fractions long") == CommandResult { stdout: expected }
  })
}

test "a scene that can't be read is refused" with scenarios {
  with_tool(() => {
    write_file("flat", "\nlight 1 0,0 0,1")
    expect run_command("fractions flat") == refusal("flat: line 2: the corners enclose no area")
    expect run_command("fractions missing") == refusal("missing: no such file or folder")
    expect run_command("").exit_code == 2
    expect run_command("--help").stdout.contains("usage")
  })
}

test "a reader that goes away ends the tool with 141" with scenarios {
  with_tool(() => {
    process = start_command("fractions corner")
    process.close_output()
    expect process.wait_for_exit(1m) == 141
  })
}
