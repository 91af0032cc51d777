// These tests run the real main on a simulated machine.
import random
import server/scenarios { CommandResult, run_command, start_command, write_file }
import ./drawn
import ./model

// The blocker hides all of the light from x = 4 and y = 4 on, and none of it below -4 on either
// axis.
const corner = "light 10 -4,-4 4,4\nblocker 5 0,0 50,50\nfloor 3x2 -6,-2 6,6\n"

fn with_tool(steps: fn()) {
  scenarios.run(main, autostart: false, files: [("corner", corner)], steps)
}

fn refusal(message: Str) -> CommandResult {
  CommandResult { exit_code: 2, stderr: "softshadow: {message}\n" }
}

test "fractions lists every sample" with scenarios {
  expected = """
    0 0 -4,4 lit 1
    1 0 0,4 partial 1/2
    2 0 4,4 shadow 0
    0 1 -4,0 lit 1
    1 1 0,0 partial 3/4
    2 1 4,0 partial 1/2
    """
  with_tool(() => {
    expect run_command("fractions corner") == CommandResult { stdout: "{expected}\n" }
  })
}

test "map draws the regions, and image the fractions" with scenarios {
  with_tool(() => {
    expect run_command("map corner") == CommandResult { stdout: ".+#\n.++\n" }
    expect run_command("image corner")
      == CommandResult { stdout: "P2\n3 2\n65535\n65535\n32768\n0\n65535\n49151\n32768\n" }
  })
}

fn option_for(is_whole_cell: Bool) -> Str {
  if is_whole_cell { " --whole-cell" } else { "" }
}

// Half have so few places that a partial fraction is often nearest to zero or one.
fn draw_places(edit rng: random.Rng) -> Int {
  most = if rng.below(2) == 0 { 2 } else { 40 }
  drawn.between(edit rng, 1, most)
}

fn expect_modeled_output(seed: u64, is_whole_cell: Bool) {
  var rng = random.new(seed)
  file = drawn.draw_scene_file(edit rng, is_whole_cell)
  option = option_for(is_whole_cell)
  places = draw_places(edit rng)
  rounded = file.samples.map(sample => "{sample.line(places)}\n").join("")
  var fractions = "", map = "", image = "P2\n{file.columns} {file.rows}\n65535\n"
  for row in file.samples.chunks(file.columns) {
    for sample in row {
      (symbol, level) = match sample.visible.region() {
        "shadow" => ("#", 0)
        "lit" => (".", 65535)
        else => ("+", sample.visible.nearest_level(65535).clamp(1, 65534))
      }

      fractions.add("{sample.line()}\n")
      map.add(symbol)
      image.add("{level}\n")
    }

    map.add("\n")
  }

  with_tool(() => {
    write_file("drawn", file.text)
    expect run_command("fractions drawn{option}") == CommandResult { stdout: fractions }
    expect run_command("fractions drawn{option} --decimals {places}")
      == CommandResult { stdout: rounded }
    expect run_command("map drawn{option}") == CommandResult { stdout: map }
    expect run_command("image drawn{option}") == CommandResult { stdout: image }
  })
}

test "fractions, map and image match the model on generated scene files" (seed: u64)
    with scenarios {
  expect_modeled_output(seed, is_whole_cell: false)
}

test "fractions, map and image match the model of whole cells" (seed: u64) with scenarios {
  expect_modeled_output(seed, is_whole_cell: true)
}

fn listing(lines: [Text], samples: Int = 6) -> CommandResult {
  CommandResult {
    exit_code: if lines.is_empty() { 0 } else { 1 },
    stdout: lines.map(line => "{line}\n").join(""),
    stderr: "the render disagrees at {lines.size} of {samples} samples\n",
  }
}

test "check accepts the tool's own image" with scenarios {
  with_tool(() => {
    write_file("render", run_command("image corner").stdout)
    expect run_command("check corner render") == listing([])
  })
}

test "check lists each kind of fault, unless it's within its tolerance" with scenarios {
  false_shadow = "0 0 -4,4 lit 1 false-shadow 98/100"
  too_bright = "1 0 0,4 partial 1/2 too-bright 55/100"
  leak = "2 0 4,4 shadow 0 leak 1/100"
  too_dark = "1 1 0,0 partial 3/4 too-dark 74/100"
  with_tool(() => {
    write_file("render", "P2 3 2 100  98 55 1  100 74 50")
    expect run_command("check corner render") == listing([false_shadow, too_bright, leak, too_dark])
    expect run_command("check corner render --tolerance 0.01")
      == listing([false_shadow, too_bright])
    expect run_command("check corner render --partial-tolerance 1/20")
      == listing([false_shadow, leak])
    expect run_command("check corner render --tolerance 1 --partial-tolerance 0")
      == listing([too_bright, too_dark])
  })
}

test "with a white level of 1, any pixel agrees in partial shadow" with scenarios {
  with_tool(() => {
    write_file("render", "P2\n3 2\n1\n{each("1 0 1 1 1 0", "1 1 1 1 0 1")}\n")
    expect run_command("check corner render") == listing(["2 0 4,4 shadow 0 leak 1/1"])
  })
}

fn render_of(file: drawn.SceneFile, white: Int, levels: [Int], is_raw: Bool) -> List<u8> {
  magic = if is_raw { "P5" } else { "P2" }
  var bytes = "{magic} {file.columns} {file.rows} {white}\n".into_bytes()
  for level in levels {
    if not is_raw {
      bytes.extend("{level} ")
    } else if white < 256 {
      bytes.push(u8(level))
    } else {
      bytes.put_be16(u16(level))
    }
  }

  bytes
}

fn expect_modeled_faults(seed: u64, is_whole_cell: Bool) {
  var rng = random.new(seed)
  file = drawn.draw_scene_file(edit rng, is_whole_cell)
  white = [1, 12, 255, 256, 65535][rng.below(5)]

  // The tolerances are in half levels, so that errors often fall just inside or outside them.
  var command = "check drawn render{option_for(is_whole_cell)}", full = 0
  if rng.below(2) == 0 {
    full = rng.below(min(2 * white, 6) + 1)
    command.add(" --tolerance {full}/{2 * white}")
  }

  var partial = full
  if rng.below(2) == 0 {
    partial = rng.below(min(2 * white, 6) + 1)
    command.add(" --partial-tolerance {partial}/{2 * white}")
  }

  places = draw_places(edit rng)
  var levels = List<Int>(), wrong = List<Text>(), rounded = List<Text>()
  for sample in file.samples {
    level = (sample.visible.nearest_level(white) + drawn.between(edit rng, -3, 3)).clamp(0, white)
    levels.push(level)
    halves = if sample.visible.region() == "partial" { partial } else { full }
    if model.fault(sample.visible, level, white, model.ratio(halves, 2 * white)) is some(fault) {
      wrong.push("{sample.line()} {fault} {level}/{white}")
      rounded.push("{sample.line(places)} {fault} {level}/{white}")
    }
  }

  render = render_of(file, white, levels, is_raw: rng.below(2) == 0)
  with_tool(() => {
    write_file("drawn", file.text)
    write_file("render", render)
    expect run_command(command) == listing(wrong, file.samples.size)
    expect run_command("{command} --decimals {places}") == listing(rounded, file.samples.size)
  })
}

test "check lists and counts just the pixels that the model finds wrong" (seed: u64)
    with scenarios {
  expect_modeled_faults(seed, is_whole_cell: false)
}

test "check lists and counts just the pixels that the model of whole cells finds wrong" (seed: u64)
    with scenarios {
  expect_modeled_faults(seed, is_whole_cell: true)
}

// Runs a command with --whole-cell on a scene that has these lines.
fn run_on_cells(command: Str, lines: [Str]) -> CommandResult {
  write_file("cells", lines.join("\n"))
  run_command("{command} cells --whole-cell")
}

test "fractions gives each cell's mean, at its center's position" with scenarios {
  expected = """
    0 0 -4,4 partial 241/256
    1 0 0,4 partial 17/32
    2 0 4,4 partial 31/256
    0 1 -4,0 partial 31/32
    1 1 0,0 partial 3/4
    2 1 4,0 partial 17/32
    """
  with_tool(() => {
    command = each("fractions corner --whole-cell", "fractions --whole-cell corner")
    expect run_command(command) == CommandResult { stdout: "{expected}\n" }
  })
}

test "a cell's mean counts blockers on the floor and the light, and none above" with scenarios {
  lines = [
    "light 10 -4,-4 4,4",
    "blocker 0 0,0 6,4",
    "blocker 0 5,0 8,0 8,3",
    "blocker 10 2,-9 9,9",
    "blocker 11 -99,-99 99,99",
    "floor 3x1 0,0 12,4",
  ]
  with_tool(() => {
    expect run_on_cells("fractions", lines)
      == CommandResult { stdout: "0 0 2,2 shadow 0\n1 0 6,2 partial 3/16\n2 0 10,2 partial 3/4\n" }
  })
}

test "a cell's mean takes a turned light, slanted edges and a repeated blocker" with scenarios {
  lines = [
    "light 6 0,-2 2,0 0,2 -2,0",
    "blocker 3 -2,-2 3,-1 0,2",
    "blocker 2 0,-1 3,3",
    "blocker 3 0,2 3,-1 -2,-2",
    "floor 2x2 -4,-4 4,4",
  ]
  expected = """
    0 0 -2,2 partial 8929/12288
    1 0 2,2 partial 973/36864
    0 1 -2,-2 partial 323/768
    1 1 2,-2 partial 2213/7168
    """
  with_tool(() => {
    expect run_on_cells("fractions", lines) == CommandResult { stdout: "{expected}\n" }
  })
}

test "map shows no leak in cells that blockers only darken together" with scenarios {
  lines = [
    "light 12 -2,-2 2,2",
    "blocker 6 -6,-9 1,-9 1,9",
    "blocker 6 -6,-9 1,9 -6,9",
    "blocker 4 0,-9 7,9",
    "floor 10x1 -20,-2 20,2",
  ]
  with_tool(() => {
    expect run_on_cells("map", lines) == CommandResult { stdout: ".++####+..\n" }
  })
}

test "image shows the thinnest crack in a huge cell" with scenarios {
  zeros = "0".repeat(20)
  text = """
    light 2 -1,-1 1,1
    blocker 1 -3{zeros},-3{zeros} 0,3{zeros}
    blocker 1 1,-3{zeros} 1{zeros},3{zeros}
    floor 4x1 -3{zeros},-1{zeros} 5{zeros},1{zeros}
    """
  with_tool(() => {
    expect run_on_cells("image", text.lines())
      == CommandResult { stdout: "P2\n4 1\n65535\n0\n1\n32768\n65535\n" }
  })
}

const three_leaves = """
  light 1000 -1000,-1000 1000,1000
  blocker 595 -525,365 -485,375 -510,400
  blocker 430 -671,-278 -631,-268 -656,-243
  blocker 515 214,758 254,768 229,793
  """

test "a thin crack between a roof's parts lets light through" with scenarios {
  lines = [
    three_leaves,
    "blocker 800 -2000,-2000 2000,-2000 2000,1999",
    "blocker 800 -2000,-2000 2000,2000 -2000,2000",
    "floor 2x2 -400,-400 400,400",
  ]
  expected = """
    0 0 -200,200 partial 11396429/38390400000
    1 0 200,200 partial 6015737392259/19190401200000000
    0 1 -200,-200 partial 2959271130749/9825485414400000
    1 1 200,-200 partial 2917854923651/9825485414400000
    """
  with_tool(() => {
    expect run_on_cells("fractions", lines) == CommandResult { stdout: "{expected}\n" }
  })
}

test "a step between the heights of a roof's parts lets light through" with scenarios {
  lines = [
    three_leaves,
    "blocker 800 -2000,-2000 2000,-2000 2000,2000",
    "blocker 801 -2000,-2000 2000,2000 -2000,2000",
    "floor 3x3 -400,-400 400,400",
  ]
  expected = """
    0 0 -800/3,800/3 partial 107359/277171632
    1 0 0,800/3 partial 277181/1385858160
    2 0 800/3,800/3 partial 94523/2771716320
    0 1 -800/3,0 partial 277181/1385858160
    1 1 0,0 partial 94523/2771716320
    2 1 800/3,0 shadow 0
    0 2 -800/3,-800/3 partial 94523/2771716320
    1 2 0,-800/3 shadow 0
    2 2 800/3,-800/3 shadow 0
    """
  with_tool(() => {
    expect run_on_cells("fractions", lines) == CommandResult { stdout: "{expected}\n" }
  })
}

test "a corner that's just out of line counts, among others that lie along an edge" with scenarios {
  lines = [
    "light 100 -100,-100 100,100",
    "floor 3x3 -150,-150 150,150",
    "blocker 50 64,-32 64,0 64,32 64,64 32,64 0,64 -32,64 -64,64 -64,32 -64,0 -64,-32 -64,-64 0,-65 64,-64",
  ]
  expected = """
    0 0 -100,100 partial 369/625
    1 0 0,100 partial 5867/15625
    2 0 100,100 partial 369/625
    0 1 -100,0 partial 17569/46875
    1 1 0,0 partial 57241292831/1228800000000
    2 1 100,0 partial 17569/46875
    0 2 -100,-100 partial 367/625
    1 2 0,-100 partial 11830589/32000000
    2 2 100,-100 partial 367/625
    """
  with_tool(() => {
    expect run_on_cells("fractions", lines) == CommandResult { stdout: "{expected}\n" }
  })
}

test "check accepts a render that averages its pixels only with --whole-cell" with scenarios {
  with_tool(() => {
    write_file("render", "P2\n3 2\n255\n240 135 31 247 191 135\n")
    expect run_command("check corner render --whole-cell") == listing([])
    expect run_command("check corner render") == listing([
      "0 0 -4,4 lit 1 false-shadow 240/255",
      "1 0 0,4 partial 1/2 too-bright 135/255",
      "2 0 4,4 shadow 0 leak 31/255",
      "0 1 -4,0 lit 1 false-shadow 247/255",
      "2 1 4,0 partial 1/2 too-bright 135/255",
    ])
  })
}

test "a cell's region decides its tolerance, and what its fault is called" with scenarios {
  with_tool(() => {
    write_file("wall", "light 10 -2,-2 2,2\nblocker 5 0,-50 50,50\nfloor 6x1 -9,-2 9,2\n")
    write_file("render", "P2\n6 1\n255\n254 255 225 60 0 1\n")
    expect run_command("check wall render --whole-cell --partial-tolerance 0.05") == listing([
      "0 0 -15/2,0 lit 1 false-shadow 254/255",
      "3 0 3/2,0 partial 1/6 too-bright 60/255",
      "5 0 15/2,0 shadow 0 leak 1/255",
    ])
  })
}

test "fractions prints decimals in place of ratios" with scenarios {
  centers = """
    0 0 -4,4 lit 1.000
    1 0 0,4 partial 0.500
    2 0 4,4 shadow 0.000
    0 1 -4,0 lit 1.000
    1 1 0,0 partial 0.750
    2 1 4,0 partial 0.500
    """
  cells = """
    0 0 -4,4 partial 0.9414
    1 0 0,4 partial 0.5313
    2 0 4,4 partial 0.1211
    0 1 -4,0 partial 0.9688
    1 1 0,0 partial 0.7500
    2 1 4,0 partial 0.5313
    """
  with_tool(() => {
    expect run_command("fractions corner --decimals 3") == CommandResult { stdout: "{centers}\n" }
    expect run_command("fractions corner --whole-cell --decimals 4")
      == CommandResult { stdout: "{cells}\n" }
  })
}

test "all of a decimal's 40 places are right" with scenarios {
  lines = [
    "light 6 0,-2 2,0 0,2 -2,0",
    "blocker 3 -2,-2 3,-1 0,2",
    "blocker 2 0,-1 3,3",
    "floor 2x2 -4,-4 4,4",
  ]
  expected = """
    0 0 -2,2 partial 0.7266438802083333333333333333333333333333
    1 0 2,2 partial 0.0263943142361111111111111111111111111111
    0 1 -2,-2 partial 0.4205729166666666666666666666666666666667
    1 1 2,-2 partial 0.3087332589285714285714285714285714285714
    """
  with_tool(() => {
    expect run_on_cells("fractions --decimals 40", lines)
      == CommandResult { stdout: "{expected}\n" }
  })
}

test "check prints decimals, and leaves positions and pixels as ratios" with scenarios {
  with_tool(() => {
    write_file("render", "P2\n3 2\n255\n255 140 3 255 191 128\n")
    expect run_command("check corner render --decimals 1")
      == listing(["1 0 0,4 partial 0.5 too-bright 140/255", "2 0 4,4 shadow 0.0 leak 3/255"])

    write_file("wall", "light 10 -2,-2 2,2\nblocker 5 0,-50 50,50\nfloor 6x1 -9,-2 9,2\n")
    write_file("render", "P2\n6 1\n255\n254 255 225 60 0 1\n")
    command = "check wall render --whole-cell --partial-tolerance 0.05 --decimals 3"
    expect run_command(command) == listing([
      "0 0 -15/2,0 lit 1.000 false-shadow 254/255",
      "3 0 3/2,0 partial 0.167 too-bright 60/255",
      "5 0 15/2,0 shadow 0.000 leak 1/255",
    ])
  })
}

test "partial never stands beside a zero or a one" with scenarios {
  with_tool(() => {
    write_file("slivers", "light 2 -5000,0 5000,1\nblocker 1 0,-9 9999,9\nfloor 2x1 -9998,0 9998,2")
    write_file("render", "P2 2 1 255  0 255")
    expect run_command("fractions slivers").stdout
      == "0 0 -4999,1 partial 9999/10000\n1 0 4999,1 partial 1/10000\n"
    expect run_command("fractions slivers --decimals 3").stdout
      == "0 0 -4999,1 partial 0.999\n1 0 4999,1 partial 0.001\n"
    expect run_command("check slivers render --decimals 3") == listing(
      ["0 0 -4999,1 partial 0.999 too-dark 0/255", "1 0 4999,1 partial 0.001 too-bright 255/255"],
      samples: 2,
    )
  })
}

fn expect_decimals_refused(command: Str) {
  refused = run_command(command)
  expect refused.exit_code == 2 and refused.stdout == "" and refused.stderr.contains("--decimals")
}

test "--decimals takes only a whole number from 1 to 40" with scenarios {
  with_tool(() => {
    write_file("render", "P2 3 2 1  1 1 1 1 1 1")
    for command in ["fractions corner", "check corner render"] {
      for value in ["", "=", " 0", " 41", " -1", " 2.5", " 1e1", " two", " --whole-cell"] {
        expect_decimals_refused("{command} --decimals{value}")
      }

      expect_decimals_refused("{command} --decimals 18446744073709551619")
    }
  })
}

test "only the last value of an option is read" with scenarios {
  option = each("--decimals", "--tolerance", "--partial-tolerance")
  with_tool(() => {
    write_file("render", "P2 3 2 100  98 55 1  100 74 50")
    expect run_command("check corner render {option} abc {option} 1")
      == run_command("check corner render {option} 1")
  })
}

test "map and image refuse --decimals" with scenarios {
  with_tool(() => expect_decimals_refused("{each("map", "image")} corner --decimals 3"))
}

test "check refuses a bad render or tolerance" with scenarios {
  with_tool(() => {
    write_file("turned", "P2 2 3 1  1 1 1 1 1 1")
    write_file("short", "P2 3 2 1  1")
    write_file("white", "P2 3 2 1  1 1 1 1 1 1")
    expect run_command("check corner turned") == refusal("turned: it's 2x3, but the floor is 3x2")
    expect run_command("check corner short")
      == refusal("short: it has fewer pixels than its header says")
    expect run_command("check corner missing") == refusal("missing: no such file or folder")
    for option in ["--tolerance", "--partial-tolerance"] {
      for value in ["5", "1.000000000000000000001", "1/0"] {
        refused = run_command("check corner white {option} {value}")
        expect refused.exit_code == 2 and refused.stderr.contains("from 0 to 1")
      }
    }
  })
}

test "samples stay in order from one batch to the next" with scenarios {
  count = batch_size + 2
  expected = List.filled_by(count, at => "{at} 0 {2 * at + 1},1 lit 1\n").join("")
  with_tool(() => {
    write_file("long", "light 1 0,0 1,1\nfloor {count}x1 0,0 {2 * count},2")
    expect run_command("fractions long") == CommandResult { stdout: expected }
  })
}

test "a scene that can't be read is refused" with scenarios {
  with_tool(() => {
    write_file("flat", "\nlight 1 0,0 0,1")
    expect run_command("fractions flat") == refusal("flat: line 2: the corners enclose no area")
    expect run_command("fractions missing") == refusal("missing: no such file or folder")
    expect run_command("").exit_code == 2
    expect run_command("--help").stdout.contains("usage")
  })
}

test "a reader that goes away ends the tool with 141" with scenarios {
  with_tool(() => {
    process = start_command("fractions corner")
    process.close_output()
    expect process.wait_for_exit(1m) == 141
  })
}
