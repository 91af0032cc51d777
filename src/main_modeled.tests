// Runs all four commands on generated files, and compares what they print with the slow models.
import random
import server/scenarios { CommandResult, run_command, write_file }
import ./main { listing, with_tool }
import ./model
import ./test_helpers/drawn

fn option_for(is_whole_cell: Bool) -> Str {
  if is_whole_cell { " --whole-cell" } else { "" }
}

// Half have so few places that a partial fraction is often nearest to zero or one.
fn draw_places(edit rng: random.Rng) -> Int {
  most = if rng.below(2) == 0 { 2 } else { 40 }
  drawn.between(edit rng, 1, most)
}

fn expect_modeled_output(seed: u64, is_whole_cell: Bool) {
  var rng = random.new(seed)
  file = drawn.draw_scene_file(edit rng, is_whole_cell)
  option = option_for(is_whole_cell)
  places = draw_places(edit rng)
  rounded = file.samples.map(sample => "{sample.line(places)}\n").join("")
  var fractions = "", map = "", image = "P2\n{file.columns} {file.rows}\n65535\n"
  for row in file.samples.chunks(file.columns) {
    for sample in row {
      (symbol, level) = match sample.visible.region() {
        "shadow" => ("#", 0)
        "lit" => (".", 65535)
        else => ("+", sample.visible.nearest_level(65535).clamp(1, 65534))
      }

      fractions.add("{sample.line()}\n")
      map.add(symbol)
      image.add("{level}\n")
    }

    map.add("\n")
  }

  with_tool(() => {
    write_file("drawn", file.text)
    expect run_command("fractions drawn{option}") == CommandResult { stdout: fractions }
    expect run_command("fractions drawn{option} --decimals {places}")
      == CommandResult { stdout: rounded }
    expect run_command("map drawn{option}") == CommandResult { stdout: map }
    expect run_command("image drawn{option}") == CommandResult { stdout: image }
  })
}

test "fractions, map and image match the model on generated scene files" (seed: u64)
    with scenarios {
  expect_modeled_output(seed, is_whole_cell: false)
}

test "fractions, map and image match the model of whole cells" (seed: u64) with scenarios {
  expect_modeled_output(seed, is_whole_cell: true)
}

fn render_of(file: drawn.SceneFile, white: Int, levels: [Int], is_raw: Bool) -> List<u8> {
  magic = if is_raw { "P5" } else { "P2" }
  var bytes = "{magic} {file.columns} {file.rows} {white}\n".into_bytes()
  for level in levels {
    if not is_raw {
      bytes.extend("{level} ")
    } else if white < 256 {
      bytes.push(u8(level))
    } else {
      bytes.put_be16(u16(level))
    }
  }

  bytes
}

fn expect_modeled_faults(seed: u64, is_whole_cell: Bool) {
  var rng = random.new(seed)
  file = drawn.draw_scene_file(edit rng, is_whole_cell)
  white = [1, 12, 255, 256, 65535][rng.below(5)]

  // The tolerances are in half levels, so that errors often fall just inside or outside them.
  var command = "check drawn render{option_for(is_whole_cell)}", full = 0
  if rng.below(2) == 0 {
    full = rng.below(min(2 * white, 6) + 1)
    command.add(" --tolerance {full}/{2 * white}")
  }

  var partial = full
  if rng.below(2) == 0 {
    partial = rng.below(min(2 * white, 6) + 1)
    command.add(" --partial-tolerance {partial}/{2 * white}")
  }

  places = draw_places(edit rng)
  var levels = List<Int>(), wrong = List<Text>(), rounded = List<Text>()
  for sample in file.samples {
    level = (sample.visible.nearest_level(white) + drawn.between(edit rng, -3, 3)).clamp(0, white)
    levels.push(level)
    halves = if sample.visible.region() == "partial" { partial } else { full }
    if model.fault(sample.visible, level, white, model.ratio(halves, 2 * white)) is some(fault) {
      wrong.push("{sample.line()} {fault} {level}/{white}")
      rounded.push("{sample.line(places)} {fault} {level}/{white}")
    }
  }

  render = render_of(file, white, levels, is_raw: rng.below(2) == 0)
  with_tool(() => {
    write_file("drawn", file.text)
    write_file("render", render)
    expect run_command(command) == listing(wrong, file.samples.size)
    expect run_command("{command} --decimals {places}") == listing(rounded, file.samples.size)
  })
}

test "check lists and counts just the pixels that the model finds wrong" (seed: u64)
    with scenarios {
  expect_modeled_faults(seed, is_whole_cell: false)
}

test "check lists and counts just the pixels that the model of whole cells finds wrong" (seed: u64)
    with scenarios {
  expect_modeled_faults(seed, is_whole_cell: true)
}
