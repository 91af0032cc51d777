// The command line, and all reading and printing.
import cli
import io
import parallel
import system
import ./decimals { Places }
import ./fraction { Fraction }
import ./grid { Grid }
import ./judge { Tolerances }
import ./pgm { Picture }
import ./report
import ./sampler { Extent, Sampler }
import ./scene { Scene }
import ./scene_file

// Works out exactly how much of a rectangular light each sample of a floor sees.
data Options {
  whole_cell: Bool,  // give each sample the mean over its whole cell, and not its center's fraction
  command: Command,
}

Options is cli.Cli { command as "COMMAND" }

type Command =
  | fractions(scene: cli.File, Fractions)  // list each sample's region and exact visible fraction
  | map(scene: cli.File)  // draw the regions: # is full shadow, + partial and . full light
  | image(scene: cli.File)  // print the visible fractions as a PGM picture
  // list the samples where a PGM render disagrees
  | check(scene: cli.File, render: cli.File, Check)

data Fractions {
  decimals: Places?,  // print each visible fraction as a decimal with N places
}

Fractions is cli.Cli { decimals as "--decimals N" }

data Check {
  tolerance: Tolerance?,          // the error to allow at any sample, such as 0.02 or 1/50
  partial_tolerance: Tolerance?,  // the error to allow in partial shadow, if it's different
  decimals: Places?,              // print each visible fraction as a decimal with N places
}

Check is cli.Cli {
  tolerance as "--tolerance T",
  partial_tolerance as "--partial-tolerance T",
  decimals as "--decimals N"
}

type Tolerance { share: Fraction }

Tolerance is Shown {
  fn text(self) -> Text { "{@share}" }
}

Tolerance is FromText {
  misfit = "must be from 0 to 1, as in 0.02 or 1/50"

  fn read(text: Str) -> Tolerance? {
    share = try fraction.parse(text)
    if share.compare(fraction.of_int(1)) > 0 { none } else { Tolerance { share } }
  }
}

fn Check.tolerances(self) -> Tolerances {
  // Nothing but --tolerance excuses a leak or a false shadow.
  claim if @tolerance is some(given) { result.full == given.share } else { result.full.top() == 0 }
  claim result.partial == (@partial_tolerance?.share else result.full)

  full = @tolerance?.share else fraction.of_int(0)
  Tolerances { full, partial: @partial_tolerance?.share else full }
}

type Failure = bad_input(Text) | output_lost(Text)

// Enough samples to keep every core busy, and few enough that any grid takes little memory.
const batch_size = 4096

fn read_scene(file: cli.File) -> Scene {
  text = io.read_text(file.path()) catch e { fail Failure.bad_input(e.unquoted()) }
  scene_file.parse(text) catch e { fail Failure.bad_input("{file.text()}: {e.message}") }
}

fn read_render(file: cli.File, grid: Grid) -> Picture {
  claim if succeeds { report.fits(result, grid) }

  bytes = io.read(file.path()) catch e { fail Failure.bad_input(e.unquoted()) }
  render = pgm.decode(bytes) catch e { fail Failure.bad_input("{file.text()}: {e.message}") }
  if render.columns != grid.columns or render.rows != grid.rows {
    sizes = "{render.columns}x{render.rows}, but the floor is {grid.columns}x{grid.rows}"
    fail Failure.bad_input("{file.text()}: it's {sizes}")
  }

  render
}

fn print_all(texts: [Text]) {
  claim if succeeds { io.printed() == texts.flat_map(text => text.bytes) }

  io.with_stdout(print => for text in texts { print(text) }) catch e {
    fail Failure.output_lost("the output is incomplete: {e.text()}")
  }
}

// Prints the text for each sample in order. Returns how many had any text.
fn print_samples(count: Int, text_for: pure fn(Int) -> Text) -> Int {
  require count >= 0
  claim if succeeds {
    io.printed() == range_list(0, count).flat_map(index => text_for(index).bytes)
  }

  claim if succeeds {
    result == range_list(0, count).count(index => not text_for(index).is_empty())
  }

  var done = 0, printed = 0
  while done < count {
    invariant 0 <= done <= count
    invariant io.printed() == range_list(0, done).flat_map(index => text_for(index).bytes)
    invariant printed == range_list(0, done).count(index => not text_for(index).is_empty())

    texts = parallel.filled_by(min(batch_size, count - done), offset => text_for(done + offset))
    proof {
      (earlier, batch) = (range_list(0, done), range_list(done, done + texts.size))
      prove range_list(0, done + texts.size) == earlier + batch
      prove texts == batch.map(index => text_for(index))
      flat_map_same(texts, text => text.bytes, batch, index => text_for(index).bytes)
      prove texts.count(text => not text.is_empty())
        == batch.count(index => not text_for(index).is_empty())
    }

    print_all(texts)
    printed += texts.count(text => not text.is_empty())
    done += texts.size
  }

  printed
}

fn check(sampler: Sampler, render: Picture, tolerances: Tolerances, places: Places?) -> u8 {
  spec samples = range_list(0, sampler.scene.grid.size())
  proved require report.fits(render, sampler.scene.grid)
  claim if succeeds {
    io.printed() == samples.flat_map(
      index => report.disagreement_line(sampler, render, tolerances, places, index).bytes
    )
  }

  claim before report_count(listed, total) {
    total == samples.size
      and listed == samples.count(
        index => not report.disagreement_line(sampler, render, tolerances, places, index).is_empty()
      )
  }

  claim if succeeds { report_count returned result }

  count = sampler.scene.grid.size()
  wrong = print_samples(
    count,
    index => report.disagreement_line(sampler, render, tolerances, places, index),
  )
  report_count(wrong, count)
}

fn report_count(wrong: Int, count: Int) -> u8 {
  claim (result == 0) == (wrong == 0)

  io.report(if wrong == 0 { 0 } else { 1 }, "the render disagrees at {wrong} of {count} samples")
}

fn run(command: Command, extent: Extent) -> u8 {
  // The render is checked with the user's options, and the verdict is the exit code.
  claim if succeeds and command is :check(_, _, options) {
    check(tolerances: options.tolerances(), places: options.decimals) returned result
  }

  claim before check(sampler, _, _) { sampler.extent == extent }

  match command {
    :fractions(file, options) => {
      sampler = Sampler(read_scene(file), extent)
      _ = print_samples(
        sampler.scene.grid.size(),
        index => report.fraction_line(sampler, options.decimals, index),
      )
    }
    :map(file) => {
      sampler = Sampler(read_scene(file), extent)
      _ = print_samples(sampler.scene.grid.size(), index => report.map_cell(sampler, index))
    }
    :image(file) => {
      sampler = Sampler(read_scene(file), extent)
      print_all([pgm.header(sampler.scene.grid.columns, sampler.scene.grid.rows)])
      _ = print_samples(sampler.scene.grid.size(), index => report.pixel_line(sampler, index))
    }
    :check(file, render_file, options) => {
      sampler = Sampler(read_scene(file), extent)
      render = read_render(render_file, sampler.scene.grid)
      return check(sampler, render, options.tolerances(), options.decimals)
    }
  }

  0
}

fn report_error(exit_code: u8, message: Str) -> u8 {
  io.report(exit_code, "softshadow: {system.unquoted_line(message)}")
}

fn main() -> u8 {
  // Bad input or lost output never passes for success.
  claim if result == 0 and run called { run returned 0 }
  claim if run returned 0 { result == 0 }

  options = cli.read<Options>("softshadow") catch e { return cli.report(e) }
  run(options.command, if options.whole_cell { :whole_cell } else { :center }) catch failure {
    match failure {
      :bad_input(message) => report_error(2, message)
      :output_lost(message) => report_error(3, message)
    }
  }
}
