// The command line, and all reading and printing.
import cli
import io
import parallel
import system
import ./pgm
import ./report
import ./scene { Scene }

// Works out exactly how much of a rectangular light each sample of a floor sees.
data Options { command: Command }

type Command =
  | fractions(scene: cli.File)  // list each sample's region and exact visible fraction
  | map(scene: cli.File)        // draw the regions: # is full shadow, + partial and . full light
  | image(scene: cli.File)      // print the visible fractions as a PGM picture

Options is cli.Cli { command as "COMMAND" }

type Failure = bad_input(Text) | output_lost(Text)

// Enough samples to keep every core busy, and few enough that any grid takes little memory.
const batch_size = 4096

fn read_scene(file: cli.File) -> Scene {
  text = io.read_text(file.path()) catch e { fail Failure.bad_input(e.unquoted()) }
  scene.parse(text) catch e { fail Failure.bad_input("{file.text()}: {e.message}") }
}

// Prints the header, and then the text for each sample in order.
fn print_samples(header: Str, count: Int, text_for: pure fn(Int) -> Text) {
  io.with_stdout(print => {
    print(header)
    for start in 0..count by batch_size {
      texts = parallel.filled_by(min(batch_size, count - start), offset => text_for(start + offset))
      for text in texts { print(text) }
    }
  }) catch e {
    fail Failure.output_lost("the output is incomplete: {e.text()}")
  }
}

fn run(command: Command) -> u8 {
  match command {
    :fractions(file) => {
      given = read_scene(file)
      print_samples("", given.grid.size(), index => report.fraction_line(given, index))
    }
    :map(file) => {
      given = read_scene(file)
      print_samples("", given.grid.size(), index => report.map_cell(given, index))
    }
    :image(file) => {
      given = read_scene(file)
      header = pgm.header(given.grid.columns, given.grid.rows)
      print_samples(header, given.grid.size(), index => report.pixel_line(given, index))
    }
  }

  0
}

fn report_error(exit_code: u8, message: Str) -> u8 {
  io.report(exit_code, "softshadow: {system.unquoted_line(message)}")
}

fn main() -> u8 {
  options = cli.read<Options>("softshadow") catch e { return cli.report(e) }
  run(options.command) catch failure {
    match failure {
      :bad_input(message) => report_error(2, message)
      :output_lost(message) => report_error(3, message)
    }
  }
}
