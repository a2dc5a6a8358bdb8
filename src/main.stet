// The `readout` command. This is the only module that reads files or prints.
import cli
import io
import system
import ./detector { Part }
import ./input

// Simulates a detector's sample rings, and finds the collisions that full buffers make it miss.
data Options {
  detector: cli.File?,  // the detector's parts (default: an example with 4,096 channels)
}

Options is cli.Cli { detector as "--detector FILE" }

// Holds the message for the user.
data BadInput { message: Text }

fn parse_file<T: Owned>(file: cli.File, parse: fn(Str) -> T fails input.Invalid) -> T {
  text = io.read_text(file.path()) catch e { fail BadInput { message: e.unquoted() } }
  parse(text) catch e {
    place = if e.line_number is some(number) { "{file}:{number}" } else { "{file}" }
    fail BadInput { message: "{place}: {e.reason}" }
  }
}

fn read_detector(options: Options) -> List<Part> {
  file = options.detector else return detector.example()
  parse_file(file, detector.parse)
}

fn report_error(exit_code: u8, message: Str) -> u8 {
  io.report(exit_code, "readout: {system.unquoted_line(message)}")
}

fn main() -> u8 {
  options = cli.read<Options>("readout") catch e { return cli.report(e) }
  parts = read_detector(options) catch e { return report_error(2, e.message) }
  Console.print("{detector.channel_count(parts)} channels on {detector.link_count(parts)} links")
  0
}
