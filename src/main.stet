// The `readout` command. This is the only module that reads files or prints.
import cli
import io
import system
import ./builder
import ./detector { Part, Ticks }
import ./gate { Depth }
import ./input
import ./occupancy
import ./report
import ./sweep { Misses, Run }
import ./triggers { Supply }
import ./warnings

// Simulates a detector's sample rings, and finds the collisions that full buffers make it miss.
data Options {
  command: Command,
  detector: cli.File?,  // the detector's parts (default: an example with 4,096 channels)
  occupancy: cli.File?,  // send only hits, and read each channel's percentage of them
  triggers: cli.File?,  // read the triggers, and don't draw them at random
  misses: Misses?,  // stop once every depth has missed this many collisions
  collisions: triggers.Collisions?,  // how many collisions to draw (default: 20000)
  spacing: triggers.Spacing?,  // the mean ticks from one to the next (default: 400)
  latency: Ticks?,  // the shortest delay of a trigger (default: 100)
  jitter: Ticks?,  // the most that's added to that delay (default: 20)
  seed: Int?,  // chooses the random collisions, delays and hits (default: 1)
}

type Depths = List<Depth> where it.size > 0

type Command =
  // report the collisions missed at each buffer depth, in samples
  | sweep(depths: Depths, SweepOptions)
  | trace(depth: Depth)   // list each trigger's verdict, as CSV
  | events(depth: Depth)  // list the samples of each accepted event, as CSV

data SweepOptions {
  timing_only: Bool,  // find the same misses much sooner, without moving any samples
}

SweepOptions is cli.Cli

Options is cli.Cli {
  command as "COMMAND",
  detector as "--detector FILE",
  occupancy as "--occupancy FILE",
  triggers as "--triggers FILE",
  spacing as "--spacing TICKS",
  latency as "--latency TICKS",
  jitter as "--jitter TICKS"
}

fn Options.chosen_seed(self) -> Int { @seed else 1 }

fn Options.beam(self) -> triggers.Beam {
  triggers.Beam {
    collisions: @collisions else 20_000,
    spacing: @spacing else 400.0,
    latency: @latency else 100,
    jitter: @jitter else 20,
    seed: @chosen_seed(),
  }
}

fn Options.describes_beam(self) -> Bool {
  @collisions is not none
    or @spacing is not none
    or @latency is not none
    or @jitter is not none
    or (@seed is not none and @occupancy is none)
}

// Holds the message for the user.
data BadInput { message: Text }

fn parse_file<T: Owned>(file: cli.File, parse: fn(Str) -> T fails input.Invalid) -> T {
  text = io.read_text(file.path()) catch e { fail BadInput { message: e.unquoted() } }
  parse(text) catch e {
    place = if e.line_number is some(number) { "{file}:{number}" } else { "{file}" }
    fail BadInput { message: "{place}: {e.reason}" }
  }
}

fn read_detector(options: Options) -> List<Part> {
  parts = if options.detector is some(file) {
    parse_file(file, detector.parse)
  } else {
    detector.example()
  }

  file = options.occupancy else return parts
  parse_file(file, text => occupancy.parse(text, parts, options.chosen_seed()))
}

fn read_triggers(options: Options, min_delay: Ticks) -> Supply {
  claim if succeeds { result.is_in_turn(min_delay) }

  if options.triggers is some(file) {
    if options.describes_beam() {
      fail BadInput { message: "--triggers can't be used with the options for random triggers" }
    }

    return Supply.listed(parse_file(file, text => triggers.parse(text, min_delay)))
  }

  beam = options.beam()
  if beam.latency < min_delay {
    fail BadInput {
      message: "--latency must be at least {min_delay}, for every window to be stored",
    }
  }

  Supply.random(beam)
}

// Finds the triggers that a command handles, and for a sweep, what each depth makes of them.
fn run_to_end(parts: [Part], command: Command, take supply: Supply, misses: Misses?) -> Run {
  proved require triggers.can_be_supplied(parts, supply)
  claim triggers.can_be_offered(parts, result.handled)

  match command {
    :sweep(depths, how) => sweep.run(parts, depths, supply, misses, how.timing_only)

    // These two decide their triggers as they print, and count no misses. So a sweep of their depth
    // first finds where --misses stops them, which keeps all three commands to one proved rule.
    // Without that option they take every trigger, and no depth needs trying.
    :trace(depth) | :events(depth) => {
      depths: List<Depth> = if misses is none { [] } else { [depth] }
      sweep.run(parts, depths, supply, misses, timing_only: true)
    }
  }
}

fn print_output(parts: [Part], command: Command, ended: Run) {
  proved require triggers.can_be_offered(parts, ended.handled)

  io.with_stdout(add => match command {
    :sweep(_, _) => add(report.sweep_text(parts, ended))
    :trace(depth) => report.write_trace(parts, depth, ended.handled, add)
    :events(depth) => {
      add(report.events_header)
      _ = builder.run(parts, depth, ended.handled, event => report.write_event(parts, event, add))
    }
  })
}

fn run(options: Options) {
  parts = read_detector(options)
  supply = read_triggers(options, detector.min_delay(parts))
  jitter = supply.jitter()
  ended = run_to_end(parts, options.command, supply, options.misses)
  print_output(parts, options.command, ended)

  is_sweep = options.command is :sweep(_, _)
  for message in warnings.messages(ended, is_sweep, jitter, options.misses) {
    io.print_error("readout: warning: {message}")
  }
}

fn report_error(exit_code: u8, message: Str) -> u8 {
  io.report(exit_code, "readout: {system.unquoted_line(message)}")
}

fn main() -> u8 {
  options = cli.read<Options>("readout", reject_repeats: true) catch e { return cli.report(e) }
  run(options) catch failure {
    return match failure {
      BadInput(bad) => report_error(2, bad.message)
      io.Error(e) => report_error(3, "the output is incomplete: {e.unquoted()}")
    }
  }

  0
}
