// Compares what each command prints with what happens in the model.
import server/scenarios { run_command, write_file }
import ../main { ran_out, with_tool }
import ../detector { Part }
import ../model { Outcome, World }
import ../signal { Source }

// Runs a command on a world's detector and triggers, and returns the lines that it prints.
fn lines_of(command: Str, world: World, warnings: Str = "") -> List<Text> {
  parts = world.parts.map(part => {
    "{part.name} {part.links} {part.channels} {part.bits} {part.rate} {part.before} {part.after}\n"
  })

  write_file("parts", parts.join(""))
  write_file("times", world.triggers.map(each => "{each.collision} {each.decision}\n").join(""))
  write_file("levels", world.occupancy)
  hits = if world.occupancy.is_empty() { "" } else { " --occupancy levels --seed {world.seed}" }
  result = run_command("{command} {world.depth} --detector parts --triggers times{hits}")
  expect result.exit_code == 0 and result.stderr == warnings
  result.stdout.lines().map(line => "{line}")
}

// A refusal names the first part at fault, its lowest link and that link's lowest channel. The
// sample is any that the channel would lose, but its earliest where a suppressed part lacks room.
fn true_verdicts(parts: [Part], outcome: Outcome) -> List<Text> {
  for index, part in parts {
    failure = outcome.failure_in(index) else continue
    cause = if failure.is_overwritten { "overwritten" } else { "no_room" }
    lowest = failure.samples.map(sample => (sample.channel.link, sample.channel.channel)).min()
    (link, channel) = lowest else panic("a failure has a sample")
    var ticks = failure.samples
      .filter(sample => sample.channel == model.Channel { part: index, link, channel })
      .map(sample => sample.tick)
      .sorted()
    if not part.link_hits.is_empty() and not failure.is_overwritten { ticks.truncate(1) }
    return ticks.map(tick => "{cause},{part.name}/{link}/{channel},{tick}")
  }

  ["accepted,,"]
}

test "a trace names a buffer and a sample that the model loses" (seed: Int) with scenarios {
  with_tool(() => {
    for world in model.worlds(seed) {
      outcomes = model.run(world).outcomes
      lines = lines_of("trace", world)
      expect lines.size == 1 + world.triggers.size
      for number, trigger in world.triggers {
        expect true_verdicts(world.parts, outcomes[number])
          .map(verdict => "{trigger.collision},{trigger.decision},{verdict}")
          .has(lines[1 + number])
      }
    }
  })
}

fn up_to(first: Int, last: Int) -> Text {
  if first < last { "{first}-{last}" } else { "{last}" }
}

fn noisiest_cells(link_name: Str, hits: [Int]) -> Text {
  if hits.sum() == 0 { return "" }
  var most = 0
  for channel, count in hits {
    if count > hits[most] { most = channel }
  }

  " {link_name}/{most} {hits[most]} of {hits.sum()}"
}

// The rows of blame, with single spaces. The most refusals come first, and ties in the file's
// order.
fn true_blame(world: World, outcomes: [Outcome]) -> List<Text> {
  var rows = List<(Int, Int, Text)>()
  for place, culprit in model.culprits(world.parts) {
    part = world.parts[culprit.part]
    failures = outcomes.filter_map(outcome => outcome.failure_of(world.parts, culprit))
    samples = failures.flat_map(failure => failure.samples)
    lowest = samples.map(sample => sample.channel.channel).min() else continue
    overwritten = failures.count(failure => failure.is_overwritten)
    alone = outcomes.count(outcome => {
      outcome.failure_of(world.parts, culprit) is not none and outcome.has_sole_cause(world.parts)
    })

    links = if culprit.link is some(link) { "{link}" } else { up_to(0, part.links - 1) }
    channels = "{part.name}/{links}/{up_to(lowest, part.channels - 1)}"
    counts = "{overwritten} {failures.size - overwritten} {alone}"
    noisiest = noisiest_cells("{part.name}/{links}", world.hits_of(outcomes, culprit))
    rows.push((-failures.size, place, "{channels} {counts}{noisiest}"))
  }

  if rows.is_empty() { ["none"] } else { rows.sorted().map(row => row.2) }
}

fn check_sweep(world: World) {
  modeled = model.run(world)
  kept = modeled.outcomes.count(outcome => outcome.is_accepted())
  missed = world.triggers.size - kept
  percent = (F64(100 * missed) / F64(world.triggers.size)).to_fixed(4)
  var blame = true_blame(world, modeled.outcomes)
  blame[0] = "{world.depth} {missed} {percent}% {blame[0]}"
  counts = [world.depth, kept, kept * world.samples_in_event(), modeled.samples_sent]
  printed_lines = lines_of("sweep", world)
  lines = printed_lines.map(line => line.words().list().join(" "))
  expect lines[2].ends_with("sole cause noisiest hits") == not world.occupancy.is_empty()
  expect lines[3..lines.size - 3] == blame
  expect lines.last() == counts.map(count => count.with_commas()).join(" ")
  expect lines_of("sweep --timing-only", world) == printed_lines[..lines.size - 3]
}

test "a sweep prints the model's misses, blame and traffic" (seed: Int) with scenarios {
  with_tool(() => {
    for world in model.worlds(seed) { check_sweep(world) }
  })
}

fn true_events(world: World) -> List<Text> {
  var lines: List<Text> = ["collision,channel,first_tick,samples"]
  for number, outcome in model.run(world).outcomes {
    if not outcome.is_accepted() { continue }
    collision = world.triggers[number].collision
    var links_before = 0
    for index, part in world.parts {
      first = collision - part.before
      for link in 0..part.links {
        source = Source { link: links_before + link, bits: part.bits }
        for channel in 0..part.channels {
          samples = List.filled_by(part.before + 1 + part.after, row => {
            sample = model.Sample {
              channel: model.Channel { part: index, link, channel },
              tick: first + row,
            }

            if sample.is_empty(world.parts) { "-" } else { "{source.sample(sample.tick, channel)}" }
          })

          lines.push("{collision},{part.name}/{link}/{channel},{first},{samples.join(" ")}")
        }
      }

      links_before += part.links
    }
  }

  lines
}

test "events prints the window of each trigger that the model accepts" (seed: Int) with scenarios {
  with_tool(() => {
    for world in model.worlds(seed) { expect lines_of("events", world) == true_events(world) }
  })
}

test "each command stops where the model has enough misses" (seed: Int, pick: u8) with scenarios {
  enough = 1 + Int(pick % 6)
  with_tool(() => {
    for world in model.worlds(seed) {
      shorter = world.until_enough([world.depth], enough)
      missed = model.run(world).outcomes.count(outcome => not outcome.is_accepted())
      warnings = if missed < enough { ran_out(world.depth) } else { "" }
      for command in ["trace", "events", "sweep"] {
        stopped = lines_of("{command} --misses {enough}", world, warnings)
        expect stopped == lines_of(command, shorter)

        // Stopping changes no verdict or event that came before it.
        if command != "sweep" { expect stopped == lines_of(command, world)[..stopped.size] }
      }
    }
  })
}
