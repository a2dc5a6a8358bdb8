// The text that the commands print.
import unicode
import ./detector { Part }
import ./event { Event }
import ./feed
import ./gate { Depth, Fault, Gate, Verdict }
import ./noise
import ./sweep { Run, Trial }
import ./tally { Blame }
import ./triggers { Trigger }

const trace_header = "collision,decision,verdict,buffer,sample\n"

pub fn write_trace<E>(parts: [Part], depth: Depth, offered: [Trigger], add: fn([u8]) fails E) {
  proved require triggers.can_be_offered(parts, offered)

  var decider = Gate.new(parts, depth)
  add(trace_header)
  for index, trigger in offered {
    invariant decider.state.is_ready_for(offered[index..])

    add(trace_trigger(edit decider, trigger))
  }
}

// Decides a trigger, and returns its line of the trace.
fn trace_trigger(edit decider: Gate, trigger: Trigger) -> Text {
  proved require decider.state.is_in_turn(trigger)
  spec before = old decider.state
  claim decider.state.min_delay == before.min_delay and decider.state.clock <= trigger.decision
  claim if before.can_accept(trigger) {
    result == "{trigger.collision},{trigger.decision},accepted,,\n"
  } else {
    // The cause, the buffer and the sample that are printed are those of a real fault.
    any fault: Fault {
      before.is_true_of(fault, trigger) and is_refusal(result, before.parts, trigger, fault)
    }
  }

  verdict = decider.decide(trigger)
  trace_line(decider.state.parts, trigger, verdict)
}

spec fn is_refusal(line: Str, parts: [Part], trigger: Trigger, fault: Fault) -> Bool {
  if fault.part >= parts.size { return false }
  cause = if fault.cause is :overwritten { "overwritten" } else { "no_room" }
  buffer = "{parts[fault.part].name}/{fault.link else 0}/{fault.channel}"
  line == "{trigger.collision},{trigger.decision},{cause},{buffer},{fault.tick}\n"
}

// A refusal names one buffer, from the lowest link at fault in the first part that has one.
fn trace_line(parts: [Part], trigger: Trigger, verdict: Verdict) -> Text {
  outcome = match verdict {
    :accepted(_) => "accepted,,"
    :refused(faults) => {
      fault = faults[0]
      buffer = parts[fault.part].channel_name(fault.link else 0, fault.channel)
      "{fault.cause.name},{buffer},{fault.tick}"
    }
  }

  "{trigger.collision},{trigger.decision},{outcome}\n"
}

pub const events_header = "collision,channel,first_tick,samples\n"

// Passes `add` a line for each channel, with its samples separated by spaces. An empty one is -.
pub fn write_event<E>(parts: [Part], event: Event, add: fn([u8]) fails E) {
  var line = ""

  // allow(slow-guard): checking the event's size loops over the parts, once for each event.
  event.each_block(parts, block => {
    part = block.feed.part
    for channel in 0..part.channels {
      line.clear()
      line.add("{event.collision},{part.channel_name(block.feed.link, channel)},")
      line.add("{block.window.start}")
      var separator: u8 = ','
      for row in block.cells.chunks(feed.row_size(part)) {
        line.push(separator)
        if feed.sample_in(part, row, channel) is some(value) {
          line.add("{value}")
        } else {
          line.push('-')
        }

        separator = ' '
      }

      line.push('\n')
      add(line)
    }
  })
}

pub fn sweep_text(parts: [Part], run: Run) -> Text {
  channels = detector.channel_count(parts).with_noun("channel", "channels")
  links = detector.link_count(parts).with_noun("link", "links")
  collisions = run.handled.size.with_noun("collision", "collisions")
  "{channels} on {links}, {collisions}\n\n"
    + miss_table(parts, run.trials)
    + traffic_table(run.trials)
}

fn miss_table(parts: [Part], trials: [Trial]) -> Text {
  var rows: List<List<Text>> = [
    ["depth", "missed", "fraction", "channels responsible", "overwritten", "no room", "sole cause"],
  ]

  if parts.any(part => part.is_suppressed()) { rows[0] += ["noisiest", "hits"] }
  for trial in trials {
    counts = trial.tally
    fraction = percent_text(counts.missed, counts.kept + counts.missed)
    totals: List<Text> = ["{trial.depth}", counts.missed.with_commas(), fraction]
    culprits = blame_rows(parts, trial)
    if culprits.is_empty() { rows.push(totals + ["none"]) }
    for index, cells in culprits {
      rows.push((if index == 0 { totals } else { List.filled(totals.size, "") }) + cells)
    }
  }

  unicode.format_table(rows, [:right, :right, :right, :left, :right, :right, :right, :left, :right])
}

// Has four decimal places, or as many as it takes for a single collision to show.
fn percent_text(missed: Int, collisions: Int) -> Text {
  // Each collision is at least 1 / 10^digits of the run, and a percentage moves the point by two.
  digits = "{collisions - 1}".size
  percent = 100.0 * F64(missed) / F64(collisions)
  "{percent.to_fixed(max(digits - 2, 4))}%"
}

// Returns a row for each part or link that has been at fault, the most often first. Ties are in the
// detector's order, with a part's own row before its links'.
fn blame_rows(parts: [Part], trial: Trial) -> List<List<Text>> {
  // Sorting the rows themselves would copy their noise.
  rows = trial.tally.rows
  var order = List.filled_by(rows.size, at => at)
  order.sort_by(at => (-(rows[at].overwritten + rows[at].no_room), rows[at].part))
  order.filter_map(at => blame_cells(parts[rows[at].part], rows[at]))
}

// Returns none if it has never been at fault.
fn blame_cells(part: Part, blame: Blame) -> List<Text>? {
  lowest = try blame.lowest_channel
  links = range_text(blame.link?.number else 0, blame.link?.number else (part.links - 1))
  var cells: List<Text> = [
    "{part.name}/{links}/{range_text(lowest, part.channels - 1)}",
    blame.overwritten.with_commas(),
    blame.no_room.with_commas(),
    blame.sole_cause.with_commas(),
  ]

  link = blame.link else return cells
  hits = link.noise.by_channel(part, link.number)
  if noise.noisiest(hits) is some(channel) {
    cells.push(part.channel_name(link.number, channel))
    cells.push("{hits[channel].with_commas()} of {hits.sum().with_commas()}")
  }

  cells
}

fn range_text(first: Int, last: Int) -> Text {
  if first == last { "{first}" } else { "{first}-{last}" }
}

// Returns nothing if no samples were moved.
fn traffic_table(trials: [Trial]) -> Text {
  var rows: List<List<Text>> = [["depth", "events checked", "samples in events", "samples sent"]]
  for trial in trials {
    traffic = trial.traffic else return ""
    rows.push([
      "{trial.depth}",
      traffic.events.with_commas(),
      traffic.samples_in_events.with_commas(),
      traffic.samples_sent.with_commas(),
    ])
  }

  "\n" + unicode.format_table(rows, [:right, :right, :right, :right])
}
