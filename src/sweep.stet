// Tries the same triggers at each buffer depth.
import parallel
import ./builder { Traffic }
import ./detector { Part }
import ./gate { Depth, Gate }
import ./tally { Tally }
import ./triggers { Supply, Trigger }

// The misses that are enough for a depth.
pub type Misses = Int where 1 <= it <= 1_000_000_000

// A sweep that may stop early takes this many triggers at a time.
const triggers_per_round = 4096

// There's no traffic if only the timing was simulated.
pub data Trial { depth: Depth, tally: Tally, traffic: Traffic? }

pub fn run(parts: [Part], depths: [Depth], offered: [Trigger], timing_only: Bool) -> List<Trial> {
  proved require gate.can_be_offered(parts, offered)

  // Every depth is tried on the same collisions, and each is counted once.
  claim result.size == depths.size
  claim every index, trial in result {
    trial.depth == depths[index]
      and trial.tally == count_verdicts(parts, depths[index], offered)
      and trial.tally.kept + trial.tally.missed == offered.size
  }

  var trials = parallel.map(depths, depth => {
    Trial { depth, tally: count_verdicts(parts, depth, offered), traffic: none }
  })

  if not timing_only { move_samples(parts, offered, edit trials) }
  trials
}

fn move_samples(parts: [Part], offered: [Trigger], edit trials: [Trial]) {
  proved require gate.can_be_offered(parts, offered)

  // The builder uses every core already, and this way only one depth's rings are in memory.
  for edit trial in trials {
    trial.traffic = builder.run(parts, trial.depth, offered, _ => {})
  }
}

fn count_verdicts(parts: [Part], depth: Depth, offered: [Trigger]) -> Tally {
  proved require gate.can_be_offered(parts, offered)
  claim result.kept + result.missed == offered.size

  var decider = Gate.new(parts, depth), counts = Tally.new(parts)
  for index, trigger in offered {
    invariant decider.is_ready_for(offered[index..]) and counts.kept + counts.missed == index

    counts.add(parts, trigger.collision, decider.decide(trigger))
  }

  counts
}

// The triggers that a sweep handled before it stopped, and what each depth made of them.
pub data Stopped { handled: List<Trigger>, trials: List<Trial> }

// Stops with the trigger that gives the last depth enough misses, or when the triggers run out.
pub fn run_until(
  parts: [Part],
  depths: [Depth],
  take supply: Supply,
  enough: Misses,
  timing_only: Bool,
  round_size: Size = triggers_per_round,
) -> Stopped {
  proved require gate.can_be_supplied(parts, supply)

  var counters = depths.map(depth => Counter.new(parts, depth)), needed = 0
  while needed < supply.size and counters.any(counter => counter.tally.missed < enough) {
    reach = min(needed + round_size, supply.size)
    supply.prepare(reach)

    // A depth that has enough stays a round behind, so that it can't pass where the others stop.
    offered = supply.ready()[..reach]
    counters.parallel_each((_, edit counter) => counter.advance(parts, offered, needed, enough))
    needed = counters.map(counter => counter.handled()).max() else panic("a depth was short")
  }

  handled = supply.into_first(needed)
  counters.parallel_each((_, edit counter) => counter.advance(parts, handled, needed, enough))
  var trials = List<Trial>()
  for counter in take counters {
    trials.push(Trial { depth: counter.decider.depth, tally: take counter.tally, traffic: none })
  }

  if not timing_only { move_samples(parts, handled, edit trials) }
  Stopped { handled, trials }
}

// One depth, partway through the triggers.
type Counter { decider: Gate, tally: Tally }

fn Counter.new(parts: [Part], depth: Depth) -> Counter {
  Counter { decider: Gate.new(parts, depth), tally: Tally.new(parts) }
}

fn Counter.handled(self) -> Int { @tally.kept + @tally.missed }

// Goes on from where it left off, until it has handled the triggers needed and has enough misses.
fn Counter.advance(edit self, parts: [Part], offered: [Trigger], needed: Int, enough: Misses) {
  for index in @handled()..offered.size {
    if index >= needed and @tally.missed >= enough { return }
    trigger = offered[index]
    @tally.add(parts, trigger.collision, @decider.decide(trigger))
  }
}
