// Tries the same triggers at each buffer depth.
import parallel
import ./builder { Traffic }
import ./detector { Part }
import ./gate { Depth, Gate }
import ./tally { Tally }
import ./triggers { Supply, Trigger }

// The misses that are enough for a depth.
pub type Misses = Int where 1 <= it <= 1_000_000_000

// A sweep that may stop early takes this many triggers at a time.
const triggers_per_round = 4096

// There's no traffic if only the timing was simulated.
pub data Trial { depth: Depth, tally: Tally, traffic: Traffic? }

// The triggers that a run handled, and what each depth made of them.
pub data Run { handled: List<Trigger>, trials: List<Trial> }

// Ends with the trigger that gives the last depth enough misses, if those are asked for, or else
// when the triggers run out.
pub fn run(
  parts: [Part],
  depths: [Depth],
  take supply: Supply,
  enough: Misses?,
  timing_only: Bool,
  round_size: Size = triggers_per_round,
) -> Run {
  proved require triggers.can_be_supplied(parts, supply)
  claim result.is_true_to(parts, depths, old supply)
  claim match enough {
    some(wanted) => result.stops_on_time(parts, depths, old supply.size, wanted)
    none => result.handled.size == old supply.size
  }

  var counted = if enough is some(misses) {
    count_until(parts, depths, supply, misses, round_size)
  } else {
    count_all(parts, depths, supply.into_all())
  }

  if not timing_only { move_samples(parts, counted.handled, edit counted.trials) }
  counted
}

fn move_samples(parts: [Part], offered: [Trigger], edit trials: [Trial]) {
  proved require triggers.can_be_offered(parts, offered)
  claim every index, trial in trials {
    trial.depth == (old trials)[index].depth and trial.tally == (old trials)[index].tally
  }

  // The builder uses every core already, and this way only one depth's rings are in memory.
  for edit trial in trials {
    trial.traffic = builder.run(parts, trial.depth, offered, _ => {})
  }
}

// No depth has to wait for another, so each core has just one gate in memory at a time.
fn count_all(parts: [Part], depths: [Depth], take handled: List<Trigger>) -> Run {
  proved require triggers.can_be_offered(parts, handled)

  trials = parallel.map(depths, depth => {
    Trial { depth, tally: count_verdicts(parts, depth, handled), traffic: none }
  })

  Run { handled, trials }
}

fn count_verdicts(parts: [Part], depth: Depth, offered: [Trigger]) -> Tally {
  proved require triggers.can_be_offered(parts, offered)
  claim result.kept + result.missed == offered.size
  claim replay(parts, depth, offered)?.tally == result

  var counter = Counter.new(parts, depth)
  counter.advance(parts, offered, needed: offered.size)
  take counter.tally
}

// The depths go through the triggers together, a round at a time, so that they can all stop with
// the same one.
fn count_until(
  parts: [Part],
  depths: [Depth],
  take supply: Supply,
  enough: Misses,
  round_size: Size,
) -> Run {
  proved require triggers.can_be_supplied(parts, supply)
  claim result.is_true_to(parts, depths, old supply)
  claim result.stops_on_time(parts, depths, old supply.size, enough)

  var counters = new_counters(parts, depths), needed = 0
  while needed < supply.size and counters.any(counter => counter.tally.missed < enough) {
    invariant supply.size == old supply.size and triggers.can_be_supplied(parts, supply)
    invariant supply.ready().size >= (old supply).ready().size
      and (old supply).agrees_with(supply.ready())
    invariant 0 <= needed <= supply.ready().size and counters.size == depths.size
    invariant every index, counter in counters {
      counter.decider.state.depth == depths[index]
        and counter.is_within(parts, supply.ready()[..needed])
    }

    invariant needed == 0
      or any depth in depths { is_short(parts, depth, supply.ready()[..needed - 1], enough) }

    reach = min(needed + round_size, supply.size)
    supply.prepare(reach)
    offered = supply.ready()[..reach]

    // Drawing more triggers leaves those that were handled in their places.
    prove every counter in counters { counter.is_within(parts, offered) }

    // A depth that has enough stays a round behind, so that it can't pass where the others stop.
    counters.parallel_each((_, edit counter) => counter.advance(parts, offered, needed, enough))
    needed = counters.map(counter => counter.handled()).max() else panic("there is a depth")
  }

  handled = supply.into_first(needed)

  // No depth has gone past the end, so those that are behind can catch up.
  prove every counter in counters { counter.is_within(parts, handled) }
  counters.parallel_each((_, edit counter) => counter.advance(parts, handled, needed))
  prove handled[..needed] == handled
  prove every counter in counters { counter.handled() == needed }

  Run { handled, trials: into_trials(counters) }
}

// This is a loop because, in a `map`, the proof wouldn't know that Counter.new had returned.
fn new_counters(parts: [Part], depths: [Depth]) -> List<Counter> {
  claim result.size == depths.size
  claim every index, counter in result {
    counter.decider.state.depth == depths[index] and counter.is_within(parts, [])
  }

  var counters = List<Counter>()
  for depth in depths { counters.push(Counter.new(parts, depth)) }
  counters
}

// Frees the gates, so that the builder has their memory.
fn into_trials(take counters: List<Counter>) -> List<Trial> {
  claim result.size == (old counters).size
  claim every index, trial in result {
    trial.depth == (old counters)[index].decider.state.depth
      and trial.tally == (old counters)[index].tally
  }

  var trials = List<Trial>()
  for counter in take counters {
    trials.push(Trial {
      depth: counter.decider.state.depth,
      tally: take counter.tally,
      traffic: none,
    })
  }

  trials
}

// One depth, partway through the triggers.
type Counter { decider: Gate, tally: Tally }

fn Counter.new(parts: [Part], depth: Depth) -> Counter {
  Counter { decider: Gate.new(parts, depth), tally: Tally.new(parts) }
}

fn Counter.handled(self) -> Int { @tally.kept + @tally.missed }

fn Counter.add(edit self, parts: [Part], trigger: Trigger) {
  proved require @decider.state.is_in_turn(trigger)
  claim identical((old self).after(parts, trigger), some(self))

  @tally.add(parts, trigger.collision, @decider.decide(trigger))
}

// Goes on from where it left off until it has handled the triggers needed, and then until it has
// enough misses, if any are asked for. Both are in one loop, which keeps a sweep quick.
fn Counter.advance(edit self, parts: [Part], offered: [Trigger], needed: Int, enough: Size = 0) {
  proved require triggers.can_be_offered(parts, offered), @is_within(parts, offered)
  proved require needed <= offered.size
  claim @decider.state.depth == old @decider.state.depth
  claim @is_within(parts, offered) and @tally.missed >= old @tally.missed
  claim @handled() >= needed and (@tally.missed >= enough or @handled() == offered.size)

  // It goes no further than it has to.
  claim @handled() <= max(needed, (old self).handled())
    or (old @tally.missed < enough
      and is_short(parts, @decider.state.depth, offered[..@handled() - 1], enough))

  for index in @handled()..offered.size {
    invariant @handled() == index and @is_within(parts, offered)
    invariant @decider.state.depth == old @decider.state.depth
      and @tally.missed >= old @tally.missed
    invariant index <= max(needed, (old self).handled())
      or (old @tally.missed < enough
        and is_short(parts, @decider.state.depth, offered[..index - 1], enough))

    if index >= needed and @tally.missed >= enough { return }
    @add(parts, offered[index])
  }
}

// The rest of this file defines the terms of the claims above.

// Whether it handled the supply's first triggers, and every depth has counted each of them once and
// has just what it would make of those alone.
spec fn Run.is_true_to(self, parts: [Part], depths: [Depth], supply: Supply) -> Bool {
  @handled.size <= supply.size
    and supply.agrees_with(@handled)
    and triggers.can_be_offered(parts, @handled)
    and @trials.size == depths.size
    and every index, trial in @trials {
      trial.depth == depths[index]
        and replay(parts, trial.depth, @handled)?.tally == trial.tally
        and trial.tally.kept + trial.tally.missed == @handled.size
    }
}

// Whether no depth has too few misses unless the triggers ran out, and one did before the last
// trigger.
spec fn Run.stops_on_time(self, parts: [Part], depths: [Depth], limit: Int, enough: Int) -> Bool {
  count = @handled.size
  (count == limit or every trial in @trials { trial.tally.missed >= enough })
    and (count == 0
      or any depth in depths { is_short(parts, depth, @handled[..count - 1], enough) })
}

// What a depth makes of some triggers if it takes them one by one, and never stops.
spec fn replay(parts: [Part], depth: Depth, offered: [Trigger]) -> Counter? {
  last = offered.last() else return try_new_counter(parts, depth)
  (try replay(parts, depth, offered[..offered.size - 1])).after(parts, last)
}

spec fn is_short(parts: [Part], depth: Depth, offered: [Trigger], enough: Int) -> Bool {
  replay(parts, depth, offered) is some(counter) and counter.tally.missed < enough
}

// Whether it has handled the first of these triggers, and can go on to the rest.
spec fn Counter.is_within(self, parts: [Part], offered: [Trigger]) -> Bool {
  count = @tally.kept + @tally.missed
  0 <= count <= offered.size
    and identical(replay(parts, @decider.state.depth, offered[..count]), some(self))
    and @decider.state.clock <= (if count == 0 { 0 } else { offered[count - 1].decision })
    and any part in parts { @decider.state.min_delay == part.after }
}

// Counter.new isn't proved to return, so a spec function can only call it through ordinary code
// whose result is optional. A proof reads a call that doesn't return as none.
fn try_new_counter(parts: [Part], depth: Depth) -> Counter? { Counter.new(parts, depth) }

// What Counter.add is claimed to do. It's kept apart from that, so that one slip can't change both.
fn Counter.after(self, parts: [Part], trigger: Trigger) -> Counter? {
  if not @decider.state.is_in_turn(trigger) { return none }
  var next = copy self
  next.tally.add(parts, trigger.collision, next.decider.decide(trigger))
  next
}
