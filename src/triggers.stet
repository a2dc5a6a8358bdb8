// The triggers that a run has to answer, which are either drawn at random or read from a file.
import random
import ./detector { Ticks }
import ./input

const max_tick = 1_000_000_000_000_000_000

// Every channel takes one sample in each tick.
pub type Tick = Int where 0 <= it <= max_tick

// The decision to keep a collision, with the tick of each.
pub data Trigger { collision: Tick, decision: Tick }

// With these limits, even the unluckiest run ends before max_tick.
pub type Collisions = Int where 1 <= it <= 1_000_000_000
pub type Spacing = F64 where 1.0 <= it <= 10_000_000.0, "must be from 1 to 10,000,000"

pub data Beam {
  collisions: Collisions,
  spacing: Spacing,  // the mean ticks from one collision to the next
  latency: Ticks,    // the shortest delay from a collision to its decision
  jitter: Ticks,     // the most that's added to that delay
  seed: Int,
}

// Returns triggers in the order of their decisions, which jitter can make different from the order
// of their collisions. Each tick has the same chance of holding a collision.
pub fn generate(beam: Beam) -> List<Trigger> {
  claim result.size == beam.collisions and are_in_turn(result, beam.latency)

  // With two streams, a change of jitter leaves the collisions where they were.
  var gaps = random.stream(beam.seed, 0), delays = random.stream(beam.seed, 1)
  ln_quiet_chance = (1.0 - 1.0 / beam.spacing).ln()
  var triggers = List<Trigger>(), collision = 0
  triggers.reserve(beam.collisions)
  for _ in 0..beam.collisions {
    quiet_ticks = ((1.0 - gaps.float()).ln() / ln_quiet_chance).floor()
    collision += 1 + (quiet_ticks.to_int() else panic("a gap is at most 37 spacings"))
    delay = beam.latency + delays.between(0, beam.jitter)
    triggers.push(Trigger { collision, decision: collision + delay })
  }

  triggers.sort_by_int(trigger => trigger.decision)
  triggers
}

// Returns the file's triggers in the order of their decisions. Those that are decided in the same
// tick keep the file's order.
pub fn parse(text: Str, min_delay: Ticks) -> List<Trigger> {
  claim if succeeds { result.size > 0 and are_in_turn(result, min_delay) }

  var triggers = List<Trigger>()
  input.each_row(text, row => {
    invariant every trigger in triggers { trigger.decision >= trigger.collision + min_delay }

    if row.words.size != 2 { fail row.invalid("expected: collision decision") }
    collision = row.number(0, "collision", 0, max_tick)
    decision = row.number(1, "decision", 0, max_tick)
    if decision < collision + min_delay {
      fail row.invalid(
        "the decision comes before tick {collision + min_delay}, when its window ends"
      )
    }

    triggers.push(Trigger { collision, decision })
  })

  if triggers.is_empty() {
    fail input.Invalid { line_number: none, reason: "it has no triggers" }
  }

  triggers.sort_by_int(trigger => trigger.decision)
  triggers
}

// Whether the decisions come in order, and none is sooner than min_delay after its collision.
pub spec fn are_in_turn(offered: [Trigger], min_delay: Int) -> Bool {
  offered.sorted((a, b) => a.decision < b.decision)
    and every trigger in offered { trigger.decision >= trigger.collision + min_delay }
}
