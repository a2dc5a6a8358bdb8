// The triggers that a run has to answer, which are either drawn at random or read from a file.
import random
import ./detector { Part, Ticks }
import ./input

const max_tick = 1_000_000_000_000_000_000

// Every channel takes one sample in each tick.
pub type Tick = Int where 0 <= it <= max_tick

// The decision to keep a collision, with the tick of each.
pub data Trigger { collision: Tick, decision: Tick }

// With these limits, even the unluckiest run ends before max_tick.
pub type Collisions = Int where 1 <= it <= 1_000_000_000
pub type Spacing = F64 where 1.0 <= it <= 10_000_000.0, "must be from 1 to 10,000,000"

pub data Beam {
  collisions: Collisions,
  spacing: Spacing,  // the mean ticks from one collision to the next
  latency: Ticks,    // the shortest delay from a collision to its decision
  jitter: Ticks,     // the most that's added to that delay
  seed: Int,
}

// A beam's random numbers, and the last collision that has been drawn from them.
type Draws { beam: Beam, gaps: random.Rng, delays: random.Rng, collision: Tick }

// Adds the next triggers in the order of their collisions. Each tick has the same chance of holding
// one.
fn Draws.add_to(edit self, edit triggers: List<Trigger>, count: Size) {
  spec earlier = (old triggers).size
  claim triggers.size == earlier + count and triggers[..earlier] == old triggers
  claim @beam.latency == old @beam.latency and @collision >= old @collision
  claim every trigger in triggers[earlier..] {
    trigger.collision > old @collision and trigger.decision >= trigger.collision + @beam.latency
  }

  ln_quiet_chance = (1.0 - 1.0 / @beam.spacing).ln()
  triggers.reserve(count)
  for _ in 0..count {
    quiet_ticks = ((1.0 - @gaps.float()).ln() / ln_quiet_chance).floor()
    @collision += 1 + (quiet_ticks.to_int(0, max_tick) else panic("a gap is at most 37 spacings"))
    delay = @beam.latency + @delays.between(0, @beam.jitter)
    triggers.push(Trigger { collision: @collision, decision: @collision + delay })
  }
}

// A collision that's still to be drawn will be decided after this tick.
fn Draws.horizon(self) -> Int { @collision + @beam.latency }

// A run's triggers in the order of their decisions, which jitter can make different from the order
// of their collisions. Random ones aren't drawn until they're needed.
pub type Supply {
  pub readonly size: Size,  // including those that haven't been drawn
  known: List<Trigger>,
  settled: Size,  // how many are sure of their places, whatever is drawn next
  draws: Draws?,
}
  claim @settled <= @known.size <= @size and are_in_order(@known)
  // No trigger that's still to be drawn can come before one that's settled.
  claim @settled == @size
    or (@draws is some(draws)
      and every trigger in @known[..@settled] { trigger.decision <= draws.horizon() })

pub fn Supply.listed(take triggers: List<Trigger>) -> Supply {
  proved require are_in_order(triggers)
  claim result.size == (old triggers).size and result.ready() == old triggers

  Supply { size: triggers.size, settled: triggers.size, known: triggers, draws: none }
}

pub fn Supply.random(beam: Beam) -> Supply {
  claim result.size == beam.collisions and result.is_in_turn(beam.latency)

  // With two streams, a change of jitter leaves the collisions where they were.
  gaps = random.stream(beam.seed, 0)
  delays = random.stream(beam.seed, 1)
  draws = Draws { beam, gaps, delays, collision: 0 }
  Supply { size: beam.collisions, known: [], settled: 0, draws }
}

// Returns none if the triggers are listed, and not random.
pub fn Supply.jitter(self) -> Ticks? { @draws.map(draws => draws.beam.jitter) }

pub fn Supply.ready(self) -> [Trigger] { @known[..@settled] }

// Makes at least this many triggers ready.
pub fn Supply.prepare(edit self, count: Size) {
  require count <= @size
  claim @size == old @size and @ready().size >= count
  claim every delay: Int {
    if (old self).is_in_turn(delay) { @is_in_turn(delay) }
  }

  // A trigger that's ready keeps its place.
  claim @settled >= old @settled and @ready()[..old @settled] == (old self).ready()

  while @settled < count {
    edit draws = @draws else panic("listed triggers are all settled")

    // A long jitter leaves many unsettled. Drawing as many again saves sorting them over and over.
    wanted = max(count - @known.size, @known.size - @settled)
    draws.add_to(edit @known, min(wanted, @size - @known.size))
    @known[@settled..].sort_by_int(trigger => trigger.decision)

    horizon = draws.horizon()
    @settled = if @known.size == @size {
      @size
    } else {
      @known.partition_point(trigger => trigger.decision <= horizon)
    }
  }
}

pub fn Supply.into_first(take self, count: Size) -> List<Trigger> {
  claim result.size == count and (old self).agrees_with(result)
  claim every delay: Int {
    if (old self).is_in_turn(delay) { are_in_turn(result, delay) }
  }

  @prepare(count)
  var first = take @known
  first.truncate(count)
  first
}

pub fn Supply.into_all(take self) -> List<Trigger> {
  size = @size
  @into_first(size)
}

// Returns the file's triggers in the order of their decisions. Those that are decided in the same
// tick keep the file's order.
pub fn parse(text: Str, min_delay: Ticks) -> List<Trigger> {
  claim if succeeds { result.size > 0 and are_in_turn(result, min_delay) }

  var triggers = List<Trigger>()
  input.each_row(text, row => {
    invariant every trigger in triggers { trigger.decision >= trigger.collision + min_delay }

    if row.words.size != 2 { fail row.invalid("expected: collision decision") }
    collision = row.number(0, "collision", 0, max_tick)
    decision = row.number(1, "decision", 0, max_tick)
    if decision < collision + min_delay {
      fail row.invalid(
        "the decision comes before tick {collision + min_delay}, when its window ends"
      )
    }

    triggers.push(Trigger { collision, decision })
  })

  if triggers.is_empty() {
    fail input.Invalid { line_number: none, reason: "it has no triggers" }
  }

  triggers.sort_by_int(trigger => trigger.decision)
  triggers
}

// Whether the decisions come in order, and none is sooner than min_delay after its collision.
pub spec fn are_in_turn(offered: [Trigger], min_delay: Int) -> Bool {
  are_in_order(offered)
    and every trigger in offered { trigger.decision >= trigger.collision + min_delay }
}

spec fn are_in_order(offered: [Trigger]) -> Bool {
  offered.sorted((a, b) => a.decision < b.decision)
}

// The same for all of a supply's triggers, drawn or not.
pub spec fn Supply.is_in_turn(self, min_delay: Int) -> Bool {
  are_in_turn(@known, min_delay) and if @draws is some(draws) { draws.beam.latency >= min_delay }
}

// Whether these are the supply's first triggers, as far as it has them ready.
pub spec fn Supply.agrees_with(self, first: [Trigger]) -> Bool {
  every index in 0..min(first.size, @settled) { first[index] == @known[index] }
}

// Whether the triggers are in the order of their decisions, and come after their windows are
// stored.
pub spec fn can_be_offered(parts: [Part], offered: [Trigger]) -> Bool {
  every part in parts { are_in_turn(offered, part.after) }
}

pub spec fn can_be_supplied(parts: [Part], supply: Supply) -> Bool {
  every part in parts { supply.is_in_turn(part.after) }
}
