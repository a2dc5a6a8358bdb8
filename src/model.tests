// A slow and obvious detector for the tests to compare with. Every channel has its own ring, every
// tick is played, and links send a bit at a time. It finds out whether a trigger fits by trying it
// on a copy of itself, and shares no logic with the program. It takes `Hits.is_hit` as given.
import random
import ./detector { Part }
import ./hits { Hits, Occupancy }
import ./triggers { Trigger }

pub data Channel { part: Int, link: Int, channel: Int }
pub data Sample { channel: Channel, tick: Int }

pub fn Sample.is_empty(self, parts: [Part]) -> Bool {
  hits = parts[@channel.part].link_hits.get(@channel.link) else return false
  not hits.is_hit(@tick, @channel.channel)
}

fn Sample.bits(self, parts: [Part]) -> Int {
  part = parts[@channel.part]
  if part.link_hits.is_empty() { return part.bits }
  if @is_empty(parts) { return 0 }
  var address = 0
  while 2.pow(address) < part.channels { address += 1 }
  part.bits + address
}

// A trigger is accepted if both lists are empty.
pub data Outcome {
  overwritten: List<Sample>,  // the window's samples that were gone when the trigger came
  lost: List<Sample>,         // those that would have been overwritten while they were pinned
}

pub fn Outcome.is_accepted(self) -> Bool { @overwritten.is_empty() and @lost.is_empty() }

// The samples that a part is at fault for. If it has overwritten any, it's blamed for those alone.
pub data Failure { is_overwritten: Bool, samples: List<Sample> }

pub fn Outcome.failure_in(self, part: Int) -> Failure? {
  gone = @overwritten.filter(sample => sample.channel.part == part)
  if not gone.is_empty() { return Failure { is_overwritten: true, samples: gone } }
  late = @lost.filter(sample => sample.channel.part == part)
  if late.is_empty() { none } else { Failure { is_overwritten: false, samples: late } }
}

// A row of a sweep: a part, and a link unless the row is about them all.
pub data Culprit { part: Int, link: Int? }

// Every row that a sweep could have, in the detector's order.
pub fn culprits(parts: [Part]) -> List<Culprit> {
  var all = List<Culprit>()
  for index, part in parts {
    all.push(Culprit { part: index, link: none })
    if part.link_hits.is_empty() { continue }
    for link in 0..part.links { all.push(Culprit { part: index, link }) }
  }

  all
}

// A suppressed part has one row for its overwritten windows, and one for each link that lacks room.
pub fn Outcome.failure_of(self, parts: [Part], culprit: Culprit) -> Failure? {
  failure = try @failure_in(culprit.part)
  is_by_link = not failure.is_overwritten and not parts[culprit.part].link_hits.is_empty()
  link = culprit.link else return if is_by_link { none } else { failure }
  samples = failure.samples.filter(sample => sample.channel.link == link)
  if is_by_link and not samples.is_empty() { Failure { ..failure, samples } } else { none }
}

pub fn Outcome.has_sole_cause(self, parts: [Part]) -> Bool {
  culprits(parts).count(culprit => @failure_of(parts, culprit) is not none) == 1
}

// A cell stands for a sample by the tick in which it was recorded.
data Cell { tick: Int, was_pinned: Bool }

data Link {
  part: Int,
  number: Int,
  rings: List<List<Cell>>,
  queue: List<Sample>,
  bits_sent: Int,  // of the first sample in the queue
}

data Model {
  parts: List<Part>,
  depth: Int,
  now: Int,
  links: List<Link>,
  lost: List<Sample>,
  samples_sent: Int,
}

fn Model.new(parts: [Part], depth: Int) -> Model {
  // It's tick 0, and the rings have been recording since long before.
  var ring = List.filled(depth, Cell { tick: 0, was_pinned: false })
  for tick in 1 - depth..=0 { ring[tick.floor_mod(depth)].tick = tick }
  var links = List<Link>()
  for index, part in parts {
    for number in 0..part.links {
      rings = List.filled(part.channels, ring)
      links.push(Link { part: index, number, rings, queue: [], bits_sent: 0 })
    }
  }

  Model { parts, depth, now: 0, links, lost: [], samples_sent: 0 }
}

// Finishes this tick by sending, and begins the next by recording.
fn Model.step(edit self) {
  for edit link in @links {
    var bits_left = @parts[link.part].rate
    while link.queue.first() is some(first) {
      if link.bits_sent < first.bits(@parts) {
        if bits_left == 0 { break }
        bits_left -= 1
        link.bits_sent += 1
        continue
      }

      link.bits_sent = 0
      sample = link.queue.remove(0)
      if not sample.is_empty(@parts) { @samples_sent += 1 }
      cell = link.rings[sample.channel.channel][sample.tick.floor_mod(@depth)]
      if cell.tick != sample.tick { @lost.push(sample) }
    }
  }

  @now += 1
  for edit link in @links {
    for edit ring in link.rings { ring[@now % @depth] = Cell { tick: @now, was_pinned: false } }
  }
}

fn Model.drain(edit self) {
  while @links.any(link => not link.queue.is_empty()) { @step() }
}

// Pins a collision's window, and returns the samples of it that the rings no longer have.
fn Model.pin(edit self, collision: Int) -> List<Sample> {
  var missing = List<Sample>()
  for edit link in @links {
    part = @parts[link.part]
    for tick in collision - part.before..=collision + part.after {
      for channel in 0..part.channels {
        sample = Sample { channel: Channel { part: link.part, link: link.number, channel }, tick }
        edit cell = link.rings[channel][tick.floor_mod(@depth)]
        if cell.tick != tick {
          missing.push(sample)
        } else if not cell.was_pinned {
          cell.was_pinned = true
          link.queue.push(sample)
        }
      }
    }
  }

  missing
}

fn Model.offer(edit self, trigger: Trigger) -> Outcome {
  while @now < trigger.decision { @step() }
  var trial = copy self
  overwritten = trial.pin(trigger.collision)
  trial.drain()
  outcome = Outcome { overwritten, lost: trial.lost }
  if outcome.is_accepted() { _ = @pin(trigger.collision) }
  outcome
}

pub data World {
  parts: List<Part>,
  depth: Int,
  triggers: List<Trigger>,
  occupancy: Text = "",  // the file that gives its parts their hits
  seed: Int = 1,         // of those hits
}

pub fn World.samples_in_event(self) -> Int {
  @parts.sum(part => part.links * part.channels * (part.before + 1 + part.after))
}

// Counts each channel's hits in the whole window of each trigger that a link lacked room for.
pub fn World.hits_of(self, outcomes: [Outcome], culprit: Culprit) -> List<Int> {
  link = culprit.link else return []
  part = @parts[culprit.part]
  var ticks = List<Int>()
  for number, trigger in @triggers {
    if outcomes[number].failure_of(@parts, culprit) is none { continue }
    for tick in trigger.collision - part.before..=trigger.collision + part.after {
      ticks.push(tick)
    }
  }

  if ticks.is_empty() { return [] }
  List.filled_by(part.channels, number => {
    channel = Channel { part: culprit.part, link, channel: number }
    ticks.count(tick => not Sample { channel, tick }.is_empty(@parts))
  })
}

pub data Run { outcomes: List<Outcome>, samples_sent: Int }

pub fn run(world: World) -> Run {
  var model = Model.new(world.parts, world.depth), outcomes = List<Outcome>()
  for trigger in world.triggers { outcomes.push(model.offer(trigger)) }
  model.drain()
  expect model.lost == []
  Run { outcomes, samples_sent: model.samples_sent }
}

// Returns the world without the triggers that come once every depth has enough misses.
pub fn World.until_enough(self, depths: [Int], enough: Int) -> World {
  runs = depths.map(depth => run(World { ..self, depth }))
  var handled = List<Trigger>()
  for number, trigger in @triggers {
    misses = runs.map(each => each.outcomes[..number].count(outcome => not outcome.is_accepted()))
    if misses.all(count => count >= enough) { break }
    handled.push(trigger)
  }

  World { ..self, triggers: handled }
}

// Returns a small, crowded world. Its triggers overlap, tie, repeat and come out of order, and now
// and then there's a lull that's longer than the rings.
pub fn random_world(seed: Int) -> World {
  var rng = random.new(seed)
  parts = List.filled_by(rng.between(1, 3), index => Part {
    name: "part{index}",
    links: rng.between(1, 2),
    channels: rng.between(1, 4),
    bits: rng.between(1, 16),
    rate: rng.between(4, 40),
    before: rng.between(0, 3),
    after: rng.between(0, 3),
  })

  min_delay = parts.map(part => part.after).max() else panic("there's a part")
  var triggers = List<Trigger>(), collision = 0
  for _ in 0..rng.between(1, 25) {
    collision += if rng.chance(0.1) { rng.below(50) } else { rng.below(6) }
    triggers.push(Trigger { collision, decision: collision + min_delay + rng.below(9) })
  }

  World { parts, depth: rng.between(1, 30), triggers: triggers.sorted_by(each => each.decision) }
}

// Returns that world with at least one part suppressed. Its channels are masked, quiet, noisy or
// anything between, and its links are slower, so that they still run out of room.
pub fn suppressed_world(seed: Int) -> World {
  var world = World { ..random_world(seed), seed }, rng = random.stream(seed, 1)
  chosen = rng.below(world.parts.size)
  for index in 0..world.parts.size {
    if index != chosen and rng.chance(0.4) { continue }
    part = Part { ..world.parts[index], links: rng.between(1, 3), rate: rng.between(2, 24) }
    var hits = List<Hits>()
    for link in 0..part.links {
      var levels = List<Occupancy>()
      for channel in 0..part.channels {
        level = [0, 100_000, 1_000_000, rng.between(0, 1_000_000)][rng.below(4)]
        percentage = "{level / 10_000}.{(level % 10_000).zero_pad(4)}"
        world.occupancy.add("{part.name}/{link}/{channel} {percentage}\n")
        levels.push(level)
      }

      hits.push(Hits.new(seed, part.name, link, levels))
    }

    world.parts[index] = Part { ..part, link_hits: hits }
  }

  world
}

pub fn worlds(seed: Int) -> List<World> { [random_world(seed), suppressed_world(seed)] }
