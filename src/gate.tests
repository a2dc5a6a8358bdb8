import ./helpers { suppressed }
import ./hits { full_occupancy }
import ./model

// A link takes four ticks to send one tick's samples, a channel in each.
const slow = Part { name: "slow", links: 1, channels: 4, bits: 8, rate: 8, before: 0, after: 1 }

// A link that's never behind, but needs five ticks of history.
const long = Part { name: "long", links: 1, channels: 1, bits: 1, rate: 99, before: 5, after: 0 }

// Lets hit_cache.tests see the caches that a gate is given.
pub fn new_caches(parts: [Part], depth: Depth) -> List<HitCache> { Gate.new(parts, depth).caches }

// Returns each trigger's faults, which are none if it's accepted.
fn faults(parts: [Part], depth: Depth, times: [(Tick, Tick)]) -> List<List<Fault>> {
  var gate = Gate.new(parts, depth)
  times.map(((collision, decision)) => {
    match gate.decide(Trigger { collision, decision }) {
      :accepted(_) => List<Fault>()
      :refused(found) => found
    }
  })
}

fn no_room(part: Size, channel: Size, tick: Int) -> Fault {
  Fault { part, cause: :no_room, channel, tick }
}

fn overwritten(part: Size, tick: Int) -> Fault {
  Fault { part, cause: :overwritten, channel: 0, tick }
}

test "a window is overwritten when its first sample is `depth` ticks old" {
  expect faults([long], 8, [(10, 12)]) == [[]]
  expect faults([long], 8, [(10, 13)]) == [[overwritten(0, 5)]]
}

test "a sample may leave in the last tick before it would be overwritten" {
  // Tick 11's samples leave in ticks 15 to 18.
  expect faults([slow], 8, [(10, 11)]) == [[]]
  expect faults([slow], 7, [(10, 11)]) == [[no_room(0, 3, 11)]]
  expect faults([slow], 6, [(10, 11)]) == [[no_room(0, 2, 11)]]
}

test "a trigger waits for those ahead of it, and a refused one takes no room" {
  expect faults([slow], 8, [(10, 11), (17, 18), (18, 19)]) == [[], [no_room(0, 3, 18)], []]
}

test "an overlapping window needs room only for its new samples" {
  expect faults([slow], 11, [(10, 11), (11, 12), (10, 12)]) == [[], [], []]
  expect faults([slow], 11, [(10, 11), (12, 13)]) == [[], [no_room(0, 1, 13)]]
}

test "a trigger that one part refuses pins nothing in another" {
  expect faults([slow, long], 10, [(10, 15), (14, 15)])
    == [[no_room(0, 2, 11), overwritten(1, 5)], []]
  expect faults([slow, Part { ..long, before: 8 }], 10, [(10, 12), (12, 13)])
    == [[overwritten(1, 2)], []]
}

fn link_lacks_room(link: Size, channel: Size, tick: Int) -> Fault {
  Fault { ..no_room(0, channel, tick), link }
}

test "a hit takes its bits and an address, and each link has its own queue" {
  // A hit takes a tick, so tick 11's samples leave in tick 12 on link 1, and in 14 to 16 on link 2.
  on = full_occupancy
  parts = [suppressed(Part { ..slow, bits: 6 }, [[0, 0, 0, 0], [0, 0, on, 0], [on, 0, on, on]])]
  expect faults(parts, 6, [(10, 11)]) == [[]]
  expect faults(parts, 5, [(10, 11)]) == [[link_lacks_room(2, 3, 11)]]
  expect faults(parts, 2, [(10, 11)]) == [[link_lacks_room(2, 0, 11)]]
  expect faults(parts, 2, [(10, 12)]) == [[overwritten(0, 10)]]
}

test "an empty sample is late only if what's ahead of it is" {
  // The first trigger's hit leaves in tick 104, the last in which tick 95's samples can.
  parts = [suppressed(Part { ..slow, bits: 7, rate: 2, after: 0 }, [[0, full_occupancy]])]
  expect faults(parts, 10, [(100, 101), (94, 102), (95, 102)])
    == [[], [link_lacks_room(0, 0, 94)], [link_lacks_room(0, 1, 95)]]
}

test "the largest numbers don't overflow" {
  huge = Part { ..slow, channels: 1_000_000, bits: 16, rate: 1_000_000_000, after: 99_999_999 }
  last = 1_000_000_000_000_000_000
  expect faults([huge], max_ticks, [(0, 99_999_999), (last - 99_999_999, last), (0, last)])
    == [[], [], [overwritten(0, 0)]]
}

fn faults_in(world: model.World) -> List<List<Fault>> {
  faults(world.parts, world.depth, world.triggers.map(each => (each.collision, each.decision)))
}

// Checks that a part's faults blame just the channels that the model saw fail, for the same cause.
fn check_part(index: Int, part: Part, found: [Fault], outcome: model.Outcome) {
  failure = outcome.failure_in(index)
  expect found.is_empty() == (failure is none)
  model.Failure { is_overwritten, samples } = failure else return
  for link in 0..part.links {
    failed = samples.filter(sample => sample.channel.link == link)
    own = found.filter(fault => (fault.link else link) == link)
    expect own.size == Int(not failed.is_empty())
    fault = own.first() else continue
    expect fault.cause == if is_overwritten { Cause.overwritten } else { Cause.no_room }
    expect (fault.link is none) == (is_overwritten or part.link_hits.is_empty())
    ticks = failed.filter(each => each.channel.channel == fault.channel).map(each => each.tick)
    expect if fault.link is none { ticks.has(fault.tick) } else { ticks.min() == fault.tick }
    for channel in 0..part.channels {
      expect failed.any(each => each.channel.channel == channel) == (channel >= fault.channel)
    }
  }
}

test "the gate refuses what a tick-by-tick model can't deliver, and nothing else" (seed: Int) {
  for world in model.worlds(seed) {
    outcomes = model.run(world).outcomes
    for number, found in faults_in(world) {
      for index, part in world.parts {
        check_part(index, part, found.filter(fault => fault.part == index), outcomes[number])
      }
    }
  }
}

test "the random worlds reach every kind of verdict" {
  verdicts = List.filled_by(200, seed => seed).flat_map(seed => faults_in(model.random_world(seed)))
  expect verdicts.count(found => found.is_empty()) > 500
  expect verdicts.count(found => found.size > 1) > 100
  for cause in Cause.all {
    expect verdicts.count(found => found.any(fault => fault.cause == cause)) > 300
  }
}

test "the suppressed worlds reach every kind of verdict" {
  verdicts =
    List.filled_by(200, seed => seed).flat_map(seed => faults_in(model.suppressed_world(seed)))
  expect verdicts.count(found => found.is_empty()) > 500
  expect verdicts.count(found => found.count(fault => fault.link is not none) > 1) > 100
  expect verdicts.count(found => found.any(fault => fault.link is not none and fault.channel > 0))
    > 100
  expect verdicts.count(found => found.any(fault => fault.cause is :overwritten)) > 300
}
