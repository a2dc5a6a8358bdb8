// Decides which triggers are accepted, from the timing alone.
//
// Three things happen in each tick, in this order:
//   1. Every channel records a sample, over the one that it recorded `depth` ticks ago.
//   2. The triggers that are decided in this tick are accepted or refused.
//   3. Every link sends up to `rate` bits of pinned samples.
//
// A link sends samples in the order they were pinned. Within a trigger, that's the oldest tick
// first, and within a tick, the lowest channel first. A later trigger can't delay them, so it's
// known at once whether each will be gone before its ring comes round to it.
//
// In a suppressed part, an empty sample takes no bits, but it waits its turn like any other.
import ./detector { Part, Rate, Ticks, max_ticks }
import ./hit_cache { HitCache }
import ./hits { Hits }
import ./triggers { Tick, Trigger }
import ./windows { Accepted, Neighbors, Span }

part gate/state, gate/terms, gate/lemmas, gate/for_lanes

// The samples that each channel's ring holds.
pub type Depth = Int where 1 <= it <= max_ticks

pub type Cause = overwritten | no_room

// This channel and all those above it can't deliver a window. The channel has lost, or would lose,
// its sample of this tick.
pub data Fault {
  part: Size,
  link: Size? = none,  // none if it's so on every link of the part
  cause: Cause,
  channel: Size,
  tick: Int,
}

// An accepted trigger, with what the links need to leave out the samples that it shares.
pub data Order { trigger: Trigger, neighbors: Neighbors }

// A refusal has a fault for each part that has one, in the detector's order. But if a suppressed
// part lacks room, it has one for each link that does.
pub type Verdict = accepted(Order) | refused(List<Fault>)

// The caches only save time. They're apart from the state, since a refusal changes them too.
pub type Gate { pub readonly state: GateState, caches: List<HitCache> }
  claim @caches.size == @state.parts.size
  claim every index, part in @state.parts { @caches[index].link_hits == part.link_hits }

pub fn Gate.new(parts: [Part], depth: Depth) -> Gate {
  var caches = List<HitCache>()
  for index, slots in hit_cache.slot_counts(parts, depth) {
    caches.push(HitCache.new(parts[index].link_hits, slots))
  }

  Gate { state: GateState.new(parts, depth), caches }
}

pub fn Gate.decide(edit self, trigger: Trigger) -> Verdict {
  proved require @state.is_in_turn(trigger)
  require @state.is_in_turn(trigger)
  spec before = old @state
  spec request = Order { trigger, neighbors: before.accepted.neighbors(trigger.collision) }

  // A trigger is accepted exactly when every channel can deliver its whole window.
  claim (result is :accepted(_))
    == every index in 0..before.parts.size { before.can_deliver(index, request) }

  // Either every part pins it, or nothing changes that decides a verdict.
  claim match result {
    :accepted(given) => given == request and @state.has_pinned(before, request)
    :refused(_) => identical(@state, before)
  }

  claim if result is :accepted(given) { @state.follows(before, given) }

  claim @state.parts == before.parts and @state.min_delay == before.min_delay
  claim @state.clock <= trigger.decision

  // A refusal names a buffer, and all that it says is true.
  claim if result is :refused(named) {
    named.size > 0 and every fault in named { before.is_true(fault, request) }
  }

  // It names every link that's at fault, once each and in the detector's order.
  claim if result is :refused(named) {
    are_in_order(named)
      and every index in 0..before.parts.size { before.names_each_link(named, index, request) }
  }

  order = Order { trigger, neighbors: @state.accepted.neighbors(trigger.collision) }
  var faults = List<Fault>()
  for index in 0..@state.parts.size {
    invariant are_in_order(faults)
    invariant every fault in faults { fault.part < index and @state.is_true(fault, order) }
    invariant every done in 0..index { @state.names_each_link(faults, done, order) }

    @state.add_faults(index, order, edit @caches[index], edit faults)
  }

  if not faults.is_empty() { return :refused(faults) }
  @state.pin(order)
  :accepted(order)
}

fn GateState.add_faults(
  self,
  index: Size,
  order: Order,
  edit cache: HitCache,
  edit faults: List<Fault>,
) {
  require index < @parts.size, @is_in_turn(order.trigger)
  proved require are_in_order(faults), every fault in faults { fault.part < index }
  proved require cache.link_hits == @parts[index].link_hits
  spec earlier = (old faults).size
  claim cache.link_hits == old cache.link_hits
  claim faults.size >= earlier and faults[..earlier] == old faults and are_in_order(faults)
  claim every at in earlier..faults.size {
    faults[at].part == index and @is_true(faults[at], order)
  }

  claim (faults.size == earlier) == @can_deliver(index, order)
  claim @names_each_link(faults, index, order)

  part = @parts[index]
  oldest = windows.window(part, order.trigger.collision).start
  if oldest + @depth <= order.trigger.decision {
    faults.push(Fault { part: index, cause: :overwritten, channel: 0, tick: oldest })
  } else if part.is_suppressed() {
    cache.load(windows.unshared(part, order.trigger.collision, order.neighbors))
    for link in 0..part.links {
      invariant every at in earlier..faults.size {
        faults[at].part == index
          and (faults[at].link else link) < link
          and @is_true(faults[at], order)
      }

      if @find_link_fault(index, link, order, cache) is some(fault) { faults.push(fault) }
    }
  } else if @find_part_fault(index, order) is some(fault) {
    faults.push(fault)
  }
}

// Finds where a part that sends every sample lacks room.
fn GateState.find_part_fault(self, index: Size, order: Order) -> Fault? {
  require index < @parts.size, @is_in_turn(order.trigger)
  proved require not @parts[index].is_suppressed(), @has_window(index, order)
  claim (result is none) == @has_room(index, 0, order)
  claim if result is some(fault) { fault.part == index and @is_true(fault, order) }

  part = @parts[index]
  now = order.trigger.decision
  span = windows.unshared(part, order.trigger.collision, order.neighbors)
  if span.size() == 0 { return none }

  // If a link is slower than its channels, it falls further behind with each tick that it sends,
  // and the last is in the most danger. Otherwise the first is.
  row_bits = part.row_bits()
  tick = if row_bits > part.rate { span.end - 1 } else { span.start }
  backlog = backlog_after(@backlogs[index], part.rate, now - @clock, @depth)
  bits_ahead = backlog + (tick - span.start) * row_bits
  spare_bits = (tick + @depth - now) * part.rate - bits_ahead
  prove every other in span.start..span.end {
    every channel in 0..part.channels {
      @is_late(index, 0, order, other, channel)
        == ((channel + 1) * part.bits > spare_bits + (other - tick) * (part.rate - row_bits))
    }
  }

  prove every other in span.start..span.end { (other - tick) * (part.rate - row_bits) >= 0 }
  if spare_bits >= row_bits { return none }
  channel = max(spare_bits, 0) / part.bits
  prove every lower in 0..channel { @is_never_late(index, 0, order, lower) } by {
    prove not @is_late(index, 0, order, tick, lower)
  }

  Fault { part: index, cause: :no_room, channel, tick }
}

// Finds where a link of a suppressed part lacks room. Any tick can have the most hits, so it tries
// them all, or until channel 0 is late.
fn GateState.find_link_fault(
  self,
  index: Size,
  link: Size,
  order: Order,
  cache: HitCache,
) -> Fault? {
  require index < @parts.size, link < @parts[index].suppressed_links(), @is_in_turn(order.trigger)
  proved require @has_window(index, order), cache.link_hits == @parts[index].link_hits
  claim (result is none) == @has_room(index, link, order)
  claim if result is some(fault) {
    fault.part == index and fault.link == link and @is_true(fault, order)
  }

  part = @parts[index]
  hits = part.link_hits[link]
  hit_bits = part.sample_bits()
  now = order.trigger.decision
  span = windows.unshared(part, order.trigger.collision, order.neighbors)
  var bits_ahead = backlog_after(@link_backlogs[index][link], part.rate, now - @clock, @depth)
  var found: Fault? = none
  for tick in span.start..span.end {
    invariant bits_ahead
      == @queued_bits(index, link, now) + hits.in_rows(span.start, tick) * hit_bits

    // Of the samples so far, `found` is the earliest late one of the lowest channel that has any.
    invariant every done in span.start..tick {
      every channel in 0..(found?.channel else part.channels) {
        not @is_late(index, link, order, done, channel)
      }
    }

    invariant if found is some(fault) {
      fault.part == index
        and fault.link == link
        and fault.cause is :no_room
        and fault.channel < part.channels
        and span.start <= fault.tick < tick
        and (every channel in fault.channel..part.channels {
          @is_late(index, link, order, fault.tick, channel)
        })
        and every done in span.start..fault.tick {
          not @is_late(index, link, order, done, fault.channel)
        }
    }

    spare_bits = (tick + @depth - now) * part.rate - bits_ahead
    row_bits = cache.count(link, tick) * hit_bits
    bits_ahead += row_bits
    if spare_bits >= row_bits {
      proof late_from(hits, tick, hit_bits, spare_bits, part.channels)
      continue
    }

    // If the samples ahead are still leaving, channel 0 is late even if it's empty.
    channel = if spare_bits < 0 { 0 } else { hits.channel_of_hit(tick, spare_bits / hit_bits) }
    proof late_from(hits, tick, hit_bits, spare_bits, channel)
    if found is some(earlier) and earlier.channel <= channel { continue }
    found = Fault { part: index, link, cause: :no_room, channel, tick }
    if channel == 0 { return found }
  }

  found
}
