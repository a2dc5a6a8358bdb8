// Decides which triggers are accepted, from the timing alone.
//
// Three things happen in each tick, in this order:
//   1. Every channel records a sample, over the one that it recorded `depth` ticks ago.
//   2. The triggers that are decided in this tick are accepted or refused.
//   3. Every link sends up to `rate` bits of pinned samples.
//
// A link sends samples in the order they were pinned. Within a trigger, that's the oldest tick
// first, and within a tick, the lowest channel first. A later trigger can't delay them, so it's
// known at once whether each will be gone before its ring comes round to it.
import ./detector { Part, max_ticks }
import ./triggers { Tick, Trigger }
import ./windows { Accepted, Neighbors, Span }

// The samples that each channel's ring holds.
pub type Depth = Int where 1 <= it <= max_ticks

pub type Cause = overwritten | no_room

// On every link of a part, this channel and all those above it can't deliver a window. The channel
// has lost, or would lose, its sample of this tick.
pub data Fault { part: Size, cause: Cause, channel: Size, tick: Int }

// An accepted trigger, with what the links need to leave out the samples that it shares.
pub data Order { trigger: Trigger, neighbors: Neighbors }

// A refusal has a fault for each part that has one, in the detector's order.
pub type Verdict = accepted(Order) | refused(List<Fault>)

pub type Gate {
  parts: List<Part>,
  depth: Depth,
  accepted: Accepted,
  clock: Tick,          // when the last accepted trigger was decided
  backlogs: List<Int>,  // for each part, the pinned bits that each of its links had to send then
}

pub fn Gate.new(parts: [Part], depth: Depth) -> Gate {
  Gate { parts, depth, accepted: Accepted.new(), clock: 0, backlogs: List.filled(parts.size, 0) }
}

// Triggers have to come in the order of their decisions.
pub fn Gate.decide(edit self, trigger: Trigger) -> Verdict {
  require trigger.decision >= @clock

  order = Order { trigger, neighbors: @accepted.neighbors(trigger.collision) }
  var faults = List<Fault>()
  for index in 0..@parts.size {
    if @find_fault(index, order) is some(fault) { faults.push(fault) }
  }

  if not faults.is_empty() { return :refused(faults) }
  @pin(order)
  :accepted(order)
}

fn Gate.find_fault(self, index: Size, order: Order) -> Fault? {
  part = @parts[index]
  now = order.trigger.decision
  oldest = windows.window(part, order.trigger.collision).start
  if oldest + @depth <= now {
    return Fault { part: index, cause: :overwritten, channel: 0, tick: oldest }
  }

  span = windows.unshared(part, order.trigger.collision, order.neighbors)
  if span.size() == 0 { return none }

  // If a link is slower than its channels, it falls further behind with each tick that it sends,
  // and the last is in the most danger. Otherwise the first is.
  tick = if part.row_bits() > part.rate { span.end - 1 } else { span.start }
  bits_ahead = @backlog_at(index, now) + (tick - span.start) * part.row_bits()
  spare_bits = (tick + @depth - now) * part.rate - bits_ahead
  if spare_bits >= part.row_bits() { return none }
  Fault { part: index, cause: :no_room, channel: max(spare_bits, 0) / part.bits, tick }
}

fn Gate.pin(edit self, order: Order) {
  now = order.trigger.decision
  for index, part in @parts {
    span = windows.unshared(part, order.trigger.collision, order.neighbors)
    @backlogs[index] = @backlog_at(index, now) + span.size() * part.row_bits()
  }

  @clock = now
  @accepted.add(order.trigger.collision)
}

fn Gate.backlog_at(self, index: Size, now: Tick) -> Int {
  // Whatever was pinned is gone within `depth` ticks. Multiplying a longer time could overflow.
  if now - @clock >= @depth { return 0 }
  max(@backlogs[index] - (now - @clock) * @parts[index].rate, 0)
}
