// Decides which triggers are accepted, from the timing alone.
//
// Three things happen in each tick, in this order:
//   1. Every channel records a sample, over the one that it recorded `depth` ticks ago.
//   2. The triggers that are decided in this tick are accepted or refused.
//   3. Every link sends up to `rate` bits of pinned samples.
//
// A link sends samples in the order they were pinned. Within a trigger, that's the oldest tick
// first, and within a tick, the lowest channel first. A later trigger can't delay them, so it's
// known at once whether each will be gone before its ring comes round to it.
import ./detector { Part, Rate, Ticks, max_ticks }
import ./triggers { Tick, Trigger }
import ./windows { Accepted, Neighbors, Span }

// The samples that each channel's ring holds.
pub type Depth = Int where 1 <= it <= max_ticks

pub type Cause = overwritten | no_room

// On every link of a part, this channel and all those above it can't deliver a window. The channel
// has lost, or would lose, its sample of this tick.
pub data Fault { part: Size, cause: Cause, channel: Size, tick: Int }

// An accepted trigger, with what the links need to leave out the samples that it shares.
pub data Order { trigger: Trigger, neighbors: Neighbors }

// A refusal has a fault for each part that has one, in the detector's order.
pub type Verdict = accepted(Order) | refused(List<Fault>)

pub type Gate {
  pub readonly parts: List<Part>,
  pub readonly depth: Depth,
  pub readonly min_delay: Ticks,
  accepted: Accepted,
  pub readonly clock: Tick,  // when the last accepted trigger was decided
  backlogs: List<Int>,  // for each part, the pinned bits that each of its links had to send then
}
  claim @backlogs.size == @parts.size
  claim every part in @parts { part.after <= @min_delay }
  // No link ever owes more than it can send in one turn of the rings.
  claim every index, part in @parts { 0 <= @backlogs[index] <= @depth * part.rate }

pub fn Gate.new(parts: [Part], depth: Depth) -> Gate {
  claim every collision: Tick { not result.accepted.has(collision) }
  claim result.parts == parts and result.depth == depth and result.backlogs.all(bits => bits == 0)
  claim result.is_idle() and result.clock == 0
  claim any part in parts { result.min_delay == part.after }

  Gate {
    parts,
    depth,
    min_delay: detector.min_delay(parts),
    accepted: Accepted.new(),
    clock: 0,
    backlogs: List.filled(parts.size, 0),
  }
}

// Triggers have to come in the order of their decisions, and after their windows are stored.
pub fn Gate.is_in_turn(self, trigger: Trigger) -> Bool {
  trigger.decision >= @clock and trigger.decision >= trigger.collision + @min_delay
}

pub fn Gate.decide(edit self, trigger: Trigger) -> Verdict {
  proved require @is_in_turn(trigger)
  require @is_in_turn(trigger)
  spec request = Order { trigger, neighbors: (old self).accepted.neighbors(trigger.collision) }

  // A trigger is accepted exactly when every channel can deliver its whole window.
  claim (result is :accepted(_))
    == every index in 0..@parts.size { (old self).can_deliver(index, request) }

  // Either every part pins it, or nothing changes.
  claim match result {
    :accepted(given) => given == request and @has_pinned(old self, request)
    :refused(_) => identical(self, old self)
  }

  claim if result is :accepted(given) { @follows(old self, given) }

  claim @parts == old @parts and @min_delay == old @min_delay and @clock <= trigger.decision

  // A refusal names a buffer, and all that it says is true.
  claim if result is :refused(named) {
    named.size > 0 and every fault in named { (old self).is_true(fault, request) }
  }

  // It names every part that's at fault, once each and in the detector's order.
  claim if result is :refused(named) {
    named.map(fault => Int(fault.part))
      == range_list(0, @parts.size).filter(index => not (old self).can_deliver(index, request))
  }

  order = Order { trigger, neighbors: @accepted.neighbors(trigger.collision) }
  var faults = List<Fault>()
  for index in 0..@parts.size {
    if @find_fault(index, order) is some(fault) { faults.push(fault) }
  }

  if not faults.is_empty() { return :refused(faults) }
  @pin(order)
  :accepted(order)
}

fn Gate.find_fault(self, index: Size, order: Order) -> Fault? {
  require index < @parts.size, @is_in_turn(order.trigger)
  claim (result is none) == @can_deliver(index, order)
  claim if result is some(fault) { fault.part == index and @is_true(fault, order) }

  part = @parts[index]
  now = order.trigger.decision
  oldest = windows.window(part, order.trigger.collision).start
  if oldest + @depth <= now {
    return Fault { part: index, cause: :overwritten, channel: 0, tick: oldest }
  }

  span = windows.unshared(part, order.trigger.collision, order.neighbors)
  if span.size() == 0 { return none }

  // If a link is slower than its channels, it falls further behind with each tick that it sends,
  // and the last is in the most danger. Otherwise the first is.
  tick = if part.row_bits() > part.rate { span.end - 1 } else { span.start }
  backlog = backlog_after(@backlogs[index], part.rate, now - @clock, @depth)
  bits_ahead = backlog + (tick - span.start) * part.row_bits()
  spare_bits = (tick + @depth - now) * part.rate - bits_ahead
  if spare_bits >= part.row_bits() { return none }
  channel = max(spare_bits, 0) / part.bits
  prove every lower in 0..channel { @is_never_late(index, order, lower) } by {
    prove not @is_late(index, order, tick, lower)
  }

  Fault { part: index, cause: :no_room, channel, tick }
}

fn Gate.pin(edit self, order: Order) {
  require @is_in_turn(order.trigger)
  proved require every index in 0..@parts.size { @can_deliver(index, order) }
  claim @has_pinned(old self, order)

  now = order.trigger.decision
  spec before = self
  for index, part in @parts {
    invariant @backlogs.size == @parts.size
    invariant every i in 0..@parts.size {
      @backlogs[i] == if i < index { before.bits_with(i, order) } else { before.backlogs[i] }
    }

    proof fragment_fits(before, index, order)

    span = windows.unshared(part, order.trigger.collision, order.neighbors)
    backlog = backlog_after(@backlogs[index], part.rate, now - @clock, @depth)
    @backlogs[index] = backlog + span.size() * part.row_bits()
  }

  @clock = now
  @accepted.add(order.trigger.collision)
}

// What's left of a link's backlog once it has been sending for some ticks.
fn backlog_after(bits: Int, rate: Rate, ticks: Int, depth: Depth) -> Int {
  proved require 0 <= bits <= depth * rate, ticks >= 0
  claim result == max(bits - ticks * rate, 0)

  if ticks >= depth { return 0 }  // Multiplying a longer time could overflow.
  max(bits - ticks * rate, 0)
}

// The rest of this file defines the terms of the claims above, one sample at a time.

// What each of a part's links still has to send as a tick begins.
spec fn Gate.queued_bits(self, index: Int, now: Int) -> Int {
  max(@backlogs[index] - (now - @clock) * @parts[index].rate, 0)
}

spec fn Gate.fragment(self, index: Int, order: Order) -> Span {
  windows.unshared(@parts[index], order.trigger.collision, order.neighbors)
}

spec fn Gate.is_overwritten(self, tick: Int, now: Int) -> Bool { tick + @depth <= now }

// Whether a sample of the fragment would still be waiting when its ring came round to it.
spec fn Gate.is_late(self, index: Int, order: Order, tick: Int, channel: Int) -> Bool {
  part = @parts[index]
  now = order.trigger.decision
  place_in_line = (tick - @fragment(index, order).start) * part.channels + channel + 1
  @queued_bits(index, now) + place_in_line * part.bits > (tick + @depth - now) * part.rate
}

spec fn Gate.is_never_late(self, index: Int, order: Order, channel: Int) -> Bool {
  span = @fragment(index, order)
  every tick in span.start..span.end { not @is_late(index, order, tick, channel) }
}

spec fn Gate.can_deliver(self, index: Int, order: Order) -> Bool {
  part = @parts[index]
  not @is_overwritten(order.trigger.collision - part.before, order.trigger.decision)
    and every channel in 0..part.channels { @is_never_late(index, order, channel) }
}

spec fn Gate.is_true(self, fault: Fault, order: Order) -> Bool {
  if fault.part >= @parts.size { return false }
  part = @parts[fault.part]
  span = @fragment(fault.part, order)
  fault.channel < part.channels
    and windows.is_in_window(part, order.trigger.collision, fault.tick)
    and match fault.cause {
      :overwritten => fault.channel == 0 and @is_overwritten(fault.tick, order.trigger.decision)
      :no_room => span.start <= fault.tick < span.end
        and (every channel in fault.channel..part.channels {
          @is_late(fault.part, order, fault.tick, channel)
        })
        and (every channel in 0..fault.channel { @is_never_late(fault.part, order, channel) })
    }
}

// Whether this gate is `before`, with the order's fragment added to every link's queue.
spec fn Gate.has_pinned(self, before: Gate, order: Order) -> Bool {
  now = order.trigger.decision
  @parts == before.parts
    and @depth == before.depth
    and @clock == now
    and (every collision: Tick {
      @accepted.has(collision)
        == (before.accepted.has(collision) or collision == order.trigger.collision)
    })
    and every index in 0..@parts.size { @backlogs[index] == before.bits_with(index, order) }
}

spec fn Gate.bits_with(self, index: Int, order: Order) -> Int {
  part = @parts[index]
  span = @fragment(index, order)
  @queued_bits(index, order.trigger.decision) + (span.end - span.start) * part.channels * part.bits
}

// The same terms for a trigger, for the claims about what's printed.

// Whether the triggers are in the order of their decisions, and come after their windows are
// stored.
pub spec fn can_be_offered(parts: [Part], offered: [Trigger]) -> Bool {
  every part in parts { triggers.are_in_turn(offered, part.after) }
}

pub spec fn Gate.is_ready_for(self, offered: [Trigger]) -> Bool {
  triggers.are_in_turn(offered, @min_delay)
    and every trigger in offered { trigger.decision >= @clock }
}

spec fn Gate.order_for(self, trigger: Trigger) -> Order {
  Order { trigger, neighbors: @accepted.neighbors(trigger.collision) }
}

pub spec fn Gate.can_accept(self, trigger: Trigger) -> Bool {
  every index in 0..@parts.size { @can_deliver(index, @order_for(trigger)) }
}

pub spec fn Gate.is_true_of(self, fault: Fault, trigger: Trigger) -> Bool {
  @is_true(fault, @order_for(trigger))
}

// The terms below are for the proofs about the links, which have to keep in step with the gate.

// When a part's links will have sent all that's pinned, in the times that one bit takes.
pub spec fn Gate.busy_until(self, index: Int) -> Int {
  require 0 <= index < @parts.size

  @clock * @parts[index].rate + @backlogs[index]
}

// Whether the window of any accepted trigger has this tick.
pub spec fn Gate.has_asked_for(self, part: Part, tick: Int) -> Bool {
  any other: Tick {
    @accepted.has(other) and windows.is_in_window(part, other, tick)
  }
}

pub spec fn Gate.is_idle(self) -> Bool {
  (every collision: Tick { not @accepted.has(collision) })
    and every index in 0..@parts.size { @busy_until(index) == 0 }
}

// Whether this gate is what `before` became by accepting the order.
pub spec fn Gate.follows(self, before: Gate, order: Order) -> Bool {
  opaque
  before.is_in_turn(order.trigger)
    and order.neighbors == before.accepted.neighbors(order.trigger.collision)
    and (every index in 0..before.parts.size { before.can_deliver(index, order) })
    and @has_pinned(before, order)
}

// Whether the gates are those before and after each of the orders.
pub spec fn is_history(gates: [Gate], orders: [Order]) -> Bool {
  gates.size == orders.size + 1
    and every index, order in orders { gates[index + 1].follows(gates[index], order) }
}

// What the links of a part can count on when they're given an order.
pub proof fn order_is_sound(before: Gate, order: Order, after: Gate, index: Size) {
  require after.follows(before, order), index < before.parts.size

  spec part = before.parts[index]
  spec now = order.trigger.decision
  spec window = windows.window(part, order.trigger.collision)
  spec fragment = windows.unshared(part, order.trigger.collision, order.neighbors)
  spec row_bits = part.channels * part.bits
  spec begins = max(before.busy_until(index), now * part.rate)
  claim after.parts == before.parts and after.depth == before.depth
  claim before.clock <= now and after.clock == now

  // The whole window is in the rings, and each new row can leave while it's still there.
  claim now - before.depth < window.start and window.end <= now + 1
  claim after.busy_until(index) == begins + (fragment.end - fragment.start) * row_bits
  claim every tick in fragment.start..fragment.end {
    begins + (tick - fragment.start + 1) * row_bits <= (tick + before.depth) * part.rate
  } by {
    prove before.is_never_late(index, order, part.channels - 1)
  }

  // The fragment is just what no earlier order has asked for.
  claim every tick: Int {
    (fragment.start <= tick < fragment.end)
      == (window.start <= tick < window.end and not before.has_asked_for(part, tick))
  }

  claim every tick: Int {
    after.has_asked_for(part, tick)
      == (before.has_asked_for(part, tick) or window.start <= tick < window.end)
  }
}

// If the fragment's last sample is on time, the whole queue is gone within a turn of the rings.
proof fn fragment_fits(gate: Gate, index: Size, order: Order) {
  require index < gate.parts.size, gate.is_in_turn(order.trigger), gate.can_deliver(index, order)
  claim 0 <= gate.bits_with(index, order) <= gate.depth * gate.parts[index].rate

  span = gate.fragment(index, order)
  if span.start < span.end {
    prove gate.is_never_late(index, order, gate.parts[index].channels - 1)
    prove not gate.is_late(index, order, span.end - 1, gate.parts[index].channels - 1)
  }
}
