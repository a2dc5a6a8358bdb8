// Defines the terms of the gate's claims, one sample at a time.
part of gate

spec fn GateState.backlog(self, index: Int, queue: Int) -> Int {
  if @parts[index].is_suppressed() { @link_backlogs[index][queue] } else { @backlogs[index] }
}

// What one of a part's queues still has to send as a tick begins.
spec fn GateState.queued_bits(self, index: Int, queue: Int, now: Int) -> Int {
  max(@backlog(index, queue) - (now - @clock) * @parts[index].rate, 0)
}

spec fn GateState.fragment(self, index: Int, order: Order) -> Span {
  windows.unshared(@parts[index], order.trigger.collision, order.neighbors)
}

spec fn GateState.is_overwritten(self, tick: Int, now: Int) -> Bool { tick + @depth <= now }

// Whether a sample of the fragment would still be waiting when its ring came round to it.
spec fn GateState.is_late(
  self,
  index: Int,
  queue: Int,
  order: Order,
  tick: Int,
  channel: Int,
) -> Bool {
  part = @parts[index]
  now = order.trigger.decision

  // These have to leave first: the samples ahead of it, and itself unless it's empty.
  samples = part.sent_in_rows(queue, @fragment(index, order).start, tick)
    + part.sent_in_row(queue, tick, channel + 1)
  @queued_bits(index, queue, now) + samples * part.sample_bits() > (tick + @depth - now) * part.rate
}

spec fn GateState.is_never_late(self, index: Int, queue: Int, order: Order, channel: Int) -> Bool {
  span = @fragment(index, order)
  every tick in span.start..span.end { not @is_late(index, queue, order, tick, channel) }
}

spec fn GateState.has_window(self, index: Int, order: Order) -> Bool {
  not @is_overwritten(order.trigger.collision - @parts[index].before, order.trigger.decision)
}

spec fn GateState.has_room(self, index: Int, queue: Int, order: Order) -> Bool {
  every channel in 0..@parts[index].channels { @is_never_late(index, queue, order, channel) }
}

spec fn GateState.can_deliver(self, index: Int, order: Order) -> Bool {
  @has_window(index, order)
    and every queue in 0..@parts[index].queue_count() { @has_room(index, queue, order) }
}

spec fn GateState.is_true(self, fault: Fault, order: Order) -> Bool {
  if fault.part >= @parts.size { return false }
  part = @parts[fault.part]
  span = @fragment(fault.part, order)
  queue = fault.link else 0
  fault.channel < part.channels
    and queue < part.queue_count()
    and (fault.link is not none) == (part.is_suppressed() and fault.cause is :no_room)
    and windows.is_in_window(part, order.trigger.collision, fault.tick)
    and match fault.cause {
      :overwritten => fault.channel == 0 and @is_overwritten(fault.tick, order.trigger.decision)
      :no_room => @has_window(fault.part, order)
        and span.start <= fault.tick < span.end
        and (every channel in fault.channel..part.channels {
          @is_late(fault.part, queue, order, fault.tick, channel)
        })
        and (every channel in 0..fault.channel {
          @is_never_late(fault.part, queue, order, channel)
        })
        and (not part.is_suppressed() or every tick in span.start..fault.tick {
          not @is_late(fault.part, queue, order, tick, fault.channel)
        })
    }
}

// Whether some fault covers each of the part's links that can't deliver the order.
spec fn GateState.names_each_link(self, faults: [Fault], index: Int, order: Order) -> Bool {
  every queue in 0..@parts[index].queue_count() {
    (@has_window(index, order) and @has_room(index, queue, order))
      or any fault in faults { fault.covers(index, queue) }
  }
}

// Whether the faults are in the detector's order, and no two cover the same link.
spec fn are_in_order(faults: [Fault]) -> Bool {
  every at in 1..faults.size { faults[at - 1].is_before(faults[at]) }
}

spec fn Fault.covers(self, index: Int, link: Int) -> Bool {
  @part == index and (@link else link) == link
}

spec fn Fault.is_before(self, other: Fault) -> Bool {
  @part < other.part
    or (@part == other.part and @link is some(low) and other.link is some(high) and low < high)
}

// Whether this state is `before`, with the order's fragment added to every link's queue.
spec fn GateState.has_pinned(self, before: GateState, order: Order) -> Bool {
  now = order.trigger.decision
  @parts == before.parts
    and @depth == before.depth
    and @clock == now
    and (every collision: Tick {
      @accepted.has(collision)
        == (before.accepted.has(collision) or collision == order.trigger.collision)
    })
    and every index, part in @parts {
      every queue in 0..part.queue_count() {
        @backlog(index, queue) == before.bits_with(index, queue, order)
      }
    }
}

spec fn GateState.bits_with(self, index: Int, queue: Int, order: Order) -> Int {
  span = @fragment(index, order)
  @queued_bits(index, queue, order.trigger.decision)
    + @parts[index].bits_in_rows(queue, span.start, span.end)
}

// The same terms for a trigger, for the claims about what's printed.

pub spec fn GateState.is_ready_for(self, offered: [Trigger]) -> Bool {
  triggers.are_in_turn(offered, @min_delay)
    and every trigger in offered { trigger.decision >= @clock }
}

spec fn GateState.order_for(self, trigger: Trigger) -> Order {
  Order { trigger, neighbors: @accepted.neighbors(trigger.collision) }
}

pub spec fn GateState.can_accept(self, trigger: Trigger) -> Bool {
  every index in 0..@parts.size { @can_deliver(index, @order_for(trigger)) }
}

pub spec fn GateState.is_true_of(self, fault: Fault, trigger: Trigger) -> Bool {
  @is_true(fault, @order_for(trigger))
}
