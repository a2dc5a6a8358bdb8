// The terms and the lemma for the proofs about the lanes, which have to keep in step with the gate.
part of gate

// When a link will have sent all that's pinned, in the times that one bit takes.
pub spec fn GateState.busy_until(self, index: Int, link: Int) -> Int {
  require 0 <= index < @parts.size, 0 <= link < @parts[index].links

  @clock * @parts[index].rate + @backlog(index, @parts[index].queue_of(link))
}

// Whether the window of any accepted trigger has this tick.
pub spec fn GateState.has_asked_for(self, part: Part, tick: Int) -> Bool {
  any other: Tick {
    @accepted.has(other) and windows.is_in_window(part, other, tick)
  }
}

pub spec fn GateState.is_idle(self) -> Bool {
  (every collision: Tick { not @accepted.has(collision) }) and every index, part in @parts {
    every link in 0..part.links { @busy_until(index, link) == 0 }
  }
}

// Whether this state is what `before` became by accepting the order.
pub spec fn GateState.follows(self, before: GateState, order: Order) -> Bool {
  opaque
  before.is_in_turn(order.trigger)
    and order.neighbors == before.accepted.neighbors(order.trigger.collision)
    and (every index in 0..before.parts.size { before.can_deliver(index, order) })
    and @has_pinned(before, order)
}

// Whether the states are those before and after each of the orders.
pub spec fn is_history(states: [GateState], orders: [Order]) -> Bool {
  states.size == orders.size + 1
    and every index, order in orders { states[index + 1].follows(states[index], order) }
}

// What a link can count on when it's given an order.
pub proof fn order_is_sound(
  before: GateState,
  order: Order,
  after: GateState,
  index: Size,
  link: Size,
) {
  require after.follows(before, order), index < before.parts.size, link < before.parts[index].links

  spec part = before.parts[index]
  spec now = order.trigger.decision
  spec window = windows.window(part, order.trigger.collision)
  spec fragment = windows.unshared(part, order.trigger.collision, order.neighbors)
  spec begins = max(before.busy_until(index, link), now * part.rate)
  claim after.parts == before.parts and after.depth == before.depth
  claim before.clock <= now and after.clock == now

  // The whole window is in the rings, and each new row can leave while it's still there.
  claim now - before.depth < window.start and window.end <= now + 1
  claim after.busy_until(index, link)
    == begins + part.bits_in_rows(link, fragment.start, fragment.end)
  claim every tick in fragment.start..fragment.end {
    begins + part.bits_in_rows(link, fragment.start, tick + 1) <= (tick + before.depth) * part.rate
  } by {
    prove before.is_never_late(index, part.queue_of(link), order, part.channels - 1)
  }

  // The fragment is just what no earlier order has asked for.
  claim every tick: Int {
    (fragment.start <= tick < fragment.end)
      == (window.start <= tick < window.end and not before.has_asked_for(part, tick))
  }

  claim every tick: Int {
    after.has_asked_for(part, tick)
      == (before.has_asked_for(part, tick) or window.start <= tick < window.end)
  }
}
