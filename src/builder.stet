// Moves the samples of a whole run from the rings, over the links, and into events.
//
// Links don't affect each other once the gate has decided. So each takes a whole batch of accepted
// triggers at a time, which keeps its rings in one core's cache.
import ./detector { Part }
import ./event { Event, PartLink }
import ./feed { Feed }
import ./gate { Depth, Gate, GateState, Order }
import ./lane { Lane, has_blocks }
import ./signal { Source }
import ./slots
import ./triggers { Tick, Trigger }

// A batch is as large as both of these allow, but has at least one event.
const cells_per_batch = 1 << 22
const events_per_batch = 4096

pub data Traffic {
  events: Int,
  samples_in_events: Int,
  samples_sent: Int,  // fewer, when events overlap or have empty samples
}

// Calls visit with the event of each accepted trigger, in order.
pub fn run<E>(
  parts: [Part],
  depth: Depth,
  offered: [Trigger],
  visit: fn(Event) fails E,
) -> Traffic {
  proved require triggers.can_be_offered(parts, offered)

  batch_size = (cells_per_batch / event.cell_count(parts)).clamp(1, events_per_batch)
  run_in_batches(parts, depth, offered, batch_size, visit)
}

fn run_in_batches<E>(
  parts: [Part],
  depth: Depth,
  offered: [Trigger],
  batch_size: Int,
  visit: fn(Event) fails E,
) -> Traffic {
  proved require triggers.can_be_offered(parts, offered)

  var decider = Gate.new(parts, depth), builder = Builder.new(parts, depth)
  var orders = List<Order>(), events = 0

  // For the proofs: the state as the batch began and after each order, and the collisions so far.
  spec var states: List<GateState> = [decider.state]
  spec var accepted = List<Tick>()
  spec var visited = List<Tick>()
  for index, trigger in offered {
    invariant gate.is_history(states, orders) and identical(states[orders.size], decider.state)

    // The lanes are a batch behind the gate.
    invariant states[0].parts == parts and builder.is_in_step(states[0])
    invariant decider.state.is_ready_for(offered[index..])
    invariant accepted == visited + orders.map(order => order.trigger.collision)
    invariant events == visited.size and (index < offered.size or orders.is_empty())

    if decider.decide(trigger) is :accepted(order) {
      orders.push(order)
      spec states = states + [decider.state]
      spec accepted = accepted + [trigger.collision]
    }

    if orders.size < batch_size and index + 1 < offered.size { continue }
    builder.build(parts, orders, proof_only(states))
    spec earlier = visited
    for number, built in builder.events {
      invariant visited == earlier + orders[..number].map(order => order.trigger.collision)

      hand_over(parts, built, visit)
      spec visited = visited + [built.collision]
      events += 1
    }

    orders.clear()
    spec states = [decider.state]
  }

  // Each accepted trigger has had one event, in the same order, whatever the size of a batch.
  claim_here(proof_only(visited == accepted and events == accepted.size))

  samples_in_events = events * event.sample_count(parts)
  samples_sent = builder.lanes.sum(lane => lane.link.samples_sent)
  Traffic { events, samples_in_events, samples_sent }
}

// Claims a fact partway through a function, and does nothing.
inline fn claim_here(fact: ProofOnly<Bool>) {
  proved require fact
}

// Events only leave the builder here.
inline fn hand_over<E>(parts: [Part], built: Event, visit: fn(Event) fails E) {
  // An accepted event contains exactly its window from every channel.
  proved require built.has_exact_window(parts)

  visit(built)
}

type Builder { lanes: List<Lane>, events: List<Event> }

fn Builder.new(parts: [Part], depth: Depth) -> Builder {
  claim every state: GateState {
    if state.is_idle() and state.parts == parts and state.depth == depth {
      result.is_in_step(state)
    }
  }

  claim has_every_link(result.lanes, parts)

  var lanes = List<Lane>()
  for index, part in parts {
    for number in 0..part.links {
      // There's a lane for each link so far, in the detector's order.
      invariant are_lanes_of(
        lanes,
        parts,
        event.every_link(parts[..index]) + event.first_links(part, number),
      )

      source = Source { link: lanes.size, bits: part.bits }
      lanes.push(Lane.new(index, Feed { part, link: number, source }, depth))
    }
  }

  Builder { lanes, events: [] }
}

// Replaces the events with one for each order, and reuses their memory.
fn Builder.build(edit self, parts: [Part], orders: [Order], states: ProofOnly<List<GateState>>) {
  proved require gate.is_history(states, orders), @is_in_step(states[0]), states[0].parts == parts
  proved require has_every_link(@lanes, parts)
  claim @is_in_step(states[orders.size]) and has_every_link(@lanes, parts)
  claim @events.size == orders.size
  claim every index, built in @events {
    built.collision == orders[index].trigger.collision and built.has_exact_window(parts)
  }

  @lanes.parallel_each((_, edit lane) => lane.read_out(parts[lane.part], orders, states))

  @events.truncate(orders.size)
  @events.grow_to(orders.size, Event { collision: 0, cells: [] })
  @events.parallel_each((index, edit built) => {
    assemble(edit built, parts, @lanes, orders, index)

    // The check below can't fail. It stays in case the compiler or the machine goes wrong.
    prove built.has_exact_window(parts)
    if not built.is_exact(parts) { panic("an event doesn't hold exactly its window") }
  })
}

// Joins the lanes' blocks for one of the orders.
inline fn assemble(edit built: Event, parts: [Part], lanes: [Lane], orders: [Order], index: Size) {
  proved require index < orders.size, has_every_link(lanes, parts)
  proved require every lane in lanes {
    has_blocks(lane.blocks, lane.link.feed(parts[lane.part]), orders)
  }

  claim built.collision == orders[index].trigger.collision and built.has_exact_window(parts)

  built.collision = orders[index].trigger.collision
  built.cells.clear()
  spec links = event.every_link(parts)
  for number, lane in lanes {
    size = event.block_size(parts[lane.part])
    prove slots.row_in(lane.blocks, size, index)
      == event.exact_block(event.feed_of(links[number], number), built.collision)
    built.cells.extend(lane.blocks[index * size..(index + 1) * size])
  }
}

spec fn has_every_link(lanes: [Lane], parts: [Part]) -> Bool {
  are_lanes_of(lanes, parts, event.every_link(parts))
}

spec fn are_lanes_of(lanes: [Lane], parts: [Part], links: [PartLink]) -> Bool {
  lanes.size == links.size and every number, lane in lanes {
    lane.part < parts.size
      and lane.link.feed(parts[lane.part]) == event.feed_of(links[number], number)
  }
}

spec fn Builder.is_in_step(self, state: GateState) -> Bool {
  every lane in @lanes { lane.is_in_step(state) }
}
