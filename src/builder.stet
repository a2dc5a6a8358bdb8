// Moves the samples of a whole run from the rings, over the links, and into events.
//
// Links don't affect each other once the gate has decided. So each takes a whole batch of accepted
// triggers at a time, which keeps its rings in one core's cache.
import ./detector { Part }
import ./event { Event }
import ./gate { Depth, Gate, Order }
import ./inbox { Inbox }
import ./link { Link }
import ./triggers { Trigger }
import ./windows

// A batch is as large as both of these allow, but has at least one event.
const samples_per_batch = 1 << 22
const events_per_batch = 4096

pub data Traffic {
  events: Int,
  samples_in_events: Int,
  samples_sent: Int,  // fewer, when events overlap
}

// Calls visit with the event of each accepted trigger, in order.
pub fn run<E>(
  parts: [Part],
  depth: Depth,
  offered: [Trigger],
  visit: fn(Event) fails E,
) -> Traffic {
  batch_size = (samples_per_batch / event.sample_count(parts)).clamp(1, events_per_batch)
  run_in_batches(parts, depth, offered, batch_size, visit)
}

fn run_in_batches<E>(
  parts: [Part],
  depth: Depth,
  offered: [Trigger],
  batch_size: Int,
  visit: fn(Event) fails E,
) -> Traffic {
  var decider = Gate.new(parts, depth), builder = Builder.new(parts, depth)
  var orders = List<Order>(), events = 0, samples_in_events = 0
  for index, trigger in offered {
    if decider.decide(trigger) is :accepted(order) { orders.push(order) }
    if orders.size < batch_size and index + 1 < offered.size { continue }
    builder.build(parts, orders)
    for built in builder.events {
      visit(built)
      events += 1
      samples_in_events += built.samples.size
    }

    orders.clear()
  }

  samples_sent = builder.lanes.sum(lane => lane.inbox.samples_received)
  Traffic { events, samples_in_events, samples_sent }
}

// A link, with the builder's end of it.
type Lane {
  part: Size,
  link: Link,
  inbox: Inbox,
  blocks: List<u16>,  // this link's block of each event in the batch
}

fn Lane.read_out(edit self, part: Part, orders: [Order]) {
  @blocks.clear()
  for order in orders {
    collision = order.trigger.collision
    fragment = windows.unshared(part, collision, order.neighbors)
    @link.send(order.trigger.decision, fragment, (tick, row) => @inbox.receive(tick, row))
    @inbox.copy_window(windows.window(part, collision), edit @blocks)
  }
}

type Builder { lanes: List<Lane>, events: List<Event> }

fn Builder.new(parts: [Part], depth: Depth) -> Builder {
  var lanes = List<Lane>()
  for index, part in parts {
    for _ in 0..part.links {
      lanes.push(Lane {
        part: index,
        link: Link.new(part, lanes.size, depth),
        inbox: Inbox.new(part.channels, depth),
        blocks: [],
      })
    }
  }

  Builder { lanes, events: [] }
}

// Replaces the events with one for each order, and reuses their memory.
fn Builder.build(edit self, parts: [Part], orders: [Order]) {
  @lanes.parallel_each((_, edit lane) => lane.read_out(parts[lane.part], orders))

  @events.truncate(orders.size)
  @events.grow_to(orders.size, Event { collision: 0, samples: [] })
  @events.parallel_each((index, edit built) => {
    built.collision = orders[index].trigger.collision
    built.samples.clear()
    for lane in @lanes {
      size = event.block_size(parts[lane.part])
      built.samples.extend(lane.blocks[index * size..(index + 1) * size])
    }

    if not built.is_exact(parts) { panic("an event doesn't hold exactly its window") }
  })
}
