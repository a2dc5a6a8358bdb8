// Moves the samples of a whole run from the rings, over the links, and into events.
//
// Links don't affect each other once the gate has decided. So each takes a whole batch of accepted
// triggers at a time, which keeps its rings in one core's cache.
import ./detector { Part }
import ./event { Event }
import ./gate { Depth, Gate, Order }
import ./inbox { Inbox }
import ./link { Link }
import ./signal { Source }
import ./slots
import ./triggers { Tick, Trigger }
import ./windows { Span }

// A batch is as large as both of these allow, but has at least one event.
const samples_per_batch = 1 << 22
const events_per_batch = 4096

pub data Traffic {
  events: Int,
  samples_in_events: Int,
  samples_sent: Int,  // fewer, when events overlap
}

// Calls visit with the event of each accepted trigger, in order.
pub fn run<E>(
  parts: [Part],
  depth: Depth,
  offered: [Trigger],
  visit: fn(Event) fails E,
) -> Traffic {
  proved require gate.can_be_offered(parts, offered)

  batch_size = (samples_per_batch / event.sample_count(parts)).clamp(1, events_per_batch)
  run_in_batches(parts, depth, offered, batch_size, visit)
}

fn run_in_batches<E>(
  parts: [Part],
  depth: Depth,
  offered: [Trigger],
  batch_size: Int,
  visit: fn(Event) fails E,
) -> Traffic {
  proved require gate.can_be_offered(parts, offered)

  var decider = Gate.new(parts, depth), builder = Builder.new(parts, depth)
  var orders = List<Order>(), events = 0, samples_in_events = 0
  spec var gates: List<Gate> = [decider]
  spec var accepted = List<Tick>()
  spec var visited = List<Tick>()
  for index, trigger in offered {
    invariant is_history(gates, orders) and identical(gates[orders.size], decider)
    invariant gates[0].parts == parts and builder.is_in_step(gates[0])
    invariant has_every_link(builder.lanes, parts)
    invariant decider.is_ready_for(offered[index..])
    invariant accepted == visited + orders.map(order => order.trigger.collision)
    invariant events == visited.size and (index < offered.size or orders.is_empty())

    if decider.decide(trigger) is :accepted(order) {
      orders.push(order)
      spec gates = gates + [decider]
      spec accepted = accepted + [trigger.collision]
    }

    if orders.size < batch_size and index + 1 < offered.size { continue }
    builder.build(parts, orders, proof_only(gates))
    spec earlier = visited
    for number, built in builder.events {
      invariant visited == earlier + orders[..number].map(order => order.trigger.collision)
      invariant events == visited.size

      hand_over(parts, built, visit)
      spec visited = visited + [built.collision]
      events += 1
      samples_in_events += built.samples.size
    }

    orders.clear()
    spec gates = [decider]
  }

  // Each accepted trigger has had one event, in the same order, whatever the size of a batch.
  holds(proof_only(visited == accepted and events == accepted.size))

  samples_sent = builder.lanes.sum(lane => lane.inbox.samples_received)
  Traffic { events, samples_in_events, samples_sent }
}

// Claims a fact partway through a function, and does nothing.
inline fn holds(fact: ProofOnly<Bool>) {
  proved require fact
}

// Events only leave the builder here.
inline fn hand_over<E>(parts: [Part], built: Event, visit: fn(Event) fails E) {
  // An accepted event contains exactly its window from every channel.
  proved require built.has_exact_window(parts)

  visit(built)
}

// A link, with the builder's end of it.
type Lane {
  part: Size,
  link: Link,
  inbox: Inbox,
  blocks: List<u16>,  // this link's block of each event in the batch
}

fn Lane.read_out(edit self, part: Part, orders: [Order], gates: ProofOnly<List<Gate>>) {
  proved require is_history(gates, orders), @is_in_step(gates[0]), part == gates[0].parts[@part]
  claim @is_in_step(gates[orders.size]) and @part == old @part and @source() == (old self).source()

  // Each order's block has what this link's channels measured in its window.
  claim has_blocks(@blocks, part, @source(), orders)

  @blocks.clear()
  for index, order in orders {
    invariant @is_in_step(gates[index]) and part == gates[index].parts[@part]
    invariant @part == old @part and @source() == (old self).source()
    invariant has_blocks(@blocks, part, @source(), orders[..index])

    proof gate.order_is_sound(gates[index], order, gates[index + 1], @part)
    @fetch(part, order, proof_only(gates[index]), proof_only(gates[index + 1]))
    window = windows.window(part, order.trigger.collision)
    proof inbox.rows_are_true(@inbox, @source(), window.start, window.end)
    proof block_is_added(@blocks, part, @source(), orders[..index], order)
    @inbox.copy_window(window, edit @blocks)
    prove orders[..index + 1] == orders[..index] + [order]
  }
}

// Brings the samples of an order's window that the inbox doesn't have yet.
fn Lane.fetch(
  edit self,
  part: Part,
  order: Order,
  before: ProofOnly<Gate>,
  after: ProofOnly<Gate>,
) {
  proved require after.follows(before, order), @is_in_step(before), part == before.parts[@part]
  claim @is_in_step(after)
  claim @part == old @part and @link.is_wired_like(old @link) and @blocks == old @blocks

  proof gate.order_is_sound(before, order, after, @part)
  fragment = windows.unshared(part, order.trigger.collision, order.neighbors)
  transfer(edit @link, edit @inbox, order.trigger.decision, fragment)
}

fn transfer(edit link: Link, edit inbox: Inbox, now: Tick, fragment: Span) {
  proved require link.is_in_time(now, fragment), inbox.channels == link.rings.channels
  proved require every tick in fragment.start..fragment.end {
    tick + inbox.depth() > now and not inbox.holds(tick)
  }

  proved require every tick: Int {
    if inbox.holds(tick) { tick <= now }
  }

  proved require inbox.is_true_to(link.rings.source)
  claim inbox.is_true_to(link.rings.source)
  claim link.is_wired_like(old link)
  claim link.busy_until()
    == (old link).begins(now) + (fragment.end - fragment.start) * link.row_bits
  claim inbox.has_added(old inbox, now, fragment.start, fragment.end)

  spec before = inbox
  spec source = link.rings.source
  spec var next = fragment.start
  link.send(now, fragment, (tick, row) => {
    invariant inbox.has_added(before, now, fragment.start, next) and inbox.is_true_to(source)

    prove tick == next
    prove (old link).is_row_in_time(now, fragment, tick)
    inbox.receive(tick, row)
    spec next += 1
  })
}

// Whether the lane has sent just what the gate has accepted, and took the time that it reckoned.
spec fn Lane.is_in_step(self, decider: Gate) -> Bool {
  if @part >= decider.parts.size { return false }
  part = decider.parts[@part]
  @link.serves(part, @link.rings.source.link, decider.depth)
    and @link.busy_until() == decider.busy_until(@part)
    and @inbox.channels == part.channels
    and @inbox.depth() == decider.depth
    and @inbox.is_true_to(@source())
    and (every tick: Int {
      if @inbox.holds(tick) { tick <= decider.clock }
    })
    and every tick: Int {
      if tick + decider.depth > decider.clock {
        @inbox.holds(tick) == decider.has_asked_for(part, tick)
      }
    }
}

spec fn Lane.source(self) -> Source { @link.rings.source }

spec fn has_blocks(blocks: [u16], part: Part, source: Source, orders: [Order]) -> Bool {
  size = (part.before + 1 + part.after) * part.channels
  blocks.size == orders.size * size and every index, order in orders {
    slots.row_in(blocks, size, index) == event.exact_block(part, source, order.trigger.collision)
  }
}

proof fn block_is_added(blocks: [u16], part: Part, source: Source, orders: [Order], order: Order) {
  require has_blocks(blocks, part, source, orders)

  spec block = event.exact_block(part, source, order.trigger.collision)
  claim has_blocks(blocks + block, part, source, orders + [order])

  slots.row_is_appended(blocks, block, orders.size)
}

// Whether the gates are those before and after each of the orders.
spec fn is_history(gates: [Gate], orders: [Order]) -> Bool {
  gates.size == orders.size + 1
    and every index, order in orders { gates[index + 1].follows(gates[index], order) }
}

type Builder { lanes: List<Lane>, events: List<Event> }

fn Builder.new(parts: [Part], depth: Depth) -> Builder {
  claim every decider: Gate {
    if decider.is_idle() and decider.parts == parts and decider.depth == depth {
      result.is_in_step(decider)
    }
  }

  claim has_every_link(result.lanes, parts)

  var lanes = List<Lane>()
  for index, part in parts {
    invariant are_lanes_of(lanes, parts, event.part_of_each_link(parts[..index]))

    for number in 0..part.links {
      invariant are_lanes_of(
        lanes,
        parts,
        event.part_of_each_link(parts[..index]) + range_list(0, number).map(_ => part),
      )

      lanes.push(Lane {
        part: index,
        link: Link.new(part, lanes.size, depth),
        inbox: Inbox.new(part.channels, depth),
        blocks: [],
      })
    }
  }

  Builder { lanes, events: [] }
}

// Replaces the events with one for each order, and reuses their memory.
fn Builder.build(edit self, parts: [Part], orders: [Order], gates: ProofOnly<List<Gate>>) {
  proved require is_history(gates, orders), @is_in_step(gates[0]), gates[0].parts == parts
  proved require has_every_link(@lanes, parts)
  claim @is_in_step(gates[orders.size]) and has_every_link(@lanes, parts)
  claim @events.size == orders.size
  claim every index, built in @events {
    built.collision == orders[index].trigger.collision and built.has_exact_window(parts)
  }

  @lanes.parallel_each((_, edit lane) => lane.read_out(parts[lane.part], orders, gates))

  @events.truncate(orders.size)
  @events.grow_to(orders.size, Event { collision: 0, samples: [] })
  @events.parallel_each((index, edit built) => {
    assemble(edit built, parts, @lanes, orders, index)

    // The check below can't fail. It stays in case the compiler or the machine goes wrong.
    prove built.has_exact_window(parts)
    if not built.is_exact(parts) { panic("an event doesn't hold exactly its window") }
  })
}

// Joins the lanes' blocks for one of the orders.
inline fn assemble(edit built: Event, parts: [Part], lanes: [Lane], orders: [Order], index: Size) {
  proved require index < orders.size, has_every_link(lanes, parts)
  proved require every lane in lanes {
    has_blocks(lane.blocks, parts[lane.part], lane.source(), orders)
  }

  claim built.collision == orders[index].trigger.collision and built.has_exact_window(parts)

  built.collision = orders[index].trigger.collision
  built.samples.clear()
  spec links = event.part_of_each_link(parts)
  for number, lane in lanes {
    invariant built.samples == event.exact_blocks(links[..number], built.collision)

    size = event.block_size(parts[lane.part])
    prove slots.row_in(lane.blocks, size, index)
      == event.exact_block(links[number], lane.source(), built.collision)
    built.samples.extend(lane.blocks[index * size..(index + 1) * size])
  }
}

spec fn has_every_link(lanes: [Lane], parts: [Part]) -> Bool {
  are_lanes_of(lanes, parts, event.part_of_each_link(parts))
}

spec fn are_lanes_of(lanes: [Lane], parts: [Part], links: [Part]) -> Bool {
  lanes.size == links.size and every number, lane in lanes {
    lane.part < parts.size
      and parts[lane.part] == links[number]
      and lane.source() == event.source_of(links[number], number)
  }
}

spec fn Builder.is_in_step(self, decider: Gate) -> Bool {
  every lane in @lanes { lane.is_in_step(decider) }
}
