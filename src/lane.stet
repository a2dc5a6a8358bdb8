// A link, with the builder's end of it. The proofs here tie its real time and samples to the gate's
// decisions: a lane that's in step with the gate before an order is in step with it afterward.
import ./detector { Part }
import ./event
import ./gate { Depth, Gate, Order }
import ./inbox { Inbox }
import ./link { Link }
import ./signal { Source }
import ./slots
import ./triggers { Tick }
import ./windows { Span }

pub type Lane {
  pub readonly part: Size,
  link: Link,
  pub readonly inbox: Inbox,
  pub readonly blocks: List<u16>,  // this link's block of each event in the batch
}

// Makes the link with this number, which belongs to the part at this index.
pub fn Lane.new(index: Size, part: Part, number: Size, depth: Depth) -> Lane {
  link = Link.new(part, number, depth)
  Lane { part: index, link, inbox: Inbox.new(part.channels, depth), blocks: [] }
}

// Replaces the blocks with one for each order.
pub fn Lane.read_out(edit self, part: Part, orders: [Order], gates: ProofOnly<List<Gate>>) {
  proved require gate.is_history(gates, orders),
    @is_in_step(gates[0]),
    part == gates[0].parts[@part]
  claim @is_in_step(gates[orders.size]) and @part == old @part and @source() == (old self).source()

  // Each order's block has what this link's channels measured in its window.
  claim has_blocks(@blocks, part, @source(), orders)

  @blocks.clear()
  for index, order in orders {
    // Each order takes the lane from one gate's state to the next.
    invariant @is_in_step(gates[index]) and part == gates[index].parts[@part]

    // And it adds its own block, after those of the orders before it.
    invariant has_blocks(@blocks, part, @source(), orders[..index])

    proof gate.order_is_sound(gates[index], order, gates[index + 1], @part, 0)
    @fetch(part, order, proof_only(gates[index]), proof_only(gates[index + 1]))
    window = windows.window(part, order.trigger.collision)
    proof inbox.rows_are_true(@inbox, @source(), window.start, window.end)
    proof block_is_added(@blocks, part, @source(), orders[..index], order)
    @inbox.copy_window(window, edit @blocks)
  }
}

// Brings the samples of an order's window that the inbox doesn't have yet.
fn Lane.fetch(
  edit self,
  part: Part,
  order: Order,
  before: ProofOnly<Gate>,
  after: ProofOnly<Gate>,
) {
  proved require after.follows(before, order), @is_in_step(before), part == before.parts[@part]
  claim @is_in_step(after)
  claim @part == old @part and @link.is_wired_like(old @link) and @blocks == old @blocks

  proof gate.order_is_sound(before, order, after, @part, 0)
  fragment = windows.unshared(part, order.trigger.collision, order.neighbors)
  transfer(edit @link, edit @inbox, order.trigger.decision, fragment)
}

// Sends a fragment over the link, into the inbox.
fn transfer(edit link: Link, edit inbox: Inbox, now: Tick, fragment: Span) {
  proved require link.is_in_time(now, fragment), inbox.channels == link.rings.channels
  proved require every tick in fragment.start..fragment.end {
    tick + inbox.depth() > now and not inbox.holds(tick)
  }

  proved require every tick: Int {
    if inbox.holds(tick) { tick <= now }
  }

  proved require inbox.is_true_to(link.rings.source)
  claim inbox.is_true_to(link.rings.source)
  claim link.is_wired_like(old link)
  claim link.busy_until()
    == (old link).begins(now) + (fragment.end - fragment.start) * link.row_bits
  claim inbox.has_added(old inbox, now, fragment.start, fragment.end)

  spec before = inbox
  spec source = link.rings.source
  spec var next = fragment.start
  link.send(now, fragment, (tick, row) => {
    invariant inbox.has_added(before, now, fragment.start, next) and inbox.is_true_to(source)

    prove tick == next
    prove (old link).is_row_in_time(now, fragment, tick)
    inbox.receive(tick, row)
    spec next += 1
  })
}

// Whether the lane has sent just what the gate has accepted, and took the time that it reckoned.
pub spec fn Lane.is_in_step(self, decider: Gate) -> Bool {
  if @part >= decider.parts.size { return false }
  part = decider.parts[@part]
  @link.serves(part, @link.rings.source.link, decider.depth)
    and @link.busy_until() == decider.busy_until(@part, 0)
    and @inbox.channels == part.channels
    and @inbox.depth() == decider.depth
    and @inbox.is_true_to(@source())
    and (every tick: Int {
      if @inbox.holds(tick) { tick <= decider.clock }
    })
    and every tick: Int {
      if tick + decider.depth > decider.clock {
        @inbox.holds(tick) == decider.has_asked_for(part, tick)
      }
    }
}

pub spec fn Lane.source(self) -> Source { @link.rings.source }

// Whether there's a block for each order, with just what the source measured in its window.
pub spec fn has_blocks(blocks: [u16], part: Part, source: Source, orders: [Order]) -> Bool {
  size = (part.before + 1 + part.after) * part.channels
  blocks.size == orders.size * size and every index, order in orders {
    slots.row_in(blocks, size, index) == event.exact_block(part, source, order.trigger.collision)
  }
}

proof fn block_is_added(blocks: [u16], part: Part, source: Source, orders: [Order], order: Order) {
  require has_blocks(blocks, part, source, orders)

  spec block = event.exact_block(part, source, order.trigger.collision)
  claim has_blocks(blocks + block, part, source, orders + [order])
}
