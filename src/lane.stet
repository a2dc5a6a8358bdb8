// A link, with the builder's end of it. The proofs here tie its real time and samples to the gate's
// decisions: a lane that's in step with the gate before an order is in step with it afterward.
import ./detector { Part }
import ./event
import ./feed { Feed }
import ./gate { Depth, GateState, Order }
import ./inbox { Inbox }
import ./link { Link }
import ./slots
import ./triggers { Tick }
import ./windows { Span }

pub type Lane {
  pub readonly part: Size,
  pub readonly link: Link,
  pub readonly inbox: Inbox,
  pub readonly blocks: List<u16>,  // this link's block of each event in the batch
}

// The feed is a link of the part at this index.
pub fn Lane.new(index: Size, own: Feed, depth: Depth) -> Lane {
  inbox = Inbox.new(feed.row_size(own.part), depth)
  Lane { part: index, link: Link.new(own, depth), inbox, blocks: [] }
}

// Replaces the blocks with one for each order.
pub fn Lane.read_out(edit self, part: Part, orders: [Order], states: ProofOnly<List<GateState>>) {
  proved require gate.is_history(states, orders),
    @is_in_step(states[0]),
    part == states[0].parts[@part]
  claim @is_in_step(states[orders.size]) and @part == old @part and @link.is_wired_like(old @link)

  // Each order's block has this link's rows of its window.
  claim has_blocks(@blocks, @link.feed(part), orders)

  @blocks.clear()
  for index, order in orders {
    // Each order takes the lane from one gate's state to the next.
    invariant @is_in_step(states[index]) and part == states[index].parts[@part]

    // And it adds its own block, after those of the orders before it.
    invariant has_blocks(@blocks, @link.feed(part), orders[..index])

    proof gate.order_is_sound(states[index], order, states[index + 1], @part, @link.number)
    @fetch(part, order, proof_only(states[index]), proof_only(states[index + 1]))
    window = windows.window(part, order.trigger.collision)
    proof inbox.rows_are_true(@inbox, @link.feed(part), window.start, window.end)
    proof block_is_added(@blocks, @link.feed(part), orders[..index], order)
    @inbox.copy_window(window, edit @blocks)
  }
}

// Brings the samples of an order's window that the inbox doesn't have yet.
fn Lane.fetch(
  edit self,
  part: Part,
  order: Order,
  before: ProofOnly<GateState>,
  after: ProofOnly<GateState>,
) {
  proved require after.follows(before, order), @is_in_step(before), part == before.parts[@part]
  claim @is_in_step(after)
  claim @part == old @part and @link.is_wired_like(old @link) and @blocks == old @blocks

  proof gate.order_is_sound(before, order, after, @part, @link.number)
  fragment = windows.unshared(part, order.trigger.collision, order.neighbors)
  transfer(edit @link, edit @inbox, part, order.trigger.decision, fragment)
}

// Sends a fragment over the link, into the inbox.
fn transfer(edit link: Link, edit inbox: Inbox, part: Part, now: Tick, fragment: Span) {
  proved require link.serves(part, link.rings.depth), link.is_in_time(part, now, fragment)
  proved require inbox.row_size == feed.row_size(part)
  proved require every tick in fragment.start..fragment.end {
    tick + inbox.depth() > now and not inbox.holds(tick)
  }

  proved require every tick: Int {
    if inbox.holds(tick) { tick <= now }
  }

  proved require inbox.is_true_to(link.feed(part))
  claim inbox.is_true_to(link.feed(part))
  claim link.is_wired_like(old link) and link.has_waited_until(now)
  claim link.busy_until()
    == (old link).begins(now) + part.bits_in_rows(link.number, fragment.start, fragment.end)
  claim link.samples_sent
    == old link.samples_sent + part.sent_in_rows(link.number, fragment.start, fragment.end)
  claim inbox.has_added(old inbox, now, fragment.start, fragment.end)

  link.begin_fragment(now)
  for tick in fragment.start..fragment.end {
    invariant link.busy_until()
      == (old link).begins(now) + part.bits_in_rows(link.number, fragment.start, tick)
    invariant inbox.has_added(old inbox, now, fragment.start, tick)
      and inbox.is_true_to((old link).feed(part))

    proof detector.row_is_added(part, link.number, fragment.start, tick)
    link.send_row(part, proof_only(now), tick)
    inbox.receive(tick, link.sent_row(tick))
  }
}

// Whether the lane has sent just what the gate has accepted, and took the time that it reckoned.
pub spec fn Lane.is_in_step(self, state: GateState) -> Bool {
  if @part >= state.parts.size { return false }
  part = state.parts[@part]
  @link.serves(part, state.depth)
    and @link.busy_until() == state.busy_until(@part, @link.number)
    and @link.has_waited_until(state.clock)
    and @inbox.row_size == feed.row_size(part)
    and @inbox.depth() == state.depth
    and @inbox.is_true_to(@link.feed(part))
    and (every tick: Int {
      if @inbox.holds(tick) { tick <= state.clock }
    })
    and every tick: Int {
      if tick + state.depth > state.clock { @inbox.holds(tick) == state.has_asked_for(part, tick) }
    }
}

// Whether there's a block for each order, with just the feed's rows of its window.
pub spec fn has_blocks(blocks: [u16], own: Feed, orders: [Order]) -> Bool {
  size = (own.part.before + 1 + own.part.after) * feed.row_size(own.part)
  blocks.size == orders.size * size and every index, order in orders {
    slots.row_in(blocks, size, index) == event.exact_block(own, order.trigger.collision)
  }
}

proof fn block_is_added(blocks: [u16], own: Feed, orders: [Order], order: Order) {
  require has_blocks(blocks, own, orders), own.link < own.part.links

  spec block = event.exact_block(own, order.trigger.collision)
  claim has_blocks(blocks + block, own, orders + [order])
}
