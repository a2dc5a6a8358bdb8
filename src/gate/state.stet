// What the gate knows of the triggers that it has accepted, and how accepting another adds to it.
part of gate

// A verdict depends only on this and the trigger.
pub type GateState {
  pub readonly parts: List<Part>,
  pub readonly depth: Depth,
  pub readonly min_delay: Ticks,
  accepted: Accepted,
  pub readonly clock: Tick,  // when the last accepted trigger was decided

  // Backlogs have two shapes for speed. Giving a part that isn't suppressed a list of one backlog
  // made --timing-only 2% slower on the example, and 6% on a detector of 20,000 parts.
  backlogs: List<Int>,  // for each part, the pinned bits that each of its links had to send then
  link_backlogs: List<List<Int>>,  // a suppressed part has these instead, one for each link
}
  claim @backlogs.size == @parts.size and @link_backlogs.size == @parts.size
  claim every index, part in @parts { @link_backlogs[index].size == part.suppressed_links() }
  claim every part in @parts { part.after <= @min_delay }
  // No link ever owes more than it can send in one turn of the rings.
  claim every index, part in @parts { 0 <= @backlogs[index] <= @depth * part.rate }
  claim every index, part in @parts {
    every bits in @link_backlogs[index] { 0 <= bits <= @depth * part.rate }
  }

fn GateState.new(parts: [Part], depth: Depth) -> GateState {
  claim every collision: Tick { not result.accepted.has(collision) }
  claim result.parts == parts and result.depth == depth and result.backlogs.all(bits => bits == 0)
  claim result.is_idle() and result.clock == 0
  claim any part in parts { result.min_delay == part.after }

  GateState {
    parts,
    depth,
    min_delay: detector.min_delay(parts),
    accepted: Accepted.new(),
    clock: 0,
    backlogs: List.filled(parts.size, 0),
    link_backlogs: parts.map(part => List.filled(part.suppressed_links(), 0)),
  }
}

// Triggers have to come in the order of their decisions, and after their windows are stored.
pub fn GateState.is_in_turn(self, trigger: Trigger) -> Bool {
  trigger.decision >= @clock and trigger.decision >= trigger.collision + @min_delay
}

fn GateState.pin(edit self, order: Order) {
  require @is_in_turn(order.trigger)
  proved require every index in 0..@parts.size { @can_deliver(index, order) }
  claim @has_pinned(old self, order)

  now = order.trigger.decision
  spec before = self
  prove every index, part in @parts {
    every queue in 0..part.queue_count() {
      0 <= before.bits_with(index, queue, order) <= @depth * part.rate
    }
  } by {
    fragment_fits(before, index, queue, order)
  }

  for index, part in @parts {
    invariant @backlogs.size == @parts.size and @link_backlogs.size == @parts.size
    invariant every i in 0..@parts.size {
      @backlogs[i]
        == if i < index and not @parts[i].is_suppressed() {
          before.bits_with(i, 0, order)
        } else {
          before.backlogs[i]
        }
    }

    invariant every i in 0..@parts.size {
      @link_backlogs[i].size == @parts[i].suppressed_links()
        and every link, bits in @link_backlogs[i] {
          bits
            == if i < index {
              before.bits_with(i, link, order)
            } else {
              before.link_backlogs[i][link]
            }
        }
    }

    span = windows.unshared(part, order.trigger.collision, order.neighbors)
    if part.is_suppressed() {
      pin_hits(part, span, now - @clock, @depth, edit @link_backlogs[index])
    } else {
      backlog = backlog_after(@backlogs[index], part.rate, now - @clock, @depth)
      @backlogs[index] = backlog + span.size() * part.row_bits()
    }
  }

  @clock = now
  @accepted.add(order.trigger.collision)
}

// Lets each link of a suppressed part send for some ticks, and then adds a fragment's hits to its
// backlog.
fn pin_hits(part: Part, fragment: Span, ticks: Int, depth: Depth, edit backlogs: [Int]) {
  proved require backlogs.size == part.links, ticks >= 0
  proved require every bits in backlogs { 0 <= bits <= depth * part.rate }
  claim every link, bits in backlogs {
    bits
      == max((old backlogs)[link] - ticks * part.rate, 0)
        + part.bits_in_rows(link, fragment.start, fragment.end)
  }

  for link, edit bits in backlogs {
    added = part.count_sent(link, fragment.start, fragment.end) * part.sample_bits()
    bits = backlog_after(bits, part.rate, ticks, depth) + added
  }
}

// What's left of a link's backlog once it has been sending for some ticks.
fn backlog_after(bits: Int, rate: Rate, ticks: Int, depth: Depth) -> Int {
  proved require 0 <= bits <= depth * rate, ticks >= 0
  claim result == max(bits - ticks * rate, 0)

  if ticks >= depth { return 0 }  // Multiplying a longer time could overflow.
  max(bits - ticks * rate, 0)
}
