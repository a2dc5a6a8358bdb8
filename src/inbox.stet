// Where one link's fragments arrive. A fragment leaves out the samples that were sent for another
// event, so an inbox keeps recent rows, and puts each whole window together from those.
import ./feed { Feed, RowSize }
import ./gate { Depth }
import ./slots
import ./windows { Span }

// It needs no more rows than the rings have. The row that replaces one of a window's is recorded
// after that window's trigger was accepted, so it arrives in a later fragment.
pub type Inbox {
  pub readonly row_size: RowSize,
  ticks: List<Int>,  // the tick that each row holds
  cells: List<u16>,
}
  claim @ticks.size > 0 and @cells.size == @ticks.size * @row_size

const no_tick = Int.min_value()

pub fn Inbox.new(row_size: RowSize, depth: Depth) -> Inbox {
  claim result.row_size == row_size and result.depth() == depth
  claim every tick: Int { not result.holds(tick) }

  cells = List.filled(depth * row_size, u16(0))
  Inbox { row_size, ticks: List.filled(depth, no_tick), cells }
}

pub fn Inbox.receive(edit self, tick: Int, row: [u16]) {
  // No sample arrives twice.
  proved require not @holds(tick)
  proved require tick != no_tick, row.size == @row_size
  claim @holds(tick) and @row(tick) == row
  claim @row_size == old @row_size and @depth() == (old self).depth()

  // No other row is added or changed, and one can only be lost if it's at least a turn away.
  claim every other: Int {
    if other != tick and @holds(other) {
      (old self).holds(other) and @row(other) == (old self).row(other)
    }
  }

  claim every other in tick - @depth() + 1..tick + @depth() {
    if (old self).holds(other) { @holds(other) }
  } by {
    // Ticks that are less than a turn apart have different slots, whichever comes first.
    if other < tick { slots.slots_differ(other, tick, @depth()) }
    if other > tick { slots.slots_differ(tick, other, @depth()) }
  }

  slot = tick.floor_mod(@ticks.size)

  // The check below can't fail.
  prove @ticks[slot] != tick
  if @ticks[slot] == tick { panic("a sample was sent twice") }
  @ticks[slot] = tick
  spec before = @cells
  @cells[slot * @row_size..(slot + 1) * @row_size].copy_from(row)

  // The other slots keep their rows.
  prove every other in 0..@ticks.size {
    if other != slot {
      slots.row_in(@cells, @row_size, other) == slots.row_in(before, @row_size, other)
    }
  } by {
    slots.row_is_kept(before, @cells, @row_size, slot, slot + 1, other)
  }
}

// Appends the window's rows to `out`, oldest first.
pub fn Inbox.copy_window(self, window: Span, edit out: List<u16>) {
  // Every sample of the window has arrived, and is still here.
  proved require every tick in window.start..window.end { @holds(tick) }
  claim out == old out + @rows(window.start, window.end)

  var tick = window.start
  while tick < window.end {
    // The window's rows before `tick` have been copied.
    invariant out == old out + @rows(window.start, tick)

    slot = tick.floor_mod(@ticks.size)
    count = min(window.end - tick, @ticks.size - slot)
    for index, held in @ticks[slot..slot + count] {
      // The check below can't fail.
      prove held == tick + index by { slots.slots_follow(tick, tick + index, @depth()) }
      if held != tick + index { panic("a sample of an accepted window never arrived") }
    }

    proof rows_are_side_by_side(self, window.start, tick, count)
    out.extend(@cells[slot * @row_size..(slot + count) * @row_size])
    tick += count
  }
}

pub spec fn Inbox.depth(self) -> Int { @ticks.size }

pub spec fn Inbox.holds(self, tick: Int) -> Bool {
  tick != no_tick and @ticks[tick.floor_mod(@ticks.size)] == tick
}

pub spec fn Inbox.row(self, tick: Int) -> [u16] {
  slots.row_in(@cells, @row_size, tick.floor_mod(@ticks.size))
}

pub spec fn Inbox.rows(self, start: Int, end: Int) -> [u16] {
  decreases end - start

  if end <= start { [] } else { @rows(start, end - 1) + @row(end - 1) }
}

// Whether this inbox is `before` with some ticks added, as far as the rings' last turn goes.
pub spec fn Inbox.has_added(self, before: Inbox, now: Int, start: Int, end: Int) -> Bool {
  @row_size == before.row_size
    and @depth() == before.depth()
    and (every tick: Int {
      if @holds(tick) { tick <= now }
    })
    and every tick: Int {
      if tick + @depth() > now { @holds(tick) == (before.holds(tick) or start <= tick < end) }
    }
}

// Whether every row is what the feed has for its tick.
pub spec fn Inbox.is_true_to(self, feed: Feed) -> Bool {
  every tick: Int {
    if @holds(tick) { @row(tick) == feed.row(tick) }
  }
}

pub proof fn rows_are_true(inbox: Inbox, feed: Feed, start: Int, end: Int) {
  require inbox.is_true_to(feed), every tick in start..end { inbox.holds(tick) }
  decreases end - start
  claim inbox.rows(start, end) == feed.rows(start, end)

  if start < end { rows_are_true(inbox, feed, start, end - 1) }
}

// Until the last slot, the next ticks' rows are one piece of the cells.
proof fn rows_are_side_by_side(inbox: Inbox, start: Int, tick: Int, count: Int) {
  spec slot = tick.floor_mod(inbox.depth())

  require start <= tick, count >= 0, slot + count <= inbox.depth()
  decreases count

  claim inbox.rows(start, tick + count)
    == inbox.rows(start, tick) + inbox.cells[slot * inbox.row_size..(slot + count) * inbox.row_size]

  if count > 0 { rows_are_side_by_side(inbox, start, tick, count - 1) }
}
