// Where one link's fragments arrive. A fragment leaves out the samples that were sent for another
// event, so an inbox keeps recent rows, and puts each whole window together from those.
import ./detector { Count }
import ./gate { Depth }
import ./signal { Source }
import ./slots
import ./windows { Span }

// It needs no more rows than the rings have. The row that replaces one of a window's is recorded
// after that window's trigger was accepted, so it arrives in a later fragment.
pub type Inbox {
  pub readonly channels: Count,
  ticks: List<Int>,  // the tick that each row holds
  cells: List<u16>,
  pub readonly samples_received: Int,
}
  claim @ticks.size > 0 and @cells.size == @ticks.size * @channels

const no_tick = Int.min_value()

pub fn Inbox.new(channels: Count, depth: Depth) -> Inbox {
  claim result.channels == channels and result.depth() == depth and result.samples_received == 0
  claim every tick: Int { not result.holds(tick) }

  cells = List.filled(depth * channels, u16(0))
  Inbox { channels, ticks: List.filled(depth, no_tick), cells, samples_received: 0 }
}

pub fn Inbox.receive(edit self, tick: Int, row: [u16]) {
  // No sample arrives twice.
  proved require not @holds(tick)
  proved require tick != no_tick, row.size == @channels
  claim @holds(tick) and @row(tick) == row
  claim @channels == old @channels and @depth() == (old self).depth()
  claim @samples_received == old @samples_received + row.size

  // No other row is added or changed, and one can only be lost if it's at least a turn away.
  claim every other: Int {
    if other != tick and @holds(other) {
      (old self).holds(other) and @row(other) == (old self).row(other)
    }
  }

  claim every other in tick - @depth() + 1..tick + @depth() {
    if (old self).holds(other) { @holds(other) }
  } by {
    // Ticks that are less than a turn apart have different slots, whichever comes first.
    if other < tick { slots.slots_differ(other, tick, @depth()) }
    if other > tick { slots.slots_differ(tick, other, @depth()) }
  }

  slot = tick.floor_mod(@ticks.size)

  // The check below can't fail.
  prove @ticks[slot] != tick
  if @ticks[slot] == tick { panic("a sample was sent twice") }
  @ticks[slot] = tick
  spec before = @cells
  @cells[slot * @channels..(slot + 1) * @channels].copy_from(row)
  @samples_received += row.size
  prove every other in 0..@ticks.size {
    if other != slot {
      slots.row_in(@cells, @channels, other) == slots.row_in(before, @channels, other)
    }
  } by {
    slots.row_is_kept(before, @cells, @channels, slot, slot + 1, other)
  }
}

// Appends the window's rows to `out`, oldest first.
pub fn Inbox.copy_window(self, window: Span, edit out: List<u16>) {
  // Every sample of the window has arrived, and is still here.
  proved require every tick in window.start..window.end { @holds(tick) }
  claim out == old out + @rows(window.start, window.end)

  var tick = window.start
  while tick < window.end {
    // The window's rows before `tick` have been copied.
    invariant out == old out + @rows(window.start, tick)

    slot = tick.floor_mod(@ticks.size)
    count = min(window.end - tick, @ticks.size - slot)
    for index, held in @ticks[slot..slot + count] {
      // The check below can't fail.
      prove held == tick + index by { slots.slots_follow(tick, tick + index, @depth()) }
      if held != tick + index { panic("a sample of an accepted window never arrived") }
    }

    proof rows_are_side_by_side(self, window.start, tick, count)
    out.extend(@cells[slot * @channels..(slot + count) * @channels])
    tick += count
  }
}

pub spec fn Inbox.depth(self) -> Int { @ticks.size }

pub spec fn Inbox.holds(self, tick: Int) -> Bool {
  tick != no_tick and @ticks[tick.floor_mod(@ticks.size)] == tick
}

pub spec fn Inbox.row(self, tick: Int) -> [u16] {
  slots.row_in(@cells, @channels, tick.floor_mod(@ticks.size))
}

pub spec fn Inbox.rows(self, start: Int, end: Int) -> [u16] {
  decreases end - start

  if end <= start { [] } else { @rows(start, end - 1) + @row(end - 1) }
}

// Whether this inbox is `before` with some ticks added, as far as the rings' last turn goes.
pub spec fn Inbox.has_added(self, before: Inbox, now: Int, start: Int, end: Int) -> Bool {
  @channels == before.channels
    and @depth() == before.depth()
    and (every tick: Int {
      if @holds(tick) { tick <= now }
    })
    and every tick: Int {
      if tick + @depth() > now { @holds(tick) == (before.holds(tick) or start <= tick < end) }
    }
}

// Whether every row is what the source measured in its tick.
pub spec fn Inbox.is_true_to(self, source: Source) -> Bool {
  every tick: Int {
    if @holds(tick) { @row(tick) == source.row(tick, @channels) }
  }
}

pub proof fn rows_are_true(inbox: Inbox, source: Source, start: Int, end: Int) {
  require inbox.is_true_to(source), every tick in start..end { inbox.holds(tick) }
  decreases end - start
  claim inbox.rows(start, end) == source.rows(start, end, inbox.channels)

  if start < end { rows_are_true(inbox, source, start, end - 1) }
}

// Until the last slot, the next ticks' rows are one piece of the cells.
proof fn rows_are_side_by_side(inbox: Inbox, start: Int, tick: Int, count: Int) {
  spec slot = tick.floor_mod(inbox.depth())

  require start <= tick, count >= 0, slot + count <= inbox.depth()
  decreases count

  claim inbox.rows(start, tick + count)
    == inbox.rows(start, tick) + inbox.cells[slot * inbox.channels..(slot + count) * inbox.channels]

  if count > 0 { rows_are_side_by_side(inbox, start, tick, count - 1) }
}
