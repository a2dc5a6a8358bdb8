// Where one link's fragments arrive. A fragment leaves out the samples that were sent for another
// event, so an inbox keeps recent rows, and puts each whole window together from those.
import ./detector { Count }
import ./gate { Depth }
import ./windows { Span }

// It needs no more rows than the rings have. The row that replaces one of a window's is recorded
// after that window's trigger was accepted, so it arrives in a later fragment.
pub type Inbox {
  channels: Count,
  ticks: List<Int>,  // the tick that each row holds
  cells: List<u16>,
  pub readonly samples_received: Int,
}

const no_tick = Int.min_value()

pub fn Inbox.new(channels: Count, depth: Depth) -> Inbox {
  cells = List.filled(depth * channels, u16(0))
  Inbox { channels, ticks: List.filled(depth, no_tick), cells, samples_received: 0 }
}

pub fn Inbox.receive(edit self, tick: Int, row: [u16]) {
  slot = tick.floor_mod(@ticks.size)
  if @ticks[slot] == tick { panic("a sample was sent twice") }
  @ticks[slot] = tick
  @cells[slot * @channels..(slot + 1) * @channels].copy_from(row)
  @samples_received += row.size
}

// Appends the window's rows to `out`, oldest first.
pub fn Inbox.copy_window(self, window: Span, edit out: List<u16>) {
  var tick = window.start
  while tick < window.end {
    slot = tick.floor_mod(@ticks.size)
    count = min(window.end - tick, @ticks.size - slot)
    for index, held in @ticks[slot..slot + count] {
      if held != tick + index { panic("a sample of an accepted window never arrived") }
    }

    out.extend(@cells[slot * @channels..(slot + count) * @channels])
    tick += count
  }
}
