// The sample rings of one link's channels. They turn together, so they're stored side by side: a
// row has one tick's sample of every channel, and tick t goes in row t mod depth.
import ./detector { Count, max_ticks }
import ./gate { Depth }
import ./signal { Source }
import ./slots

pub type Rings {
  pub readonly source: Source,
  pub readonly channels: Count,
  pub readonly depth: Depth,
  pub readonly next_tick: Int,
  cells: List<u16>,
}
  claim @cells.size == @depth * @channels
  // The rings have what the channels measured in each of the last `depth` ticks.
  claim has_ticks(
    @cells,
    @source,
    @channels,
    @depth,
    max(@next_tick - @depth, -max_ticks),
    @next_tick,
  )

pub fn Rings.new(source: Source, channels: Count, depth: Depth) -> Rings {
  claim result.source == source and result.channels == channels and result.depth == depth
  claim result.next_tick == -max_ticks

  // Recording starts early enough for any window of a collision at tick 0.
  cells = List.filled(depth * channels, u16(0))
  Rings { source, channels, depth, cells, next_tick: -max_ticks }
}

// Records every tick up to and including `now`. Rings know nothing of pins, and never pause.
pub fn Rings.record_through(edit self, now: Int) {
  claim @next_tick == max(old @next_tick, now + 1)
  claim @source == old @source and @channels == old @channels and @depth == old @depth

  spec end = max(@next_tick, now + 1)
  spec first = max(end - @depth, -max_ticks)

  // After a lull, the samples of all but the last turn would only be overwritten.
  @next_tick = max(@next_tick, now + 1 - @depth)
  while @next_tick <= now {
    // The rings have the part of their last turn that has been recorded so far.
    invariant end - @depth <= @next_tick <= end and @cells.size == @depth * @channels
    invariant has_ticks(@cells, @source, @channels, @depth, first, @next_tick)

    slot = @next_tick.floor_mod(@depth)
    count = min(now + 1 - @next_tick, @depth - slot)
    spec before = @cells
    @source.fill(@next_tick, @channels, edit @cells[slot * @channels..(slot + count) * @channels])
    proof ticks_are_added(before, @cells, @source, @channels, @depth, first, @next_tick, count)
    @next_tick += count
  }
}

pub fn Rings.holds(self, tick: Int) -> Bool {
  max(@next_tick - @depth, -max_ticks) <= tick < @next_tick
}

pub fn Rings.row(self, tick: Int) -> [u16] {
  // No sample is read once it has been overwritten. That's both proved and checked.
  proved require @holds(tick)
  require @holds(tick)
  claim result == @source.row(tick, @channels)

  slot = tick.floor_mod(@depth)
  @cells[slot * @channels..(slot + 1) * @channels]
}

// Whether each tick from start up to end has its samples in its slot.
spec fn has_ticks(
  cells: [u16],
  source: Source,
  channels: Int,
  depth: Depth,
  start: Int,
  end: Int,
) -> Bool {
  every tick in start..end {
    slots.row_in(cells, channels, tick.floor_mod(depth)) == source.row(tick, channels)
  }
}

// Filling the next slots adds their ticks, and spares those that are less than a turn older.
proof fn ticks_are_added(
  before: [u16],
  after: [u16],
  source: Source,
  channels: Int,
  depth: Depth,
  start: Int,
  end: Int,
  count: Int,
) {
  spec slot = end.floor_mod(depth)

  require channels > 0, before.size == depth * channels, after.size == before.size
  require count > 0, slot + count <= depth, end + count <= start + depth
  require has_ticks(before, source, channels, depth, start, end)
  require after[..slot * channels] == before[..slot * channels]
  require after[slot * channels..(slot + count) * channels]
    == source.rows(end, end + count, channels)
  require after[(slot + count) * channels..] == before[(slot + count) * channels..]

  claim has_ticks(after, source, channels, depth, start, end + count)

  prove every tick in end..end + count {
    slots.row_in(after, channels, tick.floor_mod(depth)) == source.row(tick, channels)
  } by {
    slots.slots_follow(end, tick, depth)
    signal.row_among_rows(source, end, end + count, channels, tick)
  }
}
