// The sample rings of one link's channels. They turn together, so they're stored side by side: a
// row has one tick's sample of every channel, and tick t goes in row t mod depth.
import ./detector { Count, max_ticks }
import ./gate { Depth }
import ./signal { Source }

pub type Rings { source: Source, channels: Count, depth: Depth, cells: List<u16>, next_tick: Int }

pub fn Rings.new(source: Source, channels: Count, depth: Depth) -> Rings {
  // Recording starts early enough for any window of a collision at tick 0.
  cells = List.filled(depth * channels, u16(0))
  Rings { source, channels, depth, cells, next_tick: -max_ticks }
}

// Records every tick up to and including `now`. Rings know nothing of pins, and never pause.
pub fn Rings.record_through(edit self, now: Int) {
  // After a lull, the samples of all but the last turn would only be overwritten.
  @next_tick = max(@next_tick, now + 1 - @depth)
  while @next_tick <= now {
    slot = @next_tick.floor_mod(@depth)
    count = min(now + 1 - @next_tick, @depth - slot)
    @source.fill(@next_tick, @channels, edit @cells[slot * @channels..(slot + count) * @channels])
    @next_tick += count
  }
}

pub fn Rings.holds(self, tick: Int) -> Bool {
  max(@next_tick - @depth, -max_ticks) <= tick < @next_tick
}

pub fn Rings.row(self, tick: Int) -> [u16] {
  require @holds(tick)

  slot = tick.floor_mod(@depth)
  @cells[slot * @channels..(slot + 1) * @channels]
}
