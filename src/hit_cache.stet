// Remembers how many hits each suppressed link had in recent ticks. A refused window pins nothing,
// so the gate needs the same counts again for every later window that overlaps it.
import ./detector { Part }
import ./gate { Depth }
import ./hits { Hits }
import ./windows { Span }

// A part's cache spans this many windows, so that it still helps when jitter mixes them up.
const windows_per_cache = 32

// The most that all the parts' counts take together. Ticks that don't fit are counted each time.
const max_bytes = 1 << 26

const no_tick = Int.min_value()

// One part's counts. A tick's slot is given by its low bits.
pub type HitCache {
  pub readonly link_hits: List<Hits>,
  ticks: List<Int>,         // the tick that each slot holds
  counts: List<List<u32>>,  // for each link and slot
}
  claim @ticks.size > 0 and @counts.size == @link_hits.size
  claim every own in @counts { own.size == @ticks.size }
  // A count is never out of date.
  claim every link, own in @counts {
    every slot, tick in @ticks {
      tick == no_tick or own[slot] == @link_hits[link].in_row(tick, @link_hits[link].channels())
    }
  }

// Returns the size of each part's cache.
pub fn slot_counts(parts: [Part], depth: Depth) -> List<Size> {
  claim result.size == parts.size and every slots in result { slots > 0 }

  bytes_per_tick = parts.sum(part => if part.is_suppressed() { 8 + 4 * part.links } else { 0 })
  parts.map(part => slot_count(part, depth, bytes_per_tick))
}

// Returns a power of two. No tick is asked for once the rings have overwritten it.
fn slot_count(part: Part, depth: Depth, bytes_per_tick: Int) -> Size {
  claim result > 0

  wanted = if part.is_suppressed() { min(depth, windows_per_cache * part.window_size()) } else { 1 }
  var slots = 1
  while slots < wanted and 2 * slots * bytes_per_tick <= max_bytes { slots *= 2 }
  slots
}

pub fn HitCache.new(link_hits: [Hits], slots: Size) -> HitCache {
  proved require slots > 0

  counts = List.filled(link_hits.size, List.filled(slots, u32(0)))
  HitCache { link_hits, ticks: List.filled(slots, no_tick), counts }
}

// Counts the hits of as many of these ticks as it has room for, unless it has them already.
pub fn HitCache.load(edit self, span: Span) {
  claim @link_hits == old @link_hits

  for tick in span.start..min(span.end, span.start + @ticks.size) {
    if @ticks[@slot_of(tick)] != tick { @load_tick(tick) }
  }
}

fn HitCache.load_tick(edit self, tick: Int) {
  claim @link_hits == old @link_hits

  slot = @slot_of(tick)
  for link, edit own in @counts { own[slot] = u32(@link_hits[link].count(tick)) }
  @ticks[slot] = tick
}

// A link's hits in any tick, whether or not it has been loaded.
pub inline fn HitCache.count(self, link: Size, tick: Int) -> Int {
  require link < @link_hits.size, tick != no_tick
  claim result == @link_hits[link].in_row(tick, @link_hits[link].channels())

  slot = @slot_of(tick)
  if @ticks[slot] == tick { @counts[link][slot] } else { @link_hits[link].count(tick) }
}

inline fn HitCache.slot_of(self, tick: Int) -> Size { tick & (@ticks.size - 1) }
