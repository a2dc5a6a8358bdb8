// Which samples of a suppressed link are hits. Each sample has a draw, which is a hash of the seed,
// its channel's name and its tick, and it's a hit if that's below its channel's threshold. Nothing
// is remembered, so it doesn't matter who asks, how often or in what order.

// A channel's chance of a hit, in millionths. That's a percentage with four decimal places.
pub const full_occupancy = 1_000_000
pub type Occupancy = Int where 0 <= it <= full_occupancy

const draws = 1 << 31  // A draw is less than this.

pub type Hits {
  key: u64,               // a hash of the seed and the link's name
  thresholds: List<u32>,  // for each channel
} where thresholds.size < 1 << 32

pub fn Hits.new(seed: Int, part_name: Str, link: Size, occupancies: [Occupancy]) -> Hits {
  require occupancies.size < 1 << 32
  claim result.channels() == occupancies.size and result.key == link_key(seed, part_name, link)
  claim every channel, occupancy in occupancies {
    result.thresholds[channel] == occupancy * draws / full_occupancy
  }

  thresholds = occupancies.map(occupancy => u32(occupancy * draws / full_occupancy))
  Hits { key: link_key(seed, part_name, link), thresholds }
}

pub fn Hits.channels(self) -> Size { @thresholds.size }

pub inline fn Hits.is_hit(self, tick: Int, channel: Size) -> Bool {
  require channel < @channels()

  draw(@row_key(tick), channel) < @thresholds[channel]
}

// Counts one tick's hits, in all the channels.
pub simd fn Hits.count(self, tick: Int) -> Int {
  claim result == @in_row(tick, @channels())

  key = @row_key(tick)
  var total = u32(0)
  for channel, threshold in @thresholds {
    invariant total <= channel  // So the sum needs no guard, and is vectorized.
    invariant total == @in_row(tick, channel)

    prove @has(tick, channel) == (draw(key, channel) < threshold)
    total += u32(draw(key, channel) < threshold)
  }

  total
}

// Adds each channel's hits in the ticks from start up to end to its count, this many times over.
pub simd fn Hits.add_to(self, edit counts: [Int], start: Int, end: Int, times: Int) {
  require counts.size == @channels(), 0 <= end - start < 1 << 32

  // Sums of 32 bits that start from 0 need no guard, so they're vectorized.
  var found = List.filled(@channels(), u32(0))
  for tick in start..end {
    key = @row_key(tick)
    for channel, threshold in @thresholds { found[channel] += u32(draw(key, channel) < threshold) }
  }

  for channel, count in found { counts[channel] += times * Int(count) }
}

// Returns the channel of a tick's hit that has this many hits below it.
pub fn Hits.channel_of_hit(self, tick: Int, hits_below: Int) -> Size {
  proved require 0 <= hits_below < @in_row(tick, @channels())
  claim result < @channels() and @has(tick, result) and @in_row(tick, result) == hits_below

  var passed = 0
  for channel in 0..@channels() {
    if not @is_hit(tick, channel) { continue }
    if passed == hits_below { return channel }
    passed += 1
  }

  panic("the tick has fewer hits")
}

// Fills `row` with the value of each of a tick's samples and then its flag, which is 1 for a hit.
// An empty sample has 0 for both.
pub fn Hits.suppress(self, tick: Int, measured: [u16], edit row: [u16]) {
  require measured.size == @channels(), row.size == 2 * @channels()
  claim row == @suppressed(tick, measured)

  @keep_hits(tick, measured, edit row[..measured.size], edit row[measured.size..])
}

simd fn Hits.keep_hits(self, tick: Int, measured: [u16], edit values: [u16], edit flags: [u16]) {
  require measured.size == @channels(), values.size == @channels(), flags.size == @channels()
  claim every channel in 0..@channels() {
    flags[channel] == u16(@has(tick, channel))
      and values[channel] == if @has(tick, channel) { measured[channel] } else { 0 }
  }

  key = @row_key(tick)
  for channel, threshold in @thresholds {
    flag = u16(draw(key, channel) < threshold)
    values[channel] = flag * measured[channel]
    flags[channel] = flag
  }
}

fn link_key(seed: Int, part_name: Str, link: Size) -> u64 {
  var key = mix(u64.wrap(seed), 1)
  for byte in part_name.bytes { key = mix(key, byte) }
  mix(mix(key, '/'), u64(link))
}

inline fn Hits.row_key(self, tick: Int) -> u64 { mix(@key, u64.wrap(tick)) }

// This is SplitMix64's output for that step of that seed.
inline fn mix(seed: u64, step: u64) -> u64 {
  var hash = seed +% step *% 0x9e37_79b9_7f4a_7c15
  hash = (hash ^ (hash >> 30)) *% 0xbf58_476d_1ce4_e5b9
  hash = (hash ^ (hash >> 27)) *% 0x94d0_49bb_1331_11eb
  hash ^ (hash >> 31)
}

// It works in 32 bits, which is quick to vectorize. With only half of the key, some rows would be
// shifted copies of others.
inline fn draw(row_key: u64, channel: Size) -> u32 {
  var hash = u32.wrap(row_key) +% u32.wrap(channel) *% 0x9e37_79b9
  hash = (hash ^ (hash >> 16)) *% 0x21f0_aaad +% u32.wrap(row_key >> 32)
  hash = (hash ^ (hash >> 15)) *% 0x735a_2d97
  hash >> 1
}

// Whether a sample is a hit. A proof's numbers have no limit, so it covers more than `is_hit`.
pub spec fn Hits.has(self, tick: Int, channel: Int) -> Bool {
  opaque
  Int.min_value() <= tick <= Int.max_value()
    and 0 <= channel < @thresholds.size
    and @is_hit(tick, channel)
}

// The hits that a tick has in its lowest channels.
pub spec fn Hits.in_row(self, tick: Int, channels: Int) -> Int {
  decreases channels
  claim 0 <= result <= max(channels, 0)

  if channels <= 0 { 0 } else { @in_row(tick, channels - 1) + Int(@has(tick, channels - 1)) }
}

// The hits of every channel in the ticks from start up to end.
pub spec fn Hits.in_rows(self, start: Int, end: Int) -> Int {
  decreases end - start
  claim result >= 0

  if end <= start {
    0
  } else {
    @in_rows(start, end - 1) + @in_row(end - 1, @thresholds.size)
  }
}

pub spec fn Hits.suppressed(self, tick: Int, measured: [u16]) -> [u16] {
  claim result.size == 2 * measured.size
  claim every channel in 0..measured.size {
    result[measured.size + channel] == u16(@has(tick, channel))
      and result[channel] == if @has(tick, channel) { measured[channel] } else { 0 }
  }

  channels = range_list(0, measured.size)
  channels.map(channel => if @has(tick, channel) { measured[channel] } else { u16(0) })
    + channels.map(channel => u16(@has(tick, channel)))
}

pub proof fn more_channels_have_more_hits(hits: Hits, tick: Int, fewer: Int, more: Int) {
  require fewer <= more
  decreases more - fewer
  claim hits.in_row(tick, fewer) <= hits.in_row(tick, more)

  if fewer < more { more_channels_have_more_hits(hits, tick, fewer, more - 1) }
}

// Raising a channel's occupancy never removes a hit, whatever becomes of the link's other channels.
// Applied both ways, this says that its hits are the same if its occupancy is.
pub proof fn raising_keeps_hits(
  seed: Int,
  part_name: Str,
  link: Size,
  before: [Occupancy],
  after: [Occupancy],
  tick: Int,
  channel: Size,
) {
  require channel < before.size, channel < after.size, before[channel] <= after[channel]
  require before.size < 1 << 32, after.size < 1 << 32
  claim if Hits.new(seed, part_name, link, before).is_hit(tick, channel) {
    Hits.new(seed, part_name, link, after).is_hit(tick, channel)
  }
}

// A masked channel has no hits, and one at 100% has nothing else.
pub proof fn extremes_are_certain(
  seed: Int,
  part_name: Str,
  link: Size,
  occupancies: [Occupancy],
  tick: Int,
  channel: Size,
) {
  require channel < occupancies.size < 1 << 32
  claim if occupancies[channel] == 0 or occupancies[channel] == full_occupancy {
    Hits.new(seed, part_name, link, occupancies).is_hit(tick, channel) == (occupancies[channel] > 0)
  }
}
