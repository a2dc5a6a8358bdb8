// What the channels measure. It's a test pattern that depends on the link, the channel and the
// tick, so a sample that ends up in the wrong place almost always has the wrong value.
import ./detector { SampleBits }

// The channels of one link. Links are numbered across the whole detector.
pub data Source { link: Size, bits: SampleBits }

// One tick's samples are the top bits of a ramp across the channels, which is quick to vectorize.
data Ramp { start: u16, step: u16, shift: Shift }
type Shift = Int where 0 <= it < 16

inline fn Source.ramp(self, tick: Int) -> Ramp {
  var hash = (u64.wrap(tick) ^ (u64(@link) *% 0xd1b5_4a32_d192_ed03)) *% 0x9e37_79b9_7f4a_7c15
  hash = (hash ^ (hash >> 32)) *% 0xbf58_476d_1ce4_e5b9
  Ramp { start: u16.wrap(hash >> 48), step: u16.wrap(hash >> 32) | 1, shift: 16 - @bits }
}

pub fn Source.sample(self, tick: Int, channel: Size) -> u16 {
  ramp = @ramp(tick)
  (ramp.start +% ramp.step *% u16.wrap(channel)) >> ramp.shift
}

// Fills rows with the samples of consecutive ticks. Each row has a sample for every channel.
pub simd fn Source.fill(self, first_tick: Int, channels: Size, edit rows: [u16]) {
  require channels > 0, rows.size % channels == 0
  claim rows == @rows(first_tick, first_tick + rows.size / channels, channels)

  for index in 0..rows.size / channels {
    invariant rows[..index * channels] == @rows(first_tick, first_tick + index, channels)

    @fill_row(first_tick + index, edit rows[index * channels..(index + 1) * channels])
  }
}

inline fn Source.fill_row(self, tick: Int, edit row: [u16]) {
  claim row == @row(tick, row.size)

  ramp = @ramp(tick)
  var level = ramp.start
  for channel, edit cell in row {
    invariant level == ramp.start +% ramp.step *% u16.wrap(channel)
    invariant every done in 0..channel { row[done] == @sample(tick, done) }

    cell = level >> ramp.shift
    level = level +% ramp.step
  }
}

// Whether rows has the samples that `fill` would put there.
pub simd fn Source.matches(self, first_tick: Int, channels: Size, rows: [u16]) -> Bool {
  require channels > 0, rows.size % channels == 0
  claim result == (rows == @rows(first_tick, first_tick + rows.size / channels, channels))

  var wrong_bits = u16(0)
  for index in 0..rows.size / channels {
    invariant (wrong_bits == 0)
      == (rows[..index * channels] == @rows(first_tick, first_tick + index, channels))

    wrong_bits |= @wrong_bits(first_tick + index, rows[index * channels..(index + 1) * channels])
  }

  wrong_bits == 0
}

// Returns the bits that are wrong in any of the row's samples.
inline fn Source.wrong_bits(self, tick: Int, row: [u16]) -> u16 {
  claim (result == 0) == (row == @row(tick, row.size))

  ramp = @ramp(tick)
  var level = ramp.start, wrong_bits = u16(0)
  for channel, cell in row {
    invariant level == ramp.start +% ramp.step *% u16.wrap(channel)
    invariant (wrong_bits == 0) == every done in 0..channel { row[done] == @sample(tick, done) }

    prove level >> ramp.shift == @sample(tick, channel)
    wrong_bits = with_difference(wrong_bits, cell, level >> ramp.shift)
    level = level +% ramp.step
  }

  wrong_bits
}

// Adds the bits in which a and b differ.
inline fn with_difference(bits: u16, a: u16, b: u16) -> u16 {
  claim (result == 0) == (bits == 0 and a == b)

  bits | (a ^ b)
}

// What a channel measures in a tick. A proof's numbers have no limit, so it covers more than
// `sample`.
pub spec fn Source.measured(self, tick: Int, channel: Int) -> u16 {
  opaque
  if Int.min_value() <= tick <= Int.max_value() and 0 <= channel <= 1 << 56 {
    @sample(tick, channel)
  } else {
    0
  }
}

// One tick's sample of each channel, from the lowest up.
pub spec fn Source.row(self, tick: Int, channels: Int) -> [u16] {
  claim result.size == max(channels, 0)
  claim every channel in 0..channels { result[channel] == @measured(tick, channel) }

  range_list(0, channels).map(channel => @measured(tick, channel))
}

// The rows of the ticks from start up to end, oldest first.
pub spec fn Source.rows(self, start: Int, end: Int, channels: Int) -> [u16] {
  decreases end - start
  claim if start <= end and channels >= 0 { result.size == (end - start) * channels }

  if end <= start { [] } else { @rows(start, end - 1, channels) + @row(end - 1, channels) }
}

// Each tick's row has its own place among the rows.
pub proof fn row_among_rows(source: Source, start: Int, end: Int, channels: Int, tick: Int) {
  require channels > 0, start <= tick < end
  decreases end - start
  claim source.rows(start, end, channels)[(tick - start) * channels..(tick - start + 1) * channels]
    == source.row(tick, channels)

  if tick < end - 1 { row_among_rows(source, start, end - 1, channels, tick) }
}
