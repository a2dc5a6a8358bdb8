// What the channels measure. It's a test pattern that depends on the link, the channel and the
// tick, so a sample that ends up in the wrong place almost always has the wrong value.
import ./detector { SampleBits }

// The channels of one link. Links are numbered across the whole detector.
pub data Source { link: Size, bits: SampleBits }

// One tick's samples are the top bits of a ramp across the channels, which is quick to vectorize.
data Ramp { start: u16, step: u16, shift: Shift }
type Shift = Int where 0 <= it < 16

inline fn Source.ramp(self, tick: Int) -> Ramp {
  var hash = (u64.wrap(tick) ^ (u64(@link) *% 0xd1b5_4a32_d192_ed03)) *% 0x9e37_79b9_7f4a_7c15
  hash = (hash ^ (hash >> 32)) *% 0xbf58_476d_1ce4_e5b9
  Ramp { start: u16.wrap(hash >> 48), step: u16.wrap(hash >> 32) | 1, shift: 16 - @bits }
}

pub fn Source.sample(self, tick: Int, channel: Size) -> u16 {
  ramp = @ramp(tick)
  (ramp.start +% ramp.step *% u16.wrap(channel)) >> ramp.shift
}

// Fills rows with the samples of consecutive ticks. Each row has a sample for every channel.
pub simd fn Source.fill(self, first_tick: Int, channels: Size, edit rows: [u16]) {
  require channels > 0, rows.size % channels == 0

  for index in 0..rows.size / channels {
    ramp = @ramp(first_tick + index)
    var level = ramp.start
    for edit cell in rows[index * channels..(index + 1) * channels] {
      cell = level >> ramp.shift
      level = level +% ramp.step
    }
  }
}

// Whether rows has the samples that `fill` would put there.
pub simd fn Source.matches(self, first_tick: Int, channels: Size, rows: [u16]) -> Bool {
  require channels > 0, rows.size % channels == 0

  var wrong_bits = u16(0)
  for index in 0..rows.size / channels {
    ramp = @ramp(first_tick + index)
    var level = ramp.start
    for cell in rows[index * channels..(index + 1) * channels] {
      wrong_bits |= cell ^ (level >> ramp.shift)
      level = level +% ramp.step
    }
  }

  wrong_bits == 0
}
