// A link, which drains its channels' rings at a fixed rate. It keeps its own time and doesn't trust
// the gate's: if a pinned sample were overwritten before its turn, reading it would panic.
import ./detector { Part, Rate }
import ./gate { Depth }
import ./rings { Rings }
import ./signal { Source }
import ./triggers { Tick }
import ./windows { Span }

pub type Link {
  rings: Rings,
  row_bits: Int,
  rate: Rate,
  pub readonly now: Int,  // the tick in which the latest bit is sent
  bits_used: Int,         // of the `rate` that it can send in that tick
}

pub fn Link.new(part: Part, number: Size, depth: Depth) -> Link {
  rings = Rings.new(Source { link: number, bits: part.bits }, part.channels, depth)
  Link { rings, row_bits: part.row_bits(), rate: part.rate, now: 0, bits_used: 0 }
}

// Sends a fragment, which is the samples that one trigger has pinned, after all earlier ones. Each
// row is read from the rings in the tick when its last bit leaves, and passed to `deliver`.
pub fn Link.send(edit self, decision: Tick, fragment: Span, deliver: fn(Int, [u16])) {
  if @now < decision { (@now, @bits_used) = (decision, 0) }
  for tick in fragment.start..fragment.end {
    bits = @bits_used + @row_bits
    full_ticks = (bits - 1) / @rate
    @now += full_ticks
    @bits_used = bits - full_ticks * @rate
    @rings.record_through(@now)
    deliver(tick, @rings.row(tick))
  }
}
