// A link, which drains its channels' rings at a fixed rate. It keeps its own time and doesn't trust
// the gate's: if a pinned sample were overwritten before its turn, reading it would panic.
import ./detector { Part, Rate, max_ticks }
import ./gate { Depth }
import ./rings { Rings }
import ./signal { Source }
import ./triggers { Tick }
import ./windows { Span }

pub type Link {
  pub readonly rings: Rings,
  pub readonly row_bits: Int,
  pub readonly rate: Rate,
  pub readonly now: Int,  // the tick in which the latest bit is sent
  bits_used: Int,         // of the `rate` that it can send in that tick
}
  claim @row_bits > 0 and 0 <= @bits_used <= @rate
  claim @rings.next_tick <= @now + 1

pub fn Link.new(part: Part, number: Size, depth: Depth) -> Link {
  claim result.serves(part, number, depth) and result.busy_until() == 0

  rings = Rings.new(Source { link: number, bits: part.bits }, part.channels, depth)
  Link { rings, row_bits: part.channels * part.bits, rate: part.rate, now: 0, bits_used: 0 }
}

// Sends a fragment, which is the samples that one trigger has pinned, after all earlier ones. Each
// row is read from the rings in the tick when its last bit leaves, and passed to `deliver`.
pub fn Link.send(edit self, decision: Tick, fragment: Span, deliver: fn(Int, [u16])) {
  proved require @is_in_time(decision, fragment)
  spec begins = old @begins(decision)
  claim @busy_until() == begins + (fragment.end - fragment.start) * @row_bits
  claim @is_wired_like(old self)

  if @now < decision { (@now, @bits_used) = (decision, 0) }
  for tick in fragment.start..fragment.end {
    invariant @busy_until() == begins + (tick - fragment.start) * @row_bits
    invariant @is_wired_like(old self)

    @spend_row()
    prove (old self).is_row_in_time(decision, fragment, tick)
    prove @now * @rate < (tick + @rings.depth) * @rate
    deliver(tick, @rings.row(tick))
  }
}

// Lets the time pass that one row takes, while the rings go on recording.
inline fn Link.spend_row(edit self) {
  claim @busy_until() == (old self).busy_until() + @row_bits
  claim @now * @rate < @busy_until() <= (@now + 1) * @rate
  claim @rings.next_tick == @now + 1
  claim @is_wired_like(old self)

  bits = @bits_used + @row_bits
  full_ticks = (bits - 1) / @rate
  @now += full_ticks
  @bits_used = bits - full_ticks * @rate
  @rings.record_through(@now)
}

// When the latest bit has left, counted in the times that one bit takes since tick 0 began.
pub spec fn Link.busy_until(self) -> Int { @now * @rate + @bits_used }

// When it would begin a fragment that's decided in this tick. An idle link saves nothing up.
pub spec fn Link.begins(self, decision: Int) -> Int { max(@busy_until(), decision * @rate) }

// Whether a row has been recorded, and its last bit would leave before its rings came round to it.
pub spec fn Link.is_row_in_time(self, decision: Int, fragment: Span, tick: Int) -> Bool {
  -max_ticks <= tick <= decision
    and @begins(decision) + (tick - fragment.start + 1) * @row_bits <= (tick + @rings.depth) * @rate
}

pub spec fn Link.is_in_time(self, decision: Int, fragment: Span) -> Bool {
  every tick in fragment.start..fragment.end { @is_row_in_time(decision, fragment, tick) }
}

pub spec fn Link.serves(self, part: Part, number: Int, depth: Int) -> Bool {
  @rings.source.link == number
    and @rings.source.bits == part.bits
    and @rings.channels == part.channels
    and @rings.depth == depth
    and @row_bits == part.channels * part.bits
    and @rate == part.rate
}

pub spec fn Link.is_wired_like(self, other: Link) -> Bool {
  @rings.source == other.rings.source
    and @rings.channels == other.rings.channels
    and @rings.depth == other.rings.depth
    and @row_bits == other.row_bits
    and @rate == other.rate
}
