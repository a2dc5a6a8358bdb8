// A link, which drains its channels' rings at a fixed rate. It keeps its own time and doesn't trust
// the gate's: if a pinned sample were overwritten before its turn, reading it would panic.
import ./detector { Part, Rate, max_ticks }
import ./feed { Feed }
import ./gate { Depth }
import ./rings { Rings }
import ./triggers { Tick }
import ./windows { Span }

pub type Link {
  pub readonly number: Size,  // within its part
  pub readonly rings: Rings,
  pub readonly rate: Rate,
  pub readonly now: Int,  // the tick in which the latest bit is sent
  bits_used: Int,         // of the `rate` that it can send in that tick
  pub readonly samples_sent: Int,
}
  claim 0 <= @bits_used <= @rate
  claim @rings.next_tick <= @now + 1

pub fn Link.new(feed: Feed, depth: Depth) -> Link {
  claim result.number == feed.link and result.rings.source == feed.source
  claim result.serves(feed.part, depth) == (feed.link < feed.part.links)
  claim result.busy_until() == 0 and result.has_waited_until(0)

  rings = Rings.new(feed.source, feed.part.channels, depth)
  Link { number: feed.link, rings, rate: feed.part.rate, now: 0, bits_used: 0, samples_sent: 0 }
}

// Sends a fragment, which is the samples that one trigger has pinned, after all earlier ones. Each
// row is read from the rings in the tick when its last sample leaves, and passed to `deliver`.
pub fn Link.send(edit self, part: Part, decision: Tick, fragment: Span, deliver: fn(Int, [u16])) {
  proved require @serves(part, @rings.depth), @is_in_time(part, decision, fragment)
  spec begins = old @begins(decision)
  claim @busy_until() == begins + part.bits_in_rows(@number, fragment.start, fragment.end)
  claim @samples_sent
    == old @samples_sent + part.sent_in_rows(@number, fragment.start, fragment.end)
  claim @is_wired_like(old self) and @has_waited_until(decision)

  if @now < decision { (@now, @bits_used) = (decision, 0) }
  sample_bits = part.sample_bits()
  var suppressed = List<u16>()
  for tick in fragment.start..fragment.end {
    invariant @busy_until() == begins + part.bits_in_rows(@number, fragment.start, tick)
    invariant @is_wired_like(old self)

    count = part.count_sent(@number, tick, tick + 1)
    @spend(count * sample_bits)
    @samples_sent += count
    prove (old self).is_row_in_time(part, decision, fragment, tick)
    prove @now * @rate < (tick + @rings.depth) * @rate
    if part.hits.get(@number) is some(hits) {
      suppressed.grow_to(feed.row_size(part), 0)
      hits.suppress(tick, @rings.row(tick), edit suppressed)
      deliver(tick, suppressed)
    } else {
      deliver(tick, @rings.row(tick))
    }
  }
}

// Lets the time pass that some bits take, while the rings go on recording.
inline fn Link.spend(edit self, added_bits: Int) {
  proved require added_bits >= 0
  claim @busy_until() == (old self).busy_until() + added_bits
  claim @now * @rate < @busy_until() or (@now == old @now and old @bits_used == 0)
  claim @rings.next_tick == @now + 1
  claim @is_wired_like(old self) and @samples_sent == old @samples_sent

  bits = @bits_used + added_bits
  full_ticks = max(bits - 1, 0) / @rate
  @now += full_ticks
  @bits_used = bits - full_ticks * @rate
  @rings.record_through(@now)
}

// When the latest bit has left, counted in the times that one bit takes since tick 0 began.
pub spec fn Link.busy_until(self) -> Int { @now * @rate + @bits_used }

// When it would begin a fragment that's decided in this tick. An idle link saves nothing up.
pub spec fn Link.begins(self, decision: Int) -> Int { max(@busy_until(), decision * @rate) }

// Whether it hasn't stood idle beyond this tick. Only sending has taken it any further.
pub spec fn Link.has_waited_until(self, tick: Int) -> Bool { @now <= tick or @bits_used > 0 }

// Whether a row is in the rings, and its last sample would leave before they came round to it.
pub spec fn Link.is_row_in_time(
  self,
  part: Part,
  decision: Int,
  fragment: Span,
  tick: Int,
) -> Bool {
  -max_ticks <= tick <= decision < tick + @rings.depth
    and @begins(decision) + part.bits_in_rows(@number, fragment.start, tick + 1)
      <= (tick + @rings.depth) * @rate
}

pub spec fn Link.is_in_time(self, part: Part, decision: Int, fragment: Span) -> Bool {
  @has_waited_until(decision) and every tick in fragment.start..fragment.end {
    @is_row_in_time(part, decision, fragment, tick)
  }
}

pub spec fn Link.feed(self, part: Part) -> Feed {
  Feed { part, link: @number, source: @rings.source }
}

pub spec fn Link.serves(self, part: Part, depth: Int) -> Bool {
  @number < part.links
    and @rings.channels == part.channels
    and @rings.depth == depth
    and @rate == part.rate
}

pub spec fn Link.is_wired_like(self, other: Link) -> Bool {
  @number == other.number
    and @rings.source == other.rings.source
    and @rings.channels == other.rings.channels
    and @rings.depth == other.rings.depth
    and @rate == other.rate
}
