// A link, which drains its channels' rings at a fixed rate. It keeps its own time and doesn't trust
// the gate's: if a pinned sample were overwritten before its turn, reading it would panic.
import ./detector { Part, Rate, max_ticks }
import ./feed { Feed, row_size }
import ./gate { Depth }
import ./rings { Rings }
import ./triggers { Tick }
import ./windows { Span }

pub type Link {
  pub readonly number: Size,  // within its part
  pub readonly rings: Rings,
  pub readonly rate: Rate,
  pub readonly now: Int,  // the tick in which the latest bit is sent
  bits_used: Int,         // of the `rate` that it can send in that tick
  pub readonly samples_sent: Int,
  row_buffer: List<u16>,  // holds the latest row if the part is suppressed, or else is empty
}
  claim 0 <= @bits_used <= @rate
  claim @rings.next_tick <= @now + 1

pub fn Link.new(feed: Feed, depth: Depth) -> Link {
  claim result.number == feed.link and result.rings.source == feed.source
  claim result.serves(feed.part, depth) == (feed.link < feed.part.links)
  claim result.busy_until() == 0 and result.has_waited_until(0)

  rings = Rings.new(feed.source, feed.part.channels, depth)
  size = if feed.part.is_suppressed() { row_size(feed.part) } else { 0 }
  Link {
    number: feed.link,
    rings,
    rate: feed.part.rate,
    now: 0,
    bits_used: 0,
    samples_sent: 0,
    row_buffer: List.filled(size, 0),
  }
}

// Gets ready for a fragment, which is the samples that one trigger has pinned. They follow all
// earlier ones.
pub fn Link.begin_fragment(edit self, decision: Tick) {
  proved require @has_waited_until(decision)
  claim @busy_until() == (old self).begins(decision)
    and @has_waited_until(decision)
    and @now >= decision
  claim @is_wired_like(old self) and @samples_sent == old @samples_sent

  if @now < decision { (@now, @bits_used) = (decision, 0) }
}

// Sends a row of the fragment, and leaves the link in the tick when its last sample leaves. That's
// when it's read from the rings.
pub inline fn Link.send_row(edit self, part: Part, decision: ProofOnly<Tick>, tick: Int) {
  spec count = part.sent_in_rows(old @number, tick, tick + 1)
  spec bits = part.bits_in_rows(old @number, tick, tick + 1)
  proved require @serves(part, @rings.depth), @has_waited_until(decision)
  proved require @now >= decision, -max_ticks <= tick <= decision < tick + @rings.depth
  proved require @busy_until() + bits <= (tick + @rings.depth) * @rate
  claim @busy_until() == (old self).busy_until() + bits
  claim @samples_sent == old @samples_sent + count
  claim @is_wired_like(old self) and @has_waited_until(decision) and @now >= decision
  claim @rings.holds(tick) and @sent_row(tick) == @feed(part).row(tick)

  sent = part.count_sent(@number, tick, tick + 1)
  @spend(sent * part.sample_bits())
  @samples_sent += sent
  if part.link_hits.get(@number) is some(hits) {
    hits.suppress(tick, @rings.row(tick), edit @row_buffer)
  }
}

// The row that has just been sent, which is this tick's.
pub fn Link.sent_row(self, tick: Int) -> [u16] {
  proved require @rings.holds(tick)

  if @row_buffer.is_empty() { @rings.row(tick) } else { @row_buffer }
}

// Lets the time pass that some bits take, while the rings go on recording.
inline fn Link.spend(edit self, added_bits: Int) {
  proved require added_bits >= 0
  claim @busy_until() == (old self).busy_until() + added_bits
  claim @bits_used > 0 or (@now == old @now and old @bits_used == 0)
  claim @rings.next_tick == @now + 1
  claim @is_wired_like(old self) and @samples_sent == old @samples_sent

  bits = @bits_used + added_bits
  full_ticks = max(bits - 1, 0) / @rate
  @now += full_ticks
  @bits_used = bits - full_ticks * @rate
  @rings.record_through(@now)
}

// When the latest bit has left, counted in the times that one bit takes since tick 0 began.
pub spec fn Link.busy_until(self) -> Int { @now * @rate + @bits_used }

// When it would begin a fragment that's decided in this tick. An idle link saves nothing up.
pub spec fn Link.begins(self, decision: Int) -> Int { max(@busy_until(), decision * @rate) }

// Whether it hasn't stood idle beyond this tick. Only sending has taken it any further.
pub spec fn Link.has_waited_until(self, tick: Int) -> Bool { @now <= tick or @bits_used > 0 }

// Whether a row is in the rings, and its last sample would leave before they came round to it.
pub spec fn Link.is_row_in_time(
  self,
  part: Part,
  decision: Int,
  fragment: Span,
  tick: Int,
) -> Bool {
  -max_ticks <= tick <= decision < tick + @rings.depth
    and @begins(decision) + part.bits_in_rows(@number, fragment.start, tick + 1)
      <= (tick + @rings.depth) * @rate
}

pub spec fn Link.is_in_time(self, part: Part, decision: Int, fragment: Span) -> Bool {
  @has_waited_until(decision) and every tick in fragment.start..fragment.end {
    @is_row_in_time(part, decision, fragment, tick)
  }
}

pub spec fn Link.feed(self, part: Part) -> Feed {
  Feed { part, link: @number, source: @rings.source }
}

pub spec fn Link.serves(self, part: Part, depth: Int) -> Bool {
  @number < part.links
    and @rings.channels == part.channels
    and @rings.depth == depth
    and @rate == part.rate
    and @row_buffer.size == if part.is_suppressed() { row_size(part) } else { 0 }
}

pub spec fn Link.is_wired_like(self, other: Link) -> Bool {
  @number == other.number
    and @rings.source == other.rings.source
    and @rings.channels == other.rings.channels
    and @rings.depth == other.rings.depth
    and @rate == other.rate
    and @row_buffer.size == other.row_buffer.size
}
