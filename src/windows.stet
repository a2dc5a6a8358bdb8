// Which ticks a collision's window covers, and which of them no other event has asked for.
import sorted { SortedMap }
import ./detector { Part }
import ./triggers { Tick }

// The ticks from start up to end, but not including it. They can be negative, since the detector
// was already recording before tick 0.
pub data Span { start: Int, end: Int } where start <= end

pub fn Span.size(self) -> Int { @end - @start }

pub fn window(part: Part, collision: Tick) -> Span {
  Span { start: collision - part.before, end: collision + part.after + 1 }
}

// The nearest accepted collisions on each side of another.
pub data Neighbors { earlier: Tick?, later: Tick? }

// Returns the ticks of a window that no accepted window covers. A part's windows all have the same
// size, so only the two neighbors matter, and what they leave is in one piece.
pub fn unshared(part: Part, collision: Tick, neighbors: Neighbors) -> Span {
  whole = window(part, collision)
  var start = whole.start, end = whole.end
  if neighbors.earlier is some(earlier) { start = max(start, window(part, earlier).end) }
  if neighbors.later is some(later) { end = min(end, window(part, later).start) }
  Span { start, end: max(start, end) }
}

// The collisions that have been accepted. Jitter can put a new one far from the end, which in a
// sorted list would make a run take quadratic time.
pub type Accepted { ticks: SortedMap<Tick, ()> }
  claim @ticks.is_valid()

pub spec fn Accepted.has(self, collision: Int) -> Bool {
  @ticks.entries().any(entry => entry.key == collision)
}

pub fn Accepted.new() -> Accepted {
  claim every other: Tick { not result.has(other) }

  Accepted { ticks: SortedMap.new() }
}

pub fn Accepted.add(edit self, collision: Tick) {
  claim every other: Tick { @has(other) == ((old self).has(other) or other == collision) }

  _ = @ticks.put(collision, ())
}

pub fn Accepted.neighbors(self, collision: Tick) -> Neighbors {
  claim @are_nearest(result, collision)

  latest = @ticks.last()?.key else return Neighbors { earlier: none, later: none }
  if latest <= collision { return Neighbors { earlier: latest, later: none } }
  var below = @ticks.iter().at_most(collision).descending()
  var above = @ticks.iter().greater_than(collision)
  Neighbors { earlier: below.next()?.key, later: above.next()?.key }
}

pub spec fn Accepted.are_nearest(self, neighbors: Neighbors, collision: Int) -> Bool {
  (if neighbors.earlier is some(earlier) { @has(earlier) and earlier <= collision })
    and (if neighbors.later is some(later) { @has(later) and later > collision })
    and every other: Tick {
      if @has(other) {
        (neighbors.earlier is some(earlier) and other <= earlier)
          or (neighbors.later is some(later) and other >= later)
      }
    }
}

pub spec fn is_in_window(part: Part, collision: Int, tick: Int) -> Bool {
  collision - part.before <= tick <= collision + part.after
}

// A fragment has every sample of its window that no accepted event has asked for, and no others.
// So overlapping samples are sent once, and none is left out.
pub proof fn shared_samples_are_sent_once(
  accepted: Accepted,
  part: Part,
  collision: Tick,
  tick: Int,
) {
  spec fragment = unshared(part, collision, accepted.neighbors(collision))
  spec is_shared = any other: Tick { accepted.has(other) and is_in_window(part, other, tick) }
  claim (fragment.start <= tick < fragment.end)
    == (is_in_window(part, collision, tick) and not is_shared)
}
