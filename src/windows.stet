// Which ticks a collision's window covers, and which of them no other event has asked for.
import ./detector { Part }
import ./triggers { Tick }

// The ticks from start up to end, but not including it. They can be negative, since the detector
// was already recording before tick 0.
pub data Span { start: Int, end: Int } where start <= end

pub fn Span.size(self) -> Int { @end - @start }

pub fn window(part: Part, collision: Tick) -> Span {
  Span { start: collision - part.before, end: collision + part.after + 1 }
}

// The nearest accepted collisions on each side of another.
pub data Neighbors { earlier: Tick?, later: Tick? }

// Returns the ticks of a window that no accepted window covers. A part's windows all have the same
// size, so only the two neighbors matter, and what they leave is in one piece.
pub fn unshared(part: Part, collision: Tick, neighbors: Neighbors) -> Span {
  whole = window(part, collision)
  var start = whole.start, end = whole.end
  if neighbors.earlier is some(earlier) { start = max(start, window(part, earlier).end) }
  if neighbors.later is some(later) { end = min(end, window(part, later).start) }
  Span { start, end: max(start, end) }
}

// The collisions that have been accepted.
pub type Accepted { pub readonly ticks: List<Tick> }

pub fn Accepted.new() -> Accepted { Accepted { ticks: [] } }

pub fn Accepted.neighbors(self, collision: Tick) -> Neighbors {
  at = @position(collision)
  Neighbors { earlier: @ticks.get(at - 1), later: @ticks.get(at) }
}

pub fn Accepted.add(edit self, collision: Tick) { @ticks.insert(@position(collision), collision) }

fn Accepted.position(self, collision: Tick) -> Int {
  // Most triggers come in the order of their collisions.
  if @ticks.is_empty() or @ticks[@ticks.size - 1] <= collision { return @ticks.size }
  @ticks.partition_point(tick => tick <= collision)
}
