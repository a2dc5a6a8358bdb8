// Facts for the proofs about rows of one size that lie end to end in a list. Rings and inboxes keep
// tick t in slot t mod depth, and a lane keeps a block for each order, which is one row here.

pub spec fn row_in(cells: [u16], row_size: Int, slot: Int) -> [u16] {
  opaque
  if 0 <= slot * row_size <= (slot + 1) * row_size <= cells.size {
    cells[slot * row_size..(slot + 1) * row_size]
  } else {
    []
  }
}

// Ticks that are less than a turn apart have different slots.
pub proof fn slots_differ(tick: Int, other: Int, depth: Int) {
  require tick < other < tick + depth
  claim tick.floor_mod(depth) != other.floor_mod(depth)
}

// Consecutive ticks have consecutive slots, until the last.
pub proof fn slots_follow(tick: Int, later: Int, depth: Int) {
  require depth > 0, tick <= later, tick.floor_mod(depth) + later - tick < depth
  claim later.floor_mod(depth) == tick.floor_mod(depth) + later - tick
}

// Writing the slots from first up to end leaves any other alone.
pub proof fn row_is_kept(
  before: [u16],
  after: [u16],
  row_size: Int,
  first: Int,
  end: Int,
  slot: Int,
) {
  require row_size > 0, 0 <= first <= end, end * row_size <= before.size, after.size == before.size
  require after[..first * row_size] == before[..first * row_size]
  require after[end * row_size..] == before[end * row_size..]
  require not (first <= slot < end)
  claim row_in(after, row_size, slot) == row_in(before, row_size, slot)
}
