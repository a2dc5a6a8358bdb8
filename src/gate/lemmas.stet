// Facts that the proofs of the gate's own claims use.
part of gate

// If the fragment's last sample is on time, the whole queue is gone within a turn of the rings.
proof fn fragment_fits(state: GateState, index: Size, queue: Size, order: Order) {
  require index < state.parts.size, queue < state.parts[index].queue_count()
  require state.is_in_turn(order.trigger), state.can_deliver(index, order)
  claim 0 <= state.bits_with(index, queue, order) <= state.depth * state.parts[index].rate

  span = state.fragment(index, order)
  if span.start < span.end {
    prove state.is_never_late(index, queue, order, state.parts[index].channels - 1)
    prove not state.is_late(index, queue, order, span.end - 1, state.parts[index].channels - 1)
  }
}

// If a tick's samples fit in the spare bits up to some channel, and that one doesn't, then it and
// those above it are just the ones that don't.
proof fn late_from(own: Hits, tick: Int, hit_bits: Int, spare_bits: Int, first: Int) {
  require hit_bits > 0, first == 0 or own.in_row(tick, first) * hit_bits <= spare_bits
  require first == own.channels() or own.in_row(tick, first + 1) * hit_bits > spare_bits
  claim every channel in 0..own.channels() {
    (own.in_row(tick, channel + 1) * hit_bits > spare_bits) == (channel >= first)
  } by {
    // A lower channel has no more hits to wait for, and a higher one no fewer.
    if channel < first {
      hits.more_channels_have_more_hits(own, tick, channel + 1, first)
    } else {
      hits.more_channels_have_more_hits(own, tick, first + 1, channel + 1)
    }
  }
}
