test "fill gives the same samples as sample" (source: Source, first_tick: i32, width: u8) {
  channels = Int(width) + 1
  var rows = List.filled(3 * channels, u16(0))
  source.fill(first_tick, channels, edit rows)
  for index, value in rows {
    expect value == source.sample(Int(first_tick) + index / channels, index % channels)
    expect Int(value) < 1 << source.bits
  }
}

test "different ticks and links have different rows" {
  var rows = Set<List<u16>>()
  for link in 0..10 {
    for tick in -500..500 {
      rows.add(List.filled_by(4, channel => Source { link, bits: 16 }.sample(tick, channel)))
    }
  }

  expect rows.size == 10_000
}
