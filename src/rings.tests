test "rings hold exactly the last `depth` ticks" (size: u8, waits: List<u8>) {
  source = Source { link: 3, bits: 16 }
  depth = Int(size) % 20 + 1
  var rings = Rings.new(source, 3, depth), now = 0
  for wait in waits {
    now += Int(wait) % 50
    rings.record_through(now)
    expect not rings.holds(now - depth) and not rings.holds(now + 1)
    for tick in now - depth + 1..=now {
      expect rings.row(tick) == List.filled_by(3, channel => source.sample(tick, channel))
    }
  }
}
