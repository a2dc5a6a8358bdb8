import ./helpers { suppressed }
import ./hits { Occupancy }

const plain = Part { name: "a", links: 1, channels: 20, bits: 8, rate: 1, before: 0, after: 3999 }

// The occupancies of this many links, in which half of the samples are hits.
fn half_hit(links: Size) -> List<List<Occupancy>> { List.filled(links, List.filled(20, 500_000)) }

test "a count is right whatever has been loaded" (loads: List<(i8, u8)>) {
  part = suppressed(plain, half_hit(2))
  var cache = HitCache.new(part.link_hits, each(1, 16))
  for (start, size) in loads {
    span = Span { start, end: Int(start) + Int(size % 24) }
    cache.load(span)
    for tick in span.start - 2..span.end + 2 {
      for link, own in part.link_hits { expect cache.count(link, tick) == own.count(tick) }
    }
  }
}

test "a cache's size goes by its windows, within the depth and the limit on them all" {
  short = suppressed(Part { ..plain, after: 2 }, half_hit(1))
  long = suppressed(plain, half_hit(32))
  longest = suppressed(Part { ..plain, after: 99_999_999 }, half_hit(100))
  expect slots_in([long, plain], 8192) == [8192, 1]
  expect slots_in([long, short], 100_000_000) == [131_072, 128]
  expect slots_in([longest, longest], 100_000_000) == [65_536, 65_536]
}

fn slots_in(parts: [Part], depth: Depth) -> List<Int> {
  gate.new_caches(parts, depth).map(cache => cache.ticks.size)
}
