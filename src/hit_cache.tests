fn suppressed(links: detector.Count, after: detector.Ticks) -> Part {
  hits = List.filled_by(links, link => Hits.new(1, "a", link, List.filled(20, 500_000)))
  Part { name: "a", links, channels: 20, bits: 8, rate: 1, before: 0, after, hits }
}

test "a count is right whatever has been loaded" (loads: List<(i8, u8)>) {
  part = suppressed(2, 0)
  var cache = HitCache.new(part.hits, each(1, 16))
  for (start, size) in loads {
    span = Span { start, end: Int(start) + Int(size % 24) }
    cache.load(span)
    for tick in span.start - 2..span.end + 2 {
      for link, own in part.hits { expect cache.count(link, tick) == own.count(tick) }
    }
  }
}

test "a cache's size goes by its windows, within the depth and the limit on them all" {
  plain = Part { ..suppressed(1, 3999), hits: [] }
  longest = suppressed(100, 99_999_999)
  expect slots_in([suppressed(32, 3999), plain], 8192) == [8192, 1]
  expect slots_in([suppressed(32, 3999), suppressed(1, 2)], 100_000_000) == [131_072, 128]
  expect slots_in([longest, longest], 100_000_000) == [65_536, 65_536]
}

fn slots_in(parts: [Part], depth: Depth) -> List<Int> {
  for_parts(parts, depth).map(cache => cache.ticks.size)
}
