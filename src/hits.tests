fn uniform(seed: Int, name: Str, link: Size, channels: Size, occupancy: Occupancy) -> Hits {
  Hits.new(seed, name, link, List.filled(channels, occupancy))
}

test "a count is of the channels that are hit" (seed: Int, tick: Int, levels: List<Occupancy>) {
  hits = Hits.new(seed, "a", 0, levels)
  expect hits.count(tick)
    == List.filled_by(levels.size, channel => hits.is_hit(tick, channel)).count(is_hit => is_hit)
}

test "hits are numbered from the lowest channel up" {
  hits = Hits.new(1, "a", 0, [0, full_occupancy, 0, 0, full_occupancy, full_occupancy])
  expect [0, 1, 2].map(below => hits.channel_of_hit(9, below)) == [1, 4, 5]
}

test "0% has no hits, and 100% has nothing else" (seed: Int, tick: Int) {
  expect uniform(seed, "a", 0, 100, 0).count(tick) == 0
  expect uniform(seed, "a", 0, 100, full_occupancy).count(tick) == 100
}

test "raising an occupancy keeps its hits, whatever the link's other channels are" (
  seed: Int,
  first: Occupancy,
  second: Occupancy,
  others: List<Occupancy>,
) {
  low = Hits.new(seed, "a", 3, [0, min(first, second)])
  high = Hits.new(seed, "a", 3, [full_occupancy, max(first, second)] + others)
  for tick in -50..50 { expect high.is_hit(tick, 1) or not low.is_hit(tick, 1) }
}

// Whether a count is within five standard deviations of what independent samples would give.
fn is_likely(count: Int, samples: Int, chance: F64) -> Bool {
  mean = F64(samples) * chance
  (F64(count) - mean).abs() <= 5.0 * (mean * (1.0 - chance)).sqrt()
}

test "the share of hits is the occupancy" {
  for occupancy in [100, 15_000, 500_000, 999_000] {
    hits = uniform(1, "a", 0, 128, occupancy)
    total = List.filled_by(4000, tick => hits.count(tick)).sum()
    expect is_likely(total, 128 * 4000, F64(occupancy) / 1e6)
  }
}

test "a hit says nothing about another seed, part, link, channel or tick" {
  hits = uniform(1, "ab", 0, 66, 300_000)
  for (other, ticks_on, channels_on) in [
    (uniform(2, "ab", 0, 66, 300_000), 0, 0),
    (uniform(0, "ab", 1, 66, 300_000), 0, 0),
    (uniform(1, "ba", 0, 66, 300_000), 0, 0),
    (uniform(1, "ab", 1, 66, 300_000), 0, 0),
    (uniform(1, "ab", 1, 66, 300_000), -1, 0),
    (hits, 0, 1),
    (hits, 0, 2),
    (hits, 1, 0),
    (hits, 1, 1),
    (hits, 1 << 32, 0),
  ] {
    var both = 0
    for tick in 0..1000 {
      for channel in 0..64 {
        both += Int(
          hits.is_hit(tick, channel) and other.is_hit(tick + ticks_on, channel + channels_on)
        )
      }
    }

    expect is_likely(both, 64_000, 0.09)
  }
}

test "a tick's count fluctuates as much as independent channels would make it" {
  // The variance should be 128 * 0.5 * 0.5 = 32, and its estimate has a standard deviation of 0.64.
  hits = uniform(1, "a", 0, 128, 500_000)
  variance = F64(List.filled_by(5000, tick => (hits.count(tick) - 64).pow(2)).sum()) / 5000.0
  expect (variance - 32.0).abs() < 3.2
}
