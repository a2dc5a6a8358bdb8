import random
import ./helpers { suppressed }

test "the noisiest channel has the most hits, is the lowest on a tie, and needs a hit" {
  expect noisiest([1, 0, 2]) == 2
  expect noisiest([1, 3, 0, 3]) == 1
  expect noisiest([0, 0]) is none
  expect noisiest([]) is none
}

test "a hit counts once for each window that has it, wherever a batch ends" (seed: Int) {
  var rng = random.new(seed)
  (before, after) = (rng.below(6), rng.below(6))
  plain = Part { name: "a", links: 1, channels: 3, bits: 8, rate: 1, before, after }
  part = suppressed(plain, [[0, 300_000, 1_000_000]], seed)
  link = part.link_hits[0]

  // The windows overlap, touch, repeat, come out of order and begin before tick 0.
  var noise = Noise.new(), expected = List.filled(3, 0)
  for number in 0..60 {
    expect noise.by_channel(part, 0) == expected
    collision = 3 * number + rng.below(20)
    noise.add(part, 0, collision)
    expect noise.waiting.size < part.window_size()
    for tick in collision - before..=collision + after {
      for channel, edit count in expected { count += Int(link.is_hit(tick, channel)) }
    }
  }
}
