import ./helpers { problem }

const beam = Beam { collisions: 20_000, spacing: 4.0, latency: 100, jitter: 20, seed: 1 }

fn generate(whole: Beam) -> List<Trigger> { Supply.random(whole).into_all() }

fn collisions_of(triggers: [Trigger]) -> List<Tick> {
  triggers.map(each => each.collision).sorted()
}

test "every tick has the same chance of a collision" {
  ticks = collisions_of(generate(beam))
  gaps = List.filled_by(ticks.size - 1, i => ticks[i + 1] - ticks[i])
  expect ticks.size == 20_000 and gaps.min() == 1

  // With a chance of 1 in 4, a quarter of the gaps are 1 and 3/16 are 2. Each margin is about four
  // standard deviations.
  expect (gaps.sum() - 80_000).abs() < 2000
  expect (gaps.count(gap => gap == 1) - 5000).abs() < 250
  expect (gaps.count(gap => gap == 2) - 3750).abs() < 220
}

test "a spacing of 1 puts a collision in every tick" {
  expect collisions_of(generate(Beam { ..beam, collisions: 4, spacing: 1.0 })) == [1, 2, 3, 4]
}

test "decisions come in order, after every delay that the jitter allows" {
  triggers = generate(beam)
  expect triggers.map(trigger => trigger.decision).is_sorted()
  expect not triggers.map(trigger => trigger.collision).is_sorted()
  expect Set.of(triggers.map(trigger => trigger.decision - trigger.collision))
    == Set.of(List.filled_by(21, i => 100 + i))
}

test "the seed chooses the collisions, whatever the delays are" {
  short = Beam { ..beam, collisions: 100 }
  ticks = collisions_of(generate(short))
  expect collisions_of(generate(Beam { ..short, latency: 7, jitter: 999 })) == ticks
  expect collisions_of(generate(Beam { ..short, seed: 2 })) != ticks
}

test "random triggers that are decided together keep the order of their collisions" {
  times = generate(beam).map(trigger => (trigger.decision, trigger.collision))
  expect times.is_sorted()
  expect Set.of(times.map(pair => pair.0)).size < times.size
}

// Each collision's delay, in the order of the collisions.
fn delays_of(triggers: [Trigger]) -> List<Int> {
  triggers.sorted_by(each => each.collision).map(each => each.decision - each.collision)
}

test "the seed chooses the delays too, and they don't follow the gaps" {
  triggers = generate(beam)
  delays = delays_of(triggers)
  expect delays_of(generate(Beam { ..beam, seed: 2 })) != delays

  // A gap is 1 with a chance of 1/4, and a delay is under 107 with 1/3. The margin is about four
  // standard deviations.
  ticks = collisions_of(triggers)
  both = List.filled_by(ticks.size - 1, i => ticks[i + 1] - ticks[i] == 1 and delays[i + 1] < 107)
  expect (both.count(is_both => is_both) - 20_000 / 12).abs() < 160
}

test "any beam can be generated" (any_beam: Beam) {
  expect generate(Beam { ..any_beam, collisions: 20 }).size == 20
}

test "drawing a few triggers at a time gives the same ones in the same order" (
  seed: Int,
  steps: List<u8>,
) {
  for (spacing, jitter) in [(1.0, 0), (1.0, 1), (1.5, 9), (4.0, 200), (1.0, 100_000_000)] {
    crowded = Beam { ..beam, collisions: 200, spacing, jitter, seed }
    whole = generate(crowded)
    var supply = Supply.random(crowded), count = 0
    for step in steps {
      count = min(count + Int(step % 16), 200)
      supply.prepare(count)
      expect supply.ready().size >= count and supply.ready() == whole[..supply.ready().size]
    }

    expect supply.into_first(count) == whole[..count]
    expect supply.into_all() == whole
  }
}

test "the first triggers of a long run are found without drawing the rest" {
  var supply = Supply.random(Beam { ..beam, collisions: 1_000_000_000 })
  supply.prepare(1000)
  expect supply.known.size < 1100
  expect supply.into_first(1000) == generate(beam)[..1000]
}

test "a file's triggers are put in the order of their decisions" {
  expect parse("9 20\n# a tie\n3 20\n10 12\n", 2).map(trigger => trigger.collision) == [10, 9, 3]
}

fn parse_times(text: Str) -> List<Trigger> { parse(text, min_delay: 2) }

test "a mistake is reported with its line" {
  range = "must be a whole number from 0 to 1,000,000,000,000,000,000"
  expect problem(parse_times, "") == "0: it has no triggers"
  expect problem(parse_times, "1 3\n1") == "2: expected: collision decision"
  expect problem(parse_times, "1 3 5") == "1: expected: collision decision"
  expect problem(parse_times, "-1 3") == "1: collision {range}"
  expect problem(parse_times, "1 1000000000000000001") == "1: decision {range}"
  expect problem(parse_times, "5 6") == "1: the decision comes before tick 7, when its window ends"
}
