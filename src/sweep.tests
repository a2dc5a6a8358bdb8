import ./model
import ./tally { Blame }
import ./triggers { Beam }

// Works out a part's blame from the samples that the model couldn't deliver.
fn blame_in(outcomes: [model.Outcome], part: Int) -> Blame {
  var blame = Blame {}, channels = List<Size>()
  for outcome in outcomes {
    all = outcome.overwritten + outcome.lost
    own = all.filter(sample => sample.channel.part == part)
    if own.is_empty() { continue }
    if outcome.overwritten.any(sample => sample.channel.part == part) {
      blame.overwritten += 1
    } else {
      blame.no_room += 1
    }

    if own.size == all.size { blame.sole_cause += 1 }
    for sample in own { channels.push(sample.channel.channel) }
  }

  Blame { ..blame, lowest_channel: channels.min() }
}

test "each depth's counts and blame are the model's" (seed: Int) {
  world = model.random_world(seed)
  depths: List<Depth> = [world.depth + 5, world.depth]
  trials = run(world.parts, depths, world.triggers, timing_only: false)
  expect trials.map(trial => trial.depth) == depths
  for trial in trials {
    outcomes = model.run(model.World { ..world, depth: trial.depth }).outcomes
    expect trial.tally.kept == outcomes.count(outcome => outcome.is_accepted())
    expect trial.traffic?.events == trial.tally.kept
    expect trial.tally.missed == outcomes.size - trial.tally.kept
    expect trial.tally.blame == List.filled_by(world.parts.size, part => blame_in(outcomes, part))
  }
}

// A ring with room for just one event is a counter with a fixed dead time. Here an accepted trigger
// blocks the next 99 ticks, so textbooks give the loss as x / (1 + x), with x = 99 / spacing.
test "a ring that holds one event misses what dead-time theory predicts" {
  part = Part { name: "a", links: 1, channels: 100, bits: 1, rate: 1, before: 0, after: 0 }
  beam = Beam { collisions: 50_000, spacing: 396.0, latency: 10, jitter: 0, seed: 1 }
  missed = run([part], [110], triggers.generate(beam), timing_only: true)[0].tally.missed
  expect (missed - 10_000).abs() < 400  // This is over four standard deviations.
}
