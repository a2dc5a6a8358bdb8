import ./model
import ./noise { Noise }
import ./tally { Blame }
import ./triggers { Beam }

// Works out a row's blame, apart from its link, from the samples that the model couldn't deliver.
fn blame_in(world: model.World, outcomes: [model.Outcome], culprit: model.Culprit) -> Blame {
  var blame = Blame { part: culprit.part }, channels = List<Size>()
  for outcome in outcomes {
    failure = outcome.failure_of(world.parts, culprit) else continue
    if failure.is_overwritten { blame.overwritten += 1 } else { blame.no_room += 1 }
    if outcome.has_sole_cause(world.parts) { blame.sole_cause += 1 }
    for sample in failure.samples { channels.push(sample.channel.channel) }
  }

  Blame { ..blame, lowest_channel: channels.min() }
}

test "each depth's counts and blame are the model's" (seed: Int) {
  for world in model.worlds(seed) { check_trials(world) }
}

fn check_trials(world: model.World) {
  depths: List<Depth> = [world.depth + 5, world.depth]
  supply = Supply.listed(world.triggers)
  trials = run(world.parts, depths, supply, enough: none, timing_only: false).trials
  expect trials.map(trial => trial.depth) == depths
  for trial in trials {
    outcomes = model.run(model.World { ..world, depth: trial.depth }).outcomes
    expect trial.tally.kept == outcomes.count(outcome => outcome.is_accepted())
    expect trial.traffic?.events == trial.tally.kept
    expect trial.tally.missed == outcomes.size - trial.tally.kept
    culprits = model.culprits(world.parts)
    expect trial.tally.rows.size == culprits.size
    for index, row in trial.tally.rows.sorted_by(each => each.part) {
      culprit = culprits[index]
      expect Blame { ..row, link: none } == blame_in(world, outcomes, culprit)
      expect row.link?.number == culprit.link
      link = row.link else continue
      hits = world.hits_of(outcomes, culprit)
      if hits.is_empty() {
        expect link.noise == Noise.new()
      } else {
        expect link.noise.by_channel(world.parts[culprit.part], link.number) == hits
      }
    }
  }
}

test "a sweep stops where the model's last depth has enough" (seed: Int, pick: u8) {
  enough = 1 + Int(pick % 6)
  for world in model.worlds(seed) {
    depths: List<Depth> = [world.depth + 2, world.depth + 5, world.depth]
    handled = world.until_enough(depths.map(depth => Int(depth)), enough).triggers
    trials =
      run(world.parts, depths, Supply.listed(handled), enough: none, timing_only: false).trials
    for round_size in [1, 3, 100] {
      supply = Supply.listed(world.triggers)
      expect run(world.parts, depths, supply, enough, timing_only: false, round_size)
        == Run { handled, trials }
    }
  }
}

test "a random run stops with the same trigger as if it had all been drawn" (seed: Int) {
  parts = [Part { name: "a", links: 1, channels: 2, bits: 8, rate: 8, before: 1, after: 1 }]
  beam = Beam { collisions: 300, spacing: 6.0, latency: 1, jitter: 20, seed }
  whole = Supply.listed(Supply.random(beam).into_all())
  for enough in [1, 10, 300] {
    expect run(parts, [20, 28], Supply.random(beam), enough, timing_only: true, round_size: 7)
      == run(parts, [20, 28], whole, enough, timing_only: true)
  }
}

// A ring with room for just one event is a counter with a fixed dead time. Here an accepted trigger
// blocks the next 99 ticks, so textbooks give the loss as x / (1 + x), with x = 99 / spacing.
test "a ring that holds one event misses what dead-time theory predicts" {
  part = Part { name: "a", links: 1, channels: 100, bits: 1, rate: 1, before: 0, after: 0 }
  beam = Beam { collisions: 50_000, spacing: 396.0, latency: 10, jitter: 0, seed: 1 }
  trials = run([part], [110], Supply.random(beam), enough: none, timing_only: true).trials
  missed = trials[0].tally.missed
  expect (missed - 10_000).abs() < 400  // This is over four standard deviations.
}
