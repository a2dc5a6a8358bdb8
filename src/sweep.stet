// Tries the same triggers at each buffer depth.
import parallel
import ./builder { Traffic }
import ./detector { Part }
import ./gate { Depth, Gate }
import ./tally { Tally }
import ./triggers { Trigger }

// There's no traffic if only the timing was simulated.
pub data Trial { depth: Depth, tally: Tally, traffic: Traffic? }

pub fn run(parts: [Part], depths: [Depth], offered: [Trigger], timing_only: Bool) -> List<Trial> {
  var trials = parallel.map(depths, depth => {
    Trial { depth, tally: count_verdicts(parts, depth, offered), traffic: none }
  })

  // The builder uses every core already, and this way only one depth's rings are in memory.
  if not timing_only {
    for edit trial in trials {
      trial.traffic = builder.run(parts, trial.depth, offered, _ => {})
    }
  }

  trials
}

fn count_verdicts(parts: [Part], depth: Depth, offered: [Trigger]) -> Tally {
  claim result.kept + result.missed == offered.size

  var decider = Gate.new(parts, depth), counts = Tally.new(parts.size)
  for trigger in offered { counts.add(decider.decide(trigger)) }
  counts
}
