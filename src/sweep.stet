// Tries the same triggers at each buffer depth.
import parallel
import ./builder { Traffic }
import ./detector { Part }
import ./gate { Depth, Gate }
import ./tally { Tally }
import ./triggers { Trigger }

// There's no traffic if only the timing was simulated.
pub data Trial { depth: Depth, tally: Tally, traffic: Traffic? }

pub fn run(parts: [Part], depths: [Depth], offered: [Trigger], timing_only: Bool) -> List<Trial> {
  proved require gate.can_be_offered(parts, offered)

  // Every depth is tried on the same collisions, and each is counted once.
  claim result.size == depths.size
  claim every index, trial in result {
    trial.depth == depths[index]
      and trial.tally == count_verdicts(parts, depths[index], offered)
      and trial.tally.kept + trial.tally.missed == offered.size
  }

  var trials = parallel.map(depths, depth => {
    Trial { depth, tally: count_verdicts(parts, depth, offered), traffic: none }
  })

  // The builder uses every core already, and this way only one depth's rings are in memory.
  if not timing_only {
    for edit trial in trials {
      trial.traffic = builder.run(parts, trial.depth, offered, _ => {})
    }
  }

  trials
}

fn count_verdicts(parts: [Part], depth: Depth, offered: [Trigger]) -> Tally {
  proved require gate.can_be_offered(parts, offered)
  claim result.kept + result.missed == offered.size

  var decider = Gate.new(parts, depth), counts = Tally.new(parts)
  for index, trigger in offered {
    invariant decider.is_ready_for(offered[index..]) and counts.kept + counts.missed == index

    counts.add(parts, trigger.collision, decider.decide(trigger))
  }

  counts
}
