// Tries the same triggers at each buffer depth.
import parallel
import ./detector { Part }
import ./gate { Depth, Gate }
import ./tally { Tally }
import ./triggers { Trigger }

pub data Trial { depth: Depth, tally: Tally }

pub fn run(parts: [Part], depths: [Depth], offered: [Trigger]) -> List<Trial> {
  parallel.map(depths, depth => Trial { depth, tally: count_verdicts(parts, depth, offered) })
}

fn count_verdicts(parts: [Part], depth: Depth, offered: [Trigger]) -> Tally {
  var decider = Gate.new(parts, depth), counts = Tally.new(parts.size)
  for trigger in offered { counts.add(decider.decide(trigger)) }
  counts
}
