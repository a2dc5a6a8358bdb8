// Counts the collisions that are missed at one depth, and the channels responsible.
import ./gate { Fault, Verdict }

// One part's share in the refusals. Several parts can be at fault in the same one.
pub data Blame {
  overwritten: Int = 0,
  no_room: Int = 0,
  sole_cause: Int = 0,           // the refusals in which no other part was at fault
  lowest_channel: Size? = none,  // on each link, those from here up have been at fault
}

pub type Tally { pub readonly kept: Int, pub readonly missed: Int, pub readonly blame: List<Blame> }

pub fn Tally.new(part_count: Size) -> Tally {
  Tally { kept: 0, missed: 0, blame: List.filled(part_count, Blame {}) }
}

pub fn Tally.add(edit self, verdict: Verdict) {
  claim @kept == old @kept + Int(verdict is :accepted(_))
  claim @missed == old @missed + Int(verdict is :refused(_))

  match verdict {
    :accepted(_) => @kept += 1
    :refused(faults) => {
      @missed += 1
      for fault in faults { @blame[fault.part].add(fault, is_alone: faults.size == 1) }
    }
  }
}

fn Blame.add(edit self, fault: Fault, is_alone: Bool) {
  match fault.cause {
    :overwritten => @overwritten += 1
    :no_room => @no_room += 1
  }

  if is_alone { @sole_cause += 1 }
  @lowest_channel = min(@lowest_channel else fault.channel, fault.channel)
}
