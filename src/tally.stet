// Counts the collisions that are missed at one depth, and the channels responsible.
import ./gate { Fault, Verdict }

// One part's share in the refusals. Several parts can be at fault in the same one.
pub data Blame {
  overwritten: Int = 0,
  no_room: Int = 0,
  sole_cause: Int = 0,           // the refusals in which no other part was at fault
  lowest_channel: Size? = none,  // on each link, those from here up have been at fault
}

pub type Tally { pub readonly kept: Int, pub readonly missed: Int, pub readonly blame: List<Blame> }

pub fn Tally.new(part_count: Size) -> Tally {
  Tally { kept: 0, missed: 0, blame: List.filled(part_count, Blame {}) }
}

pub fn Tally.add(edit self, verdict: Verdict) {
  claim @kept == old @kept + Int(verdict is :accepted(_))
  claim @missed == old @missed + Int(verdict is :refused(_))

  // Each fault counts against its own part and no other, under its own cause.
  claim @blame.size == old @blame.size
  claim match verdict {
    :accepted(_) => @blame == old @blame
    :refused(named) => every part, blame in @blame {
      blame.is_after((old @blame)[part], part, named, named.size == 1)
    }
  }

  match verdict {
    :accepted(_) => @kept += 1
    :refused(faults) => {
      @missed += 1
      for index, fault in faults {
        invariant every part, blame in @blame {
          blame.is_after((old @blame)[part], part, faults[..index], faults.size == 1)
        }

        @blame[fault.part].add(fault, is_alone: faults.size == 1)
      }
    }
  }
}

fn Blame.add(edit self, fault: Fault, is_alone: Bool) {
  match fault.cause {
    :overwritten => @overwritten += 1
    :no_room => @no_room += 1
  }

  if is_alone { @sole_cause += 1 }
  @lowest_channel = min(@lowest_channel else fault.channel, fault.channel)
}

// Whether this is a part's blame once some faults have been added to `before`.
spec fn Blame.is_after(self, before: Blame, part: Int, faults: [Fault], is_alone: Bool) -> Bool {
  overwritten = faults.count(fault => fault.part == part and fault.cause is :overwritten)
  no_room = faults.count(fault => fault.part == part and fault.cause is :no_room)
  @overwritten == before.overwritten + overwritten
    and @no_room == before.no_room + no_room
    and @sole_cause == before.sole_cause + (if is_alone { overwritten + no_room } else { 0 })
    and every channel: Size {
      @covers(channel)
        == (before.covers(channel)
          or any fault in faults { fault.part == part and fault.channel <= channel })
    }
}

spec fn Blame.covers(self, channel: Int) -> Bool {
  @lowest_channel is some(lowest) and lowest <= channel
}
