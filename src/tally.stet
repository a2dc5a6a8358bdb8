// Counts the collisions that are missed at one depth, and the channels responsible.
import ./detector { Part }
import ./gate { Fault, Verdict }
import ./noise { Noise }
import ./triggers { Tick }

// The share that a part, or one of its links, has in the refusals. Several can be at fault in the
// same one.
pub data Blame {
  overwritten: Int = 0,
  no_room: Int = 0,
  sole_cause: Int = 0,           // the refusals in which nothing else was at fault
  lowest_channel: Size? = none,  // on each link, those from here up have been at fault
  noise: Noise = Noise.new(),    // the hits in the windows that a link lacked room for
}

pub type Tally {
  pub readonly kept: Int,
  pub readonly missed: Int,
  pub readonly blame: List<Blame>,             // for each part, the faults that all its links had
  pub readonly link_blame: List<List<Blame>>,  // for each link of a suppressed part, its own faults
}

pub fn Tally.new(parts: [Part]) -> Tally {
  link_blame = parts.map(part => List.filled(part.hits.size, Blame {}))
  Tally { kept: 0, missed: 0, blame: List.filled(parts.size, Blame {}), link_blame }
}

pub fn Tally.add(edit self, parts: [Part], collision: Tick, verdict: Verdict) {
  claim @kept == old @kept + Int(verdict is :accepted(_))
  claim @missed == old @missed + Int(verdict is :refused(_))

  // Each fault counts against its own part or link and no other, under its own cause.
  claim match verdict {
    :accepted(_) => @blame == old @blame and @link_blame == old @link_blame
    :refused(named) => @is_after(old self, named, named.size == 1)
  }

  match verdict {
    :accepted(_) => @kept += 1
    :refused(faults) => {
      @missed += 1
      for index, fault in faults {
        invariant @is_after(old self, faults[..index], faults.size == 1)

        if fault.link is some(link) {
          edit blame = @link_blame[fault.part][link]
          blame.add(fault, is_alone: faults.size == 1)
          blame.noise.add(parts[fault.part], link, collision)
        } else {
          @blame[fault.part].add(fault, is_alone: faults.size == 1)
        }
      }
    }
  }
}

fn Blame.add(edit self, fault: Fault, is_alone: Bool) {
  match fault.cause {
    :overwritten => @overwritten += 1
    :no_room => @no_room += 1
  }

  if is_alone { @sole_cause += 1 }
  @lowest_channel = min(@lowest_channel else fault.channel, fault.channel)
}

// Whether all the blame is that of `before`, once some faults have been added.
spec fn Tally.is_after(self, before: Tally, faults: [Fault], is_alone: Bool) -> Bool {
  @blame.size == before.blame.size
    and (every part, blame in @blame {
      blame.is_after(before.blame[part], part, none, faults, is_alone)
    })
    and @link_blame.size == before.link_blame.size
    and every part, links in @link_blame {
      links.size == before.link_blame[part].size and every link, blame in links {
        blame.is_after(before.link_blame[part][link], part, link, faults, is_alone)
      }
    }
}

spec fn Blame.is_after(
  self,
  before: Blame,
  part: Int,
  link: Size?,
  faults: [Fault],
  is_alone: Bool,
) -> Bool {
  overwritten = faults.count(fault => is_against(fault, part, link) and fault.cause is :overwritten)
  no_room = faults.count(fault => is_against(fault, part, link) and fault.cause is :no_room)
  @overwritten == before.overwritten + overwritten
    and @no_room == before.no_room + no_room
    and @sole_cause == before.sole_cause + (if is_alone { overwritten + no_room } else { 0 })
    and every channel: Size {
      @covers(channel)
        == (before.covers(channel)
          or any fault in faults { is_against(fault, part, link) and fault.channel <= channel })
    }
}

spec fn is_against(fault: Fault, part: Int, link: Size?) -> Bool {
  fault.part == part and fault.link == link
}

spec fn Blame.covers(self, channel: Int) -> Bool {
  @lowest_channel is some(lowest) and lowest <= channel
}
