// Counts the collisions that are missed at one depth, and the channels responsible.
import ./detector { Part }
import ./gate { Fault, Verdict }
import ./noise { Noise }
import ./triggers { Tick }

// The share that a part, or one of its links, has in the refusals. Several can be at fault in the
// same one.
pub data Blame {
  part: Size,
  overwritten: Int = 0,
  no_room: Int = 0,
  sole_cause: Int = 0,           // the refusals in which nothing else was at fault
  lowest_channel: Size? = none,  // on each link, those from here up have been at fault
  link: BlamedLink? = none,      // none for the faults that all the part's links had
}

// A link of a suppressed part, with the hits in the windows that it lacked room for.
pub data BlamedLink { number: Size, noise: Noise = Noise.new() }

pub type Tally {
  pub readonly kept: Int,
  pub readonly missed: Int,
  pub readonly rows: List<Blame>,  // one for each part, and then one for each suppressed link
  link_starts: List<Size>,         // for each part, where its links' rows begin
}
  claim are_in_place(@rows, @link_starts, @link_starts.size)

pub fn Tally.new(parts: [Part]) -> Tally {
  var rows = List.filled_by(parts.size, part => Blame { part }), link_starts = List<Size>()
  rows.reserve(parts.sum(part => part.suppressed_links()))
  for index, part in parts {
    invariant rows.size >= parts.size and are_in_place(rows, link_starts, parts.size)

    link_starts.push(rows.size)
    for number in 0..part.suppressed_links() {
      invariant rows.size == link_starts[index] + number
      invariant are_in_place(rows, link_starts, parts.size)

      rows.push(Blame { part: index, link: BlamedLink { number } })
    }
  }

  Tally { kept: 0, missed: 0, rows, link_starts }
}

pub fn Tally.add(edit self, parts: [Part], collision: Tick, verdict: Verdict) {
  claim @kept == old @kept + Int(verdict is :accepted(_))
  claim @missed == old @missed + Int(verdict is :refused(_))

  // Each fault counts against its own part or link and no other, under its own cause.
  claim match verdict {
    :accepted(_) => @rows == old @rows
    :refused(named) => are_after(@rows, old @rows, named, named.size == 1)
  }

  match verdict {
    :accepted(_) => @kept += 1
    :refused(faults) => {
      @missed += 1
      for index, fault in faults {
        // The faults so far have been counted.
        invariant are_after(@rows, old @rows, faults[..index], faults.size == 1)

        if fault.link is some(number) {
          edit row = @rows[@link_starts[fault.part] + number]
          row.add(fault, is_alone: faults.size == 1)
          edit link = row.link else panic("a link's row has its link")
          link.noise.add(parts[fault.part], number, collision)
        } else {
          @rows[fault.part].add(fault, is_alone: faults.size == 1)
        }
      }
    }
  }
}

fn Blame.add(edit self, fault: Fault, is_alone: Bool) {
  require fault.part == @part

  match fault.cause {
    :overwritten => @overwritten += 1
    :no_room => @no_room += 1
  }

  if is_alone { @sole_cause += 1 }
  @lowest_channel = min(@lowest_channel else fault.channel, fault.channel)
}

// Whether each row is where `add` looks for it.
spec fn are_in_place(rows: [Blame], link_starts: [Size], part_count: Int) -> Bool {
  (every start in link_starts { start >= part_count }) and every at, row in rows {
    match row.link {
      some(link) => row.part < link_starts.size and at == link_starts[row.part] + link.number
      none => row.part < part_count and at == row.part
    }
  }
}

// Whether the rows are those of `before`, once some faults have been added.
spec fn are_after(rows: [Blame], before: [Blame], faults: [Fault], is_alone: Bool) -> Bool {
  rows.size == before.size and every at, row in rows { row.is_after(before[at], faults, is_alone) }
}

spec fn Blame.is_after(self, before: Blame, faults: [Fault], is_alone: Bool) -> Bool {
  (part, link) = (before.part, before.link?.number)
  overwritten = faults.count(fault => is_against(fault, part, link) and fault.cause is :overwritten)
  no_room = faults.count(fault => is_against(fault, part, link) and fault.cause is :no_room)
  @part == part
    and @link?.number == link
    and @overwritten == before.overwritten + overwritten
    and @no_room == before.no_room + no_room
    and @sole_cause == before.sole_cause + (if is_alone { overwritten + no_room } else { 0 })
    and every channel: Size {
      @covers(channel)
        == (before.covers(channel)
          or any fault in faults { is_against(fault, part, link) and fault.channel <= channel })
    }
}

spec fn is_against(fault: Fault, part: Int, link: Size?) -> Bool {
  fault.part == part and fault.link == link
}

spec fn Blame.covers(self, channel: Int) -> Bool {
  @lowest_channel is some(lowest) and lowest <= channel
}
