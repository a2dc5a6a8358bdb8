// Adds up each channel's hits in the windows that a link lacked room for. A sample counts once for
// each window that has it. Long windows can overlap thousands deep, so they're put by and counted
// in batches, in which each tick's hits are found just once.
import ./detector { Part }
import ./triggers { Tick }
import ./windows

// A batch has at most this many windows, and no more than a window has ticks, since short ones
// have little to gain.
const windows_per_batch = 1024

pub type Noise {
  counts: List<Int>,    // for each channel, once a batch has been counted
  waiting: List<Tick>,  // the collisions whose windows aren't in those counts yet
}

pub fn Noise.new() -> Noise { Noise { counts: [], waiting: [] } }

pub fn Noise.add(edit self, part: Part, link: Size, collision: Tick) {
  @waiting.push(collision)
  if @waiting.size < min(windows_per_batch, part.window_size()) { return }
  @count_waiting(part, link)
}

// Returns each channel's hits in all the windows that have been added.
pub fn Noise.by_channel(self, part: Part, link: Size) -> List<Int> {
  var finished = copy self
  finished.count_waiting(part, link)
  take finished.counts
}

fn Noise.count_waiting(edit self, part: Part, link: Size) {
  // At each of these ticks, the number of open windows goes up or down by one.
  var edges = List<(Int, Int)>()
  for collision in @waiting {
    window = windows.window(part, collision)
    edges.extend([(window.start, 1), (window.end, -1)])
  }

  edges.sort_by_int(edge => edge.0)
  @waiting.clear()
  @counts.grow_to(part.channels, 0)
  var open_windows = 0, start = 0
  for (tick, change) in edges {
    if open_windows > 0 and start < tick {
      part.link_hits[link].add_to(edit @counts, start, tick, times: open_windows)
    }

    open_windows += change
    start = tick
  }
}

// The channel with the most hits, and the lowest on a tie. It's none if there were no hits.
pub fn noisiest(counts: [Int]) -> Size? {
  most = try counts.max()
  if most == 0 { none } else { counts.find(most) }
}
