import ./helpers { suppressed }
import ./hits { full_occupancy }

const parts = [
  Part { name: "a", links: 2, channels: 3, bits: 16, rate: 1, before: 1, after: 0 },
  Part { name: "b", links: 1, channels: 1, bits: 12, rate: 1, before: 0, after: 2 },
]

fn exact_event() -> Event {
  var samples = List<u16>()
  for link in 0..2 {
    for tick in 9..=10 {
      for channel in 0..3 {
        samples.push(Source { link, bits: 16 }.sample(tick, channel))
      }
    }
  }

  for tick in 10..=12 { samples.push(Source { link: 2, bits: 12 }.sample(tick, 0)) }
  Event { collision: 10, cells: samples }
}

test "an event is exact only if it has every sample of its own window, and no more" {
  event = exact_event()
  expect event.is_exact(parts)
  expect not Event { ..event, collision: 11 }.is_exact(parts)
  expect not Event { ..event, cells: event.cells + [0] }.is_exact(parts)
  for index in 0..event.cells.size {
    var damaged = copy event
    damaged.cells[index] ^= 1
    expect not damaged.is_exact(parts)
  }
}

test "a suppressed event is exact only if it has its hits, and no other sample" {
  part = suppressed(parts[0], [[0, full_occupancy, 0]])
  source = Source { link: 0, bits: 16 }
  cells: List<u16> = [0, source.sample(9, 1), 0, 0, 1, 0, 0, source.sample(10, 1), 0, 0, 1, 0]
  event = Event { collision: 10, cells }
  expect event.is_exact([part])
  for index in 0..cells.size {
    var damaged = copy event
    damaged.cells[index] ^= 1
    expect not damaged.is_exact([part])
  }
}
