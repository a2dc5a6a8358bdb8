import sim
import tasks

fn window_after(ticks: [Int], start: Int, end: Int) -> List<u16> {
  var inbox = Inbox.new(2, 4), out = List<u16>()
  for tick in ticks { inbox.receive(tick, [u16(10 + tick), u16(20 + tick)]) }
  inbox.copy_window(Span { start, end }, edit out)
  out
}

test "a window comes out in order, however its rows arrived" {
  expect window_after([1, -1, 0, 2], -1, 2) == [9, 19, 10, 20, 11, 21]
}

test "a row that's repeated, missing or replaced is noticed" {
  sim.allow_panics(3)
  expect tasks.isolated(() => window_after([1, 1], 1, 2)) fails _
  expect tasks.isolated(() => window_after([1], 0, 2)) fails _
  expect tasks.isolated(() => window_after([1, 5], 1, 2)) fails _
}
