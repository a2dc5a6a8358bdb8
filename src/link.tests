import sim
import tasks

// A row takes a tick and a half.
const part = Part { name: "a", links: 1, channels: 3, bits: 4, rate: 8, before: 0, after: 0 }

// Returns the tick in which the fragment's last bit leaves.
fn Link.send_checked(edit self, decision: Tick, start: Int, end: Int) -> Int {
  source = Source { link: 7, bits: 4 }
  var next = start
  @send(decision, Span { start, end }, (tick, row) => {
    expect tick == next and row == List.filled_by(3, channel => source.sample(tick, channel))
    next += 1
  })

  expect next == end
  @now
}

test "fragments queue up bit by bit, and an idle link saves nothing up" {
  var link = Link.new(part, 7, 10)
  expect link.send_checked(5, 0, 1) == 6
  expect link.send_checked(5, 1, 2) == 7
  expect link.send_checked(6, 3, 6) == 12
  expect link.send_checked(13, 10, 12) == 15
}

fn send_two_rows(depth: Depth) -> Int {
  var link = Link.new(part, 7, depth)
  link.send(5, Span { start: 0, end: 2 }, (_, _) => {})
  link.now
}

test "a link that's too late panics, and doesn't send the wrong samples" {
  expect send_two_rows(7) == 7
  sim.allow_panics(1)
  expect tasks.isolated(() => send_two_rows(6)) fails _
}
