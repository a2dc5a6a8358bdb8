import sim
import tasks
import ./helpers { suppressed }
import ./hits { full_occupancy }
import ./signal { Source }

// A row takes a tick and a half.
const part = Part { name: "a", links: 1, channels: 3, bits: 4, rate: 8, before: 0, after: 0 }

const source = Source { link: 7, bits: 4 }

fn link_of(served: Part, depth: Depth) -> Link {
  Link.new(Feed { part: served, link: 0, source }, depth)
}

fn Link.send(edit self, served: Part, decision: Tick, fragment: Span, deliver: fn(Int, [u16])) {
  @begin_fragment(decision)
  for tick in fragment.start..fragment.end {
    @send_row(served, proof_only(decision), tick)
    deliver(tick, @sent_row(tick))
  }
}

// Returns the tick in which the fragment's last bit leaves.
fn Link.send_checked(edit self, decision: Tick, start: Int, end: Int) -> Int {
  var next = start
  @send(part, decision, Span { start, end }, (tick, row) => {
    expect tick == next and row == List.filled_by(3, channel => source.sample(tick, channel))
    next += 1
  })

  expect next == end
  @now
}

test "fragments queue up bit by bit, and an idle link saves nothing up" {
  var link = link_of(part, 10)
  expect link.send_checked(5, 0, 1) == 6
  expect link.send_checked(5, 1, 2) == 7
  expect link.send_checked(6, 3, 6) == 12
  expect link.send_checked(13, 10, 12) == 15
}

fn send_two_rows(depth: Depth) -> Int {
  var link = link_of(part, depth)
  link.send(part, 5, Span { start: 0, end: 2 }, (_, _) => {})
  link.now
}

test "a link that's too late panics, and doesn't send the wrong samples" {
  expect send_two_rows(7) == 7
  sim.allow_panics(1)
  expect tasks.isolated(() => send_two_rows(6)) fails _
}

test "a suppressed link spends time on its hits alone" {
  // A hit takes 4 bits and an address of 2.
  noisy = suppressed(Part { ..part, rate: 1 }, [[0, full_occupancy, 0]])
  var link = link_of(noisy, 20)
  link.send(noisy, 5, Span { start: 0, end: 2 }, (tick, row) => {
    expect row == [0, source.sample(tick, 1), 0, 0, 1, 0]
  })

  expect link.now == 16 and link.samples_sent == 2
}

test "an idle link sends empty samples at once, even from its rings' oldest tick" {
  masked = suppressed(Part { ..part, rate: 1 }, [[0, 0, 0]])
  var link = link_of(masked, 6)
  link.send(masked, 5, Span { start: 0, end: 6 }, (_, row) => { expect row == [0; 6] })
  expect link.now == 5 and link.samples_sent == 0
}
