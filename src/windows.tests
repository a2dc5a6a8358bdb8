const part = Part { name: "a", links: 1, channels: 1, bits: 1, rate: 1, before: 1, after: 2 }

fn unshared_after(others: [Tick], collision: Tick) -> Span {
  var accepted = Accepted.new()
  for other in others { accepted.add(other) }
  unshared(part, collision, accepted.neighbors(collision))
}

test "a window can begin before tick 0" { expect window(part, 0) == Span { start: -1, end: 3 } }

test "a window leaves out what its neighbors cover" {
  expect unshared_after([], 10) == Span { start: 9, end: 13 }
  expect unshared_after([14, 6], 10) == Span { start: 9, end: 13 }
  expect unshared_after([7, 2], 10) == Span { start: 10, end: 13 }
  expect unshared_after([20, 13, 7], 10) == Span { start: 10, end: 12 }
  expect unshared_after([9, 11], 10).size() == 0
  expect unshared_after([10], 10).size() == 0
}
