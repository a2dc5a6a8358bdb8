test "the noisiest channel has the most hits, is the lowest on a tie, and needs a hit" {
  expect Blame { hits: [1, 0, 2] }.noisiest() == 2
  expect Blame { hits: [1, 3, 0, 3] }.noisiest() == 1
  expect Blame { hits: [0, 0] }.noisiest() is none
  expect Blame {}.noisiest() is none
}
