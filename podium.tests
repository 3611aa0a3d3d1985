test "a full podium admits only what would beat its worst entry" {
  var podium = Podium.new(2)
  for score in [5, 9, 0, 7, 9] { podium.offer(Entry { score, first: 3, second: 4 }) }
  expect podium.best_first().map(entry => entry.score) == [9, 7]
  expect podium.admits(Entry { score: 7, first: 3, second: 2 })
  expect not podium.admits(Entry { score: 7, first: 4, second: 3 })
  expect not podium.admits(Entry { score: 6, first: 0, second: 1 })
}

test "an entry that's withdrawn frees its place, and is never taken for the worst" {
  var podium = Podium.new(2)
  for score in [1, 2] { podium.offer(Entry { score, first: 0, second: 0 }) }
  podium.withdraw(Entry { score: 2, first: 0, second: 0 })
  expect podium.offer(Entry { score: 4, first: 0, second: 0 }) is none
  expect podium.offer(Entry { score: 5, first: 0, second: 0 })?.score == 1
  expect not podium.admits(Entry { score: 3, first: 0, second: 0 })
}
