test "a full podium admits only what would beat its worst entry" {
  var podium = Podium.new(2)
  for score in [5, 9, 0, 7, 9] { podium.offer(Entry { score, first: 3, second: 4 }) }
  expect podium.best_first().map(entry => entry.score) == [9, 7]
  expect podium.admits(Entry { score: 7, first: 3, second: 2 })
  expect not podium.admits(Entry { score: 7, first: 4, second: 3 })
  expect not podium.admits(Entry { score: 6, first: 0, second: 1 })
}
