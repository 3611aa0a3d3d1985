test "a full podium admits only what would beat its worst entry" {
  var podium = Podium.new(2, 1)
  for matched in [5, 9, 0, 7] { podium.offer(Entry { matched, first: 3, second: 4 }) }
  expect podium.best_first().map(entry => entry.matched) == [9, 7]
  expect podium.admits(Entry { matched: 7, first: 3, second: 2 })
  expect not podium.admits(Entry { matched: 7, first: 4, second: 3 })
  expect not podium.admits(Entry { matched: 6, first: 0, second: 1 })
}
