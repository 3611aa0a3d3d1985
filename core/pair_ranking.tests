test "a column's ceiling counts a half once for each pair that has it" {
  var columns = Store.new()
  columns.add_column([["PT"], ["PT"], ["ES"]], 0)
  columns.add_column([["ES"]], 0)
  columns.add_column([["2024"]], 0)
  expect ceilings(columns, ["PT", "ES", "ES", "CH"]) == [3, 2, 0]
}

test "a full podium admits only what would beat its worst entry" {
  var podium = Podium { entries: Heap(), limit: 2, needed: 1 }
  for matched in [5, 9, 0, 7] { podium.offer(Entry { matched, first: 3, second: 4 }) }
  expect podium.best_first().map(entry => entry.matched) == [9, 7]
  expect podium.admits(Entry { matched: 7, first: 3, second: 2 })
  expect not podium.admits(Entry { matched: 7, first: 4, second: 3 })
  expect not podium.admits(Entry { matched: 6, first: 0, second: 1 })
}
