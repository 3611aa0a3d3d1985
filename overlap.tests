fn store_of(columns: [List<Text>]) -> Store {
  var all = Store.new()
  for cells in columns { all.add_column(cells.map(cell => [cell]), 0) }
  all
}

test "two columns' best case is the keys that have a half in each" {
  // The first and last columns are in other tables.
  columns = store_of([["?"], ["PT", "PT", "ES"], ["2024", "x", "x"], ["2025", "2024", "x"], ["?"]])
  rows: List<Pair> = [
    ("PT", "2024"),
    ("ES", "2025"),
    ("ES", "2025"),
    ("ES", "2025"),
    ("CH", "2024"),
    ("PT", "?"),
  ]

  wanted = Query<Pair>.of(rows, _ => false)
  overlap = Overlap.new(columns, wanted, Lookup.new(columns, wanted.keys))
  halves = overlap.second_halves_of(1, Span { first: 1, end: 4, rows: 3 })
  expect halves.best_cases()
    == [BestCase {}, BestCase { matched: 1, kept: 1 }, BestCase { matched: 2, kept: 4 }]
  expect halves.together() == BestCase { matched: 2, kept: 4 }
  expect halves.holder_count() == 3.0 and overlap.rows_that_begin_a_key(1) == 3.0
}
