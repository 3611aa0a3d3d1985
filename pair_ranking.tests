test "a column's ceiling counts a half once for each pair that has it" {
  var columns = Store.new()
  columns.add_column([["PT"], ["PT"], ["ES"]], 0)
  columns.add_column([["ES"]], 0)
  columns.add_column([["2024"]], 0)
  expect ceilings(columns, ["PT", "ES", "ES", "CH"]) == [3, 2, 0]
}

test "a pair's ceiling is the lower of its two columns' ceilings" {
  var columns = Store.new()
  rows: List<List<Text>> = [["PT", "2024"], ["ES", "1999"]]
  for at in 0..2 { columns.add_column(rows, at) }
  keys: List<Pair> = [("PT", "2025"), ("ES", "2024"), ("CH", "2025")]
  spans = List.filled(2, Span { first: 0, end: 2, rows: 2 })
  lookup = Lookup.new(columns, keys)
  top_one = Terms { spans, limit: 1, needed: 1 }
  wanted = Query<Pair>.of(keys, _ => false)
  search = Search.new(columns, top_one, wanted, lookup)
  expect search.key_ceilings.of(0, 1) == 1 and search.key_ceilings.of(1, 0) == 0
}

test "a pair with a half that's in no table raises no ceiling" {
  var columns = Store.new()
  for at in 0..2 { columns.add_column([["3", "3"]], at) }
  keys: List<Pair> = [("3", "3"), ("3", "?"), ("?", "3"), ("3", "3")]
  spans = List.filled(2, Span { first: 0, end: 2, rows: 1 })
  by_rows = Terms { spans, limit: 1, needed: 1, by_rows_kept: true }
  wanted = Query<Pair>.of(keys, _ => false)
  lookup = Lookup.new(columns, wanted.keys)
  search = Search.new(columns, by_rows, wanted, lookup)
  expect search.key_ceilings.of(0, 1) == 1 and search.score_ceilings.of(0, 1) == 2
}
