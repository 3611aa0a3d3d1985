test "a column's ceiling counts a half once for each pair that has it" {
  var columns = Store.new()
  columns.add_column([["PT"], ["PT"], ["ES"]], 0)
  columns.add_column([["ES"]], 0)
  columns.add_column([["2024"]], 0)
  expect ceilings(columns, ["PT", "ES", "ES", "CH"]) == [3, 2, 0]
}
