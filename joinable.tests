fn ports() -> Index {
  var index = Index.new(["", "n/a"])
  index.add_table(
    "ports",
    ["port", "country"],
    [["Lisbon", "PT"], ["Porto", "PT"], ["Vigo", "ES"], ["Atlantis", "n/a"], ["Thule", ""]],
  )

  index
}

test "a check gives the coverage, the unmatched values and the size of the join" {
  expect ports().check(["PT", "CH", "PT", "ES", "AT"], "ports", "country") == Suggestion<Text> {
    table: "ports",
    column: "country",
    coverage: Coverage { matched: 2, total: 4 },
    unmatched: ["CH", "AT"],
    join: JoinSize { kept: 3, dropped: 2, multiplied: 2, most_matches: 2, inner_rows: 5 },
  }
}

test "blanks match nothing, and aren't counted against a column" {
  found = ports().check(["", "n/a", "ES"], "ports", "country") else panic("it's a column")
  expect found.coverage == Coverage { matched: 1, total: 1 } and found.unmatched.is_empty()
  expect found.join.inner_rows == 1 and found.join.dropped == 2
}

test "only the empty text is blank unless you say otherwise" {
  var usual = Index.new(), literal = Index.new([])
  usual.add_table("t", ["c"], [[""], ["NA"]])
  literal.add_table("t", ["c"], [[""], ["NA"]])
  expect usual.check(["", "NA"], "t", "c")?.join.kept == 1
  expect literal.check(["", "NA"], "t", "c")?.join.kept == 2
}

test "values are compared exactly" {
  expect ports().check(["pt", " PT", "PT "], "ports", "country")?.coverage.matched == 0
}

test "there's no check of a column that doesn't exist" {
  var index = ports()
  index.add_table("ships", ["name"], [])
  expect index.check(["PT"], "docks", "country") is none
  expect index.check(["PT"], "ports", "name") is none
  expect index.check(["PT"], "ships", "name")?.join.dropped == 1
}

test "a refused table leaves the index as it was" {
  var index = ports()
  expect index.add_table("ports", ["a"], [["x"]]) fails :duplicate_table("ports")
  expect index.add_table("t", ["a", "b", "a"], []) fails :duplicate_column("a")
  expect index.add_table("t", ["a", "b"], [["x", "y"], ["z"]]) fails :wrong_cell_count(1, 1, 2)
  expect index.add_table("t", ["a"], [["x", "y"]]) fails :wrong_cell_count(0, 2, 1)
  expect index == ports()
}

test "a refusal says what was wrong" {
  expect "{TableError.wrong_cell_count(4, 1, 2)}"
    == "the row at index 4 has 1 cell, and the header has 2"
}
