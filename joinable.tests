fn ports() -> Index {
  var index = Index.new(["", "n/a"])
  index.add_table(
    "ports",
    ["port", "country"],
    [["Lisbon", "PT"], ["Porto", "PT"], ["Vigo", "ES"], ["Atlantis", "n/a"], ["Thule", ""]],
  )

  index
}

test "a check gives the coverage, the unmatched values and the size of the join" {
  expect ports().check(["PT", "CH", "PT", "ES", "AT"], "ports", "country") == Suggestion<Text> {
    table: "ports",
    column: "country",
    coverage: Coverage { matched: 2, total: 4 },
    unmatched: ["CH", "AT"],
    join: JoinSize { kept: 3, dropped: 2, multiplied: 2, most_matches: 2, inner_rows: 5 },
    unused_rows: 2,
  }
}

test "blanks match nothing, and aren't counted against a column" {
  found = ports().check(["", "n/a", "ES"], "ports", "country") else panic("it's a column")
  expect found.coverage == Coverage { matched: 1, total: 1 } and found.unmatched.is_empty()
  expect found.join.inner_rows == 1 and found.join.dropped == 2
}

test "a row whose key is blank is unused, even if one of mine has the same blank" {
  expect ports().check(["", "n/a", "PT", "ES"], "ports", "country")?.unused_rows == 2
  expect ports().check([], "ports", "country")?.unused_rows == 5
}

test "only the empty text is blank unless you say otherwise" {
  var usual = Index.new(), literal = Index.new([])
  usual.add_table("t", ["c"], [[""], ["NA"]])
  literal.add_table("t", ["c"], [[""], ["NA"]])
  expect usual.check(["", "NA"], "t", "c")?.join.kept == 1
  expect literal.check(["", "NA"], "t", "c")?.join.kept == 2
}

test "values are compared exactly" {
  expect ports().check(["pt", " PT", "PT "], "ports", "country")?.coverage.matched == 0
}

test "there's no check of a column that doesn't exist" {
  var index = ports()
  index.add_table("ships", ["name"], [])
  expect index.check(["PT"], "docks", "country") is none
  expect index.check(["PT"], "ports", "name") is none
  expect index.check(["PT"], "ships", "name")?.join.dropped == 1
}

test "a refused table leaves the index as it was" {
  var index = ports()
  expect index.add_table("ports", ["a"], [["x"]]) fails :duplicate_table("ports")
  expect index.add_table("t", ["a", "b", "a"], []) fails :duplicate_column("a")
  expect index.add_table("t", ["a", "b"], [["x", "y"], ["z"]]) fails :wrong_cell_count(1, 1, 2)
  expect index.add_table("t", ["a"], [["x", "y"]]) fails :wrong_cell_count(0, 2, 1)
  expect index == ports()
}

test "a table with no columns still takes its name" {
  var index = Index.new()
  index.add_table("t", [], [])
  expect index.add_table("t", ["a"], []) fails :duplicate_table("t")
}

test "a refusal says what was wrong" {
  expect "{TableError.wrong_cell_count(4, 1, 2)}"
    == "the row at index 4 has 1 cell, and the header has 2"
  expect "{TableError.duplicate_table("ports")}" == "there's already a table called ports"
  expect "{TableError.duplicate_column("port")}" == "the table has two columns called port"
  expect "{TableError.index_full}"
    == "the table could take the index past 2^32 - 1 distinct values or columns"
}

fn places(found: [Suggestion<Text>]) -> List<Text> { found.map(one => "{one.table}.{one.column}") }

fn ports_and_routes() -> Index {
  var index = ports()
  index.add_table("routes", ["from", "to"], [["PT", "CH"], ["ES", "PT"], ["ES", "ES"]])
  index
}

test "a search lists the best columns first, and leaves out those with no match" {
  found = ports_and_routes().search(["PT", "ES", "CH"])
  expect places(found) == ["routes.to", "ports.country", "routes.from"]
  expect found[1] == ports().check(["PT", "ES", "CH"], "ports", "country")
}

test "a value that's repeated in the query counts once toward the ranking" {
  found = ports_and_routes().search(["Vigo", "Vigo", "Vigo", "PT", "CH"], Options { limit: 1 })
  expect places(found) == ["routes.to"]
}

test "a column's coverage has to reach min_percent" {
  index = ports_and_routes()
  expect index.search(["PT", "ES", "CH"], Options { min_percent: 66 }).size == 3
  expect index.search(["PT", "ES", "CH"], Options { min_percent: 67 }).size == 1
  expect index.search(["PT", "ES", "CH"], Options { min_percent: 100 }).size == 1
}

test "there's nothing to suggest without values, tables or places" {
  expect ports().search([]).is_empty() and ports().search(["", "n/a"]).is_empty()
  expect Index.new().search(["PT"]).is_empty()
  expect ports().search(["PT"], Options { limit: 0 }).is_empty()
}

test "a limit may be as large as you like" {
  expect ports().search(["PT", "CH"], Options { limit: 1 << 56, examples: 1 << 56 }).size == 1
}

fn harvests() -> Index {
  var index = Index.new()
  index.add_table(
    "harvests",
    ["country", "year"],
    [["PT", "2024"], ["PT", "2025"], ["PT", "2025"], ["ES", "2024"], ["ES", ""], ["a", "b,c"]],
  )

  index
}

test "a pair matches only where one row has both of its values" {
  mine: List<Pair> = [("PT", "2025"), ("ES", "2025"), ("ES", "2024"), ("PT", "2025"), ("ES", "")]
  expect harvests().check_pair(mine, "harvests", ("country", "year")) == Suggestion<Pair> {
    table: "harvests",
    column: ("country", "year"),
    coverage: Coverage { matched: 2, total: 3 },
    unmatched: [("ES", "2025")],
    join: JoinSize { kept: 3, dropped: 2, multiplied: 2, most_matches: 2, inner_rows: 5 },
    unused_rows: 3,
  }
}

test "the halves of a pair aren't swapped or run together" {
  mine: List<Pair> = [("2024", "PT"), ("a,b", "c"), ("PT2", "024")]
  expect harvests().check_pair(mine, "harvests", ("country", "year"))?.join.kept == 0
  expect harvests().check_pair(mine, "harvests", ("year", "country"))?.join.kept == 1
  expect harvests().check_pair(mine, "harvests", ("year", "crop")) is none
}

test "two columns that each hold every value lose to two that hold them in the same rows" {
  var index = Index.new()
  index.add_table("crossed", ["a", "b"], [["PT", "2025"], ["ES", "2024"], ["FR", "2023"]])
  index.add_table("aligned", ["year", "country"], [["2024", "PT"], ["2025", "ES"]])
  found = index.search_pairs([("PT", "2024"), ("ES", "2025"), ("FR", "2023")])
  expect found.map(one => "{one.table} {one.column.0} {one.column.1} {one.coverage.matched}")
    == ["aligned country year 2", "crossed a b 1"]
}

test "a compound key doesn't span two tables, or use one column twice" {
  var index = Index.new()
  index.add_table("left", ["a"], [["x"]])
  index.add_table("right", ["b"], [["y"]])
  expect index.search_pairs([("x", "y"), ("x", "x")]).is_empty()
}

test "a check of a compound key may name one column twice" {
  mine: List<Pair> = [("PT", "PT"), ("PT", "ES")]
  expect harvests().check_pair(mine, "harvests", ("country", "country"))?.join.inner_rows == 3
}

test "a tie between pairs goes to the first column that was added earlier, and then the second" {
  var index = Index.new()
  index.add_table("older", ["z", "y", "x"], [["1", "1", "1"]])
  index.add_table("newer", ["b", "a"], [["1", "1"], ["2", "3"]])

  // Column b has the most first halves, so it's tried first, and then has to give up its place.
  limit = each(0..=8)
  found = index.search_pairs([("1", "1"), ("2", "2")], Options { limit })
  in_order: List<Text> = ["zy", "zx", "yz", "yx", "xz", "xy", "ba", "ab"]
  expect found.map(one => one.column.0 + one.column.1) == in_order[..limit]
}

test "an earlier second column wins a tie, even if it's tried after one that lost" {
  // Column b has the most second halves, then c and then a, so they're tried in that order.
  var index = Index.new()
  index.add_table(
    "t",
    ["key", "a", "b", "c"],
    [["k", "1", "1", "1"], ["", "", "2", "3"], ["", "", "3", ""]],
  )

  found = index.search_pairs([("k", "1"), ("x", "2"), ("y", "3")], Options { limit: 1 })
  expect found.map(one => one.column.1) == ["a"]
}

// Twelve columns, c0 to c11, that each hold just "v0".
fn twelve_alike() -> Index {
  var index = Index.new()
  index.add_table("t", List.filled_by(12, at => "c{at}"), [List<Text>.filled(12, "v0")])
  index
}

test "by default there are 10 suggestions with 5 examples each, however low their coverage" {
  index = twelve_alike()
  values = List.filled_by(200, n => "v{n}")  // One match in 200 is under 1%.
  found = index.search(values)
  expect found.size == 10 and found.all(one => one.unmatched == values[1..6])
  expect index.check(values, "t", "c0") == found[0]
}

test "a compound key has the same defaults" {
  index = twelve_alike()
  values = List<Pair>.filled_by(200, n => ("v0", "v{n}"))
  found = index.search_pairs(values)
  expect found.size == 10 and found.all(one => one.unmatched == values[1..6])
  expect index.check_pair(values, "t", ("c0", "c1")) == found[0]
}

test "a table that's added to a copy of an index isn't in the original" {
  var original = Index.new()
  original.add_table("a", ["x"], [["PT"]])
  var copied = copy original
  copied.add_table("b", ["x"], [["PT"], ["ES"]])

  found = copied.search(["PT", "ES"])
  expect places(found) == ["b.x", "a.x"]
  expect found.map(one => (one.coverage.matched, one.coverage.total)) == [(2, 2), (1, 2)]
  expect places(original.search(["PT", "ES"])) == ["a.x"]
  expect original.check(["PT", "ES"], "b", "x") is none
}

test "a refused table keeps no place in ties" {
  var index = Index.new()
  expect index.add_table("a", ["x", "y"], [["PT", "1"], ["ES"]]) fails :wrong_cell_count(1, 1, 2)
  index.add_table("b", ["x"], [["PT"]])
  index.add_table("a", ["x", "y"], [["PT", "1"], ["ES", "2"]])
  expect places(index.search(["PT"])) == ["b.x", "a.x"]
}

test "stray pairs count against the least coverage, whether or not they're listed" {
  answers = List<Pair>.filled_by(25, n => ("{1 + n / 5}", "{1 + n % 5}"))
  strays: List<Pair> = [("3", "?"), ("?", "3")]
  mine = answers + strays
  var index = Index.new()
  index.add_table("t", ["a", "b"], answers.map(pair => [pair.0, pair.1]))

  found = index.search_pairs(mine, Options { min_percent: 92 })
  expect found.map(one => one.column) == [("a", "b"), ("b", "a")]
  for one in found {
    expect one.coverage == Coverage { matched: 25, total: 27 } and one.unmatched == strays
  }

  expect index.search_pairs(mine, Options { min_percent: 93 }).is_empty()
  expect index.search_pairs(mine, Options { min_percent: 92, examples: 0 })
    == found.map(one => Suggestion { ..one, unmatched: [] })
}

test "two columns with no rows are never suggested, but can be checked" {
  var index = Index.new()
  index.add_table("t", ["a", "b"], [])
  mine: List<Pair> = [("1", "2"), ("1", "2"), ("1", "")]
  expect index.search_pairs(mine).is_empty()

  found = index.check_pair(mine, "t", ("a", "b")) else panic("they're columns")
  expect found.coverage == Coverage { matched: 0, total: 1 } and found.unmatched == [("1", "2")]
  expect found.join.dropped == 3 and found.unused_rows == 0
  expect found.join.inner_rows == 0 and found.join.left_rows() == 3

  blank = index.check_pair([("1", "")], "t", ("a", "b")) else panic("they're columns")
  expect blank.coverage == Coverage { matched: 0, total: 0 } and blank.coverage.fraction() is none
  expect blank.unmatched.is_empty() and blank.join.dropped == 1
}
