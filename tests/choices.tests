// Worked cases of what an analyst can ask of a join.
import joinable { Choices, Index, Options, Pair, Suggestion }

fn add_codes(edit index: Index, table: Str, codes: [Text]) {
  index.add_table(table, ["code"], codes.map(code => [code]))
}

fn atlas() -> Index {
  var index = Index.new()
  index.add_table(
    "trips",
    ["from", "to"],
    [["PT", "ES"], ["PT", "ES"], ["ES", "FR"], ["FR", "PT"], ["DE", "PT"]],
  )

  add_codes(edit index, "world", ["PT", "ES", "FR", "DE", "DE", "", ""])
  add_codes(edit index, "countries", ["PT", "ES", "FR", "IT"])
  add_codes(edit index, "neighbours", ["ES", "FR"])
  add_codes(edit index, "home", ["PT"])
  index
}

const my_codes: List<Text> = ["PT", "PT", "PT", "ES", "FR", ""]

// A table with one column goes by its name.
fn names(found: [Suggestion<Text>]) -> Text {
  found.map(one => "{one.table}.{one.column}".replace(".code", "")).join(", ")
}

fn network() -> Index {
  var index = Index.new()
  index.add_table("legs", ["a", "b", "c"], [["1", "2", "2"], ["1", "2", "9"], ["3", "4", "4"]])
  index.add_table("fares", ["x", "y"], [["2", "1"], ["4", "3"], ["", "1"]])
  index.add_table("hub", ["x", "y"], [["5", "6"]])
  index
}

const my_pairs: List<Pair> = [("1", "2"), ("3", "4"), ("5", "6"), ("5", "6"), ("5", "6"), ("1", "")]

fn pair_names(found: [Suggestion<Pair>]) -> Text {
  found.map(one => "{one.table} ({one.column.0}, {one.column.1})").join(", ")
}

test "a search and a check both give a column's unused rows" {
  found = atlas().search(my_codes)
  expect names(found) == "trips.from, trips.to, world, countries, neighbours, home"
  expect found.map(one => one.unused_rows) == [1, 0, 4, 1, 0, 0]
  for one in found { expect atlas().check(my_codes, one.table, one.column) == one }
}

test "a search and a check both give a compound key's unused rows" {
  found = network().search_pairs(my_pairs)
  expect pair_names(found) == "legs (a, b), legs (a, c), fares (y, x), hub (x, y)"
  expect found.map(one => one.unused_rows) == [0, 1, 1, 0]
  for one in found {
    expect network().check_pair(my_pairs, one.table, one.column) == one
  }
}

test "a table that's left out uses up no place, and is back in the next search" {
  index = atlas()
  top_two = Options { limit: 2 }
  choices = Choices { leave_out: ["trips", "nowhere", "trips", "World", "countries "] }
  expect names(index.search(my_codes, top_two, choices)) == "world, countries"
  expect names(index.search(my_codes, top_two)) == "trips.from, trips.to"

  found = network().search_pairs(my_pairs, top_two, Choices { leave_out: ["legs"] })
  expect pair_names(found) == "fares (y, x), hub (x, y)"
}

test "leaving out a table with no columns doesn't leave out the next one" {
  var index = Index.new()
  index.add_table("empty", [], [[]])
  add_codes(edit index, "home", ["PT"])
  expect names(index.search(my_codes, choices: Choices { leave_out: ["empty"] })) == "home"
}

test "the limit per table comes before the overall limit" {
  found = atlas().search(my_codes, Options { limit: 2 }, Choices { per_table: 1 })
  expect names(found) == "trips.from, world"

  pairs = network().search_pairs(my_pairs, Options { limit: 2 }, Choices { per_table: 1 })
  expect pair_names(pairs) == "legs (a, b), fares (y, x)"
}

test "0 per table gives no suggestions, and the largest limit per table changes nothing" {
  expect atlas().search(my_codes, choices: Choices { per_table: 0 }).is_empty()
  expect network().search_pairs(my_pairs, choices: Choices { per_table: 0 }).is_empty()
  expect atlas().search(my_codes, choices: Choices { per_table: 1 << 56 })
    == atlas().search(my_codes)
}

test "a cap leaves out the columns where one of my rows finds more matches" {
  top_two = Options { limit: 2 }
  expect names(atlas().search(my_codes, top_two, Choices { max_matches: 2 }))
    == "trips.from, trips.to"
  expect atlas().search(my_codes, top_two, Choices { max_matches: 0 }).is_empty()

  // The repeats in world are of a blank, and of a code that I don't hold.
  expect names(atlas().search(my_codes, top_two, Choices { max_matches: 1 })) == "world, countries"
  choices = Choices { max_matches: 1, leave_out: ["world", "nowhere"] }
  expect names(atlas().search(my_codes, top_two, choices)) == "countries, neighbours"
}

test "a cap counts the repeats of a whole pair, and not of one half" {
  choices = Choices { max_matches: 1, per_table: 1 }
  expect pair_names(network().search_pairs(my_pairs, Options { limit: 1 }, choices))
    == "legs (a, c)"
  expect network().search_pairs(my_pairs, choices: Choices { max_matches: 0 }).is_empty()
}

test "one repeat in a table's last row breaks the cap" {
  var rows = List<List<Text>>.filled_by(each(63, 64, 65, 1000), n => ["a{n}", "b{n}"])
  var index = Index.new()
  index.add_table("unique", ["a", "b"], rows)
  rows.push(rows[0])
  index.add_table("repeated", ["a", "b"], rows)

  choices = Choices { max_matches: 1 }
  expect names(index.search(rows.map(row => row[0]), choices: choices)) == "unique.a"
  pairs: List<Pair> = rows.map(row => (row[0], row[1]))
  expect pair_names(index.search_pairs(pairs, choices: choices)) == "unique (a, b)"
}

test "ranking by rows kept puts the most of my rows first" {
  found = atlas().search(my_codes, choices: Choices { by_rows_kept: true })
  expect names(found) == "trips.from, trips.to, world, countries, home, neighbours"
  expect found.map(one => one.join.kept) == [5, 5, 5, 5, 3, 2]

  pairs = network().search_pairs(my_pairs, choices: Choices { by_rows_kept: true })
  expect pair_names(pairs) == "hub (x, y), legs (a, b), legs (a, c), fares (y, x)"
}

test "the least coverage is in distinct values, even when the ranking is by rows" {
  // Home keeps half my rows, but has only one of my three values.
  options = Options { limit: 5, min_percent: 50 }
  found = atlas().search(my_codes, options, Choices { by_rows_kept: true })
  expect names(found) == "trips.from, trips.to, world, countries, neighbours"
}

test "the closest fit breaks ties, and doesn't lift a column with less coverage" {
  found = atlas().search(my_codes, choices: Choices { closest_fit: true })
  expect names(found) == "countries, world, trips.from, trips.to, neighbours, home"
  expect found.map(one => one.join.left_rows()) == [6, 6, 9, 10, 6, 6]
}

test "the smaller left join comes before the fewer unused rows" {
  choices = Choices { closest_fit: true, per_table: 1 }
  found = atlas().search(["PT", "ES"], choices: choices)
  expect names(found) == "countries, world, trips.from, home, neighbours"
  expect found.map(one => one.unused_rows) == [2, 5, 2, 0, 1]

  loser = atlas().check(["PT", "ES"], "trips", "to") else panic("it's a column")
  expect loser.unused_rows == 1 and loser.join.left_rows() == 4 and found[2].join.left_rows() == 3

  pairs = network().search_pairs(my_pairs, choices: choices)
  expect pair_names(pairs) == "legs (a, c), fares (y, x), hub (x, y)"
}

test "all five choices work together" {
  choices = Choices {
    leave_out: ["fares"],
    max_matches: 1,
    by_rows_kept: true,
    closest_fit: true,
    per_table: 1,
  }

  found = network().search_pairs(my_pairs, choices: choices)
  expect pair_names(found) == "hub (x, y), legs (a, c)"
  expect found.map(one => (one.join.kept, one.coverage.matched, one.coverage.total))
    == [(3, 1, 3), (2, 2, 3)]
}

test "a pair that keeps as many rows with more keys fits closer, even if it's tried last" {
  var index = Index.new()
  index.add_table("t", ["key", "a", "b", "c"], [["k", "1", "1", "2"], ["k", "", "", "3"]])
  mine: List<Pair> = [("k", "1"), ("k", "1"), ("k", "2"), ("k", "3")]
  choices = Choices { by_rows_kept: true, closest_fit: true }
  expect pair_names(index.search_pairs(mine, Options { limit: 1 }, choices)) == "t (key, c)"
}

test "the README's example finds a lookup table" {
  var index = Index.new()
  index.add_table("my orders", ["country"], [["PT"], ["PT"], ["ES"]])
  index.add_table("trips", ["from", "to"], [["PT", "ES"], ["PT", "ES"], ["ES", "PT"]])
  index.add_table("world", ["code"], [["PT"], ["ES"], ["BR"], ["JP"]])
  index.add_table("iberia", ["code", "name"], [["PT", "Portugal"], ["ES", "Spain"]])

  lookup = Choices { leave_out: ["my orders"], max_matches: 1, closest_fit: true, per_table: 1 }
  found = index.search(["PT", "PT", "ES"], Options { limit: 3 }, lookup)
  expect names(found) == "iberia, world"
  expect found.map(one => (one.join.left_rows(), one.unused_rows)) == [(3, 0), (3, 2)]
}

test "ranking pairs by rows kept changes their order, and not their figures" {
  var index = Index.new()
  index.add_table("t", ["a", "b", "c"], [["1", "x", "z"], ["2", "y", "w"]])
  var mine: List<Pair> = [("1", "x"), ("2", "y")]
  mine.grow_by(3, ("1", "z"))
  mine.grow_by(5, ("2", "?"))

  found = index.search_pairs(mine)
  expect pair_names(found) == "t (a, b), t (a, c)"
  expect found.map(one => (one.coverage.matched, one.coverage.total)) == [(2, 4), (1, 4)]
  expect found.map(one => (one.join.kept, one.unused_rows)) == [(2, 0), (3, 1)]
  expect index.search_pairs(mine, choices: Choices { by_rows_kept: true }) == found.reversed()
}

test "a log's row numbers can fit my ids closer than the table that they came from" {
  ids = List.filled_by(600, n => "{n + 1}")
  var index = Index.new()
  add_codes(edit index, "customers", ids)
  add_codes(edit index, "log", ids[..500])

  found = index.search(ids[..500])
  expect names(found) == "customers, log"
  expect found.all(one => one.coverage.matched == 500 and one.coverage.total == 500)

  closest = index.search(ids[..500], choices: Choices { max_matches: 1, closest_fit: true })
  expect names(closest) == "log, customers" and closest.map(one => one.unused_rows) == [0, 100]
}
