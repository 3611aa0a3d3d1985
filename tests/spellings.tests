// Worked cases of an index that ignores case and outer spaces.
import joinable { Choices, Coverage, Index, JoinSize, Options, Pair, Suggestion }

fn column_of(codes: [Text]) -> List<List<Text>> { codes.map(code => [code]) }

fn with_shop(take index: Index) -> Index {
  index.add_table("sales", ["item"], column_of(["ab-1", "AB-1 ", "Ab-2", "ZZ-9"]))
  index.add_table("products", ["sku"], column_of(["AB-1", "AB-2", "AB-3"]))
  index
}

fn shop() -> Index { with_shop(Index.new(ignore_case_and_outer_spaces: true)) }

fn exact_shop() -> Index { with_shop(Index.new()) }

const typed: List<Text> = ["ab-1", " AB-1", "AB-2 ", "AB-3", "404"]

fn tables(found: [Suggestion<Text>]) -> List<Text> { found.map(one => one.table) }

test "spellings of a code are one value in coverage, and repeats of it in a join" {
  products = Suggestion<Text> {
    table: "products",
    column: "sku",
    coverage: Coverage { matched: 3, total: 4 },
    unmatched: ["404"],
    join: JoinSize { kept: 4, dropped: 1, multiplied: 0, most_matches: 1, inner_rows: 4 },
    unused_rows: 0,
  }

  sales = Suggestion<Text> {
    table: "sales",
    column: "item",
    coverage: Coverage { matched: 2, total: 4 },
    unmatched: ["AB-3", "404"],
    join: JoinSize { kept: 3, dropped: 2, multiplied: 2, most_matches: 2, inner_rows: 5 },
    unused_rows: 1,
  }

  found = shop().search(typed)
  expect found == [products, sales] and found.map(one => one.join.left_rows()) == [5, 7]
  expect shop().check(typed, "products", "sku") == products
  expect shop().check(typed, "sales", "item") == sales
}

test "each spelling is its own value unless you ask" {
  found = exact_shop().search(typed)
  expect tables(found) == ["sales", "products"] and found.map(one => one.unused_rows) == [3, 2]
  expect found.all(one => one.coverage == Coverage { matched: 1, total: 5 } and one.join.kept == 1)
}

test "a table's spellings of one code count toward the cap" {
  choices = Choices { max_matches: 1 }
  expect tables(shop().search(typed, Options {}, choices)) == ["products"]
  expect tables(exact_shop().search(typed, Options {}, choices)) == ["sales", "products"]
}

test "my spellings of one code count once toward the least coverage" {
  expect tables(shop().search(typed, Options { min_percent: 75 })) == ["products"]
  expect shop().search(typed, Options { min_percent: 76 }).is_empty()
}

test "names of tables and columns are still compared exactly" {
  var index = shop()
  found = index.search(typed, choices: Choices { leave_out: ["Products"] })
  expect tables(found) == ["products", "sales"]
  expect index.check(typed, "products", "SKU") is none
  expect index.check(typed, "products ", "sku") is none

  index.add_table("Products", ["sku", "SKU "], [["x", "404"]])
  expect index.search(["404"]).map(one => "{one.table}.{one.column}") == ["Products.SKU "]
}

test "inner spaces, leading zeros and the case of other letters tell values apart" {
  var index = Index.new(ignore_case_and_outer_spaces: true)
  index.add_table("t", ["c"], column_of(["AB 1", "007", "É", "x"]))
  [found] = index.search(["ab 1", "AB  1", "AB1", "7", "é", "\tX"]) else panic("one column matches")
  expect found.coverage == Coverage { matched: 2, total: 6 }
  expect found.join.kept == 2 and found.unused_rows == 2
  expect found.unmatched == ["AB  1", "AB1", "7", "é"]
}

test "each half of a compound key is forgiven" {
  var index = Index.new(ignore_case_and_outer_spaces: true)
  rows: List<List<Text>> = [["PT", "a"], ["pt ", "A"], ["ES", "b"], ["FR", "a"]]
  index.add_table("tariffs", ["origin", "grade"], rows)

  mine: List<Pair> = [("A", "Pt"), ("a", " PT"), ("B", "es"), ("b", "pt")]
  tariffs = Suggestion<Pair> {
    table: "tariffs",
    column: ("grade", "origin"),
    coverage: Coverage { matched: 2, total: 3 },
    unmatched: [("b", "pt")],
    join: JoinSize { kept: 3, dropped: 1, multiplied: 2, most_matches: 2, inner_rows: 5 },
    unused_rows: 1,
  }

  found = index.search_pairs(mine)
  expect found == [tariffs] and found[0].join.left_rows() == 6
  expect index.check_pair(mine, "tariffs", ("grade", "origin")) == tariffs
}

test "an unmatched code is listed once, as I first spelled it" {
  found = shop().check(["ab-1", " Qq-7", "QQ-7", "RR-8\t", "qq-7"], "products", "sku")
  expect found?.unmatched == [" Qq-7", "RR-8\t"]
}

test "every spelling of a blank is blank" {
  var index = Index.new(["", "N/a "], ignore_case_and_outer_spaces: true)
  codes: List<Text> = ["", " \t", "N/a ", "n/a", " N/A", "x"]
  index.add_table("t", ["code", "other"], codes.map(code => [code, "y"]))

  [found] = index.search(codes) else panic("one column matches")
  expect found.coverage == Coverage { matched: 1, total: 1 } and found.unmatched.is_empty()
  expect found.join.inner_rows == 1 and found.join.dropped == 5 and found.unused_rows == 5

  is_first = each(true, false)
  pairs: List<Pair> = codes.map(code => if is_first { (code, "Y") } else { ("Y", code) })
  [pair] = index.search_pairs(pairs) else panic("one pair of columns matches")
  expect pair.coverage == found.coverage and pair.join == found.join and pair.unused_rows == 5
}

test "spaces alone match the empty text, if that isn't blank" {
  var index = Index.new([], ignore_case_and_outer_spaces: true)
  index.add_table("t", ["c"], column_of(["", "\t"]))
  expect index.check(["  "], "t", "c")?.join.inner_rows == 2
}

test "a declared blank swallows a real code that differs from it only in case" {
  is_loose = each(true, false)
  var index = Index.new(["", "NA"], ignore_case_and_outer_spaces: is_loose)
  index.add_table("elements", ["symbol"], column_of(["Na", "K", "Cl"]))
  found = index.check(["Na", "Na", "K"], "elements", "symbol") else panic("it's a column")

  codes = if is_loose { 1 } else { 2 }
  expect found.coverage == Coverage { matched: codes, total: codes } and found.unmatched.is_empty()
  expect (found.join.kept, found.join.dropped) == if is_loose { (1, 2) } else { (3, 0) }
}

fn join_of_empty_cells(blanks: [Text]) -> (Coverage, Int) {
  var index = Index.new(blanks, ignore_case_and_outer_spaces: true)
  index.add_table("t", ["c"], column_of(["", "", "x"]))
  found = index.check([" ", " ", "x"], "t", "c") else panic("it's a column")
  (found.coverage, found.join.inner_rows)
}

test "empty cells match each other, unless my list of blanks has the empty text" {
  expect join_of_empty_cells(["n/a"]) == (Coverage { matched: 2, total: 2 }, 5)
  expect join_of_empty_cells(["", "n/a"]) == (Coverage { matched: 1, total: 1 }, 1)
}

test "an unmatched pair is listed once, as I first spelled it, and a half-blank one isn't" {
  var index = Index.new(ignore_case_and_outer_spaces: true)
  index.add_table("t", ["a", "b"], [["PT", "a"]])
  mine: List<Pair> = [("pt", "A"), ("Es ", "b"), ("ES", "B"), (" ", "b")]

  [found] = index.search_pairs(mine) else panic("one pair of columns matches")
  expect found.column == ("a", "b") and index.check_pair(mine, "t", ("a", "b")) == found
  expect found.coverage == Coverage { matched: 1, total: 2 } and found.unmatched == [("Es ", "b")]
  expect found.join.kept == 1 and found.join.dropped == 3
}

test "a real code survives if I turn NA into the empty text, in place of declaring it" {
  var index = Index.new(ignore_case_and_outer_spaces: true)
  index.add_table("elements", ["symbol"], column_of(["Na", "K", "Cl", ""]))
  found = index.check(["Na", "na", "K", ""], "elements", "symbol") else panic("it's a column")
  expect found.coverage == Coverage { matched: 2, total: 2 }
  expect found.join.kept == 3 and found.join.dropped == 1 and found.unused_rows == 2
}
