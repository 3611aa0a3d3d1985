// Indexes a thousand tables, times some searches, and fails unless each one agrees with checking
// every column, or pair of columns, in turn. Its optional argument is the rows in each table.
import joinable { Index, Options, Pair, Suggestion }
import random { Rng }

const table_count = 1000
const header: List<Text> = ["id", "product", "postcode", "country", "year", "amount"]

data Disagreement { search: Text }

// The lower numbers are the commoner.
fn skewed(edit rng: Rng, bound: Int) -> Int {
  ceiling = 1 + rng.below(bound)
  rng.below(ceiling)
}

// Tables differ in how many products they know, and one in ten has ids that no other has.
fn random_row(edit rng: Rng, table: Int, row: Int) -> List<Text> {
  [
    if table % 10 == 0 { "{table}-{row}" } else { "{row}" },
    "P{skewed(edit rng, 100 + table * 20)}",
    if rng.chance(0.05) { "" } else { "{skewed(edit rng, 100_000)}" },
    "C{skewed(edit rng, 200)}",
    "{1990 + rng.below(36)}",
    "{rng.below(1000)}.{rng.below(100)}",
  ]
}

fn build(rows: Int) -> Index {
  var rng = random.new(1), index = Index.new(), spent = 0s
  for table in 0..table_count {
    cells = List.filled_by(rows, row => random_row(edit rng, table, row))
    start = Clock.monotonic()
    index.add_table("t{table}", header, cells)
    spent += Clock.monotonic() - start
  }

  Console.print("indexed {(table_count * rows * header.size).with_commas()} cells in {spent}")
  index
}

fn compare<K: Equal + Copy + Owned>(
  name: Str,
  search: fn() -> List<Suggestion<K>>,
  check_table: fn(Str) -> List<Suggestion<K>>,
) {
  start = Clock.monotonic()
  found = search()
  searched = Clock.monotonic()

  var all = List<Suggestion<K>>()
  for table in 0..table_count { all.append(check_table("t{table}")) }
  all.retain(one => one.coverage.matched > 0)
  all.sort_by_int(one => -one.coverage.matched)
  Console.print("{name}: {searched - start}, and {Clock.monotonic() - searched} to check them all")
  if found.is_empty() or found != all.first_items(Options {}.limit) {
    fail Disagreement { search: name }
  }
}

fn compare_columns(index: Index, name: Str, values: [Text]) {
  compare<Text>(
    name,
    () => index.search(values),
    table => header.filter_map(column => index.check(values, table, column)),
  )
}

fn compare_pairs(index: Index, name: Str, values: [Pair]) {
  columns: List<Pair> = header.flat_map(a => header.filter(b => b != a).map(b => (a, b)))
  compare<Pair>(
    name,
    () => index.search_pairs(values),
    table => columns.filter_map(pair => index.check_pair(values, table, pair)),
  )
}

fn main() {
  rows = match Env.args() {
    [] => 500
    [count] if count.to_int() is some(n) and n > 0 => n
    else => panic("the argument is a number of rows")
  }

  index = build(rows)
  var rng = random.new(2)
  compare_columns(index, "2,000 products", List.filled_by(2000, _ => "P{skewed(edit rng, 8000)}"))
  compare_columns(index, "2,000 numbers", List.filled_by(2000, _ => "{skewed(edit rng, 20_000)}"))
  compare_columns(index, "200 countries", List.filled_by(200, n => "C{n}"))
  compare_pairs(
    index,
    "300 countries with years",
    List.filled_by(300, _ => ("C{skewed(edit rng, 200)}", "{1990 + rng.below(36)}")),
  )

  compare_pairs(
    index,
    "300 pairs of numbers",
    List.filled_by(300, _ => ("{rng.below(rows)}", "{1990 + rng.below(36)}")),
  )
}
