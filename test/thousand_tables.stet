// Indexes a thousand tables, times some searches, and fails unless each one agrees with checking
// every column, or pair of columns, in turn. It does that again with hand-typed tables, in an
// index that ignores case and outer spaces. Its optional argument is the rows in each table.
import joinable { Choices, Index, Options, Pair, Suggestion }
import random { Rng }

const table_count = 1000
const header: List<Text> = ["id", "product", "postcode", "country", "year", "amount"]
const lookups: List<Text> = ["countries", "tariffs"]

const mixes: List<(Text, Choices)> = [
  ("no choices", Choices {}),
  ("two tables left out", Choices { leave_out: ["t0", "t999"] }),
  ("a cap of 1", Choices { max_matches: 1 }),
  ("by rows kept", Choices { by_rows_kept: true }),
  ("the closest fit", Choices { closest_fit: true }),
  ("one per table", Choices { per_table: 1 }),
  (
    "all five",
    Choices {
      leave_out: ["t0", "t999"],
      max_matches: 1,
      by_rows_kept: true,
      closest_fit: true,
      per_table: 1,
    },
  ),
]

data Disagreement { search: Text, choices: Text }

// The lower numbers are the commoner.
fn skewed(edit rng: Rng, bound: Int) -> Int {
  ceiling = 1 + rng.below(bound)
  rng.below(ceiling)
}

// Tables differ in how many products they know, and one in ten has ids that no other has.
fn random_row(edit rng: Rng, table: Int, row: Int) -> List<Text> {
  [
    if table % 10 == 0 { "{table}-{row}" } else { "{row}" },
    "P{skewed(edit rng, 100 + table * 20)}",
    if rng.chance(0.05) { "" } else { "{skewed(edit rng, 100_000)}" },
    "C{skewed(edit rng, 200)}",
    "{1990 + rng.below(36)}",
    "{rng.below(1000)}.{rng.below(100)}",
  ]
}

fn build(rows: Int, is_hand_typed: Bool) -> Index {
  var index = Index.new(ignore_case_and_outer_spaces: is_hand_typed)
  var rng = random.new(1), spent = 0s
  for table in 0..table_count {
    var cells = List.filled_by(rows, row => random_row(edit rng, table, row))
    if is_hand_typed {
      for row in 0..rows by 2 { cells[row] = cells[row].map(cell => "{cell.lower_ascii()} ") }
    }

    start = Clock.monotonic()
    index.add_table("t{table}", header, cells)
    spent += Clock.monotonic() - start
  }

  Console.print("indexed {(table_count * rows * header.size).with_commas()} cells in {spent}")
  index.add_table("countries", ["country"], List<List<Text>>.filled_by(200, n => ["C{n}"]))
  tariffs = List<List<Text>>.filled_by(200 * 36, n => ["C{n / 36}", "{1990 + n % 36}"])
  index.add_table("tariffs", ["country", "year"], tariffs)
  index
}

// Follows the steps in NOTES.md, one at a time.
fn top_ten<K: Copy>(all: [Suggestion<K>], choices: Choices) -> List<Suggestion<K>> {
  var found = all.filter(one => one.coverage.matched > 0 and not choices.leave_out.has(one.table))
  if choices.max_matches is some(cap) { found.retain(one => one.join.most_matches <= cap) }
  if choices.closest_fit {
    found.sort_by(one => (one.join.left_rows(), one.unused_rows))
  }

  found.sort_by(one => if choices.by_rows_kept { -one.join.kept } else { -one.coverage.matched })

  var top = List<Suggestion<K>>()
  for one in found {
    if top.size < 10 and top.count(other => other.table == one.table) != choices.per_table {
      top.push(one)
    }
  }

  top
}

fn compare<K: Equal + Copy + Owned>(
  name: Str,
  search: fn(Choices) -> List<Suggestion<K>>,
  check_table: fn(Str) -> List<Suggestion<K>>,
) {
  start = Clock.monotonic()
  var all = List<Suggestion<K>>()
  for table in 0..table_count { all.append(check_table("t{table}")) }
  for table in lookups { all.append(check_table(table)) }
  Console.print("{name}: {Clock.monotonic() - start} to check them all")

  for (mix, choices) in mixes {
    started = Clock.monotonic()
    found = search(choices)
    Console.print("  {mix}: {Clock.monotonic() - started}")

    // Only a cap can leave nothing to suggest.
    if (found.is_empty() and choices.max_matches is none) or found != top_ten(all, choices) {
      fail Disagreement { search: name, choices: mix }
    }
  }
}

fn compare_columns(index: Index, name: Str, values: [Text]) {
  compare<Text>(
    name,
    choices => index.search(values, Options {}, choices),
    table => header.filter_map(column => index.check(values, table, column)),
  )
}

fn compare_pairs(index: Index, name: Str, values: [Pair]) {
  columns: List<Pair> = header.flat_map(a => header.filter(b => b != a).map(b => (a, b)))
  compare<Pair>(
    name,
    choices => index.search_pairs(values, Options {}, choices),
    table => columns.filter_map(pair => index.check_pair(values, table, pair)),
  )
}

fn compare_searches(rows: Int, is_hand_typed: Bool) {
  index = build(rows, is_hand_typed)
  var rng = random.new(2)
  compare_columns(index, "2,000 products", List.filled_by(2000, _ => "P{skewed(edit rng, 8000)}"))
  compare_columns(index, "2,000 numbers", List.filled_by(2000, _ => "{skewed(edit rng, 20_000)}"))
  compare_columns(index, "200 countries", List.filled_by(200, n => "C{n}"))
  compare_pairs(
    index,
    "300 countries with years",
    List.filled_by(300, _ => ("C{skewed(edit rng, 200)}", "{1990 + rng.below(36)}")),
  )

  compare_pairs(
    index,
    "300 pairs of numbers",
    List.filled_by(300, _ => ("{rng.below(rows)}", "{1990 + rng.below(36)}")),
  )
}

fn main() {
  rows = match Env.args() {
    [] => 500
    [count] if count.to_int() is some(n) and n > 0 => n
    else => panic("the argument is a number of rows")
  }

  compare_searches(rows, is_hand_typed: false)
  Console.print("ignoring case and outer spaces:")
  compare_searches(rows, is_hand_typed: true)
}
