// Fails unless a search for pairs is quick among surveys, whose columns all hold the same few
// values, and gives the right answers there.
import joinable { Index, Pair, Suggestion }
import random { Rng }
import ./timing { keep_within, time }

const runs = 5

// Strays may make a search this many times slower, and reading for them made it hundreds.
const most_slowdown = 5

const answers: List<Pair> = List<Pair>.filled_by(25, n => ("{1 + n / 5}", "{1 + n % 5}"))
const store_weeks: List<Pair> = List<Pair>.filled_by(2600, n => ("{1 + n / 52}", "{1 + n % 52}"))

data WrongAnswer { search: Text, found: Text }

fn questions(count: Size) -> List<Text> { List.filled_by(count, n => "q{n}") }

// Each cell is a number from `least` to `most`.
fn draw_rows(edit rng: Rng, width: Size, count: Size, least: Int, most: Int) -> List<List<Text>> {
  List.filled_by(count, _ => List.filled_by(width, _ => "{least + rng.below(most + 1 - least)}"))
}

fn with_strays(stray: Str) -> List<Pair> {
  strays: List<Pair> = [("3", stray), (stray, "3")]
  answers + strays
}

fn time_search(index: Index, pairs: [Pair]) -> Duration {
  time(runs, () => { _ = index.search_pairs(pairs) })
}

// Each winner is its table, its two columns and its number of matches.
fn find(search: Str, index: Index, pairs: [Pair], winners: [Text]) -> List<Suggestion<Pair>> {
  found = index.search_pairs(pairs)
  lines = found.map(one => "{one.table} {one.column.0} {one.column.1} {one.coverage.matched}")
  if lines != winners { fail WrongAnswer { search, found: lines.join(", ") } }
  found
}

fn confirm(search: Str, figures: Str, are_right: Bool) {
  if not are_right { fail WrongAnswer { search, found: "other {figures}" } }
}

// The winners from (q0, q1) on.
fn with_q0(table: Str, count: Size, matched: Size) -> List<Text> {
  List.filled_by(count, n => "{table} q0 q{n + 1} {matched}")
}

fn ignore_strays(search: Str, index: Index, table: Str, rows: Size, stray: Str) {
  pairs = with_strays(stray)
  for one in find(search, index, pairs, with_q0(table, 10, 25)) {
    join = one.join
    confirm(search, "coverage", one.coverage.total == 27 and one.unmatched == pairs[25..])
    confirm(search, "rows", (join.kept, join.dropped, one.unused_rows) == (25, 2, 0))
    confirm(search, "joins", (join.inner_rows, join.left_rows()) == (rows, rows + 2))
  }

  allowed = time_search(index, answers) * most_slowdown
  keep_within(search, time_search(index, pairs), allowed)
}

fn strays_in_one_survey(survey: [List<Text>]) {
  var index = Index.new()
  index.add_table("survey", questions(100), survey)
  ignore_strays("strays that no table holds", index, "survey", survey.size, "?")
  index.add_table("other", ["c"], [["9"]])
  ignore_strays("strays that another table holds", index, "survey", survey.size, "9")
}

fn strays_in_many_surveys(edit rng: Rng) {
  var index = Index.new()
  for n in 0..100 {
    index.add_table("s{n}", questions(30), draw_rows(edit rng, 30, 10_000, 1, 5))
  }

  ignore_strays("strays among 100 surveys", index, "s0", 10_000, "?")

  // These are only ruled out column by column, which takes a few milliseconds.
  index.add_table("other", ["c"], [["9"]])
  search = "strays that another table holds, among 100 surveys"
  _ = find(search, index, with_strays("9"), with_q0("s0", 10, 25))
  allowed = time_search(index, answers) * most_slowdown * 4
  keep_within(search, time_search(index, with_strays("9")), allowed)
}

fn strays_that_match(take survey: List<List<Text>>) {
  survey.push(List<Text>.filled(98, "1") + ["3", "?"])
  var index = Index.new()
  index.add_table("survey", questions(100), survey)

  search = "strays that one row holds"
  pairs = with_strays("?")
  leaders: List<Text> = ["survey q98 q99 26", "survey q99 q98 26"]
  found = find(search, index, pairs, leaders + with_q0("survey", 8, 25))
  confirm(search, "examples", found[0].unmatched == [pairs[26]])
  confirm(search, "examples", found[1].unmatched == [pairs[25]])
}

// The sales come first, and the unrelated table's `runners_up` fill the other places. Returns the
// suggestions for those.
fn find_sales(
  unrelated: Str,
  header: [Text],
  rows: [List<Text>],
  runners_up: [Text],
) -> List<Suggestion<Pair>> {
  var index = Index.new()
  index.add_table("sales", ["store", "week"], store_weeks.map(pair => [pair.0, pair.1]))
  index.add_table("t", header, rows)

  search = "stores and weeks, beside {unrelated}"
  leaders: List<Text> = ["sales store week 2600", "sales week store 2500"]
  found = find(search, index, store_weeks, leaders + runners_up)
  keep_within(search, time_search(index, store_weeks), 1s)
  found[leaders.size..]
}

fn sales_beside_unrelated_tables(edit rng: Rng, survey: [List<Text>]) {
  _ = find_sales("a survey", questions(100), survey, with_q0("t", 8, 25))
  with_ids = find_sales(
    "a survey that numbers its rows",
    questions(100) + ["id"],
    List<List<Text>>.filled_by(survey.size, row => survey[row] + ["{row + 1}"]),
    List.filled_by(8, n => "t q{n} id 52"),
  )

  confirm("stores and row numbers", "unused rows", with_ids.all(one => one.unused_rows == 99_948))

  genotypes = draw_rows(edit rng, 2000, 200, 0, 2)
  _ = find_sales("a short, wide table", questions(2000), genotypes, with_q0("t", 8, 4))
}

fn main() {
  var rng = random.new(1)
  survey = draw_rows(edit rng, 100, 100_000, 1, 5)
  sales_beside_unrelated_tables(edit rng, survey)
  strays_in_one_survey(survey)
  strays_in_many_surveys(edit rng)
  strays_that_match(survey)
}
