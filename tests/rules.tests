// Tries the rules in NOTES.md on random tables, through the package's public names.
import joinable { Choices, Index, Options, Pair, Suggestion }
import random { Rng }
import ./model { Table }

const blanks: List<Text> = ["", "NA"]

// The lower numbers are the commoner, so that some values are in most columns and some in few.
fn random_value(edit rng: Rng, variety: Int) -> Text {
  if rng.chance(0.1) { return blanks[rng.below(blanks.size)] }
  bound = 1 + rng.below(variety)
  "v{rng.below(bound)}"
}

fn random_tables(edit rng: Rng, variety: Int) -> List<Table> {
  List.filled_by(rng.below(20), number => {
    header = List.filled_by(rng.below(5), at => "c{at}")
    rows = List.filled_by(rng.below(40), _ => header.map(_ => random_value(edit rng, variety)))
    Table { name: "t{number}", header, rows }
  })
}

fn random_pairs(edit rng: Rng, variety: Int) -> List<Pair> {
  List.filled_by(
    rng.below(30),
    _ => (random_value(edit rng, variety), random_value(edit rng, variety)),
  )
}

fn random_options(edit rng: Rng) -> Options {
  min_percent = if rng.chance(0.3) { rng.below(101) } else { 0 }
  Options { limit: rng.below(6), min_percent, examples: rng.below(4) }
}

fn random_choices(edit rng: Rng) -> Choices {
  var choices = Choices { by_rows_kept: rng.chance(0.5), closest_fit: rng.chance(0.5) }
  if rng.chance(0.5) {
    choices.leave_out = List.filled_by(rng.below(12), _ => "t{rng.below(20)}")
  }

  if rng.chance(0.5) { choices.per_table = rng.below(4) }
  if rng.chance(0.5) { choices.max_matches = rng.below(6) }
  choices
}

fn index_of(tables: [Table], is_loose: Bool = false) -> Index {
  var index = Index.new(blanks, ignore_case_and_outer_spaces: is_loose)
  for table in tables { index.add_table(table.name, table.header, table.rows) }
  index
}

// What one search asks for.
data Request { options: Options, choices: Choices }

fn with_random_choices(edit rng: Rng, options: Options) -> List<Request> {
  List.filled_by(10, _ => Request { options, choices: random_choices(edit rng) })
}

// Expects each search to pick what the model does, from the suggestions for `all` the candidates.
fn compare_searches<K: Equal + Copy + Owned>(
  all: [Suggestion<K>],
  requests: [Request],
  search: fn(Request) -> List<Suggestion<K>>,
) {
  for request in requests {
    expect search(request) == model.top(all, request.options, request.choices)
  }
}

test "a search and a check agree with running every join" (seed: u32) {
  var rng = random.new(seed)
  variety = 1 + rng.below(80)
  tables = random_tables(edit rng, variety)
  values = List.filled_by(rng.below(80), _ => random_value(edit rng, variety))
  options = random_options(edit rng)

  index = index_of(tables)
  all = model.compare_columns(tables, blanks, values, options.examples)
  expect index.search(values, options) == model.top(all, options)
  requests = with_random_choices(edit rng, options)
  compare_searches(all, requests, one => index.search(values, one.options, one.choices))

  for one in all {
    expect index.check(values, one.table, one.column, options.examples) == one
  }
}

test "a compound key agrees with running every join" (seed: u32) {
  var rng = random.new(seed)
  variety = 1 + rng.below(20)
  tables = random_tables(edit rng, variety)
  values = random_pairs(edit rng, variety)
  options = random_options(edit rng)

  index = index_of(tables)
  all = model.compare_pairs(tables, blanks, values, options.examples)
  expect index.search_pairs(values, options) == model.top(all, options)
  requests = with_random_choices(edit rng, options)
  compare_searches(all, requests, one => index.search_pairs(values, one.options, one.choices))

  for one in all {
    expect index.check_pair(values, one.table, one.column, options.examples) == one
  }
}

test "any text can be a value or a blank" (cells: List<Text>, values: List<Text>, own: List<Text>) {
  table = Table { name: "t", header: ["c"], rows: cells.map(cell => [cell]) }
  is_loose = each(false, true)
  var index = Index.new(own, ignore_case_and_outer_spaces: is_loose)
  index.add_table(table.name, table.header, table.rows)
  mine = values + cells
  all = model.compare_columns([table], own, mine, 5, is_loose)
  expect index.search(mine) == model.top(all, Options {})
}

// A value as someone might type it. Now and then it has a slip that isn't forgiven.
fn retyped(edit rng: Rng, value: Str) -> Text {
  strays: List<Text> = if rng.chance(0.9) {
    ["", "", " ", "\t", " \t "]
  } else {
    ["", "\n", "0", " 0", "é", "É"]
  }

  cased = if rng.chance(0.5) { value.upper_ascii() } else { value.lower_ascii() }
  "{strays[rng.below(strays.size)]}{cased}{strays[rng.below(strays.size)]}"
}

fn retyped_tables(edit rng: Rng, variety: Int) -> List<Table> {
  var tables = random_tables(edit rng, variety)
  for edit table in tables {
    table.rows = table.rows.map(row => row.map(cell => retyped(edit rng, cell)))
  }

  tables
}

test "hand-typed codes agree with running every join, with the setting or without" (seed: u32) {
  var rng = random.new(seed)
  is_loose = rng.chance(0.8)
  variety = 1 + rng.below(40)
  tables = retyped_tables(edit rng, variety)
  codes = List.filled_by(rng.below(40), _ => random_value(edit rng, variety))
  values = codes.map(code => retyped(edit rng, code))
  options = random_options(edit rng)

  index = index_of(tables, is_loose)
  all = model.compare_columns(tables, blanks, values, options.examples, is_loose)
  requests = with_random_choices(edit rng, options)
  compare_searches(all, requests, one => index.search(values, one.options, one.choices))

  for one in all {
    expect index.check(values, one.table, one.column, options.examples) == one
  }
}

test "hand-typed pairs agree with running every join, with the setting or without" (seed: u32) {
  var rng = random.new(seed)
  is_loose = rng.chance(0.8)
  variety = 1 + rng.below(20)
  tables = retyped_tables(edit rng, variety)
  pairs = random_pairs(edit rng, variety)
  values = pairs.map(pair => (retyped(edit rng, pair.0), retyped(edit rng, pair.1)))
  options = random_options(edit rng)

  index = index_of(tables, is_loose)
  all = model.compare_pairs(tables, blanks, values, options.examples, is_loose)
  requests = with_random_choices(edit rng, options)
  compare_searches(all, requests, one => index.search_pairs(values, one.options, one.choices))

  for one in all {
    expect index.check_pair(values, one.table, one.column, options.examples) == one
  }
}

fn with_more_unused<K: Copy>(
  found: [Suggestion<K>],
  added: Map<Text, Size>,
) -> List<Suggestion<K>> {
  found.map(one => Suggestion { ..one, unused_rows: one.unused_rows + added[one.table] })
}

test "unrelated rows are all unused, and change nothing else in a suggestion" (seed: u32) {
  var rng = random.new(seed)
  var tables = random_tables(edit rng, 30)
  values = List.filled_by(rng.below(80), _ => random_value(edit rng, 30))
  pairs = random_pairs(edit rng, 30)
  before = index_of(tables)

  var added = Map<Text, Size>()
  for edit table in tables {
    added[table.name] = rng.below(50)
    for _ in 0..added[table.name] {
      row = table.header.map(_ => "unrelated {rng.below(99)}")
      table.rows.insert(rng.below(table.rows.size + 1), row)
    }
  }

  after = index_of(tables)
  expect after.search(values) == with_more_unused(before.search(values), added)
  expect after.search_pairs(pairs) == with_more_unused(before.search_pairs(pairs), added)
}

// The tables above are too small for many columns to be dropped, or for a pair to be given up on
// partway. These are cut from a few long runs of codes, so that many of them tie.
fn warehouse(edit rng: Rng, count: Size, width: Size) -> List<Table> {
  header = List.filled_by(width, at => "c{at}")
  List.filled_by(count, number => {
    periods = header.map(_ => [12, 30, 31, 200][rng.below(4)])
    rows = List.filled_by(
      [12, 30, 33, 70, 140][rng.below(5)],
      row => periods.map(period => "v{row % period}"),
    )
    Table { name: "t{number}", header, rows }
  })
}

fn warehouse_requests(edit rng: Rng) -> List<Request> {
  List.filled_by(20, _ => {
    options = Options { ..random_options(edit rng), examples: 5 }
    Request { options, choices: random_choices(edit rng) }
  })
}

test "the choices agree with running every join, where many columns tie" (seed: u32) {
  var rng = random.new(seed)
  tables = warehouse(edit rng, count: 50, width: 2)
  values = List.filled_by(60, _ => random_value(edit rng, 36))
  index = index_of(tables)
  all = model.compare_columns(tables, blanks, values, 5)
  requests = warehouse_requests(edit rng)
  compare_searches(all, requests, one => index.search(values, one.options, one.choices))
}

test "the choices agree with running every join, where many pairs tie" (seed: u32) {
  var rng = random.new(seed)
  tables = warehouse(edit rng, count: 8, width: 3)
  values: List<Pair> =
    List.filled_by(30, _ => random_value(edit rng, 36)).map(value => (value, value))
  index = index_of(tables)
  all = model.compare_pairs(tables, blanks, values, 5)
  requests = warehouse_requests(edit rng)
  compare_searches(all, requests, one => index.search_pairs(values, one.options, one.choices))
}

// Tables that are large enough for their columns to be weighed, and to take turns. A column has a
// few neighboring codes, which may follow those of the others. Now and then one numbers the rows.
fn surveys(edit rng: Rng) -> List<Table> {
  header = List.filled_by(14, at => "c{at}")
  List.filled_by(1 + rng.below(2), number => {
    ranges = header.map(_ => (rng.below(4), [1, 2, 3, 200][rng.below(4)], rng.chance(0.5)))
    rows = List.filled_by([30, 90, 150][rng.below(3)], row => {
      ranges.map(((least, count, in_step)) => {
        "v{least + if in_step { row % count } else { rng.below(count) }}"
      })
    })

    Table { name: "t{number}", header, rows }
  })
}

// A survey has many pairs of columns and many repeats, so the limit and the cap are higher.
fn survey_requests(edit rng: Rng) -> List<Request> {
  List.filled_by(10, _ => {
    options = Options { limit: rng.below(100), min_percent: rng.below(40) }
    var choices = random_choices(edit rng)
    choices.max_matches = choices.max_matches.map(cap => cap * 20)
    Request { options, choices }
  })
}

test "the choices agree with running every join, where halves don't make whole pairs" (seed: u32) {
  var rng = random.new(seed)
  tables = surveys(edit rng)
  values = List<Pair>.filled_by(8, _ => (random_value(edit rng, 8), random_value(edit rng, 8)))
  index = index_of(tables)
  all = model.compare_pairs(tables, blanks, values, 5)
  requests = survey_requests(edit rng)
  compare_searches(all, requests, one => index.search_pairs(values, one.options, one.choices))
}
