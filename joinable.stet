// Searches many tables for the columns that hold the most of a given set of values, and predicts
// how many rows each join would keep or multiply.

pub module

part steps, proofs/laws, proofs/ranked

import ./pair_ranking
import ./pairs { Lookup, pair_cells }
import ./query { Query, covered, distinct, join_too_large, safe_rows }
import ./ranking { Value }
import ./shortlist { is_top }
import ./spelling { Comparison, Spellings, clean, first_spelling }
import ./store { Holder, Store, column_of, listed_rows, rows_in }
import ./tallies { max_rows }
import ./terms { Entry, Span, Terms, are_spans, is_ahead, key_rows, totals_are_the_joins }

const default_examples = 5

pub type Coverage = query.Coverage
pub type JoinSize = query.JoinSize

// The two values of a compound key, or the names of its two columns.
pub type Pair = pairs.Pair

// A way to join. K is Text for a single column, and Pair for a compound key.
pub data Suggestion<K> {
  table: Text,
  column: K,
  coverage: Coverage,
  unmatched: List<K>,  // The first few of the query's values that the column lacks, as given.
  join: JoinSize,

  // The table's rows that match none of the query's, repeats and blanks included. The default lets
  // programs that were written without this field still build.
  unused_rows: Size = 0,
}

pub type Percent = Int where 0 <= it <= 100

pub data Options {
  limit: Size = 10,  // The most suggestions to return.
  min_percent: Percent = 0,  // The least coverage to suggest. Even at 0, one value has to match.
  examples: Size = default_examples,  // The most unmatched values to list in each suggestion.
}

// The fewest of a query's `total` keys that a column has to hold to be suggested.
fn Options.needed(self, total: Size) -> Int {
  claim every matched: Size {
    (matched >= result) == (matched > 0 and matched * 100 >= total * @min_percent)
  }

  max(1, (total * @min_percent).ceil_div(100))
}

// What makes a good join, for one search. Each choice is off unless you set it. They aren't among
// the Options, since a new field there would break a caller's pattern that lists them all.
pub data Choices {
  // The names of tables not to suggest, such as your own. An unknown name is ignored.
  leave_out: List<Text> = [],

  // The most matches that any one of your rows may find. So 1 asks for joins that don't multiply.
  max_matches: Size? = none,

  // Puts the most of your rows first, in place of the most distinct values. Coverage, and so
  // `min_percent`, is still in distinct values.
  by_rows_kept: Bool = false,

  // Breaks ties by the smaller left join, and then by the fewer unused rows.
  closest_fit: Bool = false,

  // The most suggestions from any one table.
  per_table: Size? = none,
}

// Why a table was refused.
pub type TableError =
  | duplicate_table(Text)
  | duplicate_column(Text)
  | wrong_cell_count(row: Size, cells: Size, columns: Size)  // `row` is an index into the rows.
  | index_full

TableError is Shown {
  fn text(self) -> Text {
    match self {
      :duplicate_table(name) => "there's already a table called {name}"
      :duplicate_column(name) => "the table has two columns called {name}"
      :wrong_cell_count(row, cells, columns) => {
        found = cells.with_noun("cell", "cells")
        "the row at index {row} has {found}, and the header has {columns}"
      }
      :index_full => "the table could take the index past 2^32 - 1 distinct values or columns"
    }
  }
}

type Label { table: Text, column: Text }

// Tables that can be searched.
pub type Index {
  comparison: Comparison,  // The blanks and the store hold values in the form that this compares.
  blanks: Set<Text>,
  tables: Map<Text, Span>,
  labels: List<Label>,  // The names of each column in the store, and of its table.
  spans: List<Span>,    // The table of each column.
  store: Store,
}
  claim @labels.size == @store.columns().size and @labels.all_distinct(label => label)
  claim every name, span in @tables {
    span.first <= span.end <= @labels.size
      and every number in span.first..span.end { @labels[number].table == name }
  }

  claim @spans.size == @labels.size and every number, span in @spans {
    @tables.get(@labels[number].table) == span and span.first <= number < span.end
  }

  // The columns of one table have the same number of rows, so a compound key can pair them up.
  claim every number, span in @spans { @store.row_count(number) == span.rows }

// Returns an index with no tables. `blanks` is every value that means "no value", and so never
// matches anything. A list of your own replaces the default, so include "" in it.
//
// Values are compared exactly, unless you set `ignore_case_and_outer_spaces`. Then two values are
// the same if they differ only in the case of A to Z, and in spaces or tabs at either end. That
// goes for blanks too, so "NA" would make "Na" blank, but never for the names of tables and
// columns.
pub fn Index.new(blanks: [Text] = [""], ignore_case_and_outer_spaces: Bool = false) -> Index {
  claim (result.comparison is :loose) == ignore_case_and_outer_spaces
  claim result.tables.size == 0 and result.labels.size == 0 and every value: Text {
    result.blanks.has(value) == result.comparison.forms_of(blanks).has(value)
  }

  claim terminates
  claim never panics

  comparison: Comparison = if ignore_case_and_outer_spaces { :loose } else { :exact }
  Index {
    comparison,
    blanks: Set.of(comparison.spellings(blanks).forms()),
    tables: Map(),
    labels: [],
    spans: [],
    store: Store.new(),
  }
}

// Adds a table, whose rows each have a cell for every name in the header. If it fails, the index is
// left as it was.
pub fn Index.add_table(edit self, name: Str, header: [Text], rows: [List<Text>]) fails TableError {
  claim fails == ((old self).refusal(name, header, rows) is not none)
  claim if fails { identical(self, old self) }
  claim if fails reason { @is_true_reason(reason, name, header, rows) }
  claim if succeeds {
    adds_labels(old @labels, @labels, name, header)
      and @store.columns() == (old @store).columns() + columns_of(rows, header.size, @comparison)
      and @comparison == old @comparison
      and identical(@blanks, old @blanks)
      and every table: Text {
        @tables.has(table) == (table == name or (old @tables).has(table))
      }
  }

  claim terminates
  claim never panics

  if @refusal(name, header, rows) is some(reason) { fail reason }

  // Cleaning each cell as it's stored would save this copy, but takes over twice as long.
  forms: [List<Text>] = match @comparison {
    :exact => rows
    :loose => rows.map(row => row.map(cell => clean(cell)))
  }

  span = Span { first: @labels.size, end: @labels.size + header.size, rows: rows.size }
  @tables[name] = span
  @spans.grow_by(header.size, span)
  for at, column in header {
    invariant adds_labels(old @labels, @labels, name, header[..at])
    invariant @store.columns() == (old @store).columns() + columns_of(rows, at, @comparison)
    invariant @store.fits(header.size - at, rows.size)

    @labels.push(Label { table: name, column })
    @store.add_column(forms, at)
  }
}

fn Index.refusal(self, name: Str, header: [Text], rows: [List<Text>]) -> TableError? {
  claim (result is none)
    == (not @tables.has(name)
      and header.all_distinct(column => column)
      and rows.all(row => row.size == header.size)
      and @store.fits(header.size, rows.size))
  claim if result is some(reason) { @is_true_reason(reason, name, header, rows) }

  if @tables.has(name) { return :duplicate_table(name) }

  var seen = Set<Text>()
  for at, column in header {
    invariant every each: Text { seen.has(each) == header[..at].has(each) }

    prove header.count_of(column) >= header[..at + 1].count_of(column)
    if not seen.add(column) { return :duplicate_column(column) }
  }

  // A short or long row usually means that its cells have slid into the wrong columns.
  if rows.find_where(row => row.size != header.size) is some(row) {
    return :wrong_cell_count(row, rows[row].size, header.size)
  }

  if @store.has_room(header.size, rows.size) { none } else { :index_full }
}

// Returns the columns that hold the most of your distinct values, best first. A tie goes to the
// column that was added first. Pass a value for each of your rows, with its repeats and blanks, to
// get the true size of each join. `choices` can change which columns are suggested, and their
// order.
pub fn Index.search(
  self,
  values: [Text],
  options: Options = Options {},
  choices: Choices = Choices {},
) -> List<Suggestion<Text>> {
  spec winners = result.map(found => @candidate_of(found.table, found.column, found.column))
  spec forms = @comparison.forms_of(values)
  claim follows_the_steps(winners, options, choices, each => @column_outcome(each, forms))
  claim every found in result { @is_right(found, values, options.examples) }
  claim terminates
  claim never panics except [join_too_large]
  claim before join_too_large { values.size > safe_rows }

  spellings = @comparison.spellings(values)
  wanted = @query_of(spellings.forms())
  holders = wanted.keys.map(value => @store.holders_of(value))
  terms = @terms_of(options, choices, wanted.keys.size)
  entries = @rank_columns(wanted, holders, terms)

  // With `entries.map`, the proof that this never panics fails in some programs.
  suggestions = List.filled_by(entries.size, at => {
    @describe(wanted, spellings, holders, entries[at].first, options.examples)
  })

  prove suggestions.map(found => @candidate_of(found.table, found.column, found.column))
    == candidates_of(entries)
  proof columns_follow_the_steps(self, forms, options, choices, terms, entries)
  suggestions
}

// `holders` has the holders of each of the query's keys.
fn Index.rank_columns(self, wanted: Query<Text>, holders: [[Holder]], terms: Terms) -> List<Entry> {
  proved require terms.spans == @spans and holders.size == wanted.keys.size
  proved require every at, value in wanted.keys { holders[at] == @store.holders_of(value) }
  claim is_top(result, terms, entry => @is_true(entry, terms, wanted.rows, wanted.keys))

  values =
    List.filled_by(holders.size, at => Value { holders: holders[at], repeats: wanted.repeats[at] })
  proof query.repeats_fit(wanted)
  prove every number, cells in @store.columns() {
    ranking.column_totals(values, number, terms.cap)
      == terms.totals(wanted.rows, wanted.keys, cells)
  } by {
    prove ranking.key_rows(values, number) == key_rows(wanted.rows, wanted.keys, cells)
  }

  ranking.best(values, terms)
}

// The terms of a search for `total` distinct keys.
fn Index.terms_of(self, options: Options, choices: Choices, total: Size) -> Terms {
  claim @are_terms(result, options, choices, total) and are_spans(result.spans, @store)

  Terms {
    spans: @spans,
    limit: options.limit,
    needed: options.needed(total),
    left_out: Set.of(choices.leave_out.filter_map(name => @tables.get(name))),
    cap: choices.max_matches,
    by_rows_kept: choices.by_rows_kept,
    closest_fit: choices.closest_fit,
    per_table: choices.per_table,
  }
}

// `holders` has the holders of each of the query's keys.
fn Index.describe(
  self,
  wanted: Query<Text>,
  spellings: Spellings<Text>,
  holders: [[Holder]],
  number: Size,
  examples: Size,
) -> Suggestion<Text> {
  proved require wanted.rows == spellings.forms()
  proved require number < @labels.size and holders.size == wanted.keys.size
  proved require every at, value in wanted.keys { holders[at] == @store.holders_of(value) }
  spec cells = @store.columns()[number]
  claim @number_of(result.table, result.column) == number
  claim describes(result.figures(), spellings.given, wanted.rows, wanted.keys, cells, examples)

  Label { table, column } = @labels[number]
  matches = holders.map(each => rows_in(each, number))
  rows = @store.cells_of(number).size
  suggestion(wanted, spellings, table, column, rows, matches, examples, proof_only(cells))
}

// Like `search`, for a compound key. It ranks every two different columns of a table, in both
// orders, by how many of your distinct pairs are in one of the table's rows.
pub fn Index.search_pairs(
  self,
  values: [Pair],
  options: Options = Options {},
  choices: Choices = Choices {},
) -> List<Suggestion<Pair>> {
  spec winners = result.map(found => @candidate_of(found.table, found.column.0, found.column.1))
  spec forms = @comparison.pair_forms_of(values)
  claim follows_the_steps(winners, options, choices, each => @pair_outcome(each, forms))
  claim every found in result { @is_right_pair(found, values, options.examples) }
  claim terminates
  claim never panics except [join_too_large]
  claim before join_too_large { values.size > safe_rows }

  spellings = @comparison.pair_spellings(values)
  wanted = @pair_query_of(spellings.forms())
  lookup = Lookup.new(@store, wanted.keys)
  terms = @terms_of(options, choices, wanted.keys.size)
  entries = pair_ranking.best(@store, terms, wanted, lookup)

  // With `entries.map`, the proof that this never panics fails in some programs.
  suggestions = List.filled_by(entries.size, at => {
    @describe_pair(
      wanted,
      spellings,
      lookup,
      entries[at].first,
      entries[at].second,
      options.examples,
    )
  })

  prove suggestions.map(found => @candidate_of(found.table, found.column.0, found.column.1))
    == candidates_of(entries)
  proof pairs_follow_the_steps(self, forms, options, choices, terms, entries)
  suggestions
}

fn Index.describe_pair(
  self,
  wanted: Query<Pair>,
  spellings: Spellings<Pair>,
  lookup: Lookup,
  first: Size,
  second: Size,
  examples: Size,
) -> Suggestion<Pair> {
  proved require wanted.rows == spellings.forms()
  proved require first < @labels.size and second < @labels.size
  proved require @labels[first].table == @labels[second].table
  proved require lookup.is_for(@store, wanted.keys)
  spec cells = pair_cells(@store, first, second)
  claim describes(result.figures(), spellings.given, wanted.rows, wanted.keys, cells, examples)
  claim @number_of(result.table, result.column.0) == first
  claim @number_of(result.table, result.column.1) == second

  columns: Pair = (@labels[first].column, @labels[second].column)
  matches = lookup.rows_per_key(@store.cells_of(first), @store.cells_of(second))
  prove matches == wanted.keys.map(key => cells.count_of(key)) by {
    pairs.ids_count_alike(lookup, @store, wanted.keys, first, second)
  }

  rows = @store.cells_of(first).size
  table = @labels[first].table
  suggestion(wanted, spellings, table, columns, rows, matches, examples, proof_only(cells))
}

// Describes the join to a column that you name, however little it matches.
// Returns none if there's no such column.
pub fn Index.check(
  self,
  values: [Text],
  table: Str,
  column: Str,
  examples: Size = default_examples,
) -> Suggestion<Text>? {
  claim (result is not none) == (@number_of(table, column) < @labels.size)
  claim if result is some(found) {
    found.table == table and found.column == column and @is_right(found, values, examples)
  }

  claim terminates
  claim never panics except [join_too_large]
  claim before join_too_large { values.size > safe_rows }

  number = try @column_number(table, column)
  spellings = @comparison.spellings(values)
  wanted = @query_of(spellings.forms())
  holders = wanted.keys.map(value => @store.holders_of(value))
  @describe(wanted, spellings, holders, number, examples)
}

// Like `check`, for a compound key. A pair matches a row that has both of its values, each in its
// own column, and a pair with a blank in it matches nothing.
pub fn Index.check_pair(
  self,
  values: [Pair],
  table: Str,
  columns: Pair,
  examples: Size = default_examples,
) -> Suggestion<Pair>? {
  claim (result is not none)
    == (@number_of(table, columns.0) < @labels.size and @number_of(table, columns.1) < @labels.size)
  claim if result is some(found) {
    found.table == table and found.column == columns and @is_right_pair(found, values, examples)
  }

  claim terminates
  claim never panics except [join_too_large]
  claim before join_too_large { values.size > safe_rows }

  first = try @column_number(table, columns.0)
  second = try @column_number(table, columns.1)
  spellings = @comparison.pair_spellings(values)
  wanted = @pair_query_of(spellings.forms())
  @describe_pair(wanted, spellings, Lookup.new(@store, wanted.keys), first, second, examples)
}

fn Index.column_number(self, table: Str, column: Str) -> Size? {
  claim (result else @labels.size) == @number_of(table, column)
  claim if result is some(number) { number < @labels.size }

  Span { first, end, .. } = try @tables.get(table)
  first + try @labels[first..end].find_where(label => label.column == column)
}

fn Index.query_of(self, values: [Text]) -> Query<Text> {
  claim result.rows == values and result.keys == @keys_of(values)

  Query<Text>.of(values, value => @blanks.has(value))
}

fn Index.pair_query_of(self, values: [Pair]) -> Query<Pair> {
  claim result.rows == values and result.keys == @pair_keys_of(values)

  Query<Pair>.of(values, pair => @blanks.has(pair.0) or @blanks.has(pair.1))
}

// `matches` has the number of the table's rows that match each of the query's keys, and `cells`
// has the table's key in each of its rows.
fn suggestion<K: Key + Copy>(
  wanted: Query<K>,
  spellings: Spellings<K>,
  table: Str,
  take column: K,
  table_rows: Size,
  matches: [Size],
  examples: Size,
  cells: ProofOnly<List<K>>,
) -> Suggestion<K> {
  require matches.size == wanted.keys.size
  proved require wanted.rows == spellings.forms()
  proved require table_rows == cells.size and matches == wanted.keys.map(key => cells.count_of(key))
  claim result.table == table and result.column == old column
  claim describes(result.figures(), spellings.given, wanted.rows, wanted.keys, cells, examples)

  prove every at, key in wanted.keys { wanted.matches_of(matches, key) == matches[at] }
  proof matches_agree(wanted.keys, cells, key => wanted.matches_of(matches, key))
  proof query.by_key_is_by_row(cells, wanted.keys, _ => 1)
  prove matches.sum() == cells.count(cell => wanted.keys.has(cell))
  Suggestion {
    table,
    column,
    coverage: wanted.coverage(matches),
    unmatched: spellings.as_given(wanted.unmatched(matches, examples)),
    join: wanted.join_size(matches),
    unused_rows: table_rows - matches.sum(),
  }
}

// The claims are written in these terms. `given` is the query as it was given, and `rows` is the
// same in the form that's compared. So are `keys`, its distinct keys that aren't blank, and
// `cells`, the table's key in each of its rows.

spec fn Suggestion.figures(self) -> (Coverage, [K], JoinSize, Size) {
  (@coverage, @unmatched, @join, @unused_rows)
}

// Whether a suggestion's figures are what joining the rows to the cells would give.
spec fn describes<K: Exact>(
  figures: (Coverage, [K], JoinSize, Size),
  given: [K],
  rows: [K],
  keys: [K],
  cells: [K],
  examples: Int,
) -> Bool {
  (coverage, unmatched, join, unused_rows) = figures
  missing = keys.filter(key => not cells.has(key))
  coverage.matched == covered(keys, cells)
    and coverage.total == keys.size
    and unmatched.size == min(examples, missing.size)
    and unmatched.is_prefix_of(missing.map(key => first_spelling(key, given, rows)))
    and join.is_of(rows.map(row => if keys.has(row) { cells.count_of(row) } else { 0 }))
    and unused_rows == cells.count(cell => not keys.has(cell))
}

spec fn Index.keys_of(self, values: [Text]) -> [Text] {
  distinct(values).filter(value => not @blanks.has(value))
}

// A column's place among all the columns. If there's no such column, it's one past the last.
spec fn Index.number_of(self, table: Str, column: Str) -> Size {
  @labels.find_where(label => label.table == table and label.column == column) else @labels.size
}

// Whether a suggestion describes the column that it names.
spec fn Index.is_right(self, found: Suggestion<Text>, values: [Text], examples: Int) -> Bool {
  forms = @comparison.forms_of(values)
  @store.columns().get(@number_of(found.table, found.column)) is some(cells)
    and describes(found.figures(), values, forms, @keys_of(forms), cells, examples)
}

spec fn Index.pair_keys_of(self, values: [Pair]) -> [Pair] {
  distinct(values).filter(pair => not (@blanks.has(pair.0) or @blanks.has(pair.1)))
}

spec fn Index.is_right_pair(self, found: Suggestion<Pair>, values: [Pair], examples: Int) -> Bool {
  first = @number_of(found.table, found.column.0)
  second = @number_of(found.table, found.column.1)
  forms = @comparison.pair_forms_of(values)
  first < @labels.size
    and second < @labels.size
    and describes(
      found.figures(),
      values,
      forms,
      @pair_keys_of(forms),
      pair_cells(@store, first, second),
      examples,
    )
}

// Whether this is the entry of a column that may be suggested.
spec fn Index.is_true(self, entry: Entry, terms: Terms, values: [Text], keys: [Text]) -> Bool {
  entry.second == entry.first
    and @store.columns().get(entry.first) is some(cells)
    and terms.is_entry(entry, terms.totals(values, keys, cells))
}

// Whether a table really has the fault that a refusal names.
spec fn Index.is_true_reason(
  self,
  reason: TableError,
  name: Str,
  header: [Text],
  rows: [List<Text>],
) -> Bool {
  match reason {
    :duplicate_table(table) => table == name and @tables.has(name)
    :duplicate_column(column) => header.count_of(column) > 1
    :wrong_cell_count(row, cells, columns) => {
      row < rows.size and cells == rows[row].size and columns == header.size and cells != columns
    }
    :index_full => not @store.fits(header.size, rows.size)
  }
}

// This builds no Label, since a caller's proofs can't see into a spec function that does.
spec fn adds_labels(before: [Label], after: [Label], table: Str, header: [Text]) -> Bool {
  after.size == before.size + header.size
    and before.is_prefix_of(after)
    and every at, column in header {
      after[before.size + at].table == table and after[before.size + at].column == column
    }
}

spec fn columns_of(rows: [List<Text>], count: Int, comparison: Comparison) -> [[Text]] {
  range_list(0, count).map(at => comparison.forms_of(column_of(rows, at)))
}

proof fn matches_agree<K: Exact>(keys: [K], cells: [K], matches_of: fn(K) -> Int) {
  claim if every key in keys { matches_of(key) == cells.count_of(key) } {
    keys.filter(key => matches_of(key) == 0) == keys.filter(key => not cells.has(key))
  }
}
