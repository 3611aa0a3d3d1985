// Searches many tables for the columns that hold the most of a given set of values, and predicts
// how many rows each join would keep or multiply.

pub module

import ./core/pair_ranking { Span }
import ./core/pairs { Lookup }
import ./core/query { Query }
import ./core/ranking
import ./core/store { Store, rows_in }

const default_examples = 5

pub type Coverage = query.Coverage
pub type JoinSize = query.JoinSize

// The two values of a compound key, or the names of its two columns.
pub type Pair = pairs.Pair

// A way to join. K is Text for a single column, and Pair for a compound key.
pub data Suggestion<K> {
  table: Text,
  column: K,
  coverage: Coverage,
  unmatched: List<K>,  // The first few of the query's values that the column lacks.
  join: JoinSize,
}

pub type Percent = Int where 0 <= it <= 100

pub data Options {
  limit: Size = 10,  // The most suggestions to return.
  min_percent: Percent = 0,  // The least coverage to suggest. Even at 0, one value has to match.
  examples: Size = default_examples,  // The most unmatched values to list in each suggestion.
}

// The fewest of a query's `total` keys that a column has to hold to be suggested.
fn Options.needed(self, total: Size) -> Int { max(1, (total * @min_percent).ceil_div(100)) }

// Why a table was refused.
pub type TableError =
  | duplicate_table(Text)
  | duplicate_column(Text)
  | wrong_cell_count(row: Size, cells: Size, columns: Size)  // `row` is an index into the rows.
  | index_full

TableError is Shown {
  fn text(self) -> Text {
    match self {
      :duplicate_table(name) => "there's already a table called {name}"
      :duplicate_column(name) => "the table has two columns called {name}"
      :wrong_cell_count(row, cells, columns) => "the row at index {row} has {cells.with_noun("cell", "cells")}, and the header has {columns}"
      :index_full => "the table could take the index past 2^32 - 1 distinct values or columns"
    }
  }
}

type Label { table: Text, column: Text }

// `labels` has the names of each column in the store.
pub type Index { blanks: Set<Text>, tables: Map<Text, Span>, labels: List<Label>, store: Store }

// Returns an index with no tables. `blanks` is every value that means "no value", and so never
// matches anything. Values are compared exactly, so include "" in a list of your own.
pub fn Index.new(blanks: [Text] = [""]) -> Index {
  Index { blanks: Set.of(blanks), tables: Map(), labels: [], store: Store.new() }
}

// Adds a table, whose rows each have a cell for every name in the header. If it fails, the index is
// left as it was.
pub fn Index.add_table(edit self, name: Str, header: [Text], rows: [List<Text>]) fails TableError {
  if @refusal(name, header, rows) is some(reason) { fail reason }

  @tables[name] = Span { first: @labels.size, end: @labels.size + header.size }
  for at, column in header {
    @labels.push(Label { table: name, column })
    @store.add_column(rows, at)
  }
}

fn Index.refusal(self, name: Str, header: [Text], rows: [List<Text>]) -> TableError? {
  if @tables.has(name) { return :duplicate_table(name) }

  var seen = Set<Text>()
  for column in header {
    if not seen.add(column) { return :duplicate_column(column) }
  }

  // A short or long row usually means that its cells have slid into the wrong columns.
  if rows.find_where(row => row.size != header.size) is some(row) {
    return :wrong_cell_count(row, rows[row].size, header.size)
  }

  if @store.has_room(header.size, rows.size) { none } else { :index_full }
}

// Returns the columns that hold the most of your distinct values, best first. A tie goes to the
// column that was added first. Pass a value for each of your rows, with its repeats and blanks, to
// get the true size of each join.
pub fn Index.search(self, values: [Text], options: Options = Options {}) -> List<Suggestion<Text>> {
  wanted = @query_of(values)
  holders = wanted.keys.map(value => @store.holders_of(value))
  needed = options.needed(wanted.keys.size)
  ranking.best(holders, @store.column_count(), options.limit, needed).map(number => {
    Label { table, column } = @labels[number]
    suggestion(wanted, table, column, holders.map(each => rows_in(each, number)), options.examples)
  })
}

// Like `search`, for a compound key. It ranks every two different columns of a table, in both
// orders, by how many of your distinct pairs are in one of the table's rows.
pub fn Index.search_pairs(
  self,
  values: [Pair],
  options: Options = Options {},
) -> List<Suggestion<Pair>> {
  wanted = @pair_query_of(values)
  lookup = Lookup.new(@store, wanted.keys)
  spans = @labels.map(label => @tables[label.table])
  needed = options.needed(wanted.keys.size)
  pair_ranking.best(@store, spans, wanted.keys, lookup, options.limit, needed).map(entry => {
    first = @labels[entry.first]
    columns: Pair = (first.column, @labels[entry.second].column)
    matches = lookup.matches(@store.cells_of(entry.first), @store.cells_of(entry.second))
    suggestion(wanted, first.table, columns, matches, options.examples)
  })
}

// Describes the join to a column that you name, however little it matches.
// Returns none if there's no such column.
pub fn Index.check(
  self,
  values: [Text],
  table: Str,
  column: Str,
  examples: Size = default_examples,
) -> Suggestion<Text>? {
  number = try @column_number(table, column)
  wanted = @query_of(values)
  matches = wanted.keys.map(value => rows_in(@store.holders_of(value), number))
  suggestion(wanted, table, column, matches, examples)
}

// Like `check`, for a compound key. A pair matches a row that has both of its values, each in its
// own column, and a pair with a blank in it matches nothing.
pub fn Index.check_pair(
  self,
  values: [Pair],
  table: Str,
  columns: Pair,
  examples: Size = default_examples,
) -> Suggestion<Pair>? {
  firsts = @store.cells_of(try @column_number(table, columns.0))
  seconds = @store.cells_of(try @column_number(table, columns.1))
  wanted = @pair_query_of(values)
  matches = Lookup.new(@store, wanted.keys).matches(firsts, seconds)
  suggestion(wanted, table, columns, matches, examples)
}

fn Index.column_number(self, table: Str, column: Str) -> Size? {
  Span { first, end } = try @tables.get(table)
  first + try @labels[first..end].find_where(label => label.column == column)
}

fn Index.query_of(self, values: [Text]) -> Query<Text> {
  Query<Text>.of(values, value => @blanks.has(value))
}

fn Index.pair_query_of(self, values: [Pair]) -> Query<Pair> {
  Query<Pair>.of(values, pair => @blanks.has(pair.0) or @blanks.has(pair.1))
}

// `matches` has the number of the table's rows that match each of the query's keys.
fn suggestion<K: Key + Copy>(
  wanted: Query<K>,
  table: Str,
  take column: K,
  matches: [Size],
  examples: Size,
) -> Suggestion<K> {
  Suggestion {
    table,
    column,
    coverage: wanted.coverage(matches),
    unmatched: wanted.unmatched(matches, examples),
    join: wanted.join_size(matches),
  }
}
