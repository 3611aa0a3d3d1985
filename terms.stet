// The terms of one search: which candidates it may suggest, and what it ranks them by. A candidate
// is a column, or an ordered pair of columns.

import ./query { covered }
import ./store { Store }
import ./tallies { KeyRows, Tally, Totals, totals_of }

// The columns of one table, from `first` up to but not `end`, and how many rows they have.
pub data Span { first: Size, end: Size, rows: Size }

// A candidate, and what it's ranked by. A single column is both `first` and `second`.
pub data Entry {
  score: Int,            // The keys that it matches, or the rows that it keeps.
  added_rows: i128 = 0,  // This and the next are 0 unless the closest fit is preferred.
  unused_rows: i128 = 0,
  first: Size,
  second: Size,
}

pub fn is_worse(a: Entry, b: Entry) -> Bool {
  claim result == is_ahead(b, a)

  (a.score, b.added_rows, b.unused_rows, b.first, b.second)
    < (b.score, a.added_rows, a.unused_rows, a.first, a.second)
}

pub fn is_better(a: Entry, b: Entry) -> Bool { is_worse(b, a) }

pub data Terms {
  spans: [Span],  // The table of each column.
  limit: Size,
  needed: Int,  // The fewest of the query's keys that a candidate has to match.
  left_out: Set<Span> = Set(),
  cap: Size? = none,  // The most rows that may match any one key.
  by_rows_kept: Bool = false,
  closest_fit: Bool = false,
  per_table: Size? = none,
}

// Whether it matters how many rows have a key. If not, a tally only needs its `matched`, which is
// quicker to count.
pub fn Terms.counts_rows(self) -> Bool { @cap is not none or @by_rows_kept or @closest_fit }

// Returns the columns of the tables that aren't left out.
pub fn Terms.columns(self) -> List<Size> {
  claim result.all_distinct(column => column)
  claim every column: Size { result.has(column) == @includes(column) }

  var columns = List<Size>.filled_by(@spans.size, column => column)
  if not @left_out.is_empty() { columns.retain(column => not @left_out.has(@spans[column])) }
  columns
}

// Returns the entry of a candidate from among those columns, or none if it can't be suggested.
pub fn Terms.entry(self, tally: Tally, first: Size, second: Size) -> Entry? {
  if tally.matched < @needed or tally.is_over_cap { return none }
  score = if @by_rows_kept { tally.kept } else { tally.matched }
  if not @closest_fit { return Entry { score, first, second } }
  unused_rows = i128(@spans[first].rows) - tally.matched - tally.duplicates
  Entry { score, added_rows: tally.added_rows, unused_rows, first, second }
}

// The claims are written in these terms.

// The order that callers are promised. It's kept apart from `is_worse`, so that a slip there can't
// change the promise.
pub spec fn is_ahead(a: Entry, b: Entry) -> Bool {
  if a.score != b.score { return a.score > b.score }
  if a.added_rows != b.added_rows { return a.added_rows < b.added_rows }
  if a.unused_rows != b.unused_rows { return a.unused_rows < b.unused_rows }
  if a.first != b.first { return a.first < b.first }
  a.second < b.second
}

// Whether there's a span for each of the store's columns, and its columns are all as long as that
// one.
pub spec fn are_spans(spans: [Span], store: Store) -> Bool {
  spans.size == store.columns().size and every column, table in spans {
    table.first <= table.end <= spans.size and every other in table.first..table.end {
      store.row_count(other) == store.row_count(column)
    }
  }
}

pub spec fn Terms.includes(self, column: Int) -> Bool {
  @spans.get(column) is some(table) and not @left_out.has(table)
}

// `rows` has the key in each of the query's rows, and `cells` has it in each of the candidate's.
// Both are in the form that's compared.
pub spec fn Terms.totals<K: Exact>(self, rows: [K], keys: [K], cells: [K]) -> Totals {
  opaque
  totals_of(key_rows(rows, keys, cells), @cap)
}

pub spec fn key_rows<K: Exact>(rows: [K], keys: [K], cells: [K]) -> [KeyRows] {
  keys.map(key => KeyRows { repeats: rows.count_of(key), matches: cells.count_of(key) })
}

// Whether a candidate with these totals may be suggested, and this is its entry.
pub spec fn Terms.is_entry(self, entry: Entry, totals: Totals) -> Bool {
  @includes(entry.first)
    and totals.matched >= @needed
    and not totals.is_over_cap
    and entry.score == if @by_rows_kept { totals.kept } else { totals.matched }
    and if @closest_fit {
      entry.added_rows == totals.added_rows
        and entry.unused_rows == @spans[entry.first].rows - totals.matched - totals.duplicates
    } else {
      entry.added_rows == 0 and entry.unused_rows == 0
    }
}

// Whether a tally is right in all that these terms look at.
pub spec fn Terms.agrees(self, tally: Tally, totals: Totals) -> Bool {
  if @counts_rows() { return tally.totals() == totals }
  tally.matched == totals.matched and not tally.is_over_cap and not totals.is_over_cap
}

// Whether a tally errs only in the candidate's favor.
pub spec fn Terms.is_optimistic(self, tally: Tally, totals: Totals) -> Bool {
  tally.totals().is_part_of(totals)
    and tally.matched >= totals.matched
    and (tally.kept >= totals.kept or not @by_rows_kept)
}

pub spec fn is_at_least(bound: Entry?, entry: Entry) -> Bool {
  bound is some(best) and not is_ahead(entry, best)
}

// The totals, which go key by key, are those of joining row by row.
pub proof fn totals_are_the_joins<K: Exact>(terms: Terms, rows: [K], keys: [K], cells: [K]) {
  require keys.all_distinct(key => key), every key in keys { rows.has(key) }

  spec totals = terms.totals(rows, keys, cells)
  claim totals.matched == covered(keys, cells)
  claim totals.kept == rows.count(row => keys.has(row) and cells.has(row)) by {
    query.by_key_is_by_row(rows, keys, key => Int(cells.has(key)))
  }

  claim totals.matched + totals.duplicates == cells.count(cell => keys.has(cell)) by {
    query.by_key_is_by_row(cells, keys, _ => 1)
  }

  claim totals.kept + totals.added_rows
      == rows.sum(row => if keys.has(row) { cells.count_of(row) } else { 0 }) by {
    query.by_key_is_by_row(rows, keys, key => cells.count_of(key))
  }

  claim totals.is_over_cap
    == (terms.cap is some(cap) and any key in keys { cells.count_of(key) > cap })
  claim totals.matched <= totals.kept and 0 <= totals.duplicates <= totals.added_rows

  totals_by_key(terms, rows, keys, cells)
}

proof fn totals_by_key<K: Exact>(terms: Terms, rows: [K], keys: [K], cells: [K]) {
  require every key in keys { rows.has(key) }

  spec totals = terms.totals(rows, keys, cells)
  claim totals.matched == covered(keys, cells)
  claim totals.kept == query.by_key(rows, keys, key => Int(cells.has(key)))
  claim totals.matched + totals.duplicates == query.by_key(cells, keys, _ => 1)
  claim totals.kept + totals.added_rows == query.by_key(rows, keys, key => cells.count_of(key))
  claim totals.matched <= totals.kept and 0 <= totals.duplicates <= totals.added_rows

  if keys.size > 0 {
    before = keys[..keys.size - 1]
    totals_by_key(terms, rows, before, cells)
    prove key_rows(rows, keys, cells)[..keys.size - 1] == key_rows(rows, before, cells)
    tallies.one_more_key(key_rows(rows, keys, cells), terms.cap)
  }
}
