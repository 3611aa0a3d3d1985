// The terms of one search: which candidates it may suggest, and what it ranks them by. A candidate
// is a column, or an ordered pair of columns.

// The columns of one table, from `first` up to but not `end`, and how many rows they have.
pub data Span { first: Size, end: Size, rows: Size }

// A candidate, and what it's ranked by. A single column is both `first` and `second`.
pub data Entry { score: Int, first: Size, second: Size }

pub fn is_worse(a: Entry, b: Entry) -> Bool {
  claim result == is_ahead(b, a)

  (a.score, b.first, b.second) < (b.score, a.first, a.second)
}

pub data Terms {
  tables: [Span],  // The table of each column.
  limit: Size,
  needed: Int,  // The fewest of the query's keys that a candidate has to match.
  left_out: Set<Span> = Set(),
  per_table: Size? = none,
}

// Returns the columns of the tables that aren't left out.
pub fn Terms.columns(self) -> List<Size> {
  claim result.all_distinct(column => column)
  claim every column: Size { result.has(column) == @includes(column) }

  var columns = List<Size>.filled_by(@tables.size, column => column)
  if not @left_out.is_empty() { columns.retain(column => not @left_out.has(@tables[column])) }
  columns
}

// Returns the entry of a candidate from among those columns, or none if it can't be suggested.
pub fn Terms.entry(self, matched: Int, first: Size, second: Size) -> Entry? {
  if matched < @needed { return none }
  Entry { score: matched, first, second }
}

// The claims are written in these terms.

// The order that callers are promised: the higher score, then the earlier first column, and then
// the earlier second. It's kept apart from `is_worse`, so that a slip there can't change the
// promise.
pub spec fn is_ahead(a: Entry, b: Entry) -> Bool {
  if a.score != b.score { return a.score > b.score }
  if a.first != b.first { return a.first < b.first }
  a.second < b.second
}

pub spec fn Terms.includes(self, column: Int) -> Bool {
  @tables.get(column) is some(table) and not @left_out.has(table)
}

// Whether a candidate that matches this many keys may be suggested, and this is its entry.
pub spec fn Terms.is_entry(self, entry: Entry, matched: Int) -> Bool {
  @includes(entry.first) and matched >= @needed and entry.score == matched
}
