// The terms of one search: which candidates it may suggest, and what it ranks them by. A candidate
// is a column, or an ordered pair of columns.

// The columns of one table, from `first` up to but not `end`, and how many rows they have.
pub data Span { first: Size, end: Size, rows: Size }

// A candidate, and what it's ranked by. A single column is both `first` and `second`.
pub data Entry { score: Int, first: Size, second: Size }

pub fn is_worse(a: Entry, b: Entry) -> Bool {
  claim result == is_ahead(b, a)

  (a.score, b.first, b.second) < (b.score, a.first, a.second)
}

pub data Terms {
  tables: [Span],  // The table of each column.
  limit: Size,
  needed: Int,  // The fewest of the query's keys that a candidate has to match.
}

// Returns the entry of a candidate that matches this many keys, or none if it can't be suggested.
pub fn Terms.entry(self, matched: Int, first: Size, second: Size) -> Entry? {
  if matched < @needed { return none }
  Entry { score: matched, first, second }
}

// The claims are written in these terms.

// The order that callers are promised: the higher score, then the earlier first column, and then
// the earlier second. It's kept apart from `is_worse`, so that a slip there can't change the
// promise.
pub spec fn is_ahead(a: Entry, b: Entry) -> Bool {
  if a.score != b.score { return a.score > b.score }
  if a.first != b.first { return a.first < b.first }
  a.second < b.second
}

// Whether a candidate that matches this many keys may be suggested, and this is its entry.
pub spec fn Terms.is_entry(self, entry: Entry, matched: Int) -> Bool {
  entry.first < @tables.size and matched >= @needed and entry.score == matched
}
