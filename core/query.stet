// The analyst's side of a join, and what joining it to a column would do. A key is a value, or a
// pair of values.

// How many of a query's distinct keys a column has. Blanks count in neither number.
pub data Coverage { matched: Size, total: Size }

// From 0 to 1. It's none if the query had only blanks, which is never so in a search's results.
pub fn Coverage.fraction(self) -> F64? {
  if @total == 0 { none } else { F64(@matched) / F64(@total) }
}

// What a join would do to the query's rows, repeats and blanks included.
pub data JoinSize {
  kept: Size,          // The rows that match at least one row of the table.
  dropped: Size,       // The rows that match none, which an inner join loses.
  multiplied: Size,    // The kept rows that match several, and so come out more than once.
  most_matches: Size,  // The most table rows that any one row matches.
  inner_rows: Int,     // The rows in the result of an inner join.
}

// The rows in the result of a left join, where a row with no match comes out once.
pub fn JoinSize.left_rows(self) -> Int { @inner_rows + @dropped }

// `keys` has each key that isn't blank once, in the order that they first appear, and `repeats` has
// how many rows each is in. `rows` counts the blank rows too.
pub type Query<K: Key + Copy> { pub readonly keys: List<K>, repeats: List<Int>, rows: Size }

// Blanks are left out here and nowhere else. A table's blanks are indexed like any other value, and
// never match because no query looks them up.
pub fn Query.of<K: Key + Copy>(rows: [K], is_blank: fn(K) -> Bool) -> Query<K> {
  var repeats = Map<K, Int>()
  for key in rows { repeats.increment(key) }
  repeats.retain((key, _) => not is_blank(key))
  Query { keys: repeats.keys(), repeats: repeats.values(), rows: rows.size }
}

// In these methods, `matches` has the number of table rows that match each of the query's keys.

pub fn Query.coverage(self, matches: [Size]) -> Coverage {
  require matches.size == @keys.size

  Coverage { matched: matches.count(rows => rows > 0), total: @keys.size }
}

pub fn Query.unmatched(self, matches: [Size], limit: Size) -> List<K> {
  require matches.size == @keys.size

  var examples = List<K>()
  for at, key in @keys {
    if examples.size == limit { break }
    if matches[at] == 0 { examples.push(key) }
  }

  examples
}

pub fn Query.join_size(self, matches: [Size]) -> JoinSize {
  require matches.size == @keys.size

  var kept = 0, multiplied = 0, inner_rows = 0
  for at, repeats in @repeats {
    if matches[at] > 0 { kept += repeats }
    if matches[at] > 1 { multiplied += repeats }
    inner_rows += repeats * matches[at]
  }

  JoinSize {
    kept,
    dropped: @rows - kept,
    multiplied,
    most_matches: matches.max() else 0,
    inner_rows,
  }
}
