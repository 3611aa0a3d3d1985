// The analyst's side of a join, and what joining it to a column would do. A key is a value, or a
// pair of values.

// A column has under 2^32 rows, so joining this many rows to it gives a size that fits in an Int.
pub const safe_rows: Int = 1 << 31

// How many of a query's distinct keys a column has. Blanks count in neither number.
pub data Coverage { matched: Size, total: Size }

// From 0 to 1. It's none if the query had only blanks, which is never so in a search's results.
pub fn Coverage.fraction(self) -> F64? {
  claim (result is none) == (@total == 0)

  if @total == 0 { none } else { F64(@matched) / F64(@total) }
}

// What a join would do to the query's rows, repeats and blanks included.
pub data JoinSize {
  kept: Size,          // The rows that match at least one row of the table.
  dropped: Size,       // The rows that match none, which an inner join loses.
  multiplied: Size,    // The kept rows that match several, and so come out more than once.
  most_matches: Size,  // The most table rows that any one row matches.
  inner_rows: Int,     // The rows in the result of an inner join.
}

// The rows in the result of a left join, where a row with no match comes out once.
pub fn JoinSize.left_rows(self) -> Int {
  claim every partners: [Int] {
    if @is_of(partners) and partners.all(found => found >= 0) {
      result == partners.sum(found => max(found, 1))
    }
  }

  @inner_rows + @dropped
}

// `keys` has each key that isn't blank once, in the order that they first appear, and `repeats` has
// how many of the rows each is in.
pub type Query<K: Key + Copy> {
  pub readonly rows: [K],
  pub readonly keys: List<K>,
  pub readonly repeats: List<Int>,
}
  claim @keys.all_distinct(key => key) and @repeats.size == @keys.size
  claim every at, key in @keys { @repeats[at] == @rows.count_of(key) and @rows.has(key) }

// Blanks are left out here and nowhere else. A table's blanks are indexed like any other value, and
// never match because no query looks them up.
pub fn Query.of<K: Key + Copy>(rows: [K], is_blank: fn(K) -> Bool) -> Query<K> {
  claim result.rows == rows and result.keys == distinct(rows).filter(key => not is_blank(key))

  var repeats = count_repeats(rows)
  spec all = repeats.entry_list()
  repeats.retain((key, _) => not is_blank(key))
  proof filter_then_map(all, entry => entry.key, key => not is_blank(key))
  prove repeats.keys() == all.filter(entry => not is_blank(entry.key)).map(entry => entry.key)
  Query { rows, keys: repeats.keys(), repeats: repeats.values() }
}

fn count_repeats<K: Key + Copy>(rows: [K]) -> Map<K, Int> {
  claim result.keys() == distinct(rows)
  claim every key, count in result { count == rows.count_of(key) }

  var repeats = Map<K, Int>()
  for at, key in rows {
    invariant repeats.keys() == distinct(rows[..at])
    invariant every each: K { (repeats.get(each) else 0) == rows[..at].count_of(each) }

    repeats.increment(key)
  }

  repeats
}

// In these methods, `matches` has the number of table rows that match each of the query's keys.

pub fn Query.coverage(self, matches: [Size]) -> Coverage {
  require matches.size == @keys.size

  Coverage { matched: matches.count(rows => rows > 0), total: @keys.size }
}

pub fn Query.unmatched(self, matches: [Size], limit: Size) -> List<K> {
  require matches.size == @keys.size
  spec missing = @keys.filter(key => @matches_of(matches, key) == 0)
  claim result == missing[..min(limit, missing.size)]

  var examples = List<K>()
  for at, key in @keys {
    if examples.size == limit { break }
    if matches[at] == 0 { examples.push(key) }
  }

  examples
}

pub fn Query.join_size(self, matches: [Size]) -> JoinSize {
  require matches.size == @keys.size
  spec partners = @rows.map(row => @matches_of(matches, row))
  claim result.is_of(partners)
  claim never panics except [join_too_large]
  claim before join_too_large { partners.sum() > Int.max_value() }
  claim before join_too_large {
    @rows.size > safe_rows or any rows in matches { rows >= 1 << 32 }
  }

  prove every at, key in @keys { @matches_of(matches, key) == matches[at] }
  var kept = 0, multiplied = 0, inner_rows = i128(0)
  for at, repeats in @repeats {
    invariant kept == by_key(@rows, @keys[..at], key => Int(@matches_of(matches, key) > 0))
    invariant multiplied == by_key(@rows, @keys[..at], key => Int(@matches_of(matches, key) > 1))
    invariant inner_rows == by_key(@rows, @keys[..at], key => @matches_of(matches, key))
    invariant 0 <= multiplied <= kept and 0 <= inner_rows <= kept * (1 << 56)

    proof by_key_is_by_row(@rows, @keys[..at + 1], key => Int(@matches_of(matches, key) > 0))
    if matches[at] > 0 { kept += repeats }
    if matches[at] > 1 { multiplied += repeats }
    inner_rows += i128(repeats) * i128(matches[at])
  }

  proof by_key_is_by_row(@rows, @keys, key => Int(@matches_of(matches, key) > 0))
  proof by_key_is_by_row(@rows, @keys, key => Int(@matches_of(matches, key) > 1))
  proof by_key_is_by_row(@rows, @keys, key => @matches_of(matches, key))
  JoinSize {
    kept,
    dropped: @rows.size - kept,
    multiplied,
    most_matches: matches.max() else 0,
    inner_rows: Int.of(inner_rows) else join_too_large(),
  }
}

// This is the only panic that a search or a check can reach.
pub fn join_too_large() -> never { panic("the join would have 2^63 rows or more") }

// The claims are written in these terms.

// Each item once, in the order that they first appear.
pub spec fn distinct<K: Exact>(items: [K]) -> [K] {
  claim result.all_distinct(item => item)
  claim every item in result { items.has(item) }
  claim every item in items { result.has(item) }

  last = items.last() else return []
  before = distinct(items[..items.size - 1])
  if before.has(last) { before } else { before + [last] }
}

// How many of the keys are among the cells.
pub spec fn covered<K: Exact>(keys: [K], cells: [K]) -> Int { keys.count(key => cells.has(key)) }

// Whether this is the size of a join in which each of the query's rows finds this many partners.
pub spec fn JoinSize.is_of(self, partners: [Int]) -> Bool {
  @kept == partners.count(found => found > 0)
    and @dropped == partners.count(found => found == 0)
    and @multiplied == partners.count(found => found > 1)
    and @inner_rows == partners.sum()
    and (every found in partners { found <= @most_matches })
    and (@most_matches == 0 or any found in partners { found == @most_matches })
}

// A blank isn't among the keys, so it has no matches.
pub spec fn Query.matches_of(self, matches: [Size], key: K) -> Int {
  claim result >= 0

  if @keys.find(key) is some(at) and at < matches.size { matches[at] } else { 0 }
}

pub spec fn by_key<K: Exact>(rows: [K], keys: [K], weight: fn(K) -> Int) -> Int {
  keys.sum(key => rows.count_of(key) * weight(key))
}

// Multiplying each distinct key's weight by its repeats is the same as going through the rows one
// by one.
pub proof fn by_key_is_by_row<K: Exact>(rows: [K], keys: [K], weight: fn(K) -> Int) {
  require keys.all_distinct(key => key)
  claim by_key(rows, keys, weight) == rows.sum(row => if keys.has(row) { weight(row) } else { 0 })

  if rows.last() is some(last) {
    before = rows[..rows.size - 1]
    by_key_is_by_row(before, keys, weight)
    if keys.find(last) is some(at) {
      sum_differs_at(
        keys,
        at,
        key => rows.count_of(key) * weight(key),
        key => before.count_of(key) * weight(key),
      )
    }
  }
}

pub proof fn repeats_fit<K: Key + Copy>(wanted: Query<K>) {
  claim wanted.repeats.sum() <= wanted.rows.size and every count in wanted.repeats { count > 0 }

  prove wanted.repeats == wanted.keys.map(key => wanted.rows.count_of(key))

  by_key_is_by_row(wanted.rows, wanted.keys, _ => 1)
}

proof fn filter_then_map<T: Exact, K: Exact>(items: [T], key: fn(T) -> K, keep: fn(K) -> Bool) {
  claim items.filter(item => keep(key(item))).map(key) == items.map(key).filter(keep)
}
