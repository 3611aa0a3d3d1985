// Running totals of how a candidate's rows match the query's keys.

pub data Tally {
  matched: Int = 0,           // The keys that have a match.
  kept: Int = 0,              // The query's rows that have a match.
  duplicates: i128 = 0,       // The candidate's rows that match a key which another already has.
  added_rows: i128 = 0,       // How many more rows a left join has than the query.
  is_over_cap: Bool = false,  // Whether some key has too many matches.
}

// Records that the rows which match one key have gone from `was` to `now`. The key is in `repeats`
// of the query's rows.
pub fn Tally.add(edit self, repeats: Int, was: Size, now: Size, cap: Size?) {
  is_new = Int(was == 0 and now > 0)
  duplicates = now - was - is_new
  @matched += is_new
  @kept += is_new * repeats
  @duplicates += duplicates
  @added_rows += i128(duplicates) * i128(repeats)
  if cap is some(most) and now > most { @is_over_cap = true }
}

// Combines the tallies of two sets of keys that have none in common.
pub fn Tally.plus(self, other: Tally) -> Tally {
  Tally {
    matched: @matched + other.matched,
    kept: @kept + other.kept,
    duplicates: @duplicates + other.duplicates,
    added_rows: @added_rows + other.added_rows,
    is_over_cap: @is_over_cap or other.is_over_cap,
  }
}

// The claims are written in these terms.

// What a tally should come to.
pub spec data Totals {
  matched: Int,
  kept: Int,
  duplicates: Int,
  added_rows: Int,
  is_over_cap: Bool,
}

// `repeats` and `matches` give the number of rows that have a key, in the query and in the
// candidate.
pub spec fn totals_of<K: Exact>(
  keys: [K],
  repeats: fn(K) -> Int,
  matches: fn(K) -> Int,
  cap: Size?,
) -> Totals {
  Totals {
    matched: keys.count(key => matches(key) > 0),
    kept: keys.sum(key => if matches(key) > 0 { repeats(key) } else { 0 }),
    duplicates: keys.sum(key => max(matches(key) - 1, 0)),
    added_rows: keys.sum(key => repeats(key) * max(matches(key) - 1, 0)),
    is_over_cap: cap is some(most) and any key in keys { matches(key) > most },
  }
}

pub spec fn Tally.totals(self) -> Totals {
  Tally { matched, kept, duplicates, added_rows, is_over_cap } = self
  Totals { matched, kept, duplicates, added_rows, is_over_cap }
}
