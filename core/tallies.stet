// Running totals of how a candidate's rows match the query's keys.

pub data Tally {
  matched: Int = 0,           // The keys that have a match.
  kept: Int = 0,              // The query's rows that have a match.
  is_over_cap: Bool = false,  // Whether some key has too many.
}

// Records that the rows which match one key have gone from `was` to `now`. The key is in `repeats`
// of the query's rows.
pub fn Tally.add(edit self, repeats: Int, was: Size, now: Size, cap: Size?) {
  if was == 0 and now > 0 {
    @matched += 1
    @kept += repeats
  }

  if cap is some(most) and now > most { @is_over_cap = true }
}

// The claims are written in these terms.

// What a tally should come to.
pub spec data Totals { matched: Int, kept: Int, is_over_cap: Bool }

// `repeats` and `matches` give the number of rows that have a key, in the query and in the
// candidate.
pub spec fn totals_of<K: Exact>(
  keys: [K],
  repeats: fn(K) -> Int,
  matches: fn(K) -> Int,
  cap: Size?,
) -> Totals {
  Totals {
    matched: keys.count(key => matches(key) > 0),
    kept: keys.sum(key => if matches(key) > 0 { repeats(key) } else { 0 }),
    is_over_cap: cap is some(most) and any key in keys { matches(key) > most },
  }
}

pub spec fn Tally.totals(self) -> Totals {
  Totals { matched: @matched, kept: @kept, is_over_cap: @is_over_cap }
}
