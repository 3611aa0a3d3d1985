// Running totals of how a candidate's rows match the query's keys.

pub data Tally {
  matched: Int = 0,           // The keys that have a match.
  is_over_cap: Bool = false,  // Whether some key has too many.
}

// Records that the rows which match one key have gone from `was` to `now`.
pub fn Tally.add(edit self, was: Size, now: Size, cap: Size?) {
  @matched += Int(was == 0 and now > 0)
  if cap is some(most) and now > most { @is_over_cap = true }
}

// The claims are written in these terms.

// What a tally should come to.
pub spec data Totals { matched: Int, is_over_cap: Bool }

// `matches` gives the number of the candidate's rows that match a key.
pub spec fn totals_of<K: Exact>(keys: [K], matches: fn(K) -> Int, cap: Size?) -> Totals {
  Totals {
    matched: keys.count(key => matches(key) > 0),
    is_over_cap: cap is some(most) and any key in keys { matches(key) > most },
  }
}

pub spec fn Tally.totals(self) -> Totals { Totals { matched: @matched, is_over_cap: @is_over_cap } }
