// Running totals of how a candidate's rows match the query's keys.

// No list is longer than this.
pub const max_rows: Int = 1 << 56

pub data Tally {
  matched: Int = 0,           // The keys that have a match.
  kept: Int = 0,              // The query's rows that have a match.
  duplicates: i128 = 0,       // The candidate's rows that match a key which another already has.
  added_rows: i128 = 0,       // How many more rows a left join has than the query.
  is_over_cap: Bool = false,  // Whether some key has too many matches.
}

// Records that the rows which match one key have gone from `was` to `now`. The key is in `repeats`
// of the query's rows.
internal fn Tally.add(edit self, repeats: Int, was: Size, now: Size, cap: Size?) {
  proved require @totals().is_within(max_rows) and 0 < repeats <= max_rows and was <= now
  claim @totals() == (old self).totals().grown(repeats, was, now, cap)
  claim never panics

  is_new = Int(was == 0 and now > 0)
  duplicates = now - was - is_new
  @matched += is_new
  @kept += is_new * repeats
  @duplicates += duplicates
  @added_rows += i128(duplicates) * i128(repeats)
  if cap is some(most) and now > most { @is_over_cap = true }
}

// Combines the tallies of two sets of keys that have none in common.
pub fn Tally.plus(self, other: Tally) -> Tally {
  Tally {
    matched: @matched + other.matched,
    kept: @kept + other.kept,
    duplicates: @duplicates + other.duplicates,
    added_rows: @added_rows + other.added_rows,
    is_over_cap: @is_over_cap or other.is_over_cap,
  }
}

// The claims are written in these terms.

// What a tally should come to.
pub spec data Totals {
  matched: Int,
  kept: Int,
  duplicates: Int,
  added_rows: Int,
  is_over_cap: Bool,
}

// How many rows have one key, in the query and in the candidate.
pub spec data KeyRows { repeats: Int, matches: Int }

pub spec fn totals_of(keys: [KeyRows], cap: Size?) -> Totals {
  opaque
  Totals {
    matched: keys.count(key => key.matches > 0),
    kept: keys.sum(key => if key.matches > 0 { key.repeats } else { 0 }),
    duplicates: keys.sum(key => max(key.matches - 1, 0)),
    added_rows: keys.sum(key => key.repeats * max(key.matches - 1, 0)),
    is_over_cap: cap is some(most) and any key in keys { key.matches > most },
  }
}

pub spec fn Tally.totals(self) -> Totals {
  Tally { matched, kept, duplicates, added_rows, is_over_cap } = self
  Totals { matched, kept, duplicates, added_rows, is_over_cap }
}

pub spec fn Totals.grown(self, repeats: Int, was: Int, now: Int, cap: Size?) -> Totals {
  is_new = was == 0 and now > 0
  duplicates = max(now - 1, 0) - max(was - 1, 0)
  Totals {
    matched: @matched + Int(is_new),
    kept: @kept + if is_new { repeats } else { 0 },
    duplicates: @duplicates + duplicates,
    added_rows: @added_rows + repeats * duplicates,
    is_over_cap: @is_over_cap or (cap is some(most) and now > most),
  }
}

pub spec fn Totals.is_sum_of(self, a: Totals, b: Totals) -> Bool {
  @matched == a.matched + b.matched
    and @kept == a.kept + b.kept
    and @duplicates == a.duplicates + b.duplicates
    and @added_rows == a.added_rows + b.added_rows
    and @is_over_cap == (a.is_over_cap or b.is_over_cap)
}

// Whether these could be the totals of a query with this many rows.
pub spec fn Totals.is_within(self, rows: Int) -> Bool {
  0 <= @matched <= @kept <= rows and 0 <= @duplicates <= @added_rows <= rows * max_rows
}

// Whether more matches could turn these totals into `whole`. Each duplicate adds at least one row.
pub spec fn Totals.is_part_of(self, whole: Totals) -> Bool {
  0 <= whole.duplicates - @duplicates <= whole.added_rows - @added_rows
    and (whole.is_over_cap or not @is_over_cap)
}

pub proof fn totals_are_bounded(keys: [KeyRows], cap: Size?) {
  require every key in keys { key.repeats > 0 and 0 <= key.matches <= max_rows }
  claim totals_of(keys, cap).is_within(keys.sum(key => key.repeats))
  claim totals_of(keys, cap).matched == keys.count(key => key.matches > 0)

  if keys.last() is some(last) {
    totals_are_bounded(keys[..keys.size - 1], cap)
    one_more_key(keys, cap)
  }
}

pub proof fn one_more_key(keys: [KeyRows], cap: Size?) {
  claim if keys.last() is some(last) {
    totals_of(keys, cap)
      == totals_of(keys[..keys.size - 1], cap).grown(last.repeats, 0, last.matches, cap)
  }
}

pub proof fn one_more_match(before: [KeyRows], after: [KeyRows], at: Size, cap: Size?) {
  require at < before.size
  require after
    == before.with_item_at(at, KeyRows { ..before[at], matches: before[at].matches + 1 })
  require before[at].matches >= 0
  claim totals_of(after, cap)
    == totals_of(before, cap).grown(before[at].repeats, before[at].matches, after[at].matches, cap)
}

pub proof fn totals_add_up(a: [KeyRows], b: [KeyRows], cap: Size?) {
  claim totals_of(a + b, cap).is_sum_of(totals_of(a, cap), totals_of(b, cap))
}

pub proof fn order_is_ignored(a: [KeyRows], b: [KeyRows], cap: Size?) {
  require is_permutation(a, b)
  claim totals_of(a, cap) == totals_of(b, cap)
}

pub proof fn fewer_matches_are_part(part: [KeyRows], whole: [KeyRows], cap: Size?) {
  require part.size == whole.size
  require every at, key in part {
    0 < key.repeats == whole[at].repeats and key.matches <= whole[at].matches
  }

  claim totals_of(part, cap).is_part_of(totals_of(whole, cap))

  if part.size > 0 {
    fewer_matches_are_part(part[..part.size - 1], whole[..whole.size - 1], cap)
    one_more_key(part, cap)
  }
}
