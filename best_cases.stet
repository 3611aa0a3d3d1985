// Turns the counts from overlap.stet into best cases, the tighter bounds that weighing gives, and
// proves that they're between the truth and the ceilings.

part of pair_ranking

// A best case for all the pairs that begin with this column.
fn Search.column_best_case(self, first: Size, halves: SecondHalves) -> Entry? {
  proved require @terms.includes(first) and @are_second_halves(halves, first)
  claim if result is some(case) { case.first == first }
  claim every entry: Entry {
    if @is_true(entry) and entry.first == first { result is some(case) and @waits_on(entry, case) }
  }

  claim never panics

  BestCase { matched, kept } = halves.together()
  best_case = @terms.entry(Tally { matched, kept }, first, 0)
  prove every entry: Entry {
    if @is_true(entry) and entry.first == first {
      best_case is some(case) and @waits_on(entry, case)
    }
  } by {
    if @is_true(entry) and entry.first == first {
      pair_is_bounded(self, first, entry.second)
      prove matched >= @best_case_count(first, entry.second, :keys)
        and kept >= @best_case_count(first, entry.second, :rows)
    }
  }

  best_case
}

// Returns the best cases of a column's pairs that could earn a place, best first.
fn Search.promising_best_cases(
  self,
  first: Size,
  halves: SecondHalves,
  places: Shortlist,
) -> List<Entry> {
  proved require @terms.includes(first)
    and @are_second_halves(halves, first)
    and @is_shortlist(places)
  claim @are_promising(result, first, places)
  claim never panics

  var cases = List<Entry>()
  for at, counts in halves.best_cases() {
    invariant every case in cases { @is_best_case(case) and case.first == first }
    invariant every entry: Entry {
      if @is_true(entry) and entry.first == first and entry.second < halves.table.first + at {
        places.settles(entry) or any case in cases { case.second == entry.second }
      }
    }

    second = halves.table.first + at
    prove counts.count(:keys) == @best_case_count(first, second, :keys)
      and counts.count(:rows) == @best_case_count(first, second, :rows)
    proof pair_is_bounded(self, first, second)
    case = @terms.entry(Tally { matched: counts.matched, kept: counts.kept }, first, second)
      else continue
    if second != first and places.admits(case) { cases.push(case) }
  }

  cases.sort_with(is_better)
  cases
}

// The claims are written in these terms.

spec fn Search.best_case_count(self, first: Int, second: Int, unit: Unit) -> Int {
  best_case_of(@store, @wanted.rows, @wanted.keys, first, second, unit)
}

// Whether two columns would have this entry, if each key that their values allow were in one row.
spec fn Search.is_best_case(self, case: Entry) -> Bool {
  totals = tallies.Totals {
    matched: @best_case_count(case.first, case.second, :keys),
    kept: @best_case_count(case.first, case.second, :rows),
    duplicates: 0,
    added_rows: 0,
    is_over_cap: false,
  }

  @is_pair(case.first, case.second) and case.second != case.first and @terms.is_entry(case, totals)
}

spec fn Search.are_second_halves(self, halves: SecondHalves, first: Int) -> Bool {
  @terms.spans.get(first) == halves.table and every second in halves.table.first..halves.table.end {
    every unit: Unit {
      halves.worth_to(second, unit) == @best_case_count(first, second, unit)
    }
  }
}

spec fn Search.are_promising(self, cases: [Entry], first: Int, places: Shortlist) -> Bool {
  (every case in cases { @is_best_case(case) and case.first == first })
    and (every i in 0..cases.size {
      every j in 0..i { not is_ahead(cases[i], cases[j]) }
    })
    and every entry: Entry {
      if @is_true(entry) and entry.first == first {
        places.settles(entry) or any case in cases { case.second == entry.second }
      }
    }
}

// The best case of two columns is between the truth and their ceiling.
proof fn pair_is_bounded(search: Search, first: Size, second: Size) {
  require search.is_pair(first, second)

  spec totals = search.totals(first, second)
  spec matched = search.best_case_count(first, second, :keys)
  spec kept = search.best_case_count(first, second, :rows)
  claim totals.matched == covered(search.wanted.keys, pair_cells(search.store, first, second))
  claim 0 <= totals.matched <= matched <= search.key_ceilings.of(first, second)
  claim totals.matched <= totals.kept <= kept and matched <= kept <= max_rows
  claim 0 <= totals.duplicates <= totals.added_rows
  claim if search.terms.cap is none { not totals.is_over_cap }
  claim if search.terms.by_rows_kept and matched >= search.terms.needed {
    kept <= search.score_ceilings.of(first, second)
  }

  rows = search.wanted.rows
  keys = search.wanted.keys
  cells = pair_cells(search.store, first, second)
  totals_are_the_joins(search.terms, rows, keys, cells)
  best_case_is_bounded(search.store, rows, keys, first, second)
}

proof fn best_case_is_bounded(store: Store, rows: [Pair], keys: [Pair], first: Size, second: Size) {
  require first < store.columns().size, second < store.columns().size
  require keys.all_distinct(key => key), every key in keys { rows.has(key) }

  spec cells = pair_cells(store, first, second)
  spec found = findable(store, keys)
  spec matched = best_case_of(store, rows, keys, first, second, :keys)
  spec kept = best_case_of(store, rows, keys, first, second, :rows)
  claim covered(keys, cells) <= matched <= ceiling_of(store, found, first, second)
  claim rows.count(row => keys.has(row) and cells.has(row)) <= kept
  claim kept <= ceiling_of(store, rows.filter(row => found.has(row)), first, second)
  claim matched <= kept <= rows.size by {
    // Each key is in at least one row.
    prove every key in keys { rows.count_of(key) >= 1 }
    sum_le(
      keys,
      key => Int(may_hold(store, first, second, key)),
      key => rows.count_of(key) * Int(may_hold(store, first, second, key)),
    )
  }

  prove every key in keys {
    if may_hold(store, first, second, key) { store.has(key.0) and store.has(key.1) }
  }

  prove matched == keys.count(key => may_hold(store, first, second, key))
  prove matched == found.count(key => may_hold(store, first, second, key))
  ceiling_holds(store, keys, first, second)
  ceiling_holds(store, found, first, second)

  query.by_key_is_by_row(rows, keys, key => Int(may_hold(store, first, second, key)))
  prove kept == query.by_key(rows, keys, key => Int(may_hold(store, first, second, key)))
  prove kept == rows.count(row => keys.has(row) and may_hold(store, first, second, row))
  prove kept == rows.filter(row => keys.has(row)).count(row => may_hold(store, first, second, row))
  prove kept == rows.filter(row => found.has(row)).count(row => may_hold(store, first, second, row))
  ceiling_holds(store, rows.filter(row => keys.has(row)), first, second)
  ceiling_holds(store, rows.filter(row => found.has(row)), first, second)
  prove rows.count(row => keys.has(row) and cells.has(row))
    == covered(rows.filter(row => keys.has(row)), cells)
}
