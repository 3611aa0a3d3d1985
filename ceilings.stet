// Works out ceilings, the rough bounds that go by each column's halves alone.

part of pair_ranking

// For each column, the most that it could give a pair of columns, as the first and as the second.
type Ceilings { as_first: List<Int>, as_second: List<Int> }

// Returns the ceilings on how many of `wanted` two columns could match, repeats included.
fn Ceilings.new(store: Store, wanted: [Pair]) -> Ceilings {
  claim result.are(store, (first, second) => ceiling_of(store, wanted, first, second))

  Ceilings {
    as_first: ceilings(store, wanted.map(pair => pair.0)),
    as_second: ceilings(store, wanted.map(pair => pair.1)),
  }
}

fn Ceilings.of(self, first: Size, second: Size) -> Int { min(@as_first[first], @as_second[second]) }

// A column that can't match the `needed` keys gets 0, so that it comes after all those that can.
fn ceilings_on_rows_kept(
  store: Store,
  rows: [Pair],
  keys: [Pair],
  key_ceilings: Ceilings,
  needed: Int,
) -> Ceilings {
  wanted = Set.of(keys)
  var kept = Ceilings.new(store, rows.filter(row => wanted.has(row)))
  for column in 0..store.column_count() {
    if key_ceilings.as_first[column] < needed { kept.as_first[column] = 0 }
    if key_ceilings.as_second[column] < needed { kept.as_second[column] = 0 }
  }

  kept
}

// Returns how many of `halves` each column holds, repeats included.
fn ceilings(store: Store, halves: [Text]) -> List<Int> {
  claim result == store.columns().map(cells => covered(halves, cells))

  distinct = Query<Text>.of(halves, _ => false)
  var totals = List.filled(store.column_count(), 0)
  for at, half in distinct.keys {
    invariant totals.size == store.columns().size
    invariant every column, cells in store.columns() {
      totals[column] == by_key(halves, distinct.keys[..at], key => Int(cells.has(key)))
    }

    invariant every total in totals { total <= by_key(halves, distinct.keys[..at], _ => 1) }

    proof query.by_key_is_by_row(halves, distinct.keys[..at + 1], _ => 1)
    credit(edit totals, store.holders_of(half), distinct.repeats[at])
  }

  prove every column, cells in store.columns() { totals[column] == covered(halves, cells) } by {
    query.by_key_is_by_row(halves, distinct.keys, key => Int(cells.has(key)))
  }

  totals
}

// The ceiling of two columns, or none if it shows that they can't be suggested.
fn Search.ceiling(self, first: Size, second: Size) -> Entry? {
  proved require @is_pair(first, second)
  claim if result is some(ceiling) {
    @is_bound(ceiling)
      and ceiling.first == first
      and ceiling.second == second
      and ceiling.score == score_ceiling(@store, @terms, @wanted, first, second)
      and key_ceiling(@store, @wanted, first, second) >= @terms.needed
  }

  claim every entry: Entry {
    if @is_entry_of(entry, first, second) { is_at_least(result, entry) }
  }

  claim never panics

  proof pair_is_bounded(self, first, second)
  @terms.entry(
    Tally { matched: @key_ceilings.of(first, second), kept: @score_ceilings.of(first, second) },
    first,
    second,
  )
}

// A ceiling for `first` with this second column, or with any that's tried later.
fn Search.ceiling_from(self, first: Size, second: Size) -> Entry? {
  proved require @is_pair(first, second)
  claim if result is some(ceiling) { ceiling.first == first }
  claim every entry: Entry {
    if @is_true(entry)
        and entry.first == first
        and @score_ceilings.as_second[entry.second] <= @score_ceilings.as_second[second] {
      is_at_least(result, entry)
    }
  } by {
    if @is_true(entry) { pair_is_bounded(self, entry.first, entry.second) }
  }

  claim never panics

  // A later one may keep no more rows and yet match more keys, though never more keys than rows.
  score = @score_ceilings.of(first, second)
  @terms.entry(Tally { matched: min(@key_ceilings.as_first[first], score), kept: score }, first, 0)
}

// A ceiling for all the pairs that begin with this column.
fn Search.column_ceiling(self, first: Size) -> Entry? {
  proved require @terms.includes(first)
  claim if result is some(ceiling) {
    ceiling.first == first and ceiling.score == column_score_ceiling(@store, @terms, @wanted, first)
  }

  claim every entry: Entry {
    if @is_true(entry) and entry.first == first {
      result is some(ceiling) and @waits_on(entry, ceiling)
    }
  }

  claim never panics

  second = try @best_second(first)
  ceiling = @ceiling_from(first, second)
  prove every entry: Entry {
    if @is_true(entry) and entry.first == first { ceiling is some(best) and @waits_on(entry, best) }
  } by {
    if @is_true(entry) and entry.first == first { pair_is_bounded(self, first, entry.second) }
  }

  ceiling
}

// The highest score among the ceilings of the pairs that begin with this column.
fn Search.column_score(self, first: Size) -> Int {
  proved require first < @terms.spans.size
  claim result == column_score_ceiling(@store, @terms, @wanted, first)

  @score_ceilings.of(first, @best_second(first) else return 0)
}

// The second column that gives it that score, or none if the table has no other.
fn Search.best_second(self, first: Size) -> Size? {
  proved require first < @terms.spans.size
  claim if result is some(second) {
    @is_pair(first, second)
      and @score_ceilings.of(first, second) == column_score_ceiling(@store, @terms, @wanted, first)
  }

  claim every other: Size {
    if @is_pair(first, other) and other != first {
      result is some(second)
        and @score_ceilings.as_second[other] <= @score_ceilings.as_second[second]
    }
  }

  table = @terms.spans[first]
  seconds = @seconds[table]
  prove every other in table.first..table.end { seconds.has(other) }
  second = try seconds.first_where(column => column != first)
  prove seconds.has(second)

  prove every other in table.first..table.end {
    other == first
      or score_ceiling(@store, @terms, @wanted, first, other)
        <= score_ceiling(@store, @terms, @wanted, first, second)
  }

  second
}

// The claims are written in these terms.

// How many keys have their first half in one column, or their second half in the other, whichever
// is fewer.
spec fn ceiling_of(store: Store, keys: [Pair], first: Int, second: Int) -> Int {
  min(
    covered(keys.map(key => key.0), store.columns().get(first) else []),
    covered(keys.map(key => key.1), store.columns().get(second) else []),
  )
}

// The ceiling on the keys that two columns match. A key with a half that's in no table isn't
// counted.
spec fn key_ceiling(store: Store, wanted: Query<Pair>, first: Int, second: Int) -> Int {
  ceiling_of(store, findable(store, wanted.keys), first, second)
}

// The ceiling on two columns' score. It's 0 rows kept if they can't match enough keys.
spec fn score_ceiling(
  store: Store,
  terms: Terms,
  wanted: Query<Pair>,
  first: Int,
  second: Int,
) -> Int {
  matched = key_ceiling(store, wanted, first, second)
  if not terms.by_rows_kept { return matched }
  if matched < terms.needed { return 0 }
  ceiling_of(store, wanted.rows.filter(row => findable(store, wanted.keys).has(row)), first, second)
}

spec fn Ceilings.are(self, store: Store, ceiling: fn(Int, Int) -> Int) -> Bool {
  count = store.columns().size
  @as_first.size == count and @as_second.size == count and every first in 0..count {
    every second in 0..count {
      min(@as_first[first], @as_second[second]) == ceiling(first, second)
    }
  }
}

// The highest score ceiling of any pair that begins with this column.
spec fn column_score_ceiling(store: Store, terms: Terms, wanted: Query<Pair>, first: Int) -> Int {
  table = terms.spans.get(first) else return 0
  highest(table.first, table.end, second => {
    if second == first { 0 } else { score_ceiling(store, terms, wanted, first, second) }
  })
}

// The highest score in a range, or 0 if none is higher.
spec fn highest(start: Int, end: Int, score: fn(Int) -> Int) -> Int {
  claim result >= 0 and every at in start..end { score(at) <= result }
  claim result == 0 or any at in start..end { score(at) == result }
  decreases max(end - start, 0)

  if end <= start { 0 } else { max(highest(start, end - 1, score), score(end - 1)) }
}

proof fn ceiling_holds(store: Store, keys: [Pair], first: Size, second: Size) {
  require first < store.columns().size, second < store.columns().size
  claim covered(keys, pair_cells(store, first, second))
    <= keys.count(key => may_hold(store, first, second, key))
    <= ceiling_of(store, keys, first, second)

  // A pair that's in one row has a half in each column.
  prove every key in keys {
    if pair_cells(store, first, second).has(key) { may_hold(store, first, second, key) }
  }
}
