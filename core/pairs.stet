// Matches pairs of values against two columns of one table, row by row.

import ./query { covered }
import ./store { Store }
import ./tallies { Tally, Totals, totals_of }

// How many rows a tally reads before it asks again whether to go on. It affects only the speed.
const batch_rows = 64

pub type Pair = (Text, Text)
type IdPair = (u32, u32)

// A query's pairs as the store's ids. One that has a value that's in no table is none in `ids`, and
// isn't in `known`, which has the positions of the others. `first_halves` has the first id of each
// known pair.
pub type Lookup { ids: List<IdPair?>, known: Map<IdPair, Size>, first_halves: Set<u32> }
  claim every pair: IdPair { @known.has(pair) == @ids.has(pair) }
  claim every pair, at in @known {
    at < @ids.size and @ids[at] == pair and @first_halves.has(pair.0)
  }
  claim every id in @first_halves { @begins_a_pair(id) }

pub fn Lookup.new(store: Store, keys: [Pair]) -> Lookup {
  claim result.is_for(store, keys)
  claim if keys.all_distinct(key => key) { result.is_distinct() }

  ids = keys.map(key => ids_of(store, key))
  var known = Map<IdPair, Size>(), first_halves = Set<u32>()
  known.reserve(ids.size)
  for at, each in ids {
    pair = each else continue
    known[pair] = at
    first_halves.add(pair.0)
  }

  Lookup { ids, known, first_halves }
}

fn ids_of(store: Store, key: Pair) -> IdPair? {
  claim every pair: IdPair { (result == pair) == spells(store, pair, key) }

  (try store.id_of(key.0), try store.id_of(key.1))
}

// Returns how many rows match each of the query's pairs, given the cells of two columns.
pub fn Lookup.matches(self, firsts: [u32], seconds: [u32]) -> List<Size> {
  require firsts.size == seconds.size
  proved require firsts.size == seconds.size
  claim result == @ids.map(ids => rows_with(ids, zip(firsts, seconds)))

  var rows = Map<IdPair, Int>()
  for row, first in firsts {
    invariant every each, _ in @known {
      (rows.get(each) else 0) == zip(firsts, seconds)[..row].count_of(each)
    }

    pair = (first, seconds[row])
    if @known.has(pair) { rows.increment(pair) }
  }

  @ids.map(ids => if ids is some(pair) { rows.get(pair) else 0 } else { 0 })
}

// The rows whose cell in some column begins one of the query's pairs, of those before `end`.
pub data Sifted { rows: List<Size> = [], end: Size = 0 }

// Carries on sifting a column's cells, up to `end`.
pub fn Lookup.sift(self, firsts: [u32], edit sifted: Sifted, end: Size) {
  proved require @is_sifted(sifted, firsts) and sifted.end <= end <= firsts.size
  claim @is_sifted(sifted, firsts) and sifted.end == end
  claim (old sifted).rows.is_prefix_of(sifted.rows)

  for row in sifted.end..end {
    if @first_halves.has(firsts[row]) { sifted.rows.push(row) }
  }

  sifted.end = end
}

// Tallies the rows of two columns, and sifts only as many as it reads. It gives up, and returns
// none, once `can_win` rejects the tally so far.
pub fn Lookup.tally(
  self,
  firsts: [u32],
  seconds: [u32],
  edit sifted: Sifted,
  repeats: [Int],
  cap: Size?,
  can_win: fn(Tally) -> Bool,
) -> Tally? {
  proved require firsts.size == seconds.size and @is_sifted(sifted, firsts) and @is_distinct()
  spec totals = @totals(repeats, zip(firsts, seconds), cap)
  claim @is_sifted(sifted, firsts)
  claim if result is some(whole) { whole.totals() == totals }

  var tally = Tally {}, found = Map<Size, Size>(), at = 0
  while at < sifted.rows.size or sifted.end < firsts.size {
    decreases (firsts.size - sifted.end, sifted.rows.size - at)

    if at == sifted.rows.size {
      @sift(firsts, edit sifted, min(sifted.end + batch_rows, firsts.size))
      continue
    }

    row = sifted.rows[at]
    if @known.get((firsts[row], seconds[row])) is some(key) {
      edit rows = found.get_or_insert(key, 0)
      tally.add(repeats[key], rows, rows + 1, cap)
      rows += 1
    }

    at += 1
    if (tally.is_over_cap or at % batch_rows == 0) and not can_win(tally) { return none }
  }

  tally
}

// Returns how many of the query's pairs are in these rows of two columns.
pub fn Lookup.matched(self, firsts: [u32], seconds: [u32], rows: [Size]) -> Size {
  require firsts.size == seconds.size
  proved require firsts.size == seconds.size
  proved require @has_all_candidates(rows, firsts) and @is_distinct()
  claim result == @ids.count(ids => rows_with(ids, zip(firsts, seconds)) > 0)

  spec cells = zip(firsts, seconds)
  var found = Set<IdPair>()
  for at, row in rows {
    invariant every each: IdPair {
      found.has(each) == (@known.has(each) and any i in 0..at { cells[rows[i]] == each })
    }

    invariant found.size == @ids.count(ids => ids is some(each) and found.has(each))

    spec before = found
    pair = (firsts[row], seconds[row])
    if @known.has(pair) { found.add(pair) }
    proof one_more_found(self, before, found, pair)
  }

  prove every each, _ in @known { found.has(each) == cells.has(each) }
  proof count_same(
    @ids,
    ids => ids is some(each) and found.has(each),
    ids => rows_with(ids, cells) > 0,
  )
  found.size
}

// The claims are written in these terms.

// The pair of values in each row of two columns.
pub spec fn pair_cells(store: Store, first: Int, second: Int) -> [Pair] {
  zip(store.columns().get(first) else [], store.columns().get(second) else [])
}

spec fn zip<T: Exact>(firsts: [T], seconds: [T]) -> [(T, T)] {
  range_list(0, min(firsts.size, seconds.size)).map(row => (firsts[row], seconds[row]))
}

pub spec fn Lookup.is_for(self, store: Store, keys: [Pair]) -> Bool {
  @ids.size == keys.size and every at, key in keys {
    every pair: IdPair { (@ids[at] == pair) == spells(store, pair, key) }
  }
}

pub spec fn Lookup.is_distinct(self) -> Bool {
  every i in 0..@ids.size {
    every j in 0..i { @ids[i] is none or @ids[i] != @ids[j] }
  }
}

pub spec fn Lookup.totals(self, repeats: [Int], cells: [IdPair], cap: Size?) -> Totals {
  totals_of(
    range_list(0, @ids.size),
    key => repeats.get(key) else 0,
    key => if @ids.get(key) is some(ids) { rows_with(ids, cells) } else { 0 },
    cap,
  )
}

pub spec fn Lookup.is_sifted(self, sifted: Sifted, firsts: [u32]) -> Bool {
  sifted.end <= firsts.size
    and sifted.rows == range_list(0, sifted.end).filter(row => @begins_a_pair(firsts[row]))
}

pub spec fn Lookup.has_all_candidates(self, rows: [Size], firsts: [u32]) -> Bool {
  (every row in rows { row < firsts.size }) and every row, first in firsts {
    not @first_halves.has(first) or any each in rows { each == row }
  }
}

pub spec fn Lookup.begins_a_pair(self, id: u32) -> Bool {
  any pair, _ in @known { pair.0 == id }
}

spec fn spells(store: Store, pair: IdPair, key: Pair) -> Bool {
  store.stands_for(pair.0, key.0) and store.stands_for(pair.1, key.1)
}

spec fn rows_with(ids: IdPair?, cells: [IdPair]) -> Int {
  if ids is some(pair) { cells.count_of(pair) } else { 0 }
}

// Counting a pair's ids is the same as counting the pair.
pub proof fn ids_count_alike(
  lookup: Lookup,
  store: Store,
  keys: [Pair],
  first: Size,
  second: Size,
) {
  require lookup.is_for(store, keys), first < store.columns().size, second < store.columns().size

  spec ids = zip(store.cells_of(first), store.cells_of(second))
  spec cells = pair_cells(store, first, second)
  claim every at, key in keys { rows_with(lookup.ids[at], ids) == cells.count_of(key) }
  claim lookup.ids.count(each => rows_with(each, ids) > 0) == covered(keys, cells)

  prove ids.size == cells.size and every row, pair in ids { spells(store, pair, cells[row]) }
  prove every at, key in keys { rows_with(lookup.ids[at], ids) == cells.count_of(key) } by {
    counts_alike(lookup.ids[at], ids, key, cells)
  }

  prove lookup.ids.map(each => rows_with(each, ids) > 0) == keys.map(key => cells.has(key))
}

proof fn counts_alike<K: Exact>(wanted: IdPair?, ids: [IdPair], key: K, cells: [K]) {
  require ids.size == cells.size,
    every row, pair in ids { (wanted == pair) == identical(cells[row], key) }
  claim rows_with(wanted, ids) == cells.count_of(key)

  if ids.size > 0 {
    counts_alike(wanted, ids[..ids.size - 1], key, cells[..cells.size - 1])
  }
}

proof fn one_more_found(lookup: Lookup, before: Set<IdPair>, after: Set<IdPair>, pair: IdPair) {
  require lookup.is_distinct()
  require every each: IdPair {
    after.has(each) == (before.has(each) or (each == pair and lookup.known.has(pair)))
  }

  claim lookup.ids.count(ids => ids is some(each) and after.has(each))
    == lookup.ids.count(ids => ids is some(each) and before.has(each))
      + Int(lookup.known.has(pair) and not before.has(pair))
}
