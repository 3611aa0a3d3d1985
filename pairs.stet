// Matches pairs of values against two columns of one table, row by row.

import ./query { covered }
import ./store { Store }
import ./tallies { KeyRows, Tally, max_rows, totals_of }

// How many rows are tallied before a search can give up on them. It affects only the speed.
const batch_rows = 64

pub type Pair = (Text, Text)
type IdPair = (u32, u32)

// A query's pairs as the store's ids. One that has a value that's in no table is none in `ids`, and
// isn't in `known`, which has the positions of the others. `first_halves` has the first id of each
// known pair.
pub type Lookup {
  pub readonly ids: List<IdPair?>,
  known: Map<IdPair, Size>,
  pub readonly first_halves: Set<u32>,
}
  claim every pair: IdPair { @known.has(pair) == @ids.has(pair) }
  claim every pair, at in @known {
    at < @ids.size and @ids[at] == pair and @first_halves.has(pair.0)
  }
  claim every id in @first_halves { @begins_a_pair(id) }

pub fn Lookup.new(store: Store, keys: [Pair]) -> Lookup {
  claim result.is_for(store, keys)
  claim if keys.all_distinct(key => key) { result.is_distinct() }

  ids = keys.map(key => ids_of(store, key))
  var known = Map<IdPair, Size>(), first_halves = Set<u32>()
  known.reserve(ids.size)
  for at, each in ids {
    pair = each else continue
    known[pair] = at
    first_halves.add(pair.0)
  }

  Lookup { ids, known, first_halves }
}

fn ids_of(store: Store, key: Pair) -> IdPair? {
  claim every pair: IdPair { (result == pair) == spells(store, pair, key) }

  (try store.id_of(key.0), try store.id_of(key.1))
}

// Returns the keys whose halves are both in some table. No others can match.
internal fn Lookup.findable(self, store: Store, keys: [Pair]) -> List<Pair> {
  proved require @is_for(store, keys)
  claim result == findable(store, keys)
  claim never panics

  var found = List<Pair>()
  for at, key in keys {
    proof known_has_ids(store, @ids[at], key)
    if @ids[at] is not none { found.push(key) }
  }

  found
}

// Returns how many rows match each of the query's pairs, given the cells of two columns.
internal fn Lookup.rows_per_key(self, firsts: [u32], seconds: [u32]) -> List<Size> {
  // The plain `require` spares the loop a test of each index into `seconds`, and the proved one
  // makes callers show that it can't fail.
  require firsts.size == seconds.size
  proved require firsts.size == seconds.size
  claim result == @ids.map(ids => rows_with(ids, zip(firsts, seconds)))

  var rows = Map<IdPair, Int>()
  for row, first in firsts {
    invariant every each, _ in @known {
      (rows.get(each) else 0) == zip(firsts, seconds)[..row].count_of(each)
    }

    pair = (first, seconds[row])
    if @known.has(pair) { rows.increment(pair) }
  }

  @ids.map(ids => if ids is some(pair) { rows.get(pair) else 0 } else { 0 })
}

// The rows whose cell in some column begins one of the query's pairs, of those before `end`.
pub data Sifted { rows: List<Size> = [], end: Size = 0 }

// Carries on sifting a column's cells, up to `end`.
internal fn Lookup.sift(self, firsts: [u32], edit sifted: Sifted, end: Size) {
  proved require @is_sifted(sifted, firsts) and sifted.end <= end <= firsts.size
  claim @is_sifted(sifted, firsts) and sifted.end == end
  claim (old sifted).rows.is_prefix_of(sifted.rows)

  for row in sifted.end..end {
    if @first_halves.has(firsts[row]) { sifted.rows.push(row) }
  }

  sifted.end = end
}

// A tally of the first `read` of the sifted rows. `found` has the rows that have matched each of
// the query's pairs, by its position.
pub data Progress { tally: Tally = Tally {}, read: Size = 0, found: Map<Size, Size> = Map() }

// Tallies a few more rows of two columns, and sifts more only when it has read all that it had.
internal fn Lookup.tally_batch(
  self,
  firsts: [u32],
  seconds: [u32],
  repeats: [Int],
  cap: Size?,
  edit sifted: Sifted,
  edit progress: Progress,
) {
  spec cells = @cells_worth_reading(firsts, seconds)
  proved require firsts.size == seconds.size and @is_distinct() and @are_repeats(repeats)
  proved require @is_sifted(sifted, firsts) and progress.read <= sifted.rows.size
  proved require @has_tallied(progress, cells, repeats, cap)
  proved require progress.read < sifted.rows.size or sifted.end < firsts.size
  claim @is_sifted(sifted, firsts) and progress.read <= sifted.rows.size
  claim @has_tallied(progress, cells, repeats, cap)
  claim (old sifted).end + (old progress).read < sifted.end + progress.read <= 2 * firsts.size
  claim never panics

  if progress.read == sifted.rows.size {
    @sift(firsts, edit sifted, min(sifted.end + batch_rows, firsts.size))
  }

  proof sifted_cells(self, sifted, firsts, seconds)
  start = progress.read
  for at in start..min(start + batch_rows, sifted.rows.size) {
    row = sifted.rows[at]
    @tally_pair((firsts[row], seconds[row]), repeats, cap, edit progress, proof_only(cells))
  }
}

fn Lookup.tally_pair(
  self,
  pair: IdPair,
  repeats: [Int],
  cap: Size?,
  edit progress: Progress,
  cells: ProofOnly<List<IdPair>>,
) {
  proved require @is_distinct() and @are_repeats(repeats) and cells.size <= max_rows
  proved require @has_tallied(progress, cells, repeats, cap) and cells.get(progress.read) == pair
  claim @has_tallied(progress, cells, repeats, cap) and progress.read == (old progress).read + 1
  claim never panics

  spec before = @key_rows(repeats, cells[..progress.read])
  spec after = @key_rows(repeats, cells[..progress.read + 1])
  prove every ids in @ids {
    rows_with(ids, cells[..progress.read + 1])
      == rows_with(ids, cells[..progress.read]) + Int(ids == pair)
  }

  proof totals_fit(self, repeats, cells[..progress.read], cap)
  progress.read += 1
  if @known.get(pair) is some(key) {
    prove every at, ids in @ids { (ids == pair) == (at == key) }
    proof tallies.one_more_match(before, after, key, cap)
    edit rows = progress.found.get_or_insert(key, 0)
    progress.tally.add(repeats[key], rows, rows + 1, cap)
    rows += 1
  } else {
    prove after == before
  }
}

// Returns how many of the query's pairs are in two columns, once all of the first has been sifted.
internal fn Lookup.count_keys_found(self, firsts: [u32], seconds: [u32], sifted: Sifted) -> Size {
  // This is required twice for the same reason as in `rows_per_key`.
  require firsts.size == seconds.size
  proved require firsts.size == seconds.size
  proved require @is_sifted(sifted, firsts) and sifted.end == firsts.size and @is_distinct()
  claim result == @ids.count(ids => rows_with(ids, zip(firsts, seconds)) > 0)

  spec cells = zip(firsts, seconds)
  rows = sifted.rows
  var found = Set<IdPair>()
  for at, row in rows {
    invariant every each: IdPair {
      found.has(each) == (@known.has(each) and any i in 0..at { cells[rows[i]] == each })
    }

    invariant found.size == @ids.count(ids => ids is some(each) and found.has(each))

    spec before = found
    pair = (firsts[row], seconds[row])
    if @known.has(pair) { found.add(pair) }
    proof one_more_found(self, before, found, pair)
  }

  prove every each, _ in @known { found.has(each) == cells.has(each) }
  proof count_same(
    @ids,
    ids => ids is some(each) and found.has(each),
    ids => rows_with(ids, cells) > 0,
  )
  found.size
}

// The claims are written in these terms.

// The pair of values in each row of two columns.
pub spec fn pair_cells(store: Store, first: Int, second: Int) -> [Pair] {
  zip(store.columns().get(first) else [], store.columns().get(second) else [])
}

pub spec fn findable(store: Store, keys: [Pair]) -> [Pair] {
  keys.filter(key => store.has(key.0) and store.has(key.1))
}

pub spec fn zip<T: Exact>(firsts: [T], seconds: [T]) -> [(T, T)] {
  range_list(0, min(firsts.size, seconds.size)).map(row => (firsts[row], seconds[row]))
}

pub spec fn Lookup.is_for(self, store: Store, keys: [Pair]) -> Bool {
  @ids.size == keys.size and every at, key in keys {
    every pair: IdPair { (@ids[at] == pair) == spells(store, pair, key) }
  }
}

pub spec fn Lookup.is_distinct(self) -> Bool {
  every i in 0..@ids.size {
    every j in 0..i { @ids[i] is none or @ids[i] != @ids[j] }
  }
}

pub spec fn Lookup.are_repeats(self, repeats: [Int]) -> Bool {
  repeats.size == @ids.size and repeats.sum() <= max_rows and every count in repeats { count > 0 }
}

pub spec fn Lookup.key_rows(self, repeats: [Int], cells: [IdPair]) -> [KeyRows] {
  range_list(0, min(@ids.size, repeats.size))
    .map(key => KeyRows { repeats: repeats[key], matches: rows_with(@ids[key], cells) })
}

pub spec fn Lookup.cells_worth_reading(self, firsts: [u32], seconds: [u32]) -> [IdPair] {
  opaque
  zip(firsts, seconds).filter(pair => @begins_a_pair(pair.0))
}

pub spec fn Lookup.has_tallied(
  self,
  progress: Progress,
  cells: [IdPair],
  repeats: [Int],
  cap: Size?,
) -> Bool {
  opaque
  progress.read <= cells.size
    and progress.tally.totals() == totals_of(@key_rows(repeats, cells[..progress.read]), cap)
    and every key, ids in @ids {
      (progress.found.get(key) else 0) == rows_with(ids, cells[..progress.read])
    }
}

pub spec fn Lookup.is_sifted(self, sifted: Sifted, firsts: [u32]) -> Bool {
  opaque

  claim if result { sifted.rows.size <= sifted.end <= firsts.size }

  sifted.end <= firsts.size
    and sifted.rows == range_list(0, sifted.end).filter(row => @begins_a_pair(firsts[row]))
}

pub spec fn Lookup.begins_a_pair(self, id: u32) -> Bool {
  any pair, _ in @known { pair.0 == id }
}

spec fn spells(store: Store, pair: IdPair, key: Pair) -> Bool {
  store.stands_for(pair.0, key.0) and store.stands_for(pair.1, key.1)
}

spec fn rows_with(ids: IdPair?, cells: [IdPair]) -> Int {
  if ids is some(pair) { cells.count_of(pair) } else { 0 }
}

// Counting a pair's ids is the same as counting the pair.
pub proof fn ids_count_alike(
  lookup: Lookup,
  store: Store,
  keys: [Pair],
  first: Size,
  second: Size,
) {
  require lookup.is_for(store, keys), first < store.columns().size, second < store.columns().size

  spec ids = zip(store.cells_of(first), store.cells_of(second))
  spec cells = pair_cells(store, first, second)
  claim every at, key in keys { rows_with(lookup.ids[at], ids) == cells.count_of(key) }
  claim lookup.ids.count(each => rows_with(each, ids) > 0) == covered(keys, cells)

  prove ids.size == cells.size and every row, pair in ids { spells(store, pair, cells[row]) }
  prove every at, key in keys { rows_with(lookup.ids[at], ids) == cells.count_of(key) } by {
    counts_alike(lookup.ids[at], ids, key, cells)
  }

  prove lookup.ids.map(each => rows_with(each, ids) > 0) == keys.map(key => cells.has(key))
}

proof fn counts_alike<K: Exact>(wanted: IdPair?, ids: [IdPair], key: K, cells: [K]) {
  require ids.size == cells.size,
    every row, pair in ids { (wanted == pair) == identical(cells[row], key) }
  claim rows_with(wanted, ids) == cells.count_of(key)

  if ids.size > 0 {
    counts_alike(wanted, ids[..ids.size - 1], key, cells[..cells.size - 1])
  }
}

proof fn one_more_found(lookup: Lookup, before: Set<IdPair>, after: Set<IdPair>, pair: IdPair) {
  require lookup.is_distinct()
  require every each: IdPair {
    after.has(each) == (before.has(each) or (each == pair and lookup.known.has(pair)))
  }

  claim lookup.ids.count(ids => ids is some(each) and after.has(each))
    == lookup.ids.count(ids => ids is some(each) and before.has(each))
      + Int(lookup.known.has(pair) and not before.has(pair))
}

proof fn totals_fit(lookup: Lookup, repeats: [Int], cells: [IdPair], cap: Size?) {
  require lookup.are_repeats(repeats), cells.size <= max_rows
  claim totals_of(lookup.key_rows(repeats, cells), cap).is_within(max_rows)
  claim every count in repeats { count <= max_rows }

  tallies.totals_are_bounded(lookup.key_rows(repeats, cells), cap)
}

proof fn sifted_cells(lookup: Lookup, sifted: Sifted, firsts: [u32], seconds: [u32]) {
  require firsts.size == seconds.size, lookup.is_sifted(sifted, firsts)

  spec cells = lookup.cells_worth_reading(firsts, seconds)
  claim sifted.rows.size <= cells.size <= firsts.size
  claim every at, row in sifted.rows {
    row < firsts.size and cells[at] == (firsts[row], seconds[row])
  }

  claim if sifted.end == firsts.size { sifted.rows.size == cells.size }

  all = zip(firsts, seconds)
  sifts_alike(lookup, firsts, all, sifted.end)
  prove cells
    == all[..sifted.end].filter(pair => lookup.begins_a_pair(pair.0))
      + all[sifted.end..].filter(pair => lookup.begins_a_pair(pair.0))
}

proof fn sifts_alike(lookup: Lookup, firsts: [u32], cells: [IdPair], end: Int) {
  require 0 <= end <= cells.size,
    cells.size == firsts.size,
    every row, pair in cells { pair.0 == firsts[row] }
  claim range_list(0, end).filter(row => lookup.begins_a_pair(firsts[row])).map(row => cells[row])
    == cells[..end].filter(pair => lookup.begins_a_pair(pair.0))

  if end > 0 { sifts_alike(lookup, firsts, cells, end - 1) }
}

pub proof fn nothing_is_tallied(lookup: Lookup, cells: [IdPair], repeats: [Int], cap: Size?) {
  claim lookup.has_tallied(Progress {}, cells, repeats, cap)
}

// The rows that are sifted out match nothing, so a tally grows toward the totals of all the rows.
pub proof fn progress_is_part(
  lookup: Lookup,
  firsts: [u32],
  seconds: [u32],
  repeats: [Int],
  cap: Size?,
  sifted: Sifted,
  progress: Progress,
) {
  require firsts.size == seconds.size,
    firsts.size <= max_rows,
    lookup.are_repeats(repeats),
    lookup.is_sifted(sifted, firsts)
  require lookup.has_tallied(progress, lookup.cells_worth_reading(firsts, seconds), repeats, cap)

  spec whole = lookup.key_rows(repeats, zip(firsts, seconds))
  spec so_far = progress.tally.totals()
  claim so_far.is_within(max_rows) and so_far.is_part_of(totals_of(whole, cap))
  claim if sifted.end == firsts.size and progress.read == sifted.rows.size {
    so_far == totals_of(whole, cap)
  }

  cells = lookup.cells_worth_reading(firsts, seconds)
  sifted_cells(lookup, sifted, firsts, seconds)

  prove lookup.key_rows(repeats, cells) == whole
  totals_fit(lookup, repeats, cells[..progress.read], cap)

  tallies.fewer_matches_are_part(lookup.key_rows(repeats, cells[..progress.read]), whole, cap)
}

pub proof fn known_has_ids(store: Store, ids: IdPair?, key: Pair) {
  require every pair: IdPair { (ids == pair) == spells(store, pair, key) }
  claim (ids is not none) == (store.has(key.0) and store.has(key.1))

  if store.id_for(key.0) is some(first) and store.id_for(key.1) is some(second) {
    prove spells(store, (first, second), key)
  }
}
