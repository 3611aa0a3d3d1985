// Matches pairs of values against two columns of one table, row by row.

import ./store { Store }

pub type Pair = (Text, Text)
type IdPair = (u32, u32)

// A query's pairs as the store's ids. One that has a value that's in no table is none in `ids`, and
// isn't in `known`. `first_halves` has the first id of each known pair.
pub type Lookup { ids: List<IdPair?>, known: Set<IdPair>, first_halves: Set<u32> }

pub fn Lookup.new(store: Store, keys: [Pair]) -> Lookup {
  ids = keys.map(key => ids_of(store, key))
  known = ids.filter_map(pair => pair)
  Lookup { ids, known: Set.of(known), first_halves: Set.of(known.map(pair => pair.0)) }
}

fn ids_of(store: Store, key: Pair) -> IdPair? { (try store.id_of(key.0), try store.id_of(key.1)) }

// Returns how many rows match each of the query's pairs, given the cells of two columns.
pub fn Lookup.matches(self, firsts: [u32], seconds: [u32]) -> List<Size> {
  require firsts.size == seconds.size

  var rows = Map<IdPair, Int>()
  for row, first in firsts {
    pair = (first, seconds[row])
    if @known.has(pair) { rows.increment(pair) }
  }

  @ids.map(ids => if ids is some(pair) { rows.get(pair) else 0 } else { 0 })
}

// Returns the rows whose cell in this column begins one of the query's pairs.
pub fn Lookup.rows_worth_reading(self, firsts: [u32]) -> List<Size> {
  var rows = List<Size>()
  for row, first in firsts {
    if @first_halves.has(first) { rows.push(row) }
  }

  rows
}

// Returns how many of the query's pairs are in these rows of two columns.
pub fn Lookup.matched(self, firsts: [u32], seconds: [u32], rows: [Size]) -> Size {
  var found = Set<IdPair>()
  for row in rows {
    pair = (firsts[row], seconds[row])
    if @known.has(pair) { found.add(pair) }
  }

  found.size
}
