// Finds the pairs of columns that hold the most of a query's pairs of values.
//
// Two columns can't match more pairs than the first has first halves, or than the second has second
// halves. The index gives those ceilings cheaply, so the rows are read only for the promising pairs
// of columns, whose ceiling would earn them a place.

import ./pairs { Lookup, Pair, pair_cells }
import ./podium { Entry, Podium, is_descending, is_settled }
import ./query { Query, by_key, covered }
import ./store { Store, credit }

// The columns of one table, from `first` up to but not `end`.
pub data Span { first: Size, end: Size }

// What stays the same throughout one search. The ceilings have an item for each column.
type Search {
  store: read Store,
  tables: [Span],
  keys: [Pair],
  lookup: read Lookup,
  first_ceilings: List<Int>,
  second_ceilings: List<Int>,
}
  claim are_spans(@tables, @store) and @lookup.is_for(@store, @keys) and @lookup.is_distinct()
  claim @first_ceilings == @store.columns().map(cells => covered(@keys.map(key => key.0), cells))
  claim @second_ceilings == @store.columns().map(cells => covered(@keys.map(key => key.1), cells))

// Returns the best `limit` pairs of different columns in one table, best first, of those that match
// at least `needed` of the keys. `tables` has the span of each column's table.
pub fn best(
  store: Store,
  tables: [Span],
  keys: [Pair],
  lookup: Lookup,
  limit: Size,
  needed: Int,
) -> List<Entry> {
  proved require are_spans(tables, store) and lookup.is_for(store, keys) and lookup.is_distinct()
  claim is_top(result, store, tables, keys, limit, needed)
  claim never uses Store.cells_of except [Search.try_column]

  first_ceilings = ceilings(store, keys.map(key => key.0))
  second_ceilings = ceilings(store, keys.map(key => key.1))

  // Starting with the highest ceilings tends to fill the podium with entries that are hard to beat.
  var columns = List<Size>.filled_by(tables.size, column => column)
  spec in_order = columns
  columns.sort_by_int(column => -first_ceilings[column])
  prove columns.all_distinct(column => column)
  prove every column in 0..tables.size {
    in_order[column] == column and in_order.has(column) and columns.has(column)
  }

  search = Search { store, tables, keys, lookup, first_ceilings, second_ceilings }
  var places = Podium.new(limit, needed)
  for at, first in columns {
    invariant every entry in places.items() {
      search.is_true(entry) and columns[..at].has(entry.first)
    }

    invariant every entry: Entry {
      if search.is_true(entry) and columns[..at].has(entry.first) { places.settles(entry) }
    }

    search.try_column(first, edit places)
  }

  prove every entry: Entry {
    if search.is_true(entry) { columns.has(entry.first) and places.settles(entry) }
  }

  places.best_first()
}

// Offers the podium each promising pair that begins with this column.
fn Search.try_column(self, first: Size, edit places: Podium) {
  proved require first < @tables.size and every entry in places.items() { entry.first != first }
  claim places.limit == (old places).limit and places.needed == (old places).needed
  claim every entry in places.items() {
    (old places).items().has(entry) or (@is_true(entry) and entry.first == first)
  }

  claim every entry: Entry {
    if (old places).settles(entry) or (@is_true(entry) and entry.first == first) {
      places.settles(entry)
    }
  }

  // A column's cells are fetched only for a pair that the podium has just found promising.
  claim before Store.cells_of(_, column) {
    last Podium.admits(_, hope) returned true
      and (column == hope.first or column == hope.second)
      and hope.matched == ceiling_of(@store, @keys, hope.first, hope.second)
  }

  var rows = List<Size>(), has_rows = false
  for second in @tables[first].first..@tables[first].end {
    invariant if has_rows { @lookup.has_all_candidates(rows, @store.cells_of(first)) }
    invariant every entry in places.items() {
      (old places).items().has(entry)
        or (@is_true(entry) and entry.first == first and entry.second < second)
    }

    invariant every entry: Entry {
      if (old places).settles(entry)
          or (@is_true(entry) and entry.first == first and entry.second < second) {
        places.settles(entry)
      }
    }

    if second == first { continue }
    if not places.admits(Entry { matched: @ceiling(first, second), first, second }) { continue }

    // Most columns begin no promising pair, and so are never read.
    firsts = @store.cells_of(first)
    if not has_rows {
      (rows, has_rows) = (@lookup.rows_worth_reading(firsts), true)
    }

    matched = @lookup.matched(firsts, @store.cells_of(second), rows)
    proof pairs.ids_count_alike(@lookup, @store, @keys, first, second)
    places.offer(Entry { matched, first, second })
  }
}

// The most keys that these two columns could match, whatever rows their values are in.
fn Search.ceiling(self, first: Size, second: Size) -> Int {
  require first < @tables.size, second < @tables.size
  claim result == ceiling_of(@store, @keys, first, second)
  claim covered(@keys, pair_cells(@store, first, second)) <= result

  spec cells = pair_cells(@store, first, second)
  spec firsts = @store.columns()[first]
  spec seconds = @store.columns()[second]
  prove every key in @keys {
    if cells.has(key) { firsts.has(key.0) and seconds.has(key.1) }
  }

  min(@first_ceilings[first], @second_ceilings[second])
}

// Returns how many of `halves` each column holds, repeats included.
fn ceilings(store: Store, halves: [Text]) -> List<Int> {
  claim result == store.columns().map(cells => covered(halves, cells))

  tally = Query<Text>.of(halves, _ => false)
  var totals = List.filled(store.column_count(), 0)
  for at, half in tally.keys {
    invariant totals.size == store.columns().size
    invariant every column, cells in store.columns() {
      totals[column] == by_key(halves, tally.keys[..at], key => Int(cells.has(key)))
    }

    invariant every total in totals { total <= by_key(halves, tally.keys[..at], _ => 1) }

    proof query.by_key_is_by_row(halves, tally.keys[..at + 1], _ => 1)
    credit(edit totals, store.holders_of(half), tally.repeats[at])
  }

  prove every column, cells in store.columns() { totals[column] == covered(halves, cells) } by {
    query.by_key_is_by_row(halves, tally.keys, key => Int(cells.has(key)))
  }

  totals
}

// The claims are written in these terms.

// Whether `winners` is what comparing every pair of columns would give.
pub spec fn is_top(
  winners: [Entry],
  store: Store,
  tables: [Span],
  keys: [Pair],
  limit: Int,
  needed: Int,
) -> Bool {
  winners.size <= limit
    and is_descending(winners)
    and (every entry in winners {
      is_true(entry, store, tables, keys) and entry.matched >= needed
    })
    and every entry: Entry {
      if is_true(entry, store, tables, keys) { is_settled(entry, winners, limit, needed) }
    }
}

// Whether an entry has two different columns of one table, and the keys that they really match.
pub spec fn is_true(entry: Entry, store: Store, tables: [Span], keys: [Pair]) -> Bool {
  tables.get(entry.first) is some(table)
    and table.first <= entry.second < table.end
    and entry.second != entry.first
    and entry.matched == covered(keys, pair_cells(store, entry.first, entry.second))
}

// How many keys have their first half in one column, or their second half in the other, whichever
// is fewer.
spec fn ceiling_of(store: Store, keys: [Pair], first: Int, second: Int) -> Int {
  min(
    covered(keys.map(key => key.0), store.columns().get(first) else []),
    covered(keys.map(key => key.1), store.columns().get(second) else []),
  )
}

spec fn Search.is_true(self, entry: Entry) -> Bool { is_true(entry, @store, @tables, @keys) }

pub spec fn are_spans(tables: [Span], store: Store) -> Bool {
  tables.size == store.columns().size and every column, table in tables {
    table.end <= tables.size and every other in table.first..table.end {
      store.row_count(other) == store.row_count(column)
    }
  }
}
