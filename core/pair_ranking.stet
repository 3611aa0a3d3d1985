// Finds the pairs of columns that hold the most of a query's pairs of values.
//
// Two columns can't match more pairs than the first has first halves, or than the second has second
// halves. The index gives those ceilings cheaply, so the rows are read only for the promising pairs
// of columns, whose ceiling would earn them a place.

import ./pairs { Lookup, Pair, Sifted, pair_cells }
import ./query { Query, by_key, covered }
import ./shortlist { Shortlist, is_top }
import ./store { Store, credit }
import ./tallies { Tally }
import ./terms { Entry, Span, Terms }

// What stays the same throughout one search. The ceilings have an item for each column.
type Search {
  store: read Store,
  terms: read Terms,
  keys: [Pair],
  lookup: read Lookup,
  first_ceilings: List<Int>,
  second_ceilings: List<Int>,
  seconds: Map<Span, List<Size>>,  // Each table's columns, from the highest second ceiling down.
}
  claim are_spans(@terms.tables, @store) and @lookup.is_for(@store, @keys) and @lookup.is_distinct()
  claim @first_ceilings == @store.columns().map(cells => covered(@keys.map(key => key.0), cells))
  claim @second_ceilings == @store.columns().map(cells => covered(@keys.map(key => key.1), cells))
  claim every table in @terms.tables {
    @seconds.get(table) is some(columns) and is_order_of(columns, table, @second_ceilings)
  }

fn Search.new(store: Store, terms: Terms, keys: [Pair], lookup: Lookup) -> Search {
  proved require are_spans(terms.tables, store)
  proved require lookup.is_for(store, keys) and lookup.is_distinct()
  claim identical(result.store, store) and identical(result.terms, terms) and result.keys == keys

  first_ceilings = ceilings(store, keys.map(key => key.0))
  second_ceilings = ceilings(store, keys.map(key => key.1))
  seconds = order_each_table(terms.tables, second_ceilings)
  Search { store, terms, keys, lookup, first_ceilings, second_ceilings, seconds }
}

// Returns the best pairs of different columns in one table, best first.
pub fn best(store: Store, terms: Terms, keys: [Pair], lookup: Lookup) -> List<Entry> {
  proved require are_spans(terms.tables, store)
  proved require lookup.is_for(store, keys) and lookup.is_distinct()
  claim is_top(result, terms, entry => is_true(entry, store, terms, keys))
  claim never uses Store.cells_of except [Search.try_column]
  claim before Search.try_column(asked, _, places) {
    identical(asked.terms, terms) and identical(places.terms, terms)
  }

  // No column is tried after one that begins only less promising pairs.
  claim before Search.try_column(_, later) {
    every Search.try_column(_, earlier) returned _ {
      best_ceiling_of(store, terms, keys, earlier) >= best_ceiling_of(store, terms, keys, later)
    }
  }

  search = Search.new(store, terms, keys, lookup)

  // Starting with the highest ceilings tends to fill the shortlist with entries that are hard to
  // beat.
  best_ceilings = List.filled_by(terms.tables.size, first => search.best_ceiling(first))
  columns = highest_first(terms.columns(), best_ceilings)
  var places = Shortlist.new(terms)
  for at, first in columns {
    invariant every entry in places.items() { search.is_true(entry) }
    invariant every entry: Entry {
      if search.is_true(entry) and columns[..at].has(entry.first) { places.settles(entry) }
    }

    invariant every Search.try_column(_, earlier) returned _ { columns[..at].has(earlier) }

    search.try_column(first, edit places)
  }

  prove every entry: Entry {
    if search.is_true(entry) { columns.has(entry.first) and places.settles(entry) }
  }

  places.best_first()
}

// Offers the shortlist each promising pair that begins with this column.
fn Search.try_column(self, first: Size, edit places: Shortlist) {
  proved require @terms.includes(first) and identical(places.terms, @terms)
  claim identical(places.terms, @terms)
  claim every entry in places.items() {
    (old places).items().has(entry) or (@is_true(entry) and entry.first == first)
  }

  claim every entry: Entry {
    if (old places).settles(entry) or (@is_true(entry) and entry.first == first) {
      places.settles(entry)
    }
  }

  // A column's cells are fetched only for a pair that the shortlist has just found promising.
  claim before Store.cells_of(_, column) {
    last Shortlist.admits(_, hope) returned true
      and (column == hope.first or column == hope.second)
      and @terms.includes(hope.first)
      and hope.score == ceiling_of(@store, @keys, hope.first, hope.second)
      and hope.score >= @terms.needed
  }

  seconds = @seconds[@terms.tables[first]]
  var sifted = Sifted {}
  for at, second in seconds {
    invariant @lookup.is_sifted(sifted, @store.cells_of(first))
    invariant every entry in places.items() {
      (old places).items().has(entry) or (@is_true(entry) and entry.first == first)
    }

    invariant every entry: Entry {
      if (old places).settles(entry)
          or (@is_true(entry) and entry.first == first and seconds[..at].has(entry.second)) {
        places.settles(entry)
      }
    }

    if second == first { continue }

    // The ceilings only fall from here, so stop at one that would get no place even on a tie.
    hope = @hope(Tally {}, first, second) else break
    if not places.admits(Entry { ..hope, second: 0 }) { break }
    if not places.admits(hope) { continue }

    // Most columns begin no promising pair, and so are never read.
    tally = @tally(first, second, edit sifted, places) else continue
    if @terms.entry(tally, first, second) is some(entry) { places.offer(entry) }
  }
}

// Reads two columns' rows. It returns none if it finds, on the way, that they can't earn a place.
fn Search.tally(self, first: Size, second: Size, edit sifted: Sifted, places: Shortlist) -> Tally? {
  firsts = @store.cells_of(first)
  seconds = @store.cells_of(second)
  proof pairs.ids_count_alike(@lookup, @store, @keys, first, second)
  if not @terms.counts_rows() {
    @lookup.sift(firsts, edit sifted, firsts.size)
    return Tally { matched: @lookup.matched(firsts, seconds, sifted.rows) }
  }

  @lookup.tally(firsts, seconds, edit sifted, @terms.cap, so_far => {
    @hope(so_far, first, second) is some(hope) and places.admits(hope)
  })
}

// The best entry that two columns could have, given the tally of some of their rows.
fn Search.hope(self, so_far: Tally, first: Size, second: Size) -> Entry? {
  @terms.entry(Tally { ..so_far, matched: @ceiling(first, second) }, first, second)
}

// The most keys that these two columns could match, whatever rows their values are in.
fn Search.ceiling(self, first: Size, second: Size) -> Int {
  require first < @terms.tables.size, second < @terms.tables.size
  claim result == ceiling_of(@store, @keys, first, second)
  claim covered(@keys, pair_cells(@store, first, second)) <= result

  proof ceiling_holds(@store, @keys, first, second)
  min(@first_ceilings[first], @second_ceilings[second])
}

// The most keys that any pair which begins with this column could match.
fn Search.best_ceiling(self, first: Size) -> Int {
  require first < @terms.tables.size
  claim result == best_ceiling_of(@store, @terms, @keys, first)

  table = @terms.tables[first]
  seconds = @seconds[table]
  prove every other in table.first..table.end { seconds.has(other) }
  second = seconds.first_where(column => column != first) else return 0
  prove seconds.has(second)

  prove every other in table.first..table.end {
    other == first
      or ceiling_of(@store, @keys, first, other) <= ceiling_of(@store, @keys, first, second)
  }

  @ceiling(first, second)
}

// Returns how many of `halves` each column holds, repeats included.
fn ceilings(store: Store, halves: [Text]) -> List<Int> {
  claim result == store.columns().map(cells => covered(halves, cells))

  tally = Query<Text>.of(halves, _ => false)
  var totals = List.filled(store.column_count(), 0)
  for at, half in tally.keys {
    invariant totals.size == store.columns().size
    invariant every column, cells in store.columns() {
      totals[column] == by_key(halves, tally.keys[..at], key => Int(cells.has(key)))
    }

    invariant every total in totals { total <= by_key(halves, tally.keys[..at], _ => 1) }

    proof query.by_key_is_by_row(halves, tally.keys[..at + 1], _ => 1)
    credit(edit totals, store.holders_of(half), tally.repeats[at])
  }

  prove every column, cells in store.columns() { totals[column] == covered(halves, cells) } by {
    query.by_key_is_by_row(halves, tally.keys, key => Int(cells.has(key)))
  }

  totals
}

fn order_each_table(tables: [Span], scores: [Int]) -> Map<Span, List<Size>> {
  proved require every table in tables { table.first <= table.end <= scores.size }
  claim every table in tables {
    result.get(table) is some(columns) and is_order_of(columns, table, scores)
  }

  var orders = Map<Span, List<Size>>()
  for table in tables {
    if orders.has(table) { continue }
    columns = List<Size>.filled_by(table.end - table.first, at => table.first + at)
    orders[table] = highest_first(columns, scores)
  }

  orders
}

// Returns the columns from the highest score down. `scores` has an item for each column.
fn highest_first(take columns: List<Size>, scores: [Int]) -> List<Size> {
  proved require every column in columns { column < scores.size }
  claim is_permutation(result, old columns) and is_highest_first(result, scores)

  columns.sort_with((a, b) => scores[a] > scores[b])
  columns
}

// The claims are written in these terms.

spec fn is_highest_first(columns: [Size], scores: [Int]) -> Bool {
  (every column in columns { column < scores.size }) and every i in 0..columns.size {
    every j in 0..i { scores[columns[j]] >= scores[columns[i]] }
  }
}

spec fn is_order_of(columns: [Size], table: Span, scores: [Int]) -> Bool {
  is_highest_first(columns, scores)
    and columns.all_distinct(column => column)
    and every column: Size { columns.has(column) == (table.first <= column < table.end) }
}

// Whether this is the entry of two different columns of one table, which may be suggested.
pub spec fn is_true(entry: Entry, store: Store, terms: Terms, keys: [Pair]) -> Bool {
  terms.tables.get(entry.first) is some(table)
    and table.first <= entry.second < table.end
    and entry.second != entry.first
    and terms.is_entry(entry, terms.totals(keys, pair_cells(store, entry.first, entry.second)))
}

// How many keys have their first half in one column, or their second half in the other, whichever
// is fewer.
spec fn ceiling_of(store: Store, keys: [Pair], first: Int, second: Int) -> Int {
  min(
    covered(keys.map(key => key.0), store.columns().get(first) else []),
    covered(keys.map(key => key.1), store.columns().get(second) else []),
  )
}

// The highest ceiling of any pair that begins with this column.
spec fn best_ceiling_of(store: Store, terms: Terms, keys: [Pair], first: Int) -> Int {
  table = terms.tables.get(first) else return 0
  highest(table.first, table.end, second => {
    if second == first { 0 } else { ceiling_of(store, keys, first, second) }
  })
}

// The highest score in a range, or 0 if none is higher.
spec fn highest(start: Int, end: Int, score: fn(Int) -> Int) -> Int {
  claim result >= 0 and every at in start..end { score(at) <= result }
  claim result == 0 or any at in start..end { score(at) == result }
  decreases max(end - start, 0)

  if end <= start { 0 } else { max(highest(start, end - 1, score), score(end - 1)) }
}

proof fn ceiling_holds(store: Store, keys: [Pair], first: Size, second: Size) {
  require first < store.columns().size, second < store.columns().size
  claim covered(keys, pair_cells(store, first, second)) <= ceiling_of(store, keys, first, second)

  // A pair that's in one row has a half in each column.
  prove every key in keys {
    if pair_cells(store, first, second).has(key) {
      store.columns()[first].has(key.0) and store.columns()[second].has(key.1)
    }
  }
}

spec fn Search.is_true(self, entry: Entry) -> Bool { is_true(entry, @store, @terms, @keys) }

pub spec fn are_spans(tables: [Span], store: Store) -> Bool {
  tables.size == store.columns().size and every column, table in tables {
    table.first <= table.end <= tables.size and every other in table.first..table.end {
      store.row_count(other) == store.row_count(column)
    }
  }
}
