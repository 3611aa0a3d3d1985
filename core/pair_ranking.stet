// Finds the pairs of columns that hold the most of a query's pairs of values.
//
// Two columns can't match more pairs than the first has first halves, or than the second has second
// halves. The index gives those ceilings cheaply, so the rows are read only for the promising pairs
// of columns, whose ceiling would earn them a place.

import ./pairs { Lookup, Pair }
import ./store { Store }

// The columns of one table, from `first` up to but not `end`.
pub data Span { first: Size, end: Size }

pub data Entry { matched: Int, first: Size, second: Size }

// The best entries so far, with the worst of them on top of the heap.
type Podium { entries: Heap<Entry>, limit: Size, needed: Int }

// Returns the best `limit` pairs of different columns in one table, best first, of those that match
// at least `needed` of the keys. `tables` has the span of each column's table.
pub fn best(
  store: Store,
  tables: [Span],
  keys: [Pair],
  lookup: Lookup,
  limit: Size,
  needed: Int,
) -> List<Entry> {
  require tables.size == store.column_count()

  first_ceilings = ceilings(store, keys.map(key => key.0[..]))
  second_ceilings = ceilings(store, keys.map(key => key.1[..]))

  // Starting with the highest ceilings tends to fill the podium with entries that are hard to beat.
  var columns = List<Size>.filled_by(tables.size, column => column)
  columns.sort_by_int(column => -first_ceilings[column])

  var podium = Podium { entries: Heap(), limit, needed }
  for first in columns {
    var hopes = List<Entry>()
    for second in tables[first].first..tables[first].end {
      hope = Entry { matched: min(first_ceilings[first], second_ceilings[second]), first, second }
      if second != first and podium.admits(hope) { hopes.push(hope) }
    }

    if hopes.is_empty() { continue }
    firsts = store.cells_of(first)
    rows = lookup.rows_worth_reading(firsts)
    for hope in hopes {
      if not podium.admits(hope) { continue }
      matched = lookup.matched(firsts, store.cells_of(hope.second), rows)
      podium.offer(Entry { ..hope, matched })
    }
  }

  podium.best_first()
}

// Returns how many of `halves` each column holds, repeats included.
fn ceilings(store: Store, halves: [Str]) -> List<Int> {
  var repeats = Map<Text, Int>()
  for half in halves { repeats.increment(half) }

  var totals = List.filled(store.column_count(), 0)
  for half, count in repeats {
    for holder in store.holders_of(half) { totals[holder.column] += count }
  }

  totals
}

// A tie goes to the lower first column, and then to the lower second.
fn is_worse(a: Entry, b: Entry) -> Bool {
  (a.matched, b.first, b.second) < (b.matched, a.first, a.second)
}

fn Podium.admits(self, entry: Entry) -> Bool {
  entry.matched >= @needed
    and (@entries.size < @limit or (@entries.peek() is some(worst) and is_worse(worst, entry)))
}

fn Podium.offer(edit self, entry: Entry) {
  if not @admits(entry) { return }
  if @entries.size == @limit { @entries.pop(is_worse) }
  @entries.push(entry, is_worse)
}

fn Podium.best_first(self) -> List<Entry> {
  var entries = copy @entries.unordered()
  entries.sort_with((a, b) => is_worse(b, a))
  entries
}
