// Finds the best pairs of columns for a query's pairs of values.
//
// Only reading two columns' rows gives their true entry, and that's slow. So they're read only if a
// bound, which is an entry at least as good as the true one, could earn them a place. There are two
// kinds of bound:
//
// - A ceiling is rough. It counts the keys that have their first half in one column, and those that
//   have their second half in the other, and takes the smaller count. One pass over the index gives
//   those counts for every column.
// - A best case is tighter, and costs more. It counts just the keys that have both halves, one in
//   each column. To weigh a column is to work out the best cases of the pairs that begin with it.
//
// For the keys (a, x) and (b, y), a column with only a and a column with only y have a ceiling of 1
// and a best case of 0.
//
// The columns enter a queue from the highest ceiling down, and the one with the best bound gets the
// next turn. In its turn a column is weighed, and its pairs are read from the highest best case
// down. If the rest fall behind another column's bound, it may go back in the queue. If the budget
// won't pay to weigh it, the search falls back on its ceilings, and reads all that they let
// through.
//
// The parts below have the two bounds, the turns and the reading of rows, and budget.stet has the
// budget.

part ceilings, best_cases, turns, reading

import ./budget { Budget, cost_to_gather, cost_to_rank, cost_to_read, may_pause }
import ./column_order { highest_first, is_order_of, likeliest_to_win_a_tie, order_each_table }
import ./overlap { BestCase, Overlap, SecondHalves, Unit, best_case_of, may_hold }
import ./pairs { Lookup, Pair, Progress, Sifted, findable, pair_cells }
import ./query { Query, by_key, covered }
import ./shortlist { Shortlist, is_top }
import ./store { Store, credit }
import ./tallies { Tally, max_rows, totals_of }
import ./terms {
  Entry, Span, Terms, are_spans, is_ahead, is_at_least, is_better, is_worse, key_rows,
  totals_are_the_joins,
}

// What stays the same throughout one search.
type Search {
  store: read Store,
  terms: read Terms,
  wanted: read Query<Pair>,
  lookup: read Lookup,
  key_ceilings: Ceilings,
  score_ceilings: Ceilings,
  seconds: Map<Span, List<Size>>,  // Each table's columns, from the highest second score down.
}
  claim are_spans(@terms.spans, @store)
    and @lookup.is_for(@store, @wanted.keys)
    and @lookup.is_distinct()
  claim @key_ceilings.are(@store, (first, second) => key_ceiling(@store, @wanted, first, second))
  claim @score_ceilings.are(
    @store,
    (first, second) => score_ceiling(@store, @terms, @wanted, first, second),
  )
  claim every table in @terms.spans {
    @seconds.get(table) is some(columns) and is_order_of(columns, table, @score_ceilings.as_second)
  }

fn Search.new(store: Store, terms: Terms, wanted: Query<Pair>, lookup: Lookup) -> Search {
  proved require are_spans(terms.spans, store)
  proved require lookup.is_for(store, wanted.keys) and lookup.is_distinct()
  claim identical(result.store, store) and identical(result.terms, terms)
  claim identical(result.wanted, wanted)

  keys = lookup.findable(store, wanted.keys)
  key_ceilings = Ceilings.new(store, keys)
  score_ceilings = if terms.by_rows_kept {
    ceilings_on_rows_kept(store, wanted.rows, keys, key_ceilings, terms.needed)
  } else {
    key_ceilings
  }

  seconds = order_each_table(terms.spans, score_ceilings.as_second)
  Search { store, terms, wanted, lookup, key_ceilings, score_ceilings, seconds }
}

// Returns the best pairs of different columns in one table, best first.
internal fn best(store: Store, terms: Terms, wanted: Query<Pair>, lookup: Lookup) -> List<Entry> {
  proved require are_spans(terms.spans, store)
  proved require lookup.is_for(store, wanted.keys) and lookup.is_distinct()
  claim is_top(result, terms, entry => is_true(entry, store, terms, wanted.rows, wanted.keys))
  claim never uses Store.cells_of except [Search.fall_back_on_ceilings, Search.read_by_best_cases]
  claim before Search.take_turn(asked, _, _, _, _, places) {
    identical(asked.terms, terms) and identical(places.terms, terms)
  }

  // No column enters after one that begins only less promising pairs.
  claim before Search.enter(_, later) {
    every Search.enter(_, earlier) returned _ {
      column_score_ceiling(store, terms, wanted, earlier)
        >= column_score_ceiling(store, terms, wanted, later)
    }
  }

  search = Search.new(store, terms, wanted, lookup)

  // Starting with the highest ceilings tends to fill the shortlist with entries that are hard to
  // beat.
  column_scores = List.filled_by(terms.spans.size, first => search.column_score(first))
  columns = highest_first(likeliest_to_win_a_tie(terms), column_scores)
  var places = Shortlist.new(terms), queue = search.queue()
  for at, first in columns {
    invariant search.is_queue(queue) and search.is_shortlist(places)
    invariant every entry: Entry {
      if search.is_true(entry) and columns[..at].has(entry.first) {
        search.is_in_hand(entry, queue.bounds.items(), places)
      }
    }

    invariant every Search.enter(_, earlier) returned _ { columns[..at].has(earlier) }

    search.enter(first, edit queue, edit places)
  }

  search.catch_up(none, edit queue, edit places)
  prove every entry: Entry {
    if search.is_true(entry) { columns.has(entry.first) and places.settles(entry) }
  }

  places.best_first()
}

// The claims are written in these terms.

// Whether this is the entry of two different columns of one table, which may be suggested.
pub spec fn is_true(entry: Entry, store: Store, terms: Terms, rows: [Pair], keys: [Pair]) -> Bool {
  terms.spans.get(entry.first) is some(table)
    and table.first <= entry.second < table.end
    and entry.second != entry.first
    and terms.is_entry(
      entry,
      terms.totals(rows, keys, pair_cells(store, entry.first, entry.second)),
    )
}

spec fn Search.is_true(self, entry: Entry) -> Bool {
  is_true(entry, @store, @terms, @wanted.rows, @wanted.keys)
}

spec fn Search.is_entry_of(self, entry: Entry, first: Int, second: Int) -> Bool {
  @is_true(entry) and entry.first == first and entry.second == second
}

// Whether this is the entry that two columns would have with no repeats, and with at least the keys
// and rows that they really match.
spec fn Search.is_bound(self, bound: Entry) -> Bool {
  totals = @totals(bound.first, bound.second)
  @is_pair(bound.first, bound.second)
    and bound.added_rows == 0
    and (totals.matched < @terms.needed
      or bound.score >= if @terms.by_rows_kept { totals.kept } else { totals.matched })
    and if @terms.closest_fit {
      -max_rows * max_rows <= bound.unused_rows <= @terms.spans[bound.first].rows - totals.matched
    } else {
      bound.unused_rows == 0
    }
}

spec fn Search.is_shortlist(self, places: Shortlist) -> Bool {
  identical(places.terms, @terms) and every entry: Entry {
    if places.holds(entry) { @is_true(entry) }
  }
}

spec fn Search.is_pair(self, first: Int, second: Int) -> Bool {
  @terms.spans.get(first) is some(table) and table.first <= second < table.end
}

spec fn Search.totals(self, first: Int, second: Int) -> tallies.Totals {
  @terms.totals(@wanted.rows, @wanted.keys, pair_cells(@store, first, second))
}
