// Finds the best pairs of columns for a query's pairs of values.
//
// Only reading two columns' rows gives their true entry, and that's slow. So they're read only if a
// bound, which is an entry at least as good as the true one, could earn them a place. There are two
// kinds of bound:
//
// - A ceiling is rough. It counts the keys that have their first half in one column, and those that
//   have their second half in the other, and takes the smaller count. One pass over the index gives
//   those counts for every column.
// - A best case is tighter, and costs more. It counts just the keys that have both halves, one in
//   each column. To weigh a column is to work out the best cases of the pairs that begin with it.
//
// For the keys (a, x) and (b, y), a column with only a and a column with only y have a ceiling of 1
// and a best case of 0.
//
// The columns enter a queue from the highest ceiling down, and the one with the best bound gets the
// next turn. In its turn a column is weighed, and its pairs are read from the highest best case
// down. If the rest fall behind another column's bound, it may go back in the queue. If the budget
// won't pay to weigh it, the search falls back on its ceilings, and reads all that they let
// through.

part ceilings, best_cases, turns

import ./budget { Budget, cost_to_gather, cost_to_rank, cost_to_read, may_pause }
import ./column_order { highest_first, is_order_of, likeliest_to_win_a_tie, order_each_table }
import ./overlap { BestCase, Overlap, SecondHalves, Unit, best_case_of, may_hold }
import ./pairs { Lookup, Pair, Progress, Sifted, findable, pair_cells }
import ./query { Query, by_key, covered }
import ./shortlist { Shortlist, is_top }
import ./store { Store, credit }
import ./tallies { Tally, max_rows, totals_of }
import ./terms {
  Entry, Span, Terms, are_spans, is_ahead, is_at_least, is_worse, key_rows, totals_are_the_joins,
}

// What stays the same throughout one search.
type Search {
  store: read Store,
  terms: read Terms,
  wanted: read Query<Pair>,
  lookup: read Lookup,
  key_ceilings: Ceilings,
  score_ceilings: Ceilings,
  seconds: Map<Span, List<Size>>,  // Each table's columns, from the highest second score down.
}
  claim are_spans(@terms.spans, @store)
    and @lookup.is_for(@store, @wanted.keys)
    and @lookup.is_distinct()
  claim @key_ceilings.are(@store, (first, second) => key_ceiling(@store, @wanted, first, second))
  claim @score_ceilings.are(
    @store,
    (first, second) => score_ceiling(@store, @terms, @wanted, first, second),
  )
  claim every table in @terms.spans {
    @seconds.get(table) is some(columns) and is_order_of(columns, table, @score_ceilings.as_second)
  }

fn Search.new(store: Store, terms: Terms, wanted: Query<Pair>, lookup: Lookup) -> Search {
  proved require are_spans(terms.spans, store)
  proved require lookup.is_for(store, wanted.keys) and lookup.is_distinct()
  claim identical(result.store, store) and identical(result.terms, terms)
  claim identical(result.wanted, wanted)

  keys = lookup.findable(store, wanted.keys)
  key_ceilings = Ceilings.new(store, keys)
  score_ceilings = if terms.by_rows_kept {
    ceilings_on_rows_kept(store, wanted.rows, keys, key_ceilings, terms.needed)
  } else {
    key_ceilings
  }

  seconds = order_each_table(terms.spans, score_ceilings.as_second)
  Search { store, terms, wanted, lookup, key_ceilings, score_ceilings, seconds }
}

// Returns the best pairs of different columns in one table, best first.
internal fn best(store: Store, terms: Terms, wanted: Query<Pair>, lookup: Lookup) -> List<Entry> {
  proved require are_spans(terms.spans, store)
  proved require lookup.is_for(store, wanted.keys) and lookup.is_distinct()
  claim is_top(result, terms, entry => is_true(entry, store, terms, wanted.rows, wanted.keys))
  claim never uses Store.cells_of except [Search.fall_back_on_ceilings, Search.read_by_best_cases]
  claim before Search.take_turn(asked, _, _, _, _, places) {
    identical(asked.terms, terms) and identical(places.terms, terms)
  }

  // No column enters after one that begins only less promising pairs.
  claim before Search.enter(_, later) {
    every Search.enter(_, earlier) returned _ {
      column_score_ceiling(store, terms, wanted, earlier)
        >= column_score_ceiling(store, terms, wanted, later)
    }
  }

  search = Search.new(store, terms, wanted, lookup)

  // Starting with the highest ceilings tends to fill the shortlist with entries that are hard to
  // beat.
  column_scores = List.filled_by(terms.spans.size, first => search.column_score(first))
  columns = highest_first(likeliest_to_win_a_tie(terms), column_scores)
  var places = Shortlist.new(terms), queue = search.queue()
  for at, first in columns {
    invariant search.is_queue(queue) and search.is_shortlist(places)
    invariant every entry: Entry {
      if search.is_true(entry) and columns[..at].has(entry.first) {
        search.is_in_hand(entry, queue.bounds.items(), places)
      }
    }

    invariant every Search.enter(_, earlier) returned _ { columns[..at].has(earlier) }

    search.enter(first, edit queue, edit places)
  }

  search.catch_up(none, edit queue, edit places)
  prove every entry: Entry {
    if search.is_true(entry) { columns.has(entry.first) and places.settles(entry) }
  }

  places.best_first()
}

// Reads each pair that begins with this column, if its ceiling could earn a place. This is only for
// a column that the budget won't pay to weigh.
fn Search.fall_back_on_ceilings(self, first: Size, edit budget: Budget, edit places: Shortlist) {
  proved require @terms.includes(first) and identical(places.terms, @terms)
  claim identical(places.terms, @terms)
  claim every entry: Entry {
    if places.holds(entry) {
      (old places).holds(entry) or (@is_true(entry) and entry.first == first)
    }
  }

  claim every entry: Entry {
    if (old places).settles(entry) or (@is_true(entry) and entry.first == first) {
      places.settles(entry)
    }
  }

  // A column's cells are fetched only for a pair that the shortlist has just found promising.
  claim before Store.cells_of(_, column) {
    last Shortlist.admits(_, ceiling) returned true
      and (column == ceiling.first or column == ceiling.second)
      and @terms.includes(ceiling.first)
      and ceiling.score == score_ceiling(@store, @terms, @wanted, ceiling.first, ceiling.second)
      and key_ceiling(@store, @wanted, ceiling.first, ceiling.second) >= @terms.needed
  }

  seconds = @seconds[@terms.spans[first]]
  var sifted = Sifted {}
  for at, second in seconds {
    invariant @lookup.is_sifted(sifted, @store.cells_of(first))
    invariant every entry: Entry {
      if places.holds(entry) {
        (old places).holds(entry) or (@is_true(entry) and entry.first == first)
      }
    }

    invariant every entry: Entry {
      if (old places).settles(entry)
          or (@is_true(entry) and entry.first == first and seconds[..at].has(entry.second)) {
        places.settles(entry)
      }
    }

    if second == first { continue }
    prove seconds.has(second) and @is_pair(first, second)

    // The ceilings only fall from here, so stop at one that would get no place even on a tie.
    if not (@ceiling_from(first, second) is some(ceiling) and places.admits(ceiling)) {
      prove every entry: Entry {
        if @is_true(entry) and entry.first == first and not seconds[..at].has(entry.second) {
          places.settles(entry)
        }
      } by {
        if @is_true(entry) and entry.first == first and not seconds[..at].has(entry.second) {
          prove seconds.has(entry.second)
          prove @score_ceilings.as_second[entry.second] <= @score_ceilings.as_second[second]
        }
      }

      break
    }

    // Most columns begin no promising pair, and so are never read.
    ceiling = @ceiling(first, second) else continue
    if places.admits(ceiling) { @read_pair(ceiling, edit sifted, edit budget, edit places) }
  }
}

// Reads the two columns that a bound is for, and offers the shortlist their true entry.
fn Search.read_pair(
  self,
  bound: Entry,
  edit sifted: Sifted,
  edit budget: Budget,
  edit places: Shortlist,
) {
  proved require @is_bound(bound) and @terms.includes(bound.first) and bound.second != bound.first
  proved require identical(places.terms, @terms)
    and @lookup.is_sifted(sifted, @store.cells_of(bound.first))
  claim identical(places.terms, @terms) and @lookup.is_sifted(sifted, @store.cells_of(bound.first))
  claim every entry: Entry {
    if places.holds(entry) {
      (old places).holds(entry) or @is_entry_of(entry, bound.first, bound.second)
    }
  }

  claim every entry: Entry {
    if (old places).settles(entry) or @is_entry_of(entry, bound.first, bound.second) {
      places.settles(entry)
    }
  }

  claim never panics

  start = sifted.end
  tally = @tally(bound, edit sifted, places)
  budget.note_reading(F64(sifted.end - start) + cost_to_read(1, F64(sifted.rows.size)))
  if tally is some(found) and @terms.entry(found, bound.first, bound.second) is some(entry) {
    places.offer(entry)
  }
}

// Reads two columns' rows. It returns none if it finds, on the way, that they can't earn a place.
fn Search.tally(self, bound: Entry, edit sifted: Sifted, places: Shortlist) -> Tally? {
  proved require @is_bound(bound) and identical(places.terms, @terms)
  proved require @lookup.is_sifted(sifted, @store.cells_of(bound.first))
  claim @lookup.is_sifted(sifted, @store.cells_of(bound.first))
  claim if result is some(tally) {
    @terms.agrees(tally, @totals(bound.first, bound.second))
      and tally.duplicates <= max_rows * max_rows
      and tally.duplicates >= 0
  }

  claim if result is none {
    every entry: Entry {
      if @is_entry_of(entry, bound.first, bound.second) { places.settles(entry) }
    }
  }

  claim never panics

  Entry { first, second, .. } = bound
  firsts = @store.cells_of(first)
  seconds = @store.cells_of(second)
  proof pairs.ids_count_alike(@lookup, @store, @wanted.keys, first, second)
  proof pair_is_bounded(self, first, second)
  if not @terms.counts_rows() {
    @lookup.sift(firsts, edit sifted, firsts.size)
    return Tally { matched: @lookup.count_keys_found(firsts, seconds, sifted.rows) }
  }

  spec cells = @lookup.cells_worth_reading(firsts, seconds)
  proof ids_total_alike(self, first, second)
  proof pairs.nothing_is_tallied(@lookup, cells, @wanted.repeats, @terms.cap)
  var progress = Progress {}
  while progress.read < sifted.rows.size or sifted.end < firsts.size {
    invariant @lookup.is_sifted(sifted, firsts) and progress.read <= sifted.rows.size
    invariant @lookup.has_tallied(progress, cells, @wanted.repeats, @terms.cap)
    decreases 2 * firsts.size - sifted.end - progress.read

    proof pairs.progress_is_part(
      @lookup, firsts, seconds, @wanted.repeats, @terms.cap, sifted, progress,
    )
    if not places.admits(try @bound_after(bound, progress.tally)) { return none }
    @lookup.tally_batch(firsts, seconds, @wanted.repeats, @terms.cap, edit sifted, edit progress)
  }

  proof pairs.progress_is_part(
    @lookup, firsts, seconds, @wanted.repeats, @terms.cap, sifted, progress,
  )
  progress.tally
}

// What's left of a bound, given the tally of some of its rows.
fn Search.bound_after(self, bound: Entry, so_far: Tally) -> Entry? {
  proved require @is_bound(bound) and so_far.totals().is_within(max_rows)
  proved require so_far.totals().is_part_of(@totals(bound.first, bound.second))
  claim if result is some(left) { left.first == bound.first }
  claim every entry: Entry {
    if @is_entry_of(entry, bound.first, bound.second) { is_at_least(result, entry) }
  }

  claim never panics

  if so_far.is_over_cap { return none }
  if not @terms.closest_fit { return bound }
  Entry {
    ..bound,
    added_rows: so_far.added_rows,
    unused_rows: bound.unused_rows - so_far.duplicates,
  }
}

// The claims are written in these terms.

// Whether this is the entry of two different columns of one table, which may be suggested.
pub spec fn is_true(entry: Entry, store: Store, terms: Terms, rows: [Pair], keys: [Pair]) -> Bool {
  terms.spans.get(entry.first) is some(table)
    and table.first <= entry.second < table.end
    and entry.second != entry.first
    and terms.is_entry(
      entry,
      terms.totals(rows, keys, pair_cells(store, entry.first, entry.second)),
    )
}

spec fn Search.is_true(self, entry: Entry) -> Bool {
  is_true(entry, @store, @terms, @wanted.rows, @wanted.keys)
}

spec fn Search.is_entry_of(self, entry: Entry, first: Int, second: Int) -> Bool {
  @is_true(entry) and entry.first == first and entry.second == second
}

// Whether this is the entry that two columns would have with no repeats, and with at least the keys
// and rows that they really match.
spec fn Search.is_bound(self, bound: Entry) -> Bool {
  totals = @totals(bound.first, bound.second)
  @is_pair(bound.first, bound.second)
    and bound.added_rows == 0
    and (totals.matched < @terms.needed
      or bound.score >= if @terms.by_rows_kept { totals.kept } else { totals.matched })
    and if @terms.closest_fit {
      -max_rows * max_rows <= bound.unused_rows <= @terms.spans[bound.first].rows - totals.matched
    } else {
      bound.unused_rows == 0
    }
}

spec fn Search.is_pair(self, first: Int, second: Int) -> Bool {
  @terms.spans.get(first) is some(table) and table.first <= second < table.end
}

spec fn Search.totals(self, first: Int, second: Int) -> tallies.Totals {
  @terms.totals(@wanted.rows, @wanted.keys, pair_cells(@store, first, second))
}

proof fn ids_total_alike(search: Search, first: Size, second: Size) {
  require search.is_pair(first, second)

  spec ids = pairs.zip(search.store.cells_of(first), search.store.cells_of(second))
  spec by_id = search.lookup.key_rows(search.wanted.repeats, ids)
  claim search.lookup.are_repeats(search.wanted.repeats)
  claim totals_of(by_id, search.terms.cap) == search.totals(first, second)

  query.repeats_fit(search.wanted)
  pairs.ids_count_alike(search.lookup, search.store, search.wanted.keys, first, second)
  prove by_id
    == key_rows(search.wanted.rows, search.wanted.keys, pair_cells(search.store, first, second))
}
