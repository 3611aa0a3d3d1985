// Reads two columns' rows, to find their true entry. It stops early if they show too many repeats
// for the cap, or for the closest fit.

part of pair_ranking

// Reads the two columns that a bound is for, and offers the shortlist their true entry.
fn Search.read_pair(
  self,
  bound: Entry,
  edit sifted: Sifted,
  edit budget: Budget,
  edit places: Shortlist,
) {
  proved require @is_bound(bound) and @terms.includes(bound.first) and bound.second != bound.first
  proved require identical(places.terms, @terms)
    and @lookup.is_sifted(sifted, @store.cells_of(bound.first))
  claim identical(places.terms, @terms) and @lookup.is_sifted(sifted, @store.cells_of(bound.first))
  claim every entry: Entry {
    if places.holds(entry) {
      (old places).holds(entry) or @is_entry_of(entry, bound.first, bound.second)
    }
  }

  claim every entry: Entry {
    if (old places).settles(entry) or @is_entry_of(entry, bound.first, bound.second) {
      places.settles(entry)
    }
  }

  claim never panics

  start = sifted.end
  tally = @tally(bound, edit sifted, places)
  budget.note_reading(F64(sifted.end - start) + cost_to_read(1, F64(sifted.rows.size)))
  if tally is some(found) and @terms.entry(found, bound.first, bound.second) is some(entry) {
    places.offer(entry)
  }
}

// Reads two columns' rows. It returns none if it finds, on the way, that they can't earn a place.
fn Search.tally(self, bound: Entry, edit sifted: Sifted, places: Shortlist) -> Tally? {
  proved require @is_bound(bound) and identical(places.terms, @terms)
  proved require @lookup.is_sifted(sifted, @store.cells_of(bound.first))
  claim @lookup.is_sifted(sifted, @store.cells_of(bound.first))
  claim if result is some(tally) {
    @terms.agrees(tally, @totals(bound.first, bound.second))
      and tally.duplicates <= max_rows * max_rows
      and tally.duplicates >= 0
  }

  claim if result is none {
    every entry: Entry {
      if @is_entry_of(entry, bound.first, bound.second) { places.settles(entry) }
    }
  }

  claim never panics

  Entry { first, second, .. } = bound
  firsts = @store.cells_of(first)
  seconds = @store.cells_of(second)
  proof pairs.ids_count_alike(@lookup, @store, @wanted.keys, first, second)
  proof pair_is_bounded(self, first, second)
  if not @terms.counts_rows() {
    @lookup.sift(firsts, edit sifted, firsts.size)
    return Tally { matched: @lookup.count_keys_found(firsts, seconds, sifted) }
  }

  spec cells = @lookup.cells_worth_reading(firsts, seconds)
  proof ids_total_alike(self, first, second)
  proof pairs.nothing_is_tallied(@lookup, cells, @wanted.repeats, @terms.cap)
  var progress = Progress {}
  while progress.read < sifted.rows.size or sifted.end < firsts.size {
    invariant @lookup.is_sifted(sifted, firsts) and progress.read <= sifted.rows.size
    invariant @lookup.has_tallied(progress, cells, @wanted.repeats, @terms.cap)
    decreases 2 * firsts.size - sifted.end - progress.read

    proof pairs.progress_is_part(
      @lookup, firsts, seconds, @wanted.repeats, @terms.cap, sifted, progress,
    )
    if not places.admits(try @bound_after(bound, progress.tally)) { return none }
    @lookup.tally_batch(firsts, seconds, @wanted.repeats, @terms.cap, edit sifted, edit progress)
  }

  proof pairs.progress_is_part(
    @lookup, firsts, seconds, @wanted.repeats, @terms.cap, sifted, progress,
  )
  progress.tally
}

// What's left of a bound, given the tally of some of its rows.
fn Search.bound_after(self, bound: Entry, so_far: Tally) -> Entry? {
  proved require @is_bound(bound) and so_far.totals().is_within(max_rows)
  proved require so_far.totals().is_part_of(@totals(bound.first, bound.second))
  claim if result is some(left) { left.first == bound.first }
  claim every entry: Entry {
    if @is_entry_of(entry, bound.first, bound.second) { is_at_least(result, entry) }
  }

  claim never panics

  if so_far.is_over_cap { return none }
  if not @terms.closest_fit { return bound }
  Entry {
    ..bound,
    added_rows: so_far.added_rows,
    unused_rows: bound.unused_rows - so_far.duplicates,
  }
}

proof fn ids_total_alike(search: Search, first: Size, second: Size) {
  require search.is_pair(first, second)

  spec ids = pairs.zip(search.store.cells_of(first), search.store.cells_of(second))
  spec by_id = search.lookup.key_rows(search.wanted.repeats, ids)
  claim search.lookup.are_repeats(search.wanted.repeats)
  claim totals_of(by_id, search.terms.cap) == search.totals(first, second)

  query.repeats_fit(search.wanted)
  pairs.ids_count_alike(search.lookup, search.store, search.wanted.keys, first, second)
  prove by_id
    == key_rows(search.wanted.rows, search.wanted.keys, pair_cells(search.store, first, second))
}
