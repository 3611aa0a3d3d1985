// Keeps the best of the entries that it's offered, within the limit per table and the overall
// limit.

import ./podium { Podium, is_descending }
import ./terms { Entry, Span, Terms, is_ahead }

// If there's a limit per table, an entry needs a place on its table's podium to have one overall.
pub type Shortlist { pub readonly terms: read Terms, overall: Podium, by_table: Map<Span, Podium> }
  claim @overall.limit == @terms.limit
  claim every _, podium in @by_table { @terms.per_table == podium.limit }
  claim every table, podium in @by_table {
    every entry: Entry {
      if podium.holds(entry) {
        @terms.spans.get(entry.first) == table and @overall.settles(entry)
      }
    }
  }

  claim every entry: Entry {
    if @terms.per_table is not none and @overall.holds(entry) {
      @terms.spans.get(entry.first) is some(table)
        and @by_table.get(table) is some(podium)
        and podium.holds(entry)
    }
  }

pub fn Shortlist.new(terms: Terms) -> Shortlist {
  claim identical(result.terms, terms) and every entry: Entry { not result.holds(entry) }

  Shortlist { terms, overall: Podium.new(terms.limit), by_table: Map() }
}

pub fn Shortlist.admits(self, entry: Entry) -> Bool {
  require entry.first < @terms.spans.size
  claim result == not @shuts_out(entry)

  // If an entry isn't admitted, one that's no better and begins with the same column isn't either.
  claim if not result {
    every lesser: Entry {
      if lesser.first == entry.first and not is_ahead(lesser, entry) { @settles(lesser) }
    }
  }

  if not @overall.admits(entry) { return false }
  per_table = @terms.per_table else return true
  podium = @by_table.get(@terms.spans[entry.first]) else return per_table > 0
  podium.admits(entry)
}

// An entry may be offered again.
pub fn Shortlist.offer(edit self, entry: Entry) {
  require entry.first < @terms.spans.size
  claim identical(@terms, old @terms)
  claim every kept: Entry {
    if @holds(kept) { kept == entry or (old self).holds(kept) }
  }

  claim every other: Entry {
    if other == entry or (old self).settles(other) { @settles(other) }
  }

  if not @admits(entry) { return }
  per_table = @terms.per_table else {
    @overall.offer(entry)
    return
  }

  edit podium = @by_table.get_or_insert(@terms.spans[entry.first], Podium.new(per_table))
  offer_to_both(edit @overall, edit podium, entry)
}

// An entry that loses its place in its table loses any that it had overall.
fn offer_to_both(edit overall: Podium, edit in_table: Podium, entry: Entry) {
  proved require not overall.shuts_out(entry) and not in_table.shuts_out(entry)
  proved require if overall.holds(entry) { in_table.holds(entry) }
  claim overall.limit == (old overall).limit and in_table.limit == (old in_table).limit
  claim overall.holds(entry) and in_table.holds(entry)
  claim every other: Entry {
    if in_table.holds(other) { other == entry or (old in_table).holds(other) }
  }

  claim every other: Entry {
    if overall.holds(other) and other != entry {
      (old overall).holds(other) and in_table.holds(other) == (old in_table).holds(other)
    }
  }

  claim every other: Entry {
    if (old in_table).shuts_out(other) { in_table.shuts_out(other) }
  }

  claim every other: Entry {
    if (old overall).settles(other) {
      overall.settles(other) or ((old in_table).holds(other) and in_table.shuts_out(other))
    }
  }

  if in_table.offer(entry) is some(loser) { overall.withdraw(loser) }
  overall.offer(entry)
}

pub fn Shortlist.best_first(self) -> List<Entry> {
  claim is_within_limits(result, @terms) and is_descending(result)
  claim every entry in result { @holds(entry) }
  claim every entry: Entry {
    if @settles(entry) { is_settled(entry, result, @terms) }
  }

  winners = @overall.best_first()
  prove every entry: Entry { is_fair_to(entry, winners, self) } by {
    shares_are_fair(self, winners, entry)
  }

  winners
}

// The claims are written in these terms.

pub spec fn Shortlist.holds(self, entry: Entry) -> Bool {
  opaque
  @overall.holds(entry)
}

// Whether better entries have taken every place, either overall or in this entry's table.
pub spec fn Shortlist.shuts_out(self, entry: Entry) -> Bool {
  opaque
  @overall.shuts_out(entry)
    or @terms.per_table == 0
    or (@terms.spans.get(entry.first) is some(table)
      and @by_table.get(table) is some(podium)
      and podium.shuts_out(entry))
}

// Whether an entry either has a place or doesn't deserve one.
pub spec fn Shortlist.settles(self, entry: Entry) -> Bool {
  opaque
  @overall.holds(entry) or @shuts_out(entry)
}

// Whether `winners` is what you get by ranking every candidate's entry, and then applying the limit
// per table and the overall limit.
pub spec fn is_top(winners: [Entry], terms: Terms, is_candidate: fn(Entry) -> Bool) -> Bool {
  opaque
  is_within_limits(winners, terms)
    and is_descending(winners)
    and (every entry in winners { is_candidate(entry) })
    and every entry: Entry {
      if is_candidate(entry) { is_settled(entry, winners, terms) }
    }
}

pub spec fn is_within_limits(winners: [Entry], terms: Terms) -> Bool {
  winners.size <= terms.limit
    and if terms.per_table is some(per_table) {
      every entry in winners { from_table_of(entry, winners, terms).size <= per_table }
    }
}

// Whether an entry is a winner, or better ones have taken every place that it could have had.
pub spec fn is_settled(entry: Entry, winners: [Entry], terms: Terms) -> Bool {
  winners.has(entry)
    or fill_the_places(winners, terms.limit, entry)
    or (terms.per_table is some(per_table)
      and fill_the_places(from_table_of(entry, winners, terms), per_table, entry))
}

pub spec fn fill_the_places(rivals: [Entry], places: Int, entry: Entry) -> Bool {
  rivals.size == places and every rival in rivals { is_ahead(rival, entry) }
}

pub spec fn from_table_of(entry: Entry, winners: [Entry], terms: Terms) -> [Entry] {
  winners.filter(winner => terms.spans.get(winner.first) == terms.spans.get(entry.first))
}

spec fn is_fair_to(entry: Entry, winners: [Entry], places: Shortlist) -> Bool {
  (if places.terms.per_table is some(per_table) {
    from_table_of(entry, winners, places.terms).size <= per_table
  }) and if places.settles(entry) { is_settled(entry, winners, places.terms) }
}

// A table's winners are on its podium, and are all of it unless one was shut out overall.
proof fn shares_are_fair(places: Shortlist, winners: [Entry], entry: Entry) {
  require winners.size == places.overall.items().size, is_descending(winners)
  require every each: Entry { winners.has(each) == places.overall.holds(each) }
  claim is_fair_to(entry, winners, places)

  share = from_table_of(entry, winners, places.terms)
  prove winners.all_distinct(each => each)
  if places.terms.spans.get(entry.first) is some(table)
      and places.by_table.get(table) is some(podium) {
    pigeonhole(share, each => each, podium.items())
    if podium.shuts_out(entry) and not places.overall.shuts_out(entry) {
      pigeonhole(podium.items(), each => each, share)
    }
  }
}
