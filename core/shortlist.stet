// Keeps the best of the entries that it's offered, within the limit per table and the overall
// limit.

import ./podium { Podium, is_descending }
import ./terms { Entry, Span, Terms, is_ahead }

// If there's a limit per table, an entry needs a place on its table's podium to have one overall.
pub type Shortlist { pub readonly terms: read Terms, overall: Podium, by_table: Map<Span, Podium> }
  claim @overall.limit == @terms.limit
  claim every table, podium in @by_table {
    @terms.per_table == podium.limit and every entry in podium.items() {
      @terms.tables.get(entry.first) == table and @overall.settles(entry)
    }
  }

  claim @terms.per_table is none or every entry in @overall.items() {
    @terms.tables.get(entry.first) is some(table)
      and @by_table.get(table) is some(podium)
      and podium.holds(entry)
  }

pub fn Shortlist.new(terms: Terms) -> Shortlist {
  claim identical(result.terms, terms) and result.items().size == 0

  Shortlist { terms, overall: Podium.new(terms.limit), by_table: Map() }
}

pub fn Shortlist.admits(self, entry: Entry) -> Bool {
  require entry.first < @terms.tables.size
  claim result == not @shuts_out(entry)

  if not @overall.admits(entry) { return false }
  per_table = @terms.per_table else return true
  podium = @by_table.get(@terms.tables[entry.first]) else return per_table > 0
  podium.admits(entry)
}

// An entry may be offered again.
pub fn Shortlist.offer(edit self, entry: Entry) {
  require entry.first < @terms.tables.size
  claim identical(@terms, old @terms)
  claim every kept in @items() { kept == entry or (old self).items().has(kept) }
  claim every other: Entry {
    if other == entry or (old self).settles(other) { @settles(other) }
  }

  if not @admits(entry) { return }
  if @terms.per_table is some(per_table) {
    edit podium = @by_table.get_or_insert(@terms.tables[entry.first], Podium.new(per_table))
    if podium.offer(entry) is some(loser) { @overall.withdraw(loser) }
  }

  @overall.offer(entry)
}

pub fn Shortlist.best_first(self) -> List<Entry> {
  claim is_within_limits(result, @terms) and is_descending(result)
  claim every entry in result { @items().has(entry) }
  claim every entry: Entry {
    if @settles(entry) { is_settled(entry, result, @terms) }
  }

  @overall.best_first()
}

// The claims are written in these terms.

pub spec fn Shortlist.items(self) -> [Entry] { @overall.items() }

// Whether better entries have taken every place, either overall or in this entry's table.
pub spec fn Shortlist.shuts_out(self, entry: Entry) -> Bool {
  @overall.shuts_out(entry)
    or @terms.per_table == 0
    or (@terms.tables.get(entry.first) is some(table)
      and @by_table.get(table) is some(podium)
      and podium.shuts_out(entry))
}

// Whether an entry either has a place or doesn't deserve one.
pub spec fn Shortlist.settles(self, entry: Entry) -> Bool {
  @overall.holds(entry) or @shuts_out(entry)
}

// Whether `winners` is what you get by ranking every candidate's entry, and then applying the limit
// per table and the overall limit.
pub spec fn is_top(winners: [Entry], terms: Terms, is_candidate: fn(Entry) -> Bool) -> Bool {
  is_within_limits(winners, terms)
    and is_descending(winners)
    and (every entry in winners { is_candidate(entry) })
    and every entry: Entry {
      if is_candidate(entry) { is_settled(entry, winners, terms) }
    }
}

pub spec fn is_within_limits(winners: [Entry], terms: Terms) -> Bool {
  winners.size <= terms.limit
    and if terms.per_table is some(per_table) {
      every entry in winners { from_table_of(entry, winners, terms).size <= per_table }
    }
}

// Whether an entry is a winner, or better ones have taken every place that it could have had.
pub spec fn is_settled(entry: Entry, winners: [Entry], terms: Terms) -> Bool {
  winners.has(entry)
    or fill_the_places(winners, terms.limit, entry)
    or (terms.per_table is some(per_table)
      and fill_the_places(from_table_of(entry, winners, terms), per_table, entry))
}

pub spec fn fill_the_places(rivals: [Entry], places: Int, entry: Entry) -> Bool {
  rivals.size == places and every rival in rivals { is_ahead(rival, entry) }
}

pub spec fn from_table_of(entry: Entry, winners: [Entry], terms: Terms) -> [Entry] {
  winners.filter(winner => terms.tables.get(winner.first) == terms.tables.get(entry.first))
}
