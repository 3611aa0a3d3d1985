// Lets the columns take turns, so that the most promising pairs are read first.
//
// The ceilings can be far too high, since a column's first halves may only go with second halves
// that the other column lacks. Weighing a column counts just the keys that have a half in each. If
// its remaining pairs then look worse than another column's, it waits, and may never need a turn.

part of pair_ranking

// The columns that are waiting for a turn, and what's needed to weigh them. A column's lead is the
// best entry that its unread pairs could have. `overlap` is only made if it's needed.
type Queue { leads: Heap<Entry>, budget: Budget, overlap: Overlap? }

fn Search.queue(self) -> Queue {
  claim @is_queue(result) and result.leads.size == 0
  claim never panics

  var holders = 0.0
  for half in @lookup.first_halves { holders += F64(@store.holders_at(half).size) }
  Queue { leads: Heap(), budget: Budget.new(@wanted.keys.size, holders), overlap: none }
}

fn is_better(a: Entry, b: Entry) -> Bool { is_worse(b, a) }

fn is_behind(hope: Entry, rival: Entry?) -> Bool { rival is some(other) and is_worse(hope, other) }

// Puts a column in the queue, once those that are more promising have had their turns.
fn Search.enter(self, first: Size, edit queue: Queue, edit places: Shortlist) {
  from self

  proved require @terms.includes(first) and @is_queue(queue) and @is_shortlist(places)
  claim @is_queue(queue) and @is_shortlist(places)
  claim every entry: Entry {
    if @is_true(entry)
        and (entry.first == first or @is_in_hand(entry, (old queue).leads.items(), old places)) {
      @is_in_hand(entry, queue.leads.items(), places)
    }
  }

  claim terminates
  claim never panics

  lead = @lead_of(first) else return
  if not places.admits(lead) { return }
  @catch_up(lead, edit queue, edit places)
  queue.leads.push(lead, is_better)
}

// The best entry that any pair which begins with this column could have, going by the ceilings.
fn Search.lead_of(self, first: Size) -> Entry? {
  proved require @terms.includes(first)
  claim if result is some(lead) {
    lead.first == first and lead.score == best_ceiling_of(@store, @terms, @wanted, first)
  }

  claim every entry: Entry {
    if @is_true(entry) and entry.first == first { result is some(lead) and @waits_on(entry, lead) }
  }

  claim never panics

  second = try @best_second(first)
  lead = @best_hope_from(first, second)
  prove every entry: Entry {
    if @is_true(entry) and entry.first == first { lead is some(best) and @waits_on(entry, best) }
  } by {
    if @is_true(entry) and entry.first == first { pair_is_bounded(self, first, entry.second) }
  }

  lead
}

// Gives turns to the waiting columns, best first, until they're all behind `upcoming`.
fn Search.catch_up(self, upcoming: Entry?, edit queue: Queue, edit places: Shortlist) {
  from self

  proved require @is_queue(queue) and @is_shortlist(places)
  claim @is_queue(queue) and @is_shortlist(places)
  claim every entry: Entry {
    if @is_true(entry) and @is_in_hand(entry, (old queue).leads.items(), old places) {
      @is_in_hand(entry, queue.leads.items(), places)
    }
  }

  claim every lead in queue.leads.items() { is_behind(lead, upcoming) }
  claim terminates
  claim never panics

  while queue.leads.peek() is some(lead) and not is_behind(lead, upcoming) {
    invariant @is_queue(queue) and @is_shortlist(places)
    invariant every entry: Entry {
      if @is_true(entry) and @is_in_hand(entry, (old queue).leads.items(), old places) {
        @is_in_hand(entry, queue.leads.items(), places)
      }
    }

    decreases queue.leads.items().sum(each => height(each))

    @serve_first(lead, upcoming, edit queue, edit places)
  }
}

// Gives the lead at the front of the queue its turn.
fn Search.serve_first(
  self,
  lead: Entry,
  upcoming: Entry?,
  edit queue: Queue,
  edit places: Shortlist,
) {
  from self

  proved require @is_queue(queue) and @is_shortlist(places)
  proved require queue.leads.items().get(0) == lead and not is_behind(lead, upcoming)
  claim @is_queue(queue) and @is_shortlist(places)
  claim every entry: Entry {
    if @is_true(entry) and @is_in_hand(entry, (old queue).leads.items(), old places) {
      @is_in_hand(entry, queue.leads.items(), places)
    }
  }

  claim queue.leads.items().sum(each => height(each))
    < (old queue).leads.items().sum(each => height(each))
  claim before Search.take_turn(_, turn) {
    every other in (old queue).leads.items() { not is_ahead(other, turn) }
  }

  claim never panics

  spec waiting = queue.leads.items()
  queue.leads.pop(is_better)
  spec others = queue.leads.items()
  prove every each in waiting { each == lead or others.has(each) }
  prove waiting.sum(each => height(each)) == others.sum(each => height(each)) + height(lead)
  if not places.admits(lead) { return }
  rival: Entry? = if queue.leads.peek() is some(next) and not is_behind(next, upcoming) {
    next
  } else {
    upcoming
  }

  rest = @take_turn(lead, rival, edit queue.overlap, edit queue.budget, edit places) else return
  proof better_is_higher(lead, rest)
  queue.leads.push(rest, is_better)
  prove queue.leads.items().has(rest) and every each in others { queue.leads.items().has(each) }
  prove queue.leads.items().sum(each => height(each))
    == others.sum(each => height(each)) + height(rest)
}

// Tries the pairs that begin with the lead's column. It may put off those that are behind the
// rival, and then returns a new lead.
fn Search.take_turn(
  self,
  lead: Entry,
  rival: Entry?,
  edit overlap: Overlap?,
  edit budget: Budget,
  edit places: Shortlist,
) -> Entry? {
  from self

  proved require @terms.includes(lead.first) and @is_shortlist(places)
  proved require if overlap is some(weights) { @is_overlap(weights) }
  claim if overlap is some(weights) { @is_overlap(weights) }
  claim @is_turn(lead, rival, result, old places, places)

  // A column goes unweighed only if there's no time for it in the budget.
  claim before Search.try_column { last Budget.spend returned false }
  claim never panics

  if not budget.spend(@gathering_cost(lead.first), @terms.spans[lead.first]) {
    @try_column(lead.first, edit budget, edit places)
    return none
  }

  weights = overlap.take() else Overlap.new(@store, @wanted, @lookup)
  rest = @weigh_column(weights, lead, rival, edit budget, edit places)
  overlap = weights
  rest
}

// Takes a turn, going by the best cases that weighing gives.
fn Search.weigh_column(
  self,
  overlap: Overlap,
  lead: Entry,
  rival: Entry?,
  edit budget: Budget,
  edit places: Shortlist,
) -> Entry? {
  proved require @terms.includes(lead.first) and @is_shortlist(places) and @is_overlap(overlap)
  claim @is_turn(lead, rival, result, old places, places)
  claim never panics

  first = lead.first
  table = @terms.spans[first]
  halves = overlap.second_halves_of(first, table)

  // This is enough to rule out most columns, without a look at each second.
  most = @hope_for_all(first, halves)
  if not (most is some(hope) and places.admits(hope)) {
    budget.note_saving(@reading_saved(overlap, first, 0, places))
    return none
  }

  if most is some(hope) and is_behind(hope, rival) { return hope }

  ranking = cost_to_rank(table, halves.holder_count())
  if not budget.spend(ranking, table) {
    @try_column(first, edit budget, edit places)
    return none
  }

  hopes = @hopes_of(first, halves, places)
  rest = @try_hopes(hopes, lead, rival, @gathering_cost(first) + ranking, edit budget, edit places)
  if rest is none {
    budget.note_saving(@reading_saved(overlap, first, hopes.size, places))
  }

  rest
}

// An entry that no pair which begins with this column can beat.
fn Search.hope_for_all(self, first: Size, halves: SecondHalves) -> Entry? {
  proved require @terms.includes(first) and @are_second_halves(halves, first)
  claim if result is some(hope) { hope.first == first }
  claim every entry: Entry {
    if @is_true(entry) and entry.first == first { result is some(hope) and @waits_on(entry, hope) }
  }

  claim never panics

  BestCase { matched, kept } = halves.together()
  most = @terms.entry(Tally { matched, kept }, first, 0)
  prove every entry: Entry {
    if @is_true(entry) and entry.first == first { most is some(hope) and @waits_on(entry, hope) }
  } by {
    if @is_true(entry) and entry.first == first {
      pair_is_bounded(self, first, entry.second)
      prove matched >= @allows(first, entry.second, :keys)
        and kept >= @allows(first, entry.second, :rows)
    }
  }

  most
}

// Returns the best cases of a column's pairs that could earn a place, best first.
fn Search.hopes_of(self, first: Size, halves: SecondHalves, places: Shortlist) -> List<Entry> {
  proved require @terms.includes(first)
    and @are_second_halves(halves, first)
    and @is_shortlist(places)
  claim @are_hopes(result, first, places)
  claim never panics

  var hopes = List<Entry>()
  for at, case in halves.best_cases() {
    invariant every hope in hopes { @is_best_case(hope) and hope.first == first }
    invariant every entry: Entry {
      if @is_true(entry) and entry.first == first and entry.second < halves.table.first + at {
        places.settles(entry) or any hope in hopes { hope.second == entry.second }
      }
    }

    second = halves.table.first + at
    prove case.count(:keys) == @allows(first, second, :keys)
      and case.count(:rows) == @allows(first, second, :rows)
    proof pair_is_bounded(self, first, second)
    hope =
      @terms.entry(Tally { matched: case.matched, kept: case.kept }, first, second) else continue
    if second != first and places.admits(hope) { hopes.push(hope) }
  }

  hopes.sort_with(is_better)
  hopes
}

// Reads the hopes in order, from the lead on. `weighing` is what it cost to find them.
fn Search.try_hopes(
  self,
  hopes: [Entry],
  lead: Entry,
  rival: Entry?,
  weighing: F64,
  edit budget: Budget,
  edit places: Shortlist,
) -> Entry? {
  proved require @terms.includes(lead.first)
    and @is_shortlist(places)
    and @are_hopes(hopes, lead.first, places)
  claim @is_turn(lead, rival, result, old places, places)

  // Two columns are read only if the values that they hold could earn them a place.
  claim before Store.cells_of(_, column) {
    last Shortlist.admits(_, hope) returned true
      and (column == hope.first or column == hope.second)
      and @is_best_case(hope)
  }

  claim never panics

  var sifted = Sifted {}, read = 0
  for at, hope in hopes {
    invariant @lookup.is_sifted(sifted, @store.cells_of(lead.first)) and 0 <= read <= at
    invariant @is_shortlist(places)
    invariant every entry: Entry {
      if (old places).settles(entry)
          or (@is_true(entry)
            and @waits_on(entry, lead)
            and any done in hopes[..at] { done.second == entry.second }) {
        places.settles(entry)
      }
    }

    if is_better(hope, lead) { continue }
    proof pair_is_bounded(self, hope.first, hope.second)
    prove @is_hope(hope)
    prove every entry: Entry {
      if @is_true(entry) and @waits_on(entry, lead) {
        places.settles(entry) or @waits_on(entry, hope)
      }
    } by {
      if @is_true(entry)
          and any later in hopes[at..] { later.second == entry.second }
          and entry.first == lead.first {
        later_hopes_wait(self, hopes[at..], entry)
      }
    }

    if not places.admits(hope) { break }
    if is_behind(hope, rival) and may_pause(read, sifted, weighing) { return hope }
    @try_pair(hope, edit sifted, edit budget, edit places)
    read += 1
  }

  none
}

fn Search.gathering_cost(self, first: Size) -> F64 { cost_to_gather(@matched.as_first[first]) }

// Roughly how much longer `try_column` would take than reading this many pairs.
fn Search.reading_saved(
  self,
  overlap: Overlap,
  first: Size,
  pairs: Size,
  places: Shortlist,
) -> F64 {
  proved require @terms.includes(first)
    and identical(places.terms, @terms)
    and identical(overlap.store, @store)
  claim never panics

  seconds = @seconds[@terms.spans[first]]
  prove every second in seconds { @is_pair(first, second) }
  promising = seconds.partition_point(
    second => @best_hope_from(first, second) is some(best) and places.admits(best)
  )

  // One of those may be the column itself.
  if promising - 1 <= pairs { return 0.0 }
  cost_to_read(promising - 1 - pairs, overlap.rows_that_begin_a_key(first))
}

// The claims are written in these terms.

spec fn Search.allows(self, first: Int, second: Int, unit: Unit) -> Int {
  allowed(@store, @wanted.rows, @wanted.keys, first, second, unit)
}

// Whether two columns would have this entry, if each key that their values allow were in one row.
spec fn Search.is_best_case(self, hope: Entry) -> Bool {
  totals = tallies.Totals {
    matched: @allows(hope.first, hope.second, :keys),
    kept: @allows(hope.first, hope.second, :rows),
    duplicates: 0,
    added_rows: 0,
    is_over_cap: false,
  }

  @is_pair(hope.first, hope.second) and hope.second != hope.first and @terms.is_entry(hope, totals)
}

// Whether following a lead is sure to come to this entry's columns, if they could earn a place.
spec fn Search.waits_on(self, entry: Entry, lead: Entry) -> Bool {
  opaque

  claim if result { entry.first == lead.first and not is_ahead(entry, lead) }

  entry.first == lead.first and not is_ahead(entry, lead) and every hope: Entry {
    if @is_best_case(hope) and hope.first == entry.first and hope.second == entry.second {
      not is_ahead(hope, lead)
    }
  }
}

spec fn Search.is_in_hand(self, entry: Entry, leads: [Entry], places: Shortlist) -> Bool {
  places.settles(entry) or any lead in leads { @waits_on(entry, lead) }
}

spec fn Search.is_shortlist(self, places: Shortlist) -> Bool {
  identical(places.terms, @terms) and every entry: Entry {
    if places.holds(entry) { @is_true(entry) }
  }
}

spec fn Search.is_overlap(self, overlap: Overlap) -> Bool {
  identical(overlap.store, @store) and overlap.is_for(@wanted)
}

spec fn Search.is_queue(self, queue: Queue) -> Bool {
  is_heap(queue.leads.items(), is_better)
    and (every lead in queue.leads.items() { @terms.includes(lead.first) })
    and if queue.overlap is some(overlap) { @is_overlap(overlap) }
}

spec fn Search.are_second_halves(self, halves: SecondHalves, first: Int) -> Bool {
  @terms.spans.get(first) == halves.table and every second in halves.table.first..halves.table.end {
    every unit: Unit {
      halves.worth_to(second, unit) == @allows(first, second, unit)
    }
  }
}

spec fn Search.are_hopes(self, hopes: [Entry], first: Int, places: Shortlist) -> Bool {
  (every hope in hopes { @is_best_case(hope) and hope.first == first })
    and (every i in 0..hopes.size {
      every j in 0..i { not is_ahead(hopes[i], hopes[j]) }
    })
    and every entry: Entry {
      if @is_true(entry) and entry.first == first {
        places.settles(entry) or any hope in hopes { hope.second == entry.second }
      }
    }
}

// Whether a turn has settled all that waited on its lead, or left it to a lead behind the rival.
spec fn Search.is_turn(
  self,
  lead: Entry,
  rival: Entry?,
  rest: Entry?,
  before: Shortlist,
  after: Shortlist,
) -> Bool {
  @is_shortlist(after)
    and (if rest is some(next) { next.first == lead.first and is_behind(next, rival) })
    and (every entry: Entry {
      if before.settles(entry) { after.settles(entry) }
    })
    and every entry: Entry {
      if @is_true(entry) and @waits_on(entry, lead) {
        after.settles(entry) or (rest is some(next) and @waits_on(entry, next))
      }
    }
}

// A positive number that's greater for a better entry. The leads' total falls with each turn.
spec fn height(entry: Entry) -> Int {
  opaque

  claim result > 0

  wide = 1 << 128
  fit = ((entry.score + wide) * wide + (wide - entry.added_rows)) * wide
    + (wide - entry.unused_rows)
  (fit * wide + (wide - entry.first)) * wide + (wide - entry.second)
}

proof fn better_is_higher(a: Entry, b: Entry) {
  claim if is_ahead(a, b) { height(a) > height(b) }
}

// An entry waits on the first of some hopes, if its own columns are among them.
proof fn later_hopes_wait(search: Search, hopes: [Entry], entry: Entry) {
  require search.is_true(entry), any hope in hopes { hope.second == entry.second }
  require every hope in hopes {
    search.is_best_case(hope) and hope.first == entry.first and not is_ahead(hope, hopes[0])
  }

  claim search.waits_on(entry, hopes[0])

  pair_is_bounded(search, entry.first, entry.second)
}
