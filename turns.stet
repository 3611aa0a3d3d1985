// Lets the columns take turns, so that the most promising pairs are read first. A column whose
// unread pairs look worse than another's waits, and may never need another turn.

part of pair_ranking

// The columns that are waiting for a turn, and what's needed to weigh them. Each is there as a
// bound on its unread pairs. `overlap` is only made if it's needed.
type Queue { bounds: Heap<Entry>, budget: Budget, overlap: Overlap? }

fn Search.queue(self) -> Queue {
  claim @is_queue(result) and result.bounds.size == 0
  claim never panics

  var holders = 0.0
  for half in @lookup.first_halves { holders += F64(@store.holders_at(half).size) }
  Queue { bounds: Heap(), budget: Budget.new(@wanted.keys.size, holders), overlap: none }
}

fn is_behind(bound: Entry, rival: Entry?) -> Bool {
  rival is some(other) and is_worse(bound, other)
}

// Puts a column in the queue, once those that are more promising have had their turns.
fn Search.enter(self, first: Size, edit queue: Queue, edit places: Shortlist) {
  from self

  proved require @terms.includes(first) and @is_queue(queue) and @is_shortlist(places)
  claim @is_queue(queue) and @is_shortlist(places)
  claim every entry: Entry {
    if @is_true(entry)
        and (entry.first == first or @is_in_hand(entry, (old queue).bounds.items(), old places)) {
      @is_in_hand(entry, queue.bounds.items(), places)
    }
  }

  claim terminates
  claim never panics

  ceiling = @column_ceiling(first) else return
  if not places.admits(ceiling) { return }
  @catch_up(ceiling, edit queue, edit places)
  queue.bounds.push(ceiling, is_better)
}

// Gives turns to the waiting columns, best first, until they're all behind `upcoming`.
fn Search.catch_up(self, upcoming: Entry?, edit queue: Queue, edit places: Shortlist) {
  from self

  proved require @is_queue(queue) and @is_shortlist(places)
  claim @is_queue(queue) and @is_shortlist(places)
  claim every entry: Entry {
    if @is_true(entry) and @is_in_hand(entry, (old queue).bounds.items(), old places) {
      @is_in_hand(entry, queue.bounds.items(), places)
    }
  }

  claim every bound in queue.bounds.items() { is_behind(bound, upcoming) }
  claim terminates
  claim never panics

  while queue.bounds.peek() is some(bound) and not is_behind(bound, upcoming) {
    invariant @is_queue(queue) and @is_shortlist(places)
    invariant every entry: Entry {
      if @is_true(entry) and @is_in_hand(entry, (old queue).bounds.items(), old places) {
        @is_in_hand(entry, queue.bounds.items(), places)
      }
    }

    decreases queue.bounds.items().sum(each => height(each))

    @serve_first(bound, upcoming, edit queue, edit places)
  }
}

// Gives the column at the front of the queue its turn.
fn Search.serve_first(
  self,
  bound: Entry,
  upcoming: Entry?,
  edit queue: Queue,
  edit places: Shortlist,
) {
  from self

  proved require @is_queue(queue) and @is_shortlist(places)
  proved require queue.bounds.items().get(0) == bound and not is_behind(bound, upcoming)
  claim @is_queue(queue) and @is_shortlist(places)
  claim every entry: Entry {
    if @is_true(entry) and @is_in_hand(entry, (old queue).bounds.items(), old places) {
      @is_in_hand(entry, queue.bounds.items(), places)
    }
  }

  claim queue.bounds.items().sum(each => height(each))
    < (old queue).bounds.items().sum(each => height(each))
  claim before Search.take_turn(_, turn) {
    every other in (old queue).bounds.items() { not is_ahead(other, turn) }
  }

  claim never panics

  spec waiting = queue.bounds.items()
  queue.bounds.pop(is_better)
  spec others = queue.bounds.items()
  prove every each in waiting { each == bound or others.has(each) }
  prove waiting.sum(each => height(each)) == others.sum(each => height(each)) + height(bound)
  if not places.admits(bound) { return }
  rival: Entry? = if queue.bounds.peek() is some(next) and not is_behind(next, upcoming) {
    next
  } else {
    upcoming
  }

  rest = @take_turn(bound, rival, edit queue.overlap, edit queue.budget, edit places) else return
  proof better_is_higher(bound, rest)
  queue.bounds.push(rest, is_better)
  prove queue.bounds.items().has(rest) and every each in others { queue.bounds.items().has(each) }
  prove queue.bounds.items().sum(each => height(each))
    == others.sum(each => height(each)) + height(rest)
}

// Tries the unread pairs of the column that waited with this bound. It may put off those that are
// behind the rival, and then returns a bound on them.
fn Search.take_turn(
  self,
  bound: Entry,
  rival: Entry?,
  edit overlap: Overlap?,
  edit budget: Budget,
  edit places: Shortlist,
) -> Entry? {
  from self

  proved require @terms.includes(bound.first) and @is_shortlist(places)
  proved require if overlap is some(made) { @is_overlap(made) }
  claim if overlap is some(made) { @is_overlap(made) }
  claim @is_turn(bound, rival, result, old places, places)

  // A column goes unweighed only if there's no time for it in the budget.
  claim before Search.fall_back_on_ceilings { last Budget.spend returned false }
  claim never panics

  if not budget.spend(@gathering_cost(bound.first), @terms.spans[bound.first]) {
    @fall_back_on_ceilings(bound.first, edit budget, edit places)
    return none
  }

  made = overlap.take() else Overlap.new(@store, @wanted, @lookup)
  rest = @weigh_column(made, bound, rival, edit budget, edit places)
  overlap = made
  rest
}

// Takes a turn, going by the best cases that weighing gives.
fn Search.weigh_column(
  self,
  overlap: Overlap,
  bound: Entry,
  rival: Entry?,
  edit budget: Budget,
  edit places: Shortlist,
) -> Entry? {
  proved require @terms.includes(bound.first) and @is_shortlist(places) and @is_overlap(overlap)
  claim @is_turn(bound, rival, result, old places, places)
  claim never panics

  first = bound.first
  table = @terms.spans[first]
  halves = overlap.second_halves_of(first, table)

  // This is enough to rule out most columns, without a look at each second.
  best_case = @column_best_case(first, halves)
  if not (best_case is some(case) and places.admits(case)) {
    budget.note_saving(@reading_saved(overlap, first, 0, places))
    return none
  }

  if best_case is some(case) and is_behind(case, rival) { return case }

  ranking = cost_to_rank(table, halves.holder_count())
  if not budget.spend(ranking, table) {
    @fall_back_on_ceilings(first, edit budget, edit places)
    return none
  }

  cases = @promising_best_cases(first, halves, places)
  rest = @read_by_best_cases(
    cases,
    bound,
    rival,
    @gathering_cost(first) + ranking,
    edit budget,
    edit places,
  )
  if rest is none {
    budget.note_saving(@reading_saved(overlap, first, cases.size, places))
  }

  rest
}

// Reads pairs in the order of their best cases, from the column's bound on. `weighing` is what
// it cost to find them.
fn Search.read_by_best_cases(
  self,
  cases: [Entry],
  bound: Entry,
  rival: Entry?,
  weighing: F64,
  edit budget: Budget,
  edit places: Shortlist,
) -> Entry? {
  proved require @terms.includes(bound.first)
    and @is_shortlist(places)
    and @are_promising(cases, bound.first, places)
  claim @is_turn(bound, rival, result, old places, places)

  // Two columns are read only if the values that they hold could earn them a place.
  claim before Store.cells_of(_, column) {
    last Shortlist.admits(_, case) returned true
      and (column == case.first or column == case.second)
      and @is_best_case(case)
  }

  claim never panics

  var sifted = Sifted {}, read = 0
  for at, case in cases {
    invariant @lookup.is_sifted(sifted, @store.cells_of(bound.first)) and 0 <= read <= at
    invariant @is_shortlist(places)
    invariant every entry: Entry {
      if (old places).settles(entry)
          or (@is_true(entry)
            and @waits_on(entry, bound)
            and any done in cases[..at] { done.second == entry.second }) {
        places.settles(entry)
      }
    }

    if is_better(case, bound) { continue }
    proof pair_is_bounded(self, case.first, case.second)
    prove @is_bound(case)
    prove every entry: Entry {
      if @is_true(entry) and @waits_on(entry, bound) {
        places.settles(entry) or @waits_on(entry, case)
      }
    } by {
      if @is_true(entry)
          and any later in cases[at..] { later.second == entry.second }
          and entry.first == bound.first {
        later_cases_wait(self, cases[at..], entry)
      }
    }

    if not places.admits(case) { break }
    if is_behind(case, rival) and may_pause(read, sifted, weighing) { return case }
    @read_pair(case, edit sifted, edit budget, edit places)
    read += 1
  }

  none
}

// Reads each pair that begins with this column, if its ceiling could earn a place. This is only for
// a column that the budget won't pay to weigh.
fn Search.fall_back_on_ceilings(self, first: Size, edit budget: Budget, edit places: Shortlist) {
  proved require @terms.includes(first) and identical(places.terms, @terms)
  claim identical(places.terms, @terms)
  claim every entry: Entry {
    if places.holds(entry) {
      (old places).holds(entry) or (@is_true(entry) and entry.first == first)
    }
  }

  claim every entry: Entry {
    if (old places).settles(entry) or (@is_true(entry) and entry.first == first) {
      places.settles(entry)
    }
  }

  // A column's cells are fetched only for a pair that the shortlist has just found promising.
  claim before Store.cells_of(_, column) {
    last Shortlist.admits(_, ceiling) returned true
      and (column == ceiling.first or column == ceiling.second)
      and @terms.includes(ceiling.first)
      and ceiling.score == score_ceiling(@store, @terms, @wanted, ceiling.first, ceiling.second)
      and key_ceiling(@store, @wanted, ceiling.first, ceiling.second) >= @terms.needed
  }

  seconds = @seconds[@terms.spans[first]]
  var sifted = Sifted {}
  for at, second in seconds {
    invariant @lookup.is_sifted(sifted, @store.cells_of(first))
    invariant every entry: Entry {
      if places.holds(entry) {
        (old places).holds(entry) or (@is_true(entry) and entry.first == first)
      }
    }

    invariant every entry: Entry {
      if (old places).settles(entry)
          or (@is_true(entry) and entry.first == first and seconds[..at].has(entry.second)) {
        places.settles(entry)
      }
    }

    if second == first { continue }
    prove seconds.has(second) and @is_pair(first, second)

    // The ceilings only fall from here, so stop at one that would get no place even on a tie.
    if not (@ceiling_from(first, second) is some(ceiling) and places.admits(ceiling)) {
      prove every entry: Entry {
        if @is_true(entry) and entry.first == first and not seconds[..at].has(entry.second) {
          places.settles(entry)
        }
      } by {
        if @is_true(entry) and entry.first == first and not seconds[..at].has(entry.second) {
          prove seconds.has(entry.second)
          prove @score_ceilings.as_second[entry.second] <= @score_ceilings.as_second[second]
        }
      }

      break
    }

    // Most columns begin no promising pair, and so are never read.
    ceiling = @ceiling(first, second) else continue
    if places.admits(ceiling) { @read_pair(ceiling, edit sifted, edit budget, edit places) }
  }
}

fn Search.gathering_cost(self, first: Size) -> F64 { cost_to_gather(@key_ceilings.as_first[first]) }

// Roughly how much longer `fall_back_on_ceilings` would take than reading this many pairs.
fn Search.reading_saved(
  self,
  overlap: Overlap,
  first: Size,
  pairs: Size,
  places: Shortlist,
) -> F64 {
  proved require @terms.includes(first)
    and identical(places.terms, @terms)
    and identical(overlap.store, @store)
  claim never panics

  seconds = @seconds[@terms.spans[first]]
  prove every second in seconds { @is_pair(first, second) }
  promising = seconds.partition_point(
    second => @ceiling_from(first, second) is some(ceiling) and places.admits(ceiling)
  )

  // One of those may be the column itself.
  if promising - 1 <= pairs { return 0.0 }
  cost_to_read(promising - 1 - pairs, overlap.rows_that_begin_a_key(first))
}

// The claims are written in these terms.

// Whether a turn from this bound is sure to come to this entry's columns, if they could earn a
// place.
spec fn Search.waits_on(self, entry: Entry, bound: Entry) -> Bool {
  opaque

  claim if result { entry.first == bound.first and not is_ahead(entry, bound) }

  entry.first == bound.first and not is_ahead(entry, bound) and every case: Entry {
    if @is_best_case(case) and case.first == entry.first and case.second == entry.second {
      not is_ahead(case, bound)
    }
  }
}

spec fn Search.is_in_hand(self, entry: Entry, bounds: [Entry], places: Shortlist) -> Bool {
  places.settles(entry) or any bound in bounds { @waits_on(entry, bound) }
}

spec fn Search.is_overlap(self, overlap: Overlap) -> Bool {
  identical(overlap.store, @store) and overlap.is_for(@wanted)
}

spec fn Search.is_queue(self, queue: Queue) -> Bool {
  is_heap(queue.bounds.items(), is_better)
    and (every bound in queue.bounds.items() { @terms.includes(bound.first) })
    and if queue.overlap is some(overlap) { @is_overlap(overlap) }
}

// Whether a turn has settled all that waited on its bound, or left it to one behind the rival.
spec fn Search.is_turn(
  self,
  bound: Entry,
  rival: Entry?,
  rest: Entry?,
  before: Shortlist,
  after: Shortlist,
) -> Bool {
  @is_shortlist(after)
    and (if rest is some(next) { next.first == bound.first and is_behind(next, rival) })
    and (every entry: Entry {
      if before.settles(entry) { after.settles(entry) }
    })
    and every entry: Entry {
      if @is_true(entry) and @waits_on(entry, bound) {
        after.settles(entry) or (rest is some(next) and @waits_on(entry, next))
      }
    }
}

// A positive number that's greater for a better entry. The bounds' total falls with each turn.
spec fn height(entry: Entry) -> Int {
  opaque

  claim result > 0

  wide = 1 << 128
  fit = ((entry.score + wide) * wide + (wide - entry.added_rows)) * wide
    + (wide - entry.unused_rows)
  (fit * wide + (wide - entry.first)) * wide + (wide - entry.second)
}

proof fn better_is_higher(a: Entry, b: Entry) {
  claim if is_ahead(a, b) { height(a) > height(b) }
}

// An entry waits on the first of some best cases, if its own columns are among them.
proof fn later_cases_wait(search: Search, cases: [Entry], entry: Entry) {
  require search.is_true(entry), any case in cases { case.second == entry.second }
  require every case in cases {
    search.is_best_case(case) and case.first == entry.first and not is_ahead(case, cases[0])
  }

  claim search.waits_on(entry, cases[0])

  pair_is_bounded(search, entry.first, entry.second)
}
