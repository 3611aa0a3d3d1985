// Does the counting when a column is weighed. Two columns can match a key only if one has its first
// half and the other has its second, and the index shows that without reading their rows.

import ./pairs { Lookup, Pair }
import ./query { Query }
import ./store { Holder, Store, is_tidy, listed_rows, rows_in }
import ./tallies { max_rows }
import ./terms { Span }

// The most keys that two columns could match, and how many of the query's rows have those keys.
pub data BestCase { matched: Int = 0, kept: Int = 0 }

fn BestCase.plus(self, other: BestCase) -> BestCase {
  BestCase { matched: @matched + other.matched, kept: @kept + other.kept }
}

// A key, as the store's ids, and what it adds to the best case of two columns that hold its halves.
data Link { first: u32, second: u32, worth: BestCase }

pub type Overlap {
  pub readonly store: read Store,
  links: ProofOnly<List<Link>>,
  by_first: Map<u32, List<Link>>,
  held_by: List<List<u32>>,  // The first halves that each column holds.
}
  claim are_links(@links, @store) and is_held_by(@held_by, @by_first.keys(), @store)
  claim every link in @links { @by_first.has(link.first) }
  claim every half, group in @by_first {
    half < @store.value_count() and group == @links.filter(link => link.first == half)
  }

internal fn Overlap.new(store: Store, wanted: Query<Pair>, lookup: Lookup) -> Overlap {
  proved require lookup.is_for(store, wanted.keys)
  claim identical(result.store, store) and result.is_for(wanted)
  claim never panics

  links = links_of(store, wanted, lookup)
  by_first = links.group_by(link => link.first)
  held_by = halves_by_column(store, by_first.keys())
  Overlap { store, links: proof_only(links), by_first, held_by }
}

fn links_of(store: Store, wanted: Query<Pair>, lookup: Lookup) -> List<Link> {
  proved require lookup.is_for(store, wanted.keys)
  claim are_links(result, store)
  claim every first: Int, second: Int, unit: Unit {
    linked(result, store, first, second, unit)
      == best_case_of(store, wanted.rows, wanted.keys, first, second, unit)
  }

  claim never panics

  proof query.repeats_fit(wanted)
  var links = List<Link>()
  for at, ids in lookup.ids {
    invariant links.sum(link => link.worth.kept) <= wanted.repeats[..at].sum()
    invariant every a: Int, b: Int, unit: Unit {
      linked(links, store, a, b, unit)
        == best_case_of(store, wanted.rows, wanted.keys[..at], a, b, unit)
    }

    proof ids_hold_alike(store, ids, wanted.keys[at])
    (first, second) = ids else continue
    links.push(Link { first, second, worth: BestCase { matched: 1, kept: wanted.repeats[at] } })
  }

  links
}

fn halves_by_column(store: Store, halves: [u32]) -> List<List<u32>> {
  proved require every half in halves { half < store.value_count() }
  claim is_held_by(result, halves, store)
  claim never panics

  var held_by = List.filled(store.column_count(), List<u32>())
  for half in halves { add_half(edit held_by, store.holders_at(half), half) }

  held_by
}

fn add_half(edit held_by: List<List<u32>>, holders: [Holder], half: u32) {
  proved require is_tidy(holders, held_by.size)
  claim held_by.size == (old held_by).size and every column, halves in old held_by {
    held_by[column] == if listed_rows(holders, column) > 0 { halves + [half] } else { halves }
  }

  claim never panics

  for holder in holders { held_by[holder.column].push(half) }
}

// Returns roughly how many of a column's rows hold the first half of a key.
pub fn Overlap.rows_that_begin_a_key(self, column: Size) -> F64 {
  require column < @store.column_count()
  claim never panics

  var rows = 0.0
  for half in @held_by[column] { rows += F64(rows_in(@store.holders_at(half), column)) }
  rows
}

// A second half that goes with some of one column's first halves. `holders` has its holders in that
// column's table, and `worth` is what it adds to the best case of each.
data SecondHalf { holders: [Holder], worth: BestCase }

// The second halves that could complete one column's keys.
pub type SecondHalves { pub readonly table: Span, all: List<SecondHalf> }
  claim @table.first <= @table.end and are_second_halves(@all, @table)

pub fn Overlap.second_halves_of(self, first: Size, table: Span) -> SecondHalves {
  require first < @store.column_count(), table.first <= table.end
  claim result.table == table
  claim every second in table.first..table.end {
    every unit: Unit {
      result.worth_to(second, unit) == @best_case_count(first, second, unit)
    }
  }

  claim never panics

  spec begun = @links.filter(link => @store.holds(first, link.first))
  worths = @worths_for(first)
  prove are_links(begun, @store)
  all = second_halves_in(@store, table, worths, proof_only(begun))
  prove every second: Int, unit: Unit {
    worth_of(begun, unit, link => @store.holds(second, link.second))
      == @best_case_count(first, second, unit)
  }

  SecondHalves { table, all }
}

// Adds up, for each second half, the keys that it makes with a column's first halves.
fn Overlap.worths_for(self, first: Size) -> Map<u32, BestCase> {
  proved require first < @store.columns().size
  claim are_worths(result, @links.filter(link => @store.holds(first, link.first)))
  claim never panics

  halves = @held_by[first]
  prove halves.all_distinct(half => half) and every half in halves { @by_first.has(half) }
  var worths = Map<u32, BestCase>()
  for at, half in halves {
    invariant are_worths(worths, @links.filter(link => halves[..at].has(link.first)))

    spec done = @links.filter(link => halves[..at].has(link.first))
    spec next = @links.filter(link => halves[..at + 1].has(link.first))
    prove not halves[..at].has(half)
    proof one_more_group(@links, halves[..at], half)
    prove halves[..at + 1] == halves[..at] + [half]
    prove is_permutation(done + @by_first[half], next)
    add_links(edit worths, @by_first[half], proof_only(done))
    proof order_is_ignored(worths, done + @by_first[half], next)
  }

  prove every link in @links { halves.has(link.first) == @store.holds(first, link.first) }
  proof filter_same(@links, link => halves.has(link.first), link => @store.holds(first, link.first))
  worths
}

fn add_links(edit worths: Map<u32, BestCase>, links: [Link], done: ProofOnly<List<Link>>) {
  proved require are_worths(worths, done) and are_bounded(done + links)
  claim are_worths(worths, done + links)
  claim never panics

  for at, link in links {
    invariant are_worths(worths, done + links[..at])

    prove are_bounded(done + links[..at])
    proof worths_are_bounded(worths, done + links[..at], link.second)
    prove link.worth.is_within(max_rows)
    spec before = worths
    edit worth = worths.get_or_insert(link.second, BestCase {})
    worth = worth.plus(link.worth)
    proof one_more_link(before, worths, done + links[..at], link)
  }
}

// Returns the second halves that some column of the table holds.
fn second_halves_in(
  store: Store,
  table: Span,
  worths: Map<u32, BestCase>,
  links: ProofOnly<List<Link>>,
) -> List<SecondHalf> {
  from store

  proved require are_links(links, store) and are_worths(worths, links)
  claim are_second_halves(result, table)
  claim every second in table.first..table.end {
    every unit: Unit {
      worth_to(result, second, unit)
        == worth_of(links, unit, link => store.holds(second, link.second))
    }
  }

  claim never panics

  var all = List<SecondHalf>()
  for at in 0..worths.size {
    spec done = worths.keys()[..at]

    invariant every each in all { each.is_in(table) }
    invariant all.sum(each => each.worth.kept)
      <= worth_of(links, :rows, link => done.has(link.second))
    invariant every second in table.first..table.end {
      every unit: Unit {
        worth_to(all, second, unit) == worth_among(done, links, store, second, unit)
      }
    }

    half = worths.key_at(at)
    prove worths.get(half) == worths.value_at(at) and not worths.keys()[..at].has(half)
    proof worths_are_bounded(worths, links, half)
    proof one_more_half(store, links, worths.keys()[..at], half)
    prove worths.keys()[..at + 1] == worths.keys()[..at] + [half]
    holders = in_table(store.holders_at(half), table)
    spec before = all
    worth = worths.value_at(at)
    if not holders.is_empty() { all.push(SecondHalf { holders, worth }) }
    prove every second in table.first..table.end {
      every unit: Unit {
        worth_to(all, second, unit)
          == worth_to(before, second, unit)
            + if store.holds(second, half) { worth.count(unit) } else { 0 }
      }
    }
  }

  prove every link in links { worths.keys().has(link.second) } by {
    worths_are_bounded(worths, links, link.second)
  }

  prove worths.keys()[..worths.size] == worths.keys()
  prove every second: Int, unit: Unit {
    worth_among(worths.keys(), links, store, second, unit)
      == worth_of(links, unit, link => store.holds(second, link.second))
  }

  prove worth_of(links, :rows, link => worths.keys().has(link.second)) <= max_rows
  all
}

fn in_table(holders: [Holder], table: Span) -> [Holder] {
  proved require store.is_in_order(holders) and every holder in holders { holder.rows > 0 }
  claim are_in(result, table)
  claim every column in table.first..table.end {
    (listed_rows(result, column) > 0) == (listed_rows(holders, column) > 0)
  }

  claim never panics

  rest = holders[holders.partition_point(holder => holder.column < table.first)..]
  rest[..rest.partition_point(holder => holder.column < table.end)]
}

// The best case of a second column that held every value in the table.
pub fn SecondHalves.together(self) -> BestCase {
  claim result.is_within(max_rows)
  claim every second: Int, unit: Unit { result.count(unit) >= @worth_to(second, unit) }
  claim never panics

  var sum = BestCase {}
  for at, half in @all {
    invariant every unit: Unit {
      sum.count(unit) == @all[..at].sum(each => each.worth.count(unit))
    }

    invariant sum.is_within(max_rows)

    sum = sum.plus(half.worth)
  }

  sum
}

// Returns the best case with each of the table's columns as the second.
pub fn SecondHalves.best_cases(self) -> List<BestCase> {
  claim result.size == @table.end - @table.first and every at, case in result {
    case.is_within(max_rows)
      and every unit: Unit { case.count(unit) == @worth_to(@table.first + at, unit) }
  }

  claim never panics

  var cases = List.filled(@table.end - @table.first, BestCase {})
  for done, half in @all {
    invariant cases.size == @table.end - @table.first and every at, case in cases {
      case.is_within(@all[..done].sum(each => each.worth.kept)) and every unit: Unit {
        case.count(unit) == worth_to(@all[..done], @table.first + at, unit)
      }
    }

    credit(edit cases, half, @table)
  }

  cases
}

fn credit(edit cases: List<BestCase>, half: SecondHalf, table: Span) {
  proved require cases.size == table.end - table.first and are_in(half.holders, table)
  proved require half.worth.is_within(max_rows) and every case in cases { case.is_within(max_rows) }
  claim cases.size == (old cases).size and every at, was in old cases {
    cases[at]
      == if listed_rows(half.holders, table.first + at) > 0 { was.plus(half.worth) } else { was }
  }

  claim never panics

  for holder in half.holders {
    edit case = cases[holder.column - table.first]
    case = case.plus(half.worth)
  }
}

// Returns roughly how many holders `best_cases` has to go through.
pub fn SecondHalves.holder_count(self) -> F64 {
  var count = 0.0
  for half in @all { count += F64(half.holders.size) }
  count
}

// The claims are written in these terms.

// Whether to count the keys that are matched, or the query's rows that are kept.
pub type Unit = keys | rows

// How many of the keys have their first half in one column, and their second half in the other.
pub spec fn best_case_of(
  store: Store,
  rows: [Pair],
  keys: [Pair],
  first: Int,
  second: Int,
  unit: Unit,
) -> Int {
  keys.sum(key => if not may_hold(store, first, second, key) {
    0
  } else if unit is :rows {
    rows.count_of(key)
  } else {
    1
  })
}

pub spec fn may_hold(store: Store, first: Int, second: Int, key: Pair) -> Bool {
  (store.columns().get(first) else []).has(key.0)
    and (store.columns().get(second) else []).has(key.1)
}

pub spec fn Overlap.best_case_count(self, first: Int, second: Int, unit: Unit) -> Int {
  opaque
  linked(@links, @store, first, second, unit)
}

pub spec fn Overlap.is_for(self, wanted: Query<Pair>) -> Bool {
  every first: Int, second: Int, unit: Unit {
    @best_case_count(first, second, unit)
      == best_case_of(@store, wanted.rows, wanted.keys, first, second, unit)
  }
}

pub spec fn SecondHalves.worth_to(self, second: Int, unit: Unit) -> Int {
  worth_to(@all, second, unit)
}

pub spec fn BestCase.count(self, unit: Unit) -> Int {
  match unit {
    :keys => @matched
    :rows => @kept
  }
}

pub spec fn BestCase.is_within(self, rows: Int) -> Bool { 0 <= @matched <= @kept <= rows }

spec fn are_bounded(links: [Link]) -> Bool {
  links.sum(link => link.worth.kept) <= max_rows
    and every link in links { link.worth.is_within(max_rows) }
}

spec fn are_links(links: [Link], store: Store) -> Bool {
  are_bounded(links) and every link in links { max(link.first, link.second) < store.value_count() }
}

spec fn SecondHalf.is_in(self, table: Span) -> Bool {
  @worth.is_within(max_rows) and are_in(@holders, table)
}

spec fn are_second_halves(halves: [SecondHalf], table: Span) -> Bool {
  halves.sum(half => half.worth.kept) <= max_rows and every half in halves { half.is_in(table) }
}

spec fn is_held_by(held_by: [List<u32>], halves: [u32], store: Store) -> Bool {
  held_by.size == store.columns().size
    and every column, held in held_by { held == halves.filter(half => store.holds(column, half)) }
}

spec fn worth_of(links: [Link], unit: Unit, counts: fn(Link) -> Bool) -> Int {
  links.sum(link => if counts(link) { link.worth.count(unit) } else { 0 })
}

spec fn linked(links: [Link], store: Store, first: Int, second: Int, unit: Unit) -> Int {
  worth_of(links, unit, link => store.holds(first, link.first) and store.holds(second, link.second))
}

// What the links with one of these second halves are worth to a second column.
spec fn worth_among(halves: [u32], links: [Link], store: Store, second: Int, unit: Unit) -> Int {
  opaque
  worth_of(links, unit, link => halves.has(link.second) and store.holds(second, link.second))
}

spec fn are_worths(worths: Map<u32, BestCase>, links: [Link]) -> Bool {
  opaque
  every half: u32 {
    worths.has(half) == links.any(link => link.second == half) and every unit: Unit {
      (worths.get(half) else BestCase {}).count(unit)
        == worth_of(links, unit, link => link.second == half)
    }
  }
}

spec fn worth_to(halves: [SecondHalf], column: Int, unit: Unit) -> Int {
  halves.sum(half => if listed_rows(half.holders, column) > 0 { half.worth.count(unit) } else { 0 })
}

spec fn are_in(holders: [Holder], table: Span) -> Bool {
  is_tidy(holders, table.end) and every holder in holders { holder.column >= table.first }
}

proof fn ids_hold_alike(store: Store, ids: (u32, u32)?, key: Pair) {
  require every pair: (u32, u32) {
    (ids == pair) == (store.stands_for(pair.0, key.0) and store.stands_for(pair.1, key.1))
  }

  claim every first: Int, second: Int {
    may_hold(store, first, second, key)
      == (ids is some(pair) and store.holds(first, pair.0) and store.holds(second, pair.1))
  }

  pairs.known_has_ids(store, ids, key)
}

proof fn worths_are_bounded(worths: Map<u32, BestCase>, links: [Link], half: u32) {
  require are_worths(worths, links), are_bounded(links)

  spec worth = worths.get(half) else BestCase {}
  claim worth.is_within(max_rows)
  claim every unit: Unit {
    worth.count(unit) == worth_of(links, unit, link => link.second == half)
  }

  claim worths.has(half) == links.any(link => link.second == half)

  prove worth.count(:rows) == worth_of(links, :rows, link => link.second == half)
}

proof fn one_more_link(
  before: Map<u32, BestCase>,
  after: Map<u32, BestCase>,
  links: [Link],
  link: Link,
) {
  require are_worths(before, links), after.has(link.second)
  require every half: u32 { half == link.second or after.get(half) == before.get(half) }
  require every unit: Unit {
    after[link.second].count(unit)
      == (before.get(link.second) else BestCase {}).count(unit) + link.worth.count(unit)
  }

  claim are_worths(after, links + [link])
}

proof fn order_is_ignored(worths: Map<u32, BestCase>, links: [Link], reordered: [Link]) {
  require are_worths(worths, links), is_permutation(links, reordered)
  claim are_worths(worths, reordered)
}

proof fn one_more_group(links: [Link], done: [u32], half: u32) {
  require not done.has(half), are_bounded(links)
  claim are_bounded(
    links.filter(link => done.has(link.first)) + links.filter(link => link.first == half)
  )
  claim is_permutation(
    links.filter(link => done.has(link.first)) + links.filter(link => link.first == half),
    links.filter(link => (done + [half]).has(link.first)),
  )

  prove links.filter(link => done.has(link.first)).sum(link => link.worth.kept)
    == worth_of(links, :rows, link => done.has(link.first))
  prove links.filter(link => link.first == half).sum(link => link.worth.kept)
    == worth_of(links, :rows, link => link.first == half)
  prove worth_of(links, :rows, link => done.has(link.first))
      + worth_of(links, :rows, link => link.first == half)
    <= links.sum(link => link.worth.kept)
}

proof fn one_more_half(store: Store, links: [Link], done: [u32], half: u32) {
  require not done.has(half)
  claim worth_of(links, :rows, link => (done + [half]).has(link.second))
    == worth_of(links, :rows, link => done.has(link.second))
      + worth_of(links, :rows, link => link.second == half)
  claim every second: Int, unit: Unit {
    worth_among(done + [half], links, store, second, unit)
      == worth_among(done, links, store, second, unit)
        + if store.holds(second, half) {
          worth_of(links, unit, link => link.second == half)
        } else {
          0
        }
  }
}
