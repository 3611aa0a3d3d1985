// Finds the best columns for a query's values, without counting them all for every column.
//
// The rarest values are read first, since they cost the least and tell columns apart the best. Now
// and then the leaders are counted to the end, and a column is dropped if it couldn't catch up with
// them even by holding every value that's left. So by the time the common values are read, few
// columns are left to look for.

import ./shortlist { Shortlist, is_top }
import ./store { Holder, credit, is_tidy, listed_rows, rows_in }
import ./tallies { KeyRows, Tally, Totals, max_rows, totals_of }
import ./terms { Entry, Terms, is_at_least }

// Roughly how many holders can be read in the time that it takes to search for one column among
// them. It affects only the speed.
const search_cost = 8

// One of the query's distinct values, and how many of the query's rows have it.
pub data Value { holders: [Holder], repeats: Int }

type Race {
  values: [Value],
  terms: read Terms,
  read: Size,           // How many of the values have been read.
  unread_rows: Int,     // How many of the query's rows have the other values.
  running: List<Size>,  // The columns that can still win.
  places: Shortlist,    // The best of the columns that have been counted to the end.

  // What each running column has of the values read so far. There are tallies if the terms count
  // rows, and otherwise just counts of the values.
  tallies: List<Tally>,
  counts: List<Int>,
}
  claim @read <= @values.size and all_tidy(@values, @counts.size)
  claim is_rarest_first(@values)
  claim @unread_rows == rows_of(@values[@read..])
  claim @counts.size == @terms.spans.size and are_columns(@running, @counts.size)
  claim every column in @running { @terms.includes(column) }
  claim every count in @counts { 0 <= count <= @read }
  claim every tally in @tallies { tally.totals().is_within(rows_of(@values[..@read])) }
  claim if @terms.counts_rows() {
    @tallies.size == @counts.size and every column in @running {
      @tallies[column].totals() == column_totals(@values[..@read], column, @terms.cap)
    }
  } else {
    every column in @running { @counts[column] == held(@values[..@read], column) }
  }

  claim identical(@places.terms, @terms)
  claim every entry: Entry {
    if @places.holds(entry) { is_true(entry, @values, @terms) }
  }

  // No column is dropped while it could still take a place.
  claim every entry: Entry {
    if is_true(entry, @values, @terms) { @running.has(entry.first) or @places.settles(entry) }
  }

// Returns the best columns, best first.
internal fn best(take values: List<Value>, terms: Terms) -> List<Entry> {
  proved require all_tidy(values, terms.spans.size)
  claim is_top(result, terms, entry => is_true(entry, old values, terms))

  values.sort_by_int(value => value.holders.size)
  prove every column: Int {
    column_totals(values, column, terms.cap) == column_totals(old values, column, terms.cap)
  } by {
    tallies.order_is_ignored(key_rows(values, column), key_rows(old values, column), terms.cap)
  }

  var race = Race.new(values, terms)
  race.run()
}

fn Race.new(values: [Value], terms: Terms) -> Race {
  proved require all_tidy(values, terms.spans.size) and is_rarest_first(values)

  Race {
    values,
    terms,
    read: 0,
    unread_rows: values.sum(value => value.repeats),
    running: terms.columns(),
    places: Shortlist.new(terms),
    tallies: if terms.counts_rows() { List.filled(terms.spans.size, Tally {}) } else { [] },
    counts: List.filled(terms.spans.size, 0),
  }
}

// Reads all the values, and returns the winners.
fn Race.run(edit self) -> List<Entry> {
  claim is_top(result, old @terms, entry => is_true(entry, old @values, old @terms))

  var work = i128(0), reviewed_at = i128(0)
  while @read < @values.size {
    decreases @values.size - @read

    work += @read_next()

    // The work grows fourfold between reviews, so those that drop nothing can't take over, even
    // if they cost far more than the estimate.
    if work >= 4 * reviewed_at + @review_cost() {
      @review()
      reviewed_at = work
    }
  }

  // Nothing is left to read, so each column's hope is its true entry.
  for at, column in @running {
    invariant every entry: Entry {
      if is_true(entry, @values, @terms) and @running[..at].has(entry.first) {
        @places.settles(entry)
      }
    }

    if @hope(column) is some(entry) { @places.offer(entry) }
  }

  @places.best_first()
}

// Counts the next value for the running columns that hold it, and returns what that cost.
fn Race.read_next(edit self) -> Size {
  require @read < @values.size
  claim @has_terms_of(old self) and @read == old @read + 1

  value = @values[@read]
  holders = value.holders
  proof one_more_value(@values, @read, @counts.size, @terms.cap)
  searches = @running.size * search_cost
  is_sparse = searches < holders.size
  if @terms.counts_rows() and is_sparse {
    tally_some(edit @tallies, value, @terms.cap, @running)
  } else if @terms.counts_rows() {
    tally_all(edit @tallies, value, @terms.cap)
  } else if is_sparse {
    count_some(edit @counts, holders, @running)
  } else {
    credit(edit @counts, holders, 1)
  }

  @read += 1
  @unread_rows -= value.repeats
  min(searches, holders.size)
}

fn count_some(edit counts: List<Int>, holders: [Holder], columns: [Size]) {
  proved require is_tidy(holders, counts.size) and are_columns(columns, counts.size)
  claim counts.size == (old counts).size
  claim every column in columns {
    counts[column] == (old counts)[column] + Int(listed_rows(holders, column) > 0)
  }

  for at, column in columns {
    invariant every i, each in columns {
      counts[each] == (old counts)[each] + Int(i < at and listed_rows(holders, each) > 0)
    }

    if rows_in(holders, column) > 0 { counts[column] += 1 }
  }
}

fn tally_all(edit tallies: List<Tally>, value: Value, cap: Size?) {
  proved require can_add(tallies, value)
  claim tallies.size == (old tallies).size
  claim every column, tally in tallies {
    tally.totals() == with_value((old tallies)[column].totals(), value, column, cap)
  }

  claim never panics

  for at, holder in value.holders {
    invariant every column, tally in tallies {
      tally.totals() == (old tallies)[column].totals()
        .grown(value.repeats, 0, listed_rows(value.holders[..at], column), cap)
    }

    tallies[holder.column].add(value.repeats, 0, holder.rows, cap)
  }
}

fn tally_some(edit tallies: List<Tally>, value: Value, cap: Size?, columns: [Size]) {
  proved require can_add(tallies, value) and are_columns(columns, tallies.size)
  claim tallies.size == (old tallies).size
  claim every column, tally in tallies {
    before = (old tallies)[column].totals()
    tally.totals()
      == if columns.has(column) { with_value(before, value, column, cap) } else { before }
  }

  claim never panics

  for at, column in columns {
    invariant every each, tally in tallies {
      before = (old tallies)[each].totals()
      tally.totals()
        == if columns[..at].has(each) { with_value(before, value, each, cap) } else { before }
    }

    tallies[column].add(value.repeats, 0, rows_in(value.holders, column), cap)
  }
}

fn Race.review_cost(self) -> i128 {
  (i128(min(@terms.limit, @running.size)) * i128(@values.size - @read) + @running.size)
    * search_cost
}

// The entry that a running column would have, if `rest` were its tally of the values that are left.
fn Race.entry_with(self, column: Size, rest: Tally) -> Entry? {
  proved require @running.has(column) and is_small(rest)
  claim never panics
  claim if result is some(entry) { entry.first == column }
  claim if @terms.agrees(rest, column_totals(@values[@read..], column, @terms.cap)) {
    every entry: Entry {
      (result == entry) == (entry.first == column and is_true(entry, @values, @terms))
    }
  }

  claim if @terms.is_optimistic(rest, column_totals(@values[@read..], column, @terms.cap)) {
    every entry: Entry {
      if entry.first == column and is_true(entry, @values, @terms) { is_at_least(result, entry) }
    }
  }

  proof totals_split(@values, @read, column, @counts.size, @terms.cap)
  so_far = if @terms.counts_rows() { @tallies[column] } else { Tally { matched: @counts[column] } }
  @terms.entry(so_far.plus(rest), column, column)
}

// The best that a running column can do is to hold each value that's left, just once.
fn Race.hope(self, column: Size) -> Entry? {
  proved require @running.has(column)
  claim never panics
  claim if result is some(hope) { hope.first == column }
  claim every entry: Entry {
    if entry.first == column and is_true(entry, @values, @terms) { is_at_least(result, entry) }
  }

  // It's no higher than it has to be, or a review would keep columns that can't win.
  spec so_far = column_totals(@values[..@read], column, @terms.cap)
  spec at_best = Totals {
    ..so_far,
    matched: so_far.matched + @values.size - @read,
    kept: so_far.kept + rows_of(@values[@read..]),
  }

  claim if result is some(hope) { hope.second == column and @terms.is_entry(hope, at_best) }
  claim if @read == @values.size {
    every entry: Entry {
      (result == entry) == (entry.first == column and is_true(entry, @values, @terms))
    }
  }

  proof totals_split(@values, @read, column, @counts.size, @terms.cap)
  @entry_with(column, Tally { matched: @values.size - @read, kept: @unread_rows })
}

// Returns each column's tally of these values.
fn tally_columns(values: [Value], columns: [Size], terms: Terms) -> List<Tally> {
  proved require all_tidy(values, terms.spans.size)
  claim result.size == columns.size and every at, tally in result {
    is_small(tally) and terms.agrees(tally, column_totals(values, columns[at], terms.cap))
  }

  if terms.counts_rows() {
    return columns.map(column => tally_column(values, column, terms))
  }

  // The counts have a list of their own, so that several columns are searched for in vector lanes.
  counts = columns.map(column => values.count(value => rows_in(value.holders, column) > 0))
  counts.map(matched => Tally { matched })
}

fn tally_column(values: [Value], column: Size, terms: Terms) -> Tally {
  proved require all_tidy(values, terms.spans.size)
  claim result.totals() == column_totals(values, column, terms.cap) and is_small(result)
  claim never panics

  var tally = Tally {}
  for at, value in values {
    // The tally is exact for the values so far, which keeps it far from overflowing.
    invariant tally.totals() == column_totals(values[..at], column, terms.cap)
    invariant tally.totals().is_within(rows_of(values[..at]))

    proof one_more_value(values, at, terms.spans.size, terms.cap)
    spec before = tally.totals()
    tally.add(value.repeats, 0, rows_in(value.holders, column), terms.cap)
    prove tally.totals() == with_value(before, value, column, terms.cap)
  }

  tally
}

// Returns the hopes that would win if they all came true.
fn Race.leaders(self) -> List<Entry> {
  claim is_top(result, @terms, hope => @is_hope(hope))

  var leaders = Shortlist.new(@terms)
  for at, column in @running {
    invariant every hope: Entry {
      if leaders.holds(hope) { @is_hope(hope) }
    }

    invariant every hope: Entry {
      if @is_hope(hope) and @running[..at].has(hope.first) { leaders.settles(hope) }
    }

    if @hope(column) is some(hope) { leaders.offer(hope) }
  }

  leaders.best_first()
}

fn Race.review(edit self) {
  claim @has_terms_of(old self) and @read == old @read

  // The leaders get the places that they've earned, and a column stays only if it could take one.
  claim every leader in (old self).leaders() {
    every entry: Entry {
      if is_true(entry, @values, @terms) and entry.first == leader.first { @places.settles(entry) }
    }
  }

  claim every column in @running { @hope(column) is some(hope) and not @places.shuts_out(hope) }

  leaders = @leaders().map(leader => leader.first)
  for at, rest in tally_columns(@values[@read..], leaders, @terms) {
    invariant every entry: Entry {
      if is_true(entry, @values, @terms) and leaders[..at].has(entry.first) {
        @places.settles(entry)
      }
    }

    if @entry_with(leaders[at], rest) is some(entry) { @places.offer(entry) }
  }

  @running = @contenders()
}

// Returns the running columns that could still take a place.
fn Race.contenders(self) -> List<Size> {
  claim result.all_distinct(column => column)
  claim every column in result {
    @running.has(column) and @hope(column) is some(hope) and not @places.shuts_out(hope)
  }

  claim every entry: Entry {
    if is_true(entry, @values, @terms) { result.has(entry.first) or @places.settles(entry) }
  }

  var columns = List<Size>()
  for at, column in @running {
    invariant columns.all_distinct(each => each)
    invariant every each in columns { @running[..at].has(each) and @can_win(each) }
    invariant every entry: Entry {
      if is_true(entry, @values, @terms) and @running[..at].has(entry.first) {
        columns.has(entry.first) or @places.settles(entry)
      }
    }

    if @can_win(column) { columns.push(column) }
  }

  columns
}

fn Race.can_win(self, column: Size) -> Bool {
  proved require @running.has(column)
  claim result == (@hope(column) is some(hope) and not @places.shuts_out(hope))
  claim result or every entry: Entry {
    if is_true(entry, @values, @terms) and entry.first == column { @places.settles(entry) }
  }

  claim never panics

  @hope(column) is some(hope) and @places.admits(hope)
}

// The claims are written in these terms.

// Whether this is the entry of a column that may be suggested, once all the values are counted.
pub spec fn is_true(entry: Entry, values: [Value], terms: Terms) -> Bool {
  opaque
  entry.second == entry.first
    and terms.is_entry(entry, column_totals(values, entry.first, terms.cap))
}

pub spec fn column_totals(values: [Value], column: Int, cap: Size?) -> Totals {
  opaque
  totals_of(key_rows(values, column), cap)
}

pub spec fn key_rows(values: [Value], column: Int) -> [KeyRows] {
  values.map(value => KeyRows {
    repeats: value.repeats,
    matches: listed_rows(value.holders, column),
  })
}

pub spec fn rows_of(values: [Value]) -> Int { values.sum(value => value.repeats) }

pub spec fn held(values: [Value], column: Int) -> Int {
  values.count(value => listed_rows(value.holders, column) > 0)
}

pub spec fn all_tidy(values: [Value], column_count: Int) -> Bool {
  rows_of(values) <= max_rows
    and every value in values { is_tidy(value.holders, column_count) and value.repeats > 0 }
}

// The fewer columns hold a value, the rarer it is.
spec fn is_rarest_first(values: [Value]) -> Bool {
  every i in 1..values.size { values[i - 1].holders.size <= values[i].holders.size }
}

spec fn are_columns(columns: [Size], column_count: Int) -> Bool {
  columns.all_distinct(column => column) and every column in columns { column < column_count }
}

spec fn Race.has_terms_of(self, other: Race) -> Bool {
  @values == other.values and identical(@terms, other.terms)
}

spec fn Race.is_hope(self, entry: Entry) -> Bool {
  @running.has(entry.first) and @hope(entry.first) == entry
}

// Whether a tally is far from overflowing.
spec fn is_small(tally: Tally) -> Bool {
  0 <= tally.matched <= max_rows
    and 0 <= tally.kept <= max_rows
    and 0 <= tally.duplicates <= tally.added_rows <= max_rows * max_rows
}

spec fn can_add(tallies: [Tally], value: Value) -> Bool {
  is_tidy(value.holders, tallies.size)
    and 0 < value.repeats <= max_rows
    and every tally in tallies { tally.totals().is_within(max_rows) }
}

spec fn with_value(totals: Totals, value: Value, column: Int, cap: Size?) -> Totals {
  opaque
  totals.grown(value.repeats, 0, listed_rows(value.holders, column), cap)
}

proof fn one_more_value(values: [Value], at: Size, column_count: Int, cap: Size?) {
  require at < values.size, all_tidy(values, column_count)
  claim 0 <= rows_of(values[..at]) and rows_of(values[..at]) + values[at].repeats <= max_rows
  claim 0 <= rows_of(values[at + 1..]) == rows_of(values[at..]) - values[at].repeats
  claim every column: Int {
    column_totals(values[..at + 1], column, cap)
      == with_value(column_totals(values[..at], column, cap), values[at], column, cap)
  } by {
    prove key_rows(values[..at + 1], column)[..at] == key_rows(values[..at], column)
  }

  claim every column: Int {
    every totals: Totals {
      if totals.is_within(rows_of(values[..at])) {
        with_value(totals, values[at], column, cap).is_within(rows_of(values[..at + 1]))
      }
    }
  } by {
    rows_are_few(values[at].holders, column)
  }
}

proof fn totals_split(values: [Value], at: Size, column: Int, column_count: Int, cap: Size?) {
  require at <= values.size, all_tidy(values, column_count)

  spec done = column_totals(values[..at], column, cap)
  spec rest = column_totals(values[at..], column, cap)
  claim column_totals(values, column, cap).is_sum_of(done, rest)
  claim done.matched == held(values[..at], column) and done.is_within(max_rows)
  claim rest.matched <= values.size - at and rest.is_within(rows_of(values[at..]))
  claim rows_of(values[at..]) <= max_rows
  claim if cap is none { not done.is_over_cap }
  claim if cap is none or at == values.size { not rest.is_over_cap }

  prove every value in values { 0 <= listed_rows(value.holders, column) <= max_rows } by {
    rows_are_few(value.holders, column)
  }

  prove key_rows(values, column) == key_rows(values[..at], column) + key_rows(values[at..], column)
  tallies.totals_add_up(key_rows(values[..at], column), key_rows(values[at..], column), cap)
  tallies.totals_are_bounded(key_rows(values[..at], column), cap)
  tallies.totals_are_bounded(key_rows(values[at..], column), cap)
}

proof fn rows_are_few(holders: [Holder], column: Int) {
  require store.is_in_order(holders)
  claim 0 <= listed_rows(holders, column) < 1 << 32

  if holders.size > 0 { rows_are_few(holders[..holders.size - 1], column) }
}
