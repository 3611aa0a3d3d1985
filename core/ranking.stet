// Finds the columns that hold the most of a query's values, without counting them all for every
// column.
//
// The rarest values are read first, since they cost the least and tell columns apart the best. Now
// and then the leaders are counted to the end, and a column is dropped if it couldn't catch up with
// them even by holding every value that's left. So by the time the common values are read, few
// columns are left to look for.

import ./shortlist { Shortlist, is_top }
import ./store { Holder, credit, is_tidy, listed_rows, rows_in }
import ./tallies { Tally, Totals, totals_of }
import ./terms { Entry, Terms }

// Roughly how many holders can be read in the time that it takes to search for one column among
// them. It affects only the speed.
const search_cost = 8

// One of the query's distinct values, and how many of the query's rows have it.
pub data Value { holders: [Holder], repeats: Int }

type Race {
  values: [Value],
  terms: read Terms,
  read: Size,           // How many of the values have been read.
  unread_rows: Int,     // How many of the query's rows have the other values.
  running: List<Size>,  // The columns that can still win.
  places: Shortlist,    // The best of the columns that have been counted to the end.

  // What each running column has of the values read so far. There are tallies if the terms count
  // rows, and otherwise just counts of the values.
  tallies: List<Tally>,
  counts: List<Int>,
}
  claim @read <= @values.size and all_tidy(@values, @counts.size)
  claim is_rarest_first(@values)
  claim @unread_rows == @values[@read..].sum(value => value.repeats)
  claim @counts.size == @terms.tables.size and are_columns(@running, @counts.size)
  claim every column in @running { @terms.includes(column) }
  claim every count in @counts { 0 <= count <= @read }
  claim if @terms.counts_rows() {
    @tallies.size == @counts.size and every column in @running {
      @tallies[column].totals() == column_totals(@values[..@read], column, @terms.cap)
    }
  } else {
    every column in @running { @counts[column] == held(@values[..@read], column) }
  }

  claim identical(@places.terms, @terms)
  claim every entry in @places.items() { is_true(entry, @values, @terms) }

  // No column is dropped while it could still take a place.
  claim every entry: Entry {
    if is_true(entry, @values, @terms) { @running.has(entry.first) or @places.settles(entry) }
  }

// Returns the best columns, best first.
pub fn best(take values: List<Value>, terms: Terms) -> List<Entry> {
  proved require all_tidy(values, terms.tables.size)
  claim is_top(result, terms, entry => is_true(entry, old values, terms))

  values.sort_by_int(value => value.holders.size)
  var race = Race.new(values, terms)
  race.run()
}

fn Race.new(values: [Value], terms: Terms) -> Race {
  proved require all_tidy(values, terms.tables.size) and is_rarest_first(values)

  Race {
    values,
    terms,
    read: 0,
    unread_rows: values.sum(value => value.repeats),
    running: terms.columns(),
    places: Shortlist.new(terms),
    tallies: if terms.counts_rows() { List.filled(terms.tables.size, Tally {}) } else { [] },
    counts: List.filled(terms.tables.size, 0),
  }
}

// Reads all the values, and returns the winners.
fn Race.run(edit self) -> List<Entry> {
  claim is_top(result, old @terms, entry => is_true(entry, old @values, old @terms))

  var work = i128(0), reviewed_at = i128(0)
  while @read < @values.size {
    decreases @values.size - @read

    work += @read_next()

    // The work grows fourfold between reviews, so those that drop nothing can't take over, even
    // if they cost far more than the estimate.
    if work >= 4 * reviewed_at + @review_cost() {
      @review()
      reviewed_at = work
    }
  }

  // Nothing is left to read, so each column's hope is its true entry.
  for column in @running {
    if @hope(column) is some(entry) { @places.offer(entry) }
  }

  @places.best_first()
}

// Counts the next value for the running columns that hold it, and returns what that cost.
fn Race.read_next(edit self) -> Size {
  require @read < @values.size
  claim @has_terms_of(old self) and @read == old @read + 1

  Value { holders, repeats } = @values[@read]
  searches = @running.size * search_cost
  is_sparse = searches < holders.size
  if @terms.counts_rows() and is_sparse {
    for column in @running {
      @tallies[column].add(repeats, 0, rows_in(holders, column), @terms.cap)
    }
  } else if @terms.counts_rows() {
    for holder in holders {
      @tallies[holder.column].add(repeats, 0, holder.rows, @terms.cap)
    }
  } else if is_sparse {
    count_some(edit @counts, holders, @running)
  } else {
    credit(edit @counts, holders, 1)
  }

  @read += 1
  @unread_rows -= repeats
  min(searches, holders.size)
}

fn count_some(edit counts: List<Int>, holders: [Holder], columns: [Size]) {
  proved require is_tidy(holders, counts.size) and are_columns(columns, counts.size)
  claim counts.size == (old counts).size
  claim every column in columns {
    counts[column] == (old counts)[column] + Int(listed_rows(holders, column) > 0)
  }

  for at, column in columns {
    invariant every i, each in columns {
      counts[each] == (old counts)[each] + Int(i < at and listed_rows(holders, each) > 0)
    }

    if rows_in(holders, column) > 0 { counts[column] += 1 }
  }
}

fn Race.review_cost(self) -> i128 {
  (i128(min(@terms.limit, @running.size)) * i128(@values.size - @read) + @running.size)
    * search_cost
}

// The entry that a running column would have, if `rest` were its tally of the values that are left.
fn Race.entry_with(self, column: Size, rest: Tally) -> Entry? {
  require column < @counts.size

  so_far = if @terms.counts_rows() { @tallies[column] } else { Tally { matched: @counts[column] } }
  @terms.entry(so_far.plus(rest), column, column)
}

// The best that a running column can do is to hold each value that's left, just once.
fn Race.hope(self, column: Size) -> Entry? {
  require column < @counts.size

  @entry_with(column, Tally { matched: @values.size - @read, kept: @unread_rows })
}

// Returns each column's tally of these values.
fn tally_columns(values: [Value], columns: [Size], terms: Terms) -> List<Tally> {
  if terms.counts_rows() {
    return columns.map(column => tally_column(values, column, terms.cap))
  }

  // The counts have a list of their own, so that several columns are searched for in vector lanes.
  counts = columns.map(column => values.count(value => rows_in(value.holders, column) > 0))
  counts.map(matched => Tally { matched })
}

fn tally_column(values: [Value], column: Size, cap: Size?) -> Tally {
  var tally = Tally {}
  for value in values {
    tally.add(value.repeats, 0, rows_in(value.holders, column), cap)
  }

  tally
}

// Returns the hopes that would win if they all came true.
fn Race.leaders(self) -> List<Entry> {
  claim is_top(result, @terms, hope => @running.has(hope.first) and @hope(hope.first) == hope)

  var leaders = Shortlist.new(@terms)
  for column in @running {
    if @hope(column) is some(hope) { leaders.offer(hope) }
  }

  leaders.best_first()
}

fn Race.review(edit self) {
  claim @has_terms_of(old self) and @read == old @read

  // The leaders get the places that they've earned, and a column stays only if it could take one.
  claim every leader in (old self).leaders() {
    every entry: Entry {
      if is_true(entry, @values, @terms) and entry.first == leader.first { @places.settles(entry) }
    }
  }

  claim every column in @running { @hope(column) is some(hope) and not @places.shuts_out(hope) }

  leaders = @leaders().map(leader => leader.first)
  for at, rest in tally_columns(@values[@read..], leaders, @terms) {
    if @entry_with(leaders[at], rest) is some(entry) { @places.offer(entry) }
  }

  @running = @running.filter(column => @hope(column) is some(hope) and @places.admits(hope))
}

// The claims are written in these terms.

// Whether this is the entry of a column that may be suggested, once all the values are counted.
pub spec fn is_true(entry: Entry, values: [Value], terms: Terms) -> Bool {
  entry.second == entry.first
    and terms.is_entry(entry, column_totals(values, entry.first, terms.cap))
}

pub spec fn column_totals(values: [Value], column: Int, cap: Size?) -> Totals {
  totals_of(values, value => value.repeats, value => listed_rows(value.holders, column), cap)
}

pub spec fn held(values: [Value], column: Int) -> Int {
  values.count(value => listed_rows(value.holders, column) > 0)
}

pub spec fn all_tidy(values: [Value], column_count: Int) -> Bool {
  values.sum(value => value.repeats) <= 1 << 56
    and every value in values { is_tidy(value.holders, column_count) and value.repeats > 0 }
}

// The fewer columns hold a value, the rarer it is.
spec fn is_rarest_first(values: [Value]) -> Bool {
  every i in 1..values.size { values[i - 1].holders.size <= values[i].holders.size }
}

spec fn are_columns(columns: [Size], column_count: Int) -> Bool {
  columns.all_distinct(column => column) and every column in columns { column < column_count }
}

spec fn Race.has_terms_of(self, other: Race) -> Bool {
  @values == other.values and identical(@terms, other.terms)
}
