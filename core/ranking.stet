// Finds the columns that hold the most of a query's values, without counting them all for every
// column.
//
// The rarest values are read first, since they cost the least and tell columns apart the best. Now
// and then the leaders are counted to the end, and a column is dropped if it couldn't catch up with
// them even by holding every value that's left. So by the time the common values are read, few
// columns are left to look for.

import ./store { Holder, rows_in }

// Roughly how many holders can be read in the time that it takes to search for one column among
// them. It affects only the speed.
const search_cost = 8

// `running` is the columns that can still win, and `counts` has how many of the values read so far
// each of those holds. A column needs at least `bar` in the end to win.
type Race { counts: List<Int>, running: List<Size>, bar: Int }

// Returns the best `limit` columns, best first, of those that hold at least `needed` values.
// `values` has the holders of each of the query's values.
pub fn best(
  take values: List<[Holder]>,
  column_count: Size,
  limit: Size,
  needed: Int,
) -> List<Size> {
  values.sort_by_int(holders => holders.size)
  run(values, column_count, limit, needed).leaders(limit)
}

fn run(values: [[Holder]], column_count: Size, limit: Size, needed: Int) -> Race {
  var race = Race.new(column_count, needed), work = 0
  for at, holders in values {
    work += race.read(holders)

    // Reading has to pay for each review, so that reviews which drop nothing can't take over.
    unread = values[at + 1..]
    if work >= race.review_cost(unread.size, limit) {
      race.raise_bar(unread, limit)
      race.drop_losers(unread.size)
      work = 0
    }
  }

  race.drop_losers(0)
  race
}

fn Race.new(column_count: Size, needed: Int) -> Race {
  Race {
    counts: List.filled(column_count, 0),
    running: List.filled_by(column_count, column => column),
    bar: needed,
  }
}

// Counts one value for the running columns that hold it, and returns what that cost.
fn Race.read(edit self, holders: [Holder]) -> Size {
  searches = @running.size * search_cost
  if searches < holders.size {
    for column in @running {
      if rows_in(holders, column) > 0 { @counts[column] += 1 }
    }

    searches
  } else {
    for holder in holders { @counts[holder.column] += 1 }
    holders.size
  }
}

fn Race.review_cost(self, unread: Size, limit: Size) -> i128 {
  (i128(min(limit, @running.size)) * i128(unread) + @running.size) * search_cost
}

// Returns the running columns with the highest counts. A tie goes to the lower number.
fn Race.leaders(self, limit: Size) -> List<Size> {
  var columns = @running
  columns.sort_with((a, b) => @counts[a] > @counts[b] or (@counts[a] == @counts[b] and a < b))
  columns.truncate(limit)
  columns
}

// If there are enough leaders to take every place, a winner has to do as well as the worst of them.
fn Race.raise_bar(edit self, unread: [[Holder]], limit: Size) {
  finals = @leaders(limit).map(column => {
    @counts[column] + unread.count(holders => rows_in(holders, column) > 0)
  })

  if finals.size == limit and finals.min() is some(worst) { @bar = max(@bar, worst) }
}

// A column that can only reach the bar stays, since it might win the tie.
fn Race.drop_losers(edit self, unread: Size) {
  @running.retain(column => @counts[column] + unread >= @bar)
}
