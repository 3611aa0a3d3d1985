// Finds the columns that hold the most of a query's values, without counting them all for every
// column.
//
// The rarest values are read first, since they cost the least and tell columns apart the best. Now
// and then the leaders are counted to the end, and a column is dropped if it couldn't catch up with
// them even by holding every value that's left. So by the time the common values are read, few
// columns are left to look for.

import ./store { Holder, credit, is_tidy, listed_rows, rows_in }

// Roughly how many holders can be read in the time that it takes to search for one column among
// them. It affects only the speed.
const search_cost = 8

// A higher standing is a better place: it has more values, or as many in an earlier column.
type Standing = (Int, Int)

fn standing(count: Int, column: Size) -> Standing { (count, -column) }

type Race {
  values: [[Holder]],
  limit: Size,
  needed: Int,
  read: Size,           // How many of the values have been read.
  running: List<Size>,  // The columns that can still win.
  counts: List<Int>,    // For a running column, how many of the values read so far it holds.
  bar: Standing,        // A column has to end at least this high to win.
}
  claim @read <= @values.size and all_tidy(@values, @counts.size)
  claim is_rarest_first(@values)
  claim are_columns(@running, @counts.size)
  claim every count in @counts { 0 <= count <= @read }
  claim every column in @running { @counts[column] == held(@values[..@read], column) }

  // Every dropped column is under the bar, which only rises if enough columns reach it.
  claim every column in 0..@counts.size {
    not reaches(@values, column, @bar) or is_among(@running, column)
  }
  claim @bar >= standing(@needed, @counts.size)
  claim @bar == standing(@needed, @counts.size)
    or @running.count(column => reaches(@values, column, @bar)) >= @limit

// Returns the best `limit` columns, best first, of those that hold at least `needed` values.
// `values` has the holders of each of the query's values.
pub fn best(
  take values: List<[Holder]>,
  column_count: Size,
  limit: Size,
  needed: Int,
) -> List<Size> {
  proved require all_tidy(values, column_count)
  claim is_top(result, scores_of(old values, column_count), limit, needed)

  values.sort_by_int(holders => holders.size)
  var race = Race.new(values, column_count, limit, needed)
  race.run()
}

fn Race.new(values: [[Holder]], column_count: Size, limit: Size, needed: Int) -> Race {
  proved require all_tidy(values, column_count) and is_rarest_first(values)

  running = List<Size>.filled_by(column_count, column => column)
  Race {
    values,
    limit,
    needed,
    read: 0,
    running,
    counts: List.filled(column_count, 0),
    bar: standing(needed, column_count),
  }
}

// Reads all the values, and returns the winners.
fn Race.run(edit self) -> List<Size> {
  claim is_top(result, scores_of(old @values, old @counts.size), old @limit, old @needed)

  var work = i128(0), reviewed_at = i128(0)
  while @read < @values.size {
    decreases @values.size - @read

    work += @read_next()

    // The work grows fourfold between reviews, so those that drop nothing can't take over, even
    // if they cost far more than the estimate.
    if work >= 4 * reviewed_at + @review_cost() {
      @review()
      reviewed_at = work
    }
  }

  @drop_losers()
  winners = @leaders()
  winners
}

// Counts the next value for the running columns that hold it, and returns what that cost.
fn Race.read_next(edit self) -> Size {
  require @read < @values.size
  claim @has_terms_of(old self) and @read == old @read + 1

  holders = @values[@read]
  searches = @running.size * search_cost
  if searches < holders.size {
    count_some(edit @counts, holders, @running)
  } else {
    credit(edit @counts, holders, 1)
  }

  @read += 1
  min(searches, holders.size)
}

fn count_some(edit counts: List<Int>, holders: [Holder], columns: [Size]) {
  proved require is_tidy(holders, counts.size) and are_columns(columns, counts.size)
  claim counts.size == (old counts).size
  claim every column in columns {
    counts[column] == (old counts)[column] + Int(listed_rows(holders, column) > 0)
  }

  for at, column in columns {
    invariant every i, each in columns {
      counts[each] == (old counts)[each] + Int(i < at and listed_rows(holders, each) > 0)
    }

    if rows_in(holders, column) > 0 { counts[column] += 1 }
  }
}

fn Race.review_cost(self) -> i128 {
  (i128(min(@limit, @running.size)) * i128(@values.size - @read) + @running.size) * search_cost
}

// Returns the running columns with the highest counts. A tie goes to the lower number.
fn Race.leaders(self) -> List<Size> {
  claim @is_led_by(result)

  var columns = @running
  columns.sort_with((a, b) => @counts[a] > @counts[b] or (@counts[a] == @counts[b] and a < b))
  columns.truncate(@limit)
  columns
}

fn Race.review(edit self) {
  claim @has_terms_of(old self) and @read == old @read

  // Once the leaders fill the places, a column stays only if it could still take one of them.
  spec leaders = (old self).leaders()
  claim if leaders.size == @limit and @limit > 0 {
    every column in @running {
      most = @counts[column] + @values.size - @read
      any leader in leaders {
        most > held(@values, leader) or (most == held(@values, leader) and column <= leader)
      }
    }
  }

  @raise_bar()
  @drop_losers()
}

// If there are enough leaders to take every place, a winner has to do as well as the worst of them.
fn Race.raise_bar(edit self) {
  claim @has_terms_of(old self) and @read == old @read

  leaders = @leaders()
  finals = leaders.map(column => standing(@final_count(column), column))
  if finals.size == @limit and finals.min() is some(worst) and worst > @bar {
    proof pigeonhole(
      leaders,
      column => column,
      @running.filter(column => reaches(@values, column, worst)),
    )
    @bar = worst
  }
}

fn Race.final_count(self, column: Size) -> Int {
  claim if @running.has(column) { result == held(@values, column) }

  @counts[column] + @values[@read..].count(holders => rows_in(holders, column) > 0)
}

fn Race.drop_losers(edit self) {
  claim @has_terms_of(old self) and @read == old @read
  claim every column in @running {
    standing(@counts[column] + @values.size - @read, column) >= @bar
  }

  unread = @values.size - @read
  prove every column in @running { held(@values, column) <= @counts[column] + unread }
  @running.retain(column => standing(@counts[column] + unread, column) >= @bar)
}

// The claims are written in these terms. `scores` has each column's full count.

// Whether `winners` is what comparing every column would give.
pub spec fn is_top(winners: [Size], scores: [Int], limit: Int, needed: Int) -> Bool {
  winners.size <= limit
    and (every column in winners { column < scores.size and scores[column] >= needed })
    and (every i in 0..winners.size {
      every j in 0..i { is_ahead(scores, winners[j], winners[i]) }
    })
    and every column in 0..scores.size {
      scores[column] < needed
        or is_among(winners, column)
        or (winners.size == limit and every winner in winners { is_ahead(scores, winner, column) })
    }
}

pub spec fn is_ahead(scores: [Int], a: Int, b: Int) -> Bool {
  0 <= a < scores.size
    and 0 <= b < scores.size
    and (scores[a] > scores[b] or (scores[a] == scores[b] and a < b))
}

pub spec fn scores_of(values: [[Holder]], column_count: Int) -> [Int] {
  range_list(0, column_count).map(column => held(values, column))
}

pub spec fn held(values: [[Holder]], column: Int) -> Int {
  values.count(holders => listed_rows(holders, column) > 0)
}

// Whether a column's standing is at least this, once all the values are counted.
spec fn reaches(values: [[Holder]], column: Int, bar: Standing) -> Bool {
  held(values, column) > bar.0 or (held(values, column) == bar.0 and -column >= bar.1)
}

pub spec fn all_tidy(values: [[Holder]], column_count: Int) -> Bool {
  every holders in values { is_tidy(holders, column_count) }
}

// The fewer columns hold a value, the rarer it is.
spec fn is_rarest_first(values: [[Holder]]) -> Bool {
  every i in 1..values.size { values[i - 1].size <= values[i].size }
}

spec fn are_columns(columns: [Size], column_count: Int) -> Bool {
  columns.all_distinct(column => column) and every column in columns { column < column_count }
}

pub spec fn is_among(columns: [Size], column: Int) -> Bool {
  any each in columns { each == column }
}

spec fn Race.has_terms_of(self, other: Race) -> Bool {
  @values == other.values
    and @counts.size == other.counts.size
    and @limit == other.limit
    and @needed == other.needed
}

spec fn Race.is_led_by(self, leaders: [Size]) -> Bool {
  leaders.size == min(@limit, @running.size)
    and (every column in leaders { @running.has(column) })
    and (every i in 0..leaders.size {
      every j in 0..i { is_ahead(@counts, leaders[j], leaders[i]) }
    })
    and every column in @running {
      leaders.has(column)
        or (leaders.size == @limit
          and every leader in leaders { is_ahead(@counts, leader, column) })
    }
}
