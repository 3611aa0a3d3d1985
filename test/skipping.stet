// Fails unless searches skip the columns that can't win. Skipping changes no answer, so it shows
// only in the time. That's compared with the time of reading everything, or of an easier search,
// which leaves the machine's own speed out of it.
import joinable { Choices, Index, Options, Pair, Suggestion }
import random
import ./timing { keep_within, time }

// Skipping saves far more than this, and a search that skips nothing is no faster at all.
const least_speedup = 4

// Looking for columns to drop costs something, but under half of this.
const most_review_slowdown = 4

// In the searches for pairs that weighing can't help, the budget has to keep its cost under this.
const most_weighing_slowdown = 4

const runs = 10

const mixes: List<(Text, Choices)> = [
  ("a table left out", Choices { leave_out: ["7", "decoy 7"] }),
  ("a cap of 1", Choices { max_matches: 1 }),
  ("rows kept", Choices { by_rows_kept: true }),
  ("the closest fit", Choices { closest_fit: true }),
  ("one per table", Choices { per_table: 1 }),
  (
    "all five choices",
    Choices {
      leave_out: ["7", "decoy 7"],
      max_matches: 1,
      by_rows_kept: true,
      closest_fit: true,
      per_table: 1,
    },
  ),
]

// Times a search for pairs, which has to put the table called "winner" first.
fn time_search(search: fn() -> List<Suggestion<Pair>>) -> Duration {
  time(runs, () => {
    if search().first()?.table != "winner" { panic("the search missed the best table") }
  })
}

fn compare(search: Str, skipping: Duration, reading_all: Duration) {
  keep_within(search, skipping, reading_all / least_speedup)
}

// Tables of one column each, which are named by their numbers. `holders` is a plain index of them.
type Columns { wanted: List<Text>, count: Size, index: Index, holders: Map<Text, List<Size>> }

// `holds` is given the number of a column and of a wanted value.
fn Columns.new(count: Size, values: Size, holds: fn(Size, Size) -> Bool) -> Columns {
  wanted = List.filled_by(values, n => "code {n}")
  var index = Index.new(), holders = Map.of(wanted, value => (value, List<Size>()))
  for column in 0..count {
    var rows = List<List<Text>>()
    for n, value in wanted {
      if not holds(column, n) { continue }
      rows.push([value])
      holders[value].push(column)
    }

    index.add_table("{column}", ["code"], rows)
  }

  Columns { wanted, count, index, holders }
}

// Gives a search's answer by counting every value for every column.
fn Columns.count_all(self, limit: Size) -> List<Suggestion<Text>> {
  var counts = List.filled(@count, 0)
  for value in @wanted {
    for column in @holders[value] { counts[column] += 1 }
  }

  var columns = List<Size>.filled_by(@count, column => column)
  columns.sort_by_int(column => -counts[column])
  columns.first_items(limit).filter_map(column => @index.check(@wanted, "{column}", "code"))
}

// Returns the best times of a search, and of counting everything. They take turns, so that a busy
// spell slows both.
fn Columns.times(self, limit: Size, choices: Choices = Choices {}) -> (Duration, Duration) {
  var searching = 1h, counting = 1h
  for _ in 0..runs {
    start = Clock.monotonic()
    found = @index.search(@wanted, Options { limit }, choices)
    searched = Clock.monotonic()
    if found != @count_all(limit) { panic("the search missed the best columns") }
    counting = min(counting, Clock.monotonic() - searched)
    searching = min(searching, searched - start)
  }

  (searching, counting)
}

// The columns are so alike that few can be dropped, and trying to mustn't take over the search. A
// review's cost is mostly sorting if there are many columns, and counting if there are many values.
fn time_close_races() {
  var rng = random.new(1)
  for (count, values, share) in [(6000, 2000, 0.9), (2000, 6000, 0.9), (4000, 4000, 0.5)] {
    columns = Columns.new(count, values, (_, _) => rng.chance(share))
    for limit in [1, 3, 10] {
      (searching, counting) = columns.times(limit)
      keep_within(
        "the best {limit} of {count} close columns",
        searching,
        counting * most_review_slowdown,
      )
    }
  }
}

// The decoys all share 1,000 common values, and the last column has more values that are its own.
// So the decoys can be dropped early only if the rare values are read first.
fn time_clear_winner() {
  columns = Columns.new(8001, 2100, (column, n) => (column == 8000) == (n >= 1000))
  (searching, counting) = columns.times(limit: 1)
  compare("the column with the rare values", searching, counting)
}

// Every column holds every value, so none can take the place of the first.
fn time_tie() {
  columns = Columns.new(12_000, 1000, (_, _) => true)
  (searching, counting) = columns.times(limit: 1)
  compare("the first of many that tie", searching, counting)

  // The count takes no notice of the choices, so it does less than a search that skipped nothing.
  for (mix, choices) in mixes {
    (choosing, plain) = columns.times(1, choices)
    keep_within("the first of many that tie, with {mix}", choosing, plain / 2)
  }
}

// Each decoy has enough halves for 5 of the 10 wanted pairs, in many rows, but fewer whole pairs.
// The winner comes last, so they're skipped only if the most promising columns are tried first.
fn time_pairs(decoys_have: Str, decoy_row: fn(Int) -> List<Text>) {
  decoys = List.filled_by(100, n => "decoy {n}")
  rows = List<List<Text>>.filled_by(10_000, row => decoy_row(row))
  var index = Index.new()
  for decoy in decoys { index.add_table(decoy, ["a", "b"], rows) }
  index.add_table("winner", ["a", "b"], List<List<Text>>.filled_by(10, n => ["a{n}", "b{n}"]))

  wanted = List<Pair>.filled_by(10, n => ("a{n}", "b{n}"))
  every_table = Options { limit: decoys.size + 1 }
  reading_all = time_search(() => index.search_pairs(wanted, every_table))
  compare(
    "the best pair, where decoys have {decoys_have}",
    time_search(() => index.search_pairs(wanted, Options { limit: 1 })),
    reading_all,
  )

  compare(
    "pairs that cover 60%, where decoys have {decoys_have}",
    time_search(() => index.search_pairs(wanted, Options { ..every_table, min_percent: 60 })),
    reading_all,
  )

  for (mix, choices) in mixes {
    compare(
      "the best pair with {mix}, where decoys have {decoys_have}",
      time_search(() => index.search_pairs(wanted, Options { limit: 1 }, choices)),
      reading_all,
    )
  }
}

// Every decoy holds all the wanted pairs many times over, and so could win until its rows are read.
// The first few of them are enough to show that it multiplies.
fn time_multiplying_pairs() {
  rows = List<List<Text>>.filled_by(10_000, n => ["a{n % 10}", "b{n % 10}"])
  var index = Index.new()
  for n in 0..100 { index.add_table("decoy {n}", ["a", "b"], rows) }
  index.add_table("winner", ["a", "b"], rows[..11])

  wanted = List<Pair>.filled_by(10, n => ("a{n}", "b{n}"))
  closest = Choices { closest_fit: true }
  reading_all = time_search(() => index.search_pairs(wanted, Options { limit: 101 }, closest))
  compare(
    "the pairs within a cap, where decoys multiply",
    time_search(() => index.search_pairs(wanted, choices: Choices { max_matches: 2 })),
    reading_all,
  )

  compare(
    "the closest pair, where decoys multiply",
    time_search(() => index.search_pairs(wanted, Options { limit: 1 }, closest)),
    reading_all,
  )
}

// The same 10,000 columns, in tables of this width, and then the winner. Every column of those
// tables holds "everywhere", and the middle one holds "once", in another row.
fn tables_of_width(width: Size) -> Index {
  header = List.filled_by(width, n => "gene {n}")
  rows: List<List<Text>> = [
    List<Text>.filled(width, "everywhere"),
    List<Text>.filled_by(width, at => if at == width / 2 { "once" } else { "" }),
  ]

  var index = Index.new()
  for n in 0..10_000 / width { index.add_table("decoy {n}", header, rows) }
  index.add_table("winner", ["a", "b"], [["PT", "2024"], ["ES", "2025"]])
  index
}

// One wide table has a thousand times as many pairs of columns as the narrow ones have in all. Few
// can win, and the rest should cost nothing, whether they lack a half or would lose a tie.
fn time_wide_table() {
  wide = tables_of_width(10_000)
  narrow = tables_of_width(10)
  halves: List<Text> = ["nowhere", "once", "everywhere"]
  for first in halves {
    for second in halves {
      wanted: List<Pair> = [("PT", "2024"), ("ES", "2025"), (first, second)]
      keep_within(
        "a wide table that has one half {first} and the other {second}",
        time_search(() => wide.search_pairs(wanted)),
        time_search(() => narrow.search_pairs(wanted)) * 20,
      )

      for (mix, choices) in mixes {
        keep_within(
          "a wide table with {mix}, that has one half {first} and the other {second}",
          time_search(() => wide.search_pairs(wanted, choices: choices)),
          time_search(() => narrow.search_pairs(wanted, choices: choices)) * 20,
        )
      }
    }
  }
}

// Each short column begins thousands of a long query's pairs, so it's quicker read than weighed.
// The winner holds every half, so the query costs as much to set up with the decoys as without.
fn time_long_query() {
  wanted = List<Pair>.filled_by(160_000, n => ("{n / 400}", "{n % 400}"))
  var index = Index.new(), rng = random.new(1)
  index.add_table("winner", ["a", "b"], List<List<Text>>.filled_by(400, n => ["{n}", "{n}"]))
  alone = time_search(() => index.search_pairs(wanted))

  header = List.filled_by(6, n => "c{n}")
  for n in 0..500 {
    rows = List.filled_by(25, _ => header.map(_ => "{rng.below(400)}"))
    index.add_table("decoy {n}", header, rows)
  }

  keep_within(
    "a long query among short tables",
    time_search(() => index.search_pairs(wanted)),
    alone * most_weighing_slowdown,
  )
}

// The same 10,000 columns, in tables of this width, where only the last holds any second halves.
fn tables_with_one_second(width: Size) -> Index {
  header = List.filled_by(width, n => "gene {n}")
  rows = List<List<Text>>.filled_by(20, row => {
    List<Text>.filled(width - 1, "a{row}") + ["b{(row + 1) % 20}"]
  })

  var index = Index.new()
  for n in 0..10_000 / width { index.add_table("decoy {n}", header, rows) }
  index.add_table("winner", ["a", "b"], [["a0", "b0"]])
  index
}

// Each column begins one promising pair, which is quicker read than its whole table is weighed.
fn time_one_promising_second() {
  wide = tables_with_one_second(10_000)
  narrow = tables_with_one_second(10)
  wanted = List<Pair>.filled_by(20, n => ("a{n}", "b{n}"))
  keep_within(
    "a wide table with one promising second column",
    time_search(() => wide.search_pairs(wanted)),
    time_search(() => narrow.search_pairs(wanted)) * most_weighing_slowdown,
  )
}

fn main() {
  time_close_races()
  time_clear_winner()
  time_tie()
  time_pairs("some of each half", n => ["a{n % 5}", "b{n * 2 % 5}"])
  time_pairs("every first half", n => ["a{n % 10}", "b{n * 2 % 5}"])
  time_pairs("every second half", n => ["a{n * 2 % 5}", "b{n % 10}"])
  time_pairs("every half in one column", n => {
    [if n % 20 < 10 { "a{n % 10}" } else { "b{n % 10}" }, "b{n * 2 % 5}"]
  })

  time_multiplying_pairs()
  time_wide_table()
  time_long_query()
  time_one_promising_second()
}
