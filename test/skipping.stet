// Fails unless searches skip the columns that can't win. Skipping changes no answer, so it shows
// only in the time. That's compared with the time of a search that has to read everything, which
// leaves the machine's own speed out of it.
import joinable { Index, Options, Pair, Suggestion }

// Skipping saves far more than this, and a search that skips nothing is no faster at all.
const least_speedup = 4

data TooSlow { search: Text, skipping: Duration, reading_all: Duration }

// The fastest of a few runs, since a busy machine can stall any one of them.
fn time<K: Owned>(search: fn() -> List<Suggestion<K>>) -> Duration {
  var fastest = 1h
  for _ in 0..10 {
    start = Clock.monotonic()
    found = search()
    fastest = min(fastest, Clock.monotonic() - start)
    if found.first()?.table != "winner" { panic("the search missed the best table") }
  }

  fastest
}

fn compare(search: Str, skipping: Duration, reading_all: Duration) {
  Console.print("{search}: {skipping}, and {reading_all} to read everything")
  if skipping * least_speedup > reading_all { fail TooSlow { search, skipping, reading_all } }
}

// The decoys all share some common values, and the winner has more values that are its own. So the
// decoys can be dropped early only if the rare values are read first.
fn time_columns() {
  common = List.filled_by(1000, n => "common {n}")
  rare = List.filled_by(1100, n => "rare {n}")
  decoys = List.filled_by(4000, n => "decoy {n}")
  rows: List<List<Text>> = common.map(value => [value])
  var index = Index.new()
  for decoy in decoys { index.add_table(decoy, ["code"], rows) }
  index.add_table("winner", ["code"], rare.map(value => [value]))

  // The decoys tie for second place, so a search for two columns can drop none.
  wanted = common + rare
  compare(
    "the best column",
    time<Text>(() => index.search(wanted, Options { limit: 1 })),
    time<Text>(() => index.search(wanted, Options { limit: 2 })),
  )
}

// Each decoy has the halves of 5 of the 10 wanted pairs, in many rows, but only one whole pair. The
// winner comes last, so the decoys are skipped only if the most promising columns are tried first.
fn time_pairs() {
  decoys = List.filled_by(100, n => "decoy {n}")
  rows = List<List<Text>>.filled_by(10_000, row => ["a{row % 5}", "b{row * 2 % 5}"])
  var index = Index.new()
  for decoy in decoys { index.add_table(decoy, ["a", "b"], rows) }
  index.add_table("winner", ["a", "b"], List<List<Text>>.filled_by(10, n => ["a{n}", "b{n}"]))

  wanted = List<Pair>.filled_by(10, n => ("a{n}", "b{n}"))
  every_table = Options { limit: decoys.size + 1 }
  reading_all = time<Pair>(() => index.search_pairs(wanted, every_table))
  compare(
    "the best pair",
    time<Pair>(() => index.search_pairs(wanted, Options { limit: 1 })),
    reading_all,
  )

  compare(
    "pairs that cover 60%",
    time<Pair>(() => index.search_pairs(wanted, Options { ..every_table, min_percent: 60 })),
    reading_all,
  )
}

fn main() {
  time_columns()
  time_pairs()
}
