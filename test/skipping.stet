// Fails unless a search for pairs skips the rows of columns that can't win. Skipping changes no
// answer, so it shows only in the time. That's compared with the time of a search that has a place
// for every pair, and so can skip none, which leaves the machine's own speed out of it.
import joinable { Index, Options, Pair }

const decoy_count = 100

// It's thousands of times as fast when it skips, and no faster when it doesn't.
const least_speedup = 10

data TooSlow { skipping: Duration, reading_all: Duration }

// Each decoy has 5 of the 10 wanted pairs, in many rows. The one table that has them all is small,
// and comes last, so the decoys are skipped only if the most promising columns are tried first.
fn build() -> Index {
  var index = Index.new()
  decoy = List<List<Text>>.filled_by(20_000, row => ["a{row % 5}", "b{row % 5}"])
  for number in 0..decoy_count { index.add_table("decoy {number}", ["a", "b"], decoy) }
  index.add_table("winner", ["a", "b"], List<List<Text>>.filled_by(10, n => ["a{n}", "b{n}"]))
  index
}

// The fastest of a few runs, since a busy machine can stall any one of them.
fn time_search(index: Index, options: Options) -> Duration {
  wanted = List<Pair>.filled_by(10, n => ("a{n}", "b{n}"))
  var fastest = 1h
  for _ in 0..5 {
    start = Clock.monotonic()
    found = index.search_pairs(wanted, options)
    fastest = min(fastest, Clock.monotonic() - start)
    if found.first()?.table != "winner" { panic("the search missed the best table") }
  }

  fastest
}

fn main() {
  index = build()
  every_pair = Options { limit: decoy_count + 1 }
  reading_all = time_search(index, every_pair)
  for options in [Options { limit: 1 }, Options { ..every_pair, min_percent: 60 }] {
    skipping = time_search(index, options)
    Console.print("{skipping}, and {reading_all} to read every table")
    if skipping * least_speedup > reading_all { fail TooSlow { skipping, reading_all } }
  }
}
