// What the timed scripts share.

data TooSlow { search: Text, took: Duration, allowed: Duration }

// Returns the fastest of a few runs, since a busy machine can stall any one of them.
pub fn time(runs: Size, work: fn()) -> Duration {
  var fastest = 1h
  for _ in 0..runs {
    start = Clock.monotonic()
    work()
    fastest = min(fastest, Clock.monotonic() - start)
  }

  fastest
}

// Prints a search's time, and fails if that's over what it's allowed.
pub fn keep_within(search: Str, took: Duration, allowed: Duration) {
  Console.print("{search}: {took}, of {allowed} allowed")
  if took > allowed { fail TooSlow { search, took, allowed } }
}
