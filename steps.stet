// What a search has to return, in the analyst's terms: run every join, and then follow the steps in
// NOTES.md. Nothing here is shared with the code that searches. Every value is in the form that the
// index compares.

part of joinable

// The numbers of two columns, or of one column twice.
type Candidate = (Size, Size)

// What running one join shows.
spec data Outcome {
  table: Text,
  matched: Int,
  total: Int,
  partners: List<Int>,  // The matches that each of the query's rows finds.
  unused_rows: Int,
}

spec fn run_join<K: Exact>(table: Text, rows: [K], keys: [K], cells: [K]) -> Outcome {
  opaque
  Outcome {
    table,
    matched: covered(keys, cells),
    total: keys.size,
    partners: rows.map(row => if keys.has(row) { cells.count_of(row) } else { 0 }),
    unused_rows: cells.count(cell => not keys.has(cell)),
  }
}

// It's none unless the candidate is a column.
spec fn Index.column_outcome(self, candidate: Candidate, values: [Text]) -> Outcome? {
  (first, second) = candidate
  if first != second or first >= @labels.size { return none }
  run_join(@labels[first].table, values, @keys_of(values), @store.columns()[first])
}

// It's none unless the candidate is two different columns of one table.
spec fn Index.pair_outcome(self, candidate: Candidate, values: [Pair]) -> Outcome? {
  (first, second) = candidate
  if first == second or first >= @labels.size or second >= @labels.size { return none }
  if @labels[first].table != @labels[second].table { return none }
  run_join(@labels[first].table, values, @pair_keys_of(values), pair_cells(@store, first, second))
}

spec fn Index.candidate_of(self, table: Str, first: Str, second: Str) -> Candidate {
  (@number_of(table, first), @number_of(table, second))
}

spec fn Outcome.is_allowed(self, options: Options, choices: Choices) -> Bool {
  opaque
  @matched > 0
    and @matched * 100 >= @total * options.min_percent
    and not choices.leave_out.has(@table)
    and if choices.max_matches is some(cap) {
      every found in @partners { found <= cap }
    }
}

spec fn Outcome.score(self, choices: Choices) -> Int {
  opaque
  if choices.by_rows_kept { @partners.count(found => found > 0) } else { @matched }
}

spec fn Outcome.left_rows(self) -> Int {
  opaque
  @partners.sum(found => max(found, 1))
}

spec fn ranks_before(
  a: Candidate,
  b: Candidate,
  choices: Choices,
  outcome: fn(Candidate) -> Outcome?,
) -> Bool {
  ours = outcome(a) else return false
  theirs = outcome(b) else return false
  if ours.score(choices) != theirs.score(choices) {
    return ours.score(choices) > theirs.score(choices)
  }

  if choices.closest_fit {
    if ours.left_rows() != theirs.left_rows() { return ours.left_rows() < theirs.left_rows() }
    if ours.unused_rows != theirs.unused_rows { return ours.unused_rows < theirs.unused_rows }
  }

  a.0 < b.0 or (a.0 == b.0 and a.1 < b.1)
}

// The winners are allowed, in order and within both limits, and no other candidate was passed over.
spec fn follows_the_steps(
  winners: [Candidate],
  options: Options,
  choices: Choices,
  outcome: fn(Candidate) -> Outcome?,
) -> Bool {
  opaque
  winners.size <= options.limit
    and (every winner in winners {
      outcome(winner) is some(join) and join.is_allowed(options, choices)
    })
    and (every i in 0..winners.size {
      every j in 0..i { ranks_before(winners[j], winners[i], choices, outcome) }
    })
    and every candidate: Candidate { has_its_due(candidate, winners, options, choices, outcome) }
}

// An allowed candidate wins unless better ones fill every place, overall or in its table, and its
// table never has more than its share.
spec fn has_its_due(
  candidate: Candidate,
  winners: [Candidate],
  options: Options,
  choices: Choices,
  outcome: fn(Candidate) -> Outcome?,
) -> Bool {
  opaque
  join = outcome(candidate) else return true
  if not join.is_allowed(options, choices) { return true }
  share = winners.filter(winner => outcome(winner) is some(other) and other.table == join.table)
  if choices.per_table is some(most) and share.size > most { return false }
  winners.has(candidate)
    or (winners.size == options.limit
      and every winner in winners { ranks_before(winner, candidate, choices, outcome) })
    or (choices.per_table is some(places)
      and share.size == places
      and every winner in share { ranks_before(winner, candidate, choices, outcome) })
}
