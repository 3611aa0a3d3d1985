// Shows that the entries which a search ranks highest are the candidates that steps.stet asks for.

part of joinable

spec fn candidate_in(entry: Entry) -> Candidate { (entry.first, entry.second) }

spec fn candidates_of(entries: [Entry]) -> [Candidate] { entries.map(entry => candidate_in(entry)) }

spec fn Index.are_terms(
  self,
  terms: Terms,
  options: Options,
  choices: Choices,
  total: Int,
) -> Bool {
  terms.spans == @spans
    and terms.limit == options.limit
    and terms.cap == choices.max_matches
    and terms.by_rows_kept == choices.by_rows_kept
    and terms.closest_fit == choices.closest_fit
    and terms.per_table == choices.per_table
    and (every matched: Size {
      (matched >= terms.needed) == (matched > 0 and matched * 100 >= total * options.min_percent)
    })
    and every number, span in @spans {
      terms.left_out.has(span) == choices.leave_out.has(@labels[number].table)
    }
}

// Whether an entry has the figures of this join, from a query with this many rows.
spec fn has_figures(entry: Entry, join: Outcome, choices: Choices, rows: Int) -> Bool {
  entry.score == join.score(choices)
    and if choices.closest_fit {
      entry.added_rows == join.left_rows() - rows and entry.unused_rows == join.unused_rows
    } else {
      entry.added_rows == 0 and entry.unused_rows == 0
    }
}

// A candidate has an entry just if it's allowed, and the entry has its figures.
proof fn entry_is_the_join<K: Exact>(
  index: Index,
  options: Options,
  choices: Choices,
  terms: Terms,
  candidate: Candidate,
  rows: [K],
  keys: [K],
  cells: [K],
) {
  require index.are_terms(terms, options, choices, keys.size), candidate.0 < index.labels.size
  require keys.all_distinct(key => key), every key in keys { rows.has(key) }
  require rows.size <= max_rows, cells.size == index.spans[candidate.0].rows

  spec join = run_join(index.labels[candidate.0].table, rows, keys, cells)
  spec totals = terms.totals(rows, keys, cells)
  claim join.table == index.labels[candidate.0].table
  claim every entry: Entry {
    if candidate_in(entry) == candidate and terms.is_entry(entry, totals) {
      join.is_allowed(options, choices) and has_figures(entry, join, choices, rows.size)
    }
  }

  claim if join.is_allowed(options, choices) {
    any entry: Entry {
      candidate_in(entry) == candidate and terms.is_entry(entry, totals)
    }
  }

  totals_are_the_outcome(terms, index.labels[candidate.0].table, rows, keys, cells)
  prove join.is_allowed(options, choices)
    == (terms.includes(candidate.0) and totals.matched >= terms.needed and not totals.is_over_cap)
  prove join.score(choices) == if terms.by_rows_kept { totals.kept } else { totals.matched }
  its_entry = Entry {
    score: join.score(choices),
    added_rows: i128(if choices.closest_fit { totals.added_rows } else { 0 }),
    unused_rows: i128(if choices.closest_fit { join.unused_rows } else { 0 }),
    first: candidate.0,
    second: candidate.1,
  }

  prove if join.is_allowed(options, choices) {
    candidate_in(its_entry) == candidate and terms.is_entry(its_entry, totals)
  }
}

proof fn totals_are_the_outcome<K: Exact>(
  terms: Terms,
  table: Text,
  rows: [K],
  keys: [K],
  cells: [K],
) {
  require keys.all_distinct(key => key), every key in keys { rows.has(key) }
  require rows.size <= max_rows, cells.size <= max_rows

  spec join = run_join(table, rows, keys, cells)
  spec totals = terms.totals(rows, keys, cells)
  claim join.table == table and join.total == keys.size
  claim totals.matched == join.matched and totals.matched == covered(keys, cells)
  claim totals.kept == join.partners.count(found => found > 0)
  claim totals.added_rows == join.left_rows() - rows.size
  claim 0 <= join.unused_rows == cells.size - totals.matched - totals.duplicates
  claim totals.is_over_cap
    == (terms.cap is some(cap) and any found in join.partners { found > cap })
  claim totals.is_within(max_rows)

  totals_are_the_joins(terms, rows, keys, cells)
  prove join.partners.sum() == totals.kept + totals.added_rows
  prove every found in join.partners { 0 <= found <= max_rows }
  sum_bounds(join.partners, found => found, 0, max_rows)
  prove join.partners.map(found => found > 0) == rows.map(row => keys.has(row) and cells.has(row))
}

// Whether the true entries stand for just the allowed candidates.
spec fn Index.stand_in(
  self,
  options: Options,
  choices: Choices,
  rows: Int,
  is_true: fn(Entry) -> Bool,
  outcome: fn(Candidate) -> Outcome?,
) -> Bool {
  (every entry: Entry {
    if is_true(entry) {
      @stands_for(entry, outcome(candidate_in(entry)), options, choices, rows)
    }
  })
    and every candidate: Candidate {
      if outcome(candidate) is some(join) and join.is_allowed(options, choices) {
        any entry: Entry { candidate_in(entry) == candidate and is_true(entry) }
      }
    }
}

spec fn Index.stands_for(
  self,
  entry: Entry,
  outcome: Outcome?,
  options: Options,
  choices: Choices,
  rows: Int,
) -> Bool {
  outcome is some(join)
    and entry.first < @labels.size
    and join.table == @labels[entry.first].table
    and join.is_allowed(options, choices)
    and has_figures(entry, join, choices, rows)
}

proof fn top_follows_the_steps(
  index: Index,
  options: Options,
  choices: Choices,
  terms: Terms,
  rows: Int,
  entries: [Entry],
  is_true: fn(Entry) -> Bool,
  outcome: fn(Candidate) -> Outcome?,
) {
  require terms.spans == index.spans,
    terms.limit == options.limit,
    terms.per_table == choices.per_table
  require is_top(entries, terms, is_true), index.stand_in(options, choices, rows, is_true, outcome)
  claim follows_the_steps(candidates_of(entries), options, choices, outcome)

  winners = candidates_of(entries)
  prove every entry in entries {
    is_true(entry) and index.stands_for(entry, outcome(candidate_in(entry)), options, choices, rows)
  }

  prove every entry: Entry {
    if is_true(entry) {
      has_its_due(candidate_in(entry), winners, options, choices, outcome)
    }
  } by {
    if is_true(entry) {
      settled_has_its_due(index, options, choices, terms, rows, entries, entry, outcome)
    }
  }

  prove every candidate: Candidate { has_its_due(candidate, winners, options, choices, outcome) }
}

proof fn settled_has_its_due(
  index: Index,
  options: Options,
  choices: Choices,
  terms: Terms,
  rows: Int,
  entries: [Entry],
  entry: Entry,
  outcome: fn(Candidate) -> Outcome?,
) {
  require terms.spans == index.spans,
    terms.limit == options.limit,
    terms.per_table == choices.per_table
  require shortlist.is_within_limits(entries, terms), shortlist.is_settled(entry, entries, terms)
  require index.stands_for(entry, outcome(candidate_in(entry)), options, choices, rows)
  require every each in entries {
    index.stands_for(each, outcome(candidate_in(each)), options, choices, rows)
  }

  claim has_its_due(candidate_in(entry), candidates_of(entries), options, choices, outcome)

  table = index.labels[entry.first].table
  share = shortlist.from_table_of(entry, entries, terms)
  prove every each in entries {
    (terms.spans.get(each.first) == terms.spans.get(entry.first))
      == (index.labels[each.first].table == table)
  }

  filters_alike(
    entries,
    each => terms.spans.get(each.first) == terms.spans.get(entry.first),
    winner => outcome(winner) is some(other) and other.table == table,
  )

  prove if terms.per_table is some(most) { share.size <= most } by {
    if share.first() is some(one) {
      filter_same(
        entries,
        each => terms.spans.get(each.first) == terms.spans.get(one.first),
        each => terms.spans.get(each.first) == terms.spans.get(entry.first),
      )
      prove entries.has(one) and shortlist.from_table_of(one, entries, terms) == share
    }
  }

  prove every each in entries {
    is_ahead(each, entry) == ranks_before(candidate_in(each), candidate_in(entry), choices, outcome)
  }

  prove every each in share { entries.has(each) }
}

proof fn filters_alike(
  entries: [Entry],
  keep: fn(Entry) -> Bool,
  keep_candidate: fn(Candidate) -> Bool,
) {
  require every entry in entries { keep(entry) == keep_candidate(candidate_in(entry)) }
  claim candidates_of(entries).filter(keep_candidate) == candidates_of(entries.filter(keep))
}

proof fn columns_follow_the_steps(
  index: Index,
  values: [Text],
  options: Options,
  choices: Choices,
  terms: Terms,
  entries: [Entry],
) {
  spec keys = index.keys_of(values)

  require index.are_terms(terms, options, choices, keys.size)
  require is_top(entries, terms, entry => index.is_true(entry, terms, values, keys))

  claim follows_the_steps(
    candidates_of(entries),
    options,
    choices,
    each => index.column_outcome(each, values),
  )

  columns = index.store.columns()
  prove every entry: Entry {
    if index.is_true(entry, terms, values, keys) {
      index.stands_for(
        entry,
        index.column_outcome(candidate_in(entry), values),
        options,
        choices,
        values.size,
      )
    }
  } by {
    if entry.first < columns.size {
      entry_is_the_join(
        index,
        options,
        choices,
        terms,
        candidate_in(entry),
        values,
        keys,
        columns[entry.first],
      )
    }
  }

  prove every candidate: Candidate {
    if index.column_outcome(candidate, values) is some(join) and join.is_allowed(options, choices) {
      any entry: Entry {
        candidate_in(entry) == candidate and index.is_true(entry, terms, values, keys)
      }
    }
  } by {
    if candidate.0 < columns.size {
      entry_is_the_join(
        index,
        options,
        choices,
        terms,
        candidate,
        values,
        keys,
        columns[candidate.0],
      )
    }
  }

  top_follows_the_steps(
    index,
    options,
    choices,
    terms,
    values.size,
    entries,
    entry => index.is_true(entry, terms, values, keys),
    each => index.column_outcome(each, values),
  )
}

proof fn pairs_follow_the_steps(
  index: Index,
  values: [Pair],
  options: Options,
  choices: Choices,
  terms: Terms,
  entries: [Entry],
) {
  spec keys = index.pair_keys_of(values)

  require index.are_terms(terms, options, choices, keys.size)
  require is_top(
    entries,
    terms,
    entry => pair_ranking.is_true(entry, index.store, terms, values, keys),
  )

  claim follows_the_steps(
    candidates_of(entries),
    options,
    choices,
    each => index.pair_outcome(each, values),
  )

  prove keys.all_distinct(key => key) and every key in keys { values.has(key) }
  prove every first, span in index.spans {
    span.end <= index.labels.size and every second, label in index.labels {
      (span.first <= second < span.end) == (label.table == index.labels[first].table)
    }
  }

  prove every entry: Entry {
    if pair_ranking.is_true(entry, index.store, terms, values, keys) {
      index.stands_for(
        entry,
        index.pair_outcome(candidate_in(entry), values),
        options,
        choices,
        values.size,
      )
    }
  } by {
    if index.pair_outcome(candidate_in(entry), values) is not none {
      // Both columns are in one table, so they have a pair of cells for each of its rows.
      prove index.spans[entry.second] == index.spans[entry.first]
      prove pair_cells(index.store, entry.first, entry.second).size == index.spans[entry.first].rows
      entry_is_the_join(
        index,
        options,
        choices,
        terms,
        candidate_in(entry),
        values,
        keys,
        pair_cells(index.store, entry.first, entry.second),
      )
    }
  }

  prove every candidate: Candidate {
    if index.pair_outcome(candidate, values) is some(join) and join.is_allowed(options, choices) {
      any entry: Entry {
        candidate_in(entry) == candidate
          and pair_ranking.is_true(entry, index.store, terms, values, keys)
      }
    }
  } by {
    if index.pair_outcome(candidate, values) is not none {
      entry_is_the_join(
        index,
        options,
        choices,
        terms,
        candidate,
        values,
        keys,
        pair_cells(index.store, candidate.0, candidate.1),
      )
    }
  }

  top_follows_the_steps(
    index,
    options,
    choices,
    terms,
    values.size,
    entries,
    entry => pair_ranking.is_true(entry, index.store, terms, values, keys),
    each => index.pair_outcome(each, values),
  )
}

spec fn Choices.allow(self, table: Text, coverage: Coverage, join: JoinSize, rows: Int) -> Bool {
  coverage.matched > 0
    and not @leave_out.has(table)
    and if @max_matches is some(cap) {
      join.most_matches <= cap and (cap != 1 or join.inner_rows + join.dropped == rows)
    }
}

proof fn columns_are_allowed(
  index: Index,
  values: [Text],
  options: Options,
  choices: Choices,
  found: [Suggestion<Text>],
) {
  spec winners = found.map(one => index.candidate_of(one.table, one.column, one.column))
  spec forms = index.comparison.forms_of(values)

  require follows_the_steps(winners, options, choices, each => index.column_outcome(each, forms))
  require every one in found { index.is_right(one, values, options.examples) }

  claim every at, one in found {
    choices.allow(one.table, one.coverage, one.join, values.size)
  } by {
    prove index.column_outcome(winners[at], forms) is some(join)
      and join.is_allowed(options, choices)
    cells = index.cells(one.table, one.column)
    figures_are_allowed(
      one.figures(),
      one.table,
      options,
      choices,
      values,
      forms,
      index.keys_of(forms),
      cells,
    )
  }
}

proof fn pairs_are_allowed(
  index: Index,
  values: [Pair],
  options: Options,
  choices: Choices,
  found: [Suggestion<Pair>],
) {
  spec winners = found.map(one => index.candidate_of(one.table, one.column.0, one.column.1))
  spec forms = index.comparison.pair_forms_of(values)

  require follows_the_steps(winners, options, choices, each => index.pair_outcome(each, forms))
  require every one in found { index.is_right_pair(one, values, options.examples) }

  claim every at, one in found {
    choices.allow(one.table, one.coverage, one.join, values.size)
  } by {
    prove index.pair_outcome(winners[at], forms) is some(join) and join.is_allowed(options, choices)
    cells = index.pair_rows(one.table, one.column)
    figures_are_allowed(
      one.figures(),
      one.table,
      options,
      choices,
      values,
      forms,
      index.pair_keys_of(forms),
      cells,
    )
  }
}

proof fn figures_are_allowed<K: Exact>(
  figures: (Coverage, [K], JoinSize, Size),
  table: Text,
  options: Options,
  choices: Choices,
  given: [K],
  rows: [K],
  keys: [K],
  cells: [K],
) {
  require describes(figures, given, rows, keys, cells, options.examples)
  require run_join(table, rows, keys, cells).is_allowed(options, choices)
  claim choices.allow(table, figures.0, figures.2, rows.size)
}
