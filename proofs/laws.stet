// What an analyst relies on, stated of the public calls.

part of joinable

// A column that has every value of another, and any others besides, covers at least as much.
pub proof fn extra_values_never_lower_coverage(
  before: Index,
  after: Index,
  values: [Text],
  table: Str,
  column: Str,
) {
  require before.comparison == after.comparison
  require every value: Text { before.blanks.has(value) == after.blanks.has(value) }
  require every cell in before.cells(table, column) { after.cells(table, column).has(cell) }
  claim if before.check(values, table, column) is some(was)
      and after.check(values, table, column) is some(now) {
    now.coverage.matched >= was.coverage.matched and now.coverage.total == was.coverage.total
  }

  forms = before.comparison.forms_of(values)
  prove before.keys_of(forms) == after.keys_of(forms)

  more_cells_cover_more(
    before.keys_of(forms),
    before.cells(table, column),
    after.cells(table, column),
  )
}

pub proof fn extra_rows_never_lower_pair_coverage(
  before: Index,
  after: Index,
  values: [Pair],
  table: Str,
  columns: Pair,
) {
  require before.comparison == after.comparison
  require every value: Text { before.blanks.has(value) == after.blanks.has(value) }
  require every row in before.pair_rows(table, columns) { after.pair_rows(table, columns).has(row) }
  claim if before.check_pair(values, table, columns) is some(was)
      and after.check_pair(values, table, columns) is some(now) {
    now.coverage.matched >= was.coverage.matched and now.coverage.total == was.coverage.total
  }

  forms = before.comparison.pair_forms_of(values)
  prove before.pair_keys_of(forms) == after.pair_keys_of(forms)

  more_cells_cover_more(
    before.pair_keys_of(forms),
    before.pair_rows(table, columns),
    after.pair_rows(table, columns),
  )
}

// Whatever the tables hold, a join loses every blank row, and blanks alone find nothing.
pub proof fn blanks_never_match(index: Index, values: [Text], options: Options, choices: Choices) {
  claim every found in index.search(values, options, choices) {
    found.join.dropped >= values.count(value => index.is_blank(value))
  }

  claim if values.all(value => index.is_blank(value)) {
    index.search(values, options, choices).size == 0
  } by {
    prove index.keys_of(index.comparison.forms_of(values)).size == 0
    columns_are_allowed(index, values, options, choices, index.search(values, options, choices))
  }
}

pub proof fn half_blank_pairs_never_match(
  index: Index,
  values: [Pair],
  options: Options,
  choices: Choices,
) {
  claim every found in index.search_pairs(values, options, choices) {
    found.join.dropped >= values.count(pair => index.is_blank(pair.0) or index.is_blank(pair.1))
  } by {
    forms = index.comparison.pair_forms_of(values)
    keys = index.pair_keys_of(forms)
    blanks_are_dropped(
      found.join,
      values,
      forms,
      keys,
      index.pair_rows(found.table, found.column),
      pair => index.is_blank(pair.0) or index.is_blank(pair.1),
    )
  }

  claim if values.all(pair => index.is_blank(pair.0) or index.is_blank(pair.1)) {
    index.search_pairs(values, options, choices).size == 0
  } by {
    prove index.pair_keys_of(index.comparison.pair_forms_of(values)).size == 0
    pairs_are_allowed(index, values, options, choices, index.search_pairs(values, options, choices))
  }
}

pub proof fn examples_are_really_missing(
  index: Index,
  values: [Text],
  options: Options,
  choices: Choices,
) {
  claim every found in index.search(values, options, choices) {
    every example in found.unmatched {
      values.has(example)
        and not index.is_blank(example)
        and not index.cells(found.table, found.column).has(index.comparison.form_of(example))
    }
  } by {
    forms = index.comparison.forms_of(values)
    cells = index.cells(found.table, found.column)
    examples_are_rows(found.figures(), values, forms, index.keys_of(forms), cells, options.examples)
  }
}

pub proof fn a_cap_of_one_never_multiplies(
  index: Index,
  values: [Text],
  options: Options,
  choices: Choices,
) {
  require choices.max_matches == 1
  claim every found in index.search(values, options, choices) {
    found.join.left_rows() == values.size
  }

  columns_are_allowed(index, values, options, choices, index.search(values, options, choices))
}

pub proof fn a_cap_of_one_never_multiplies_pairs(
  index: Index,
  values: [Pair],
  options: Options,
  choices: Choices,
) {
  require choices.max_matches == 1
  claim every found in index.search_pairs(values, options, choices) {
    found.join.left_rows() == values.size
  }

  pairs_are_allowed(index, values, options, choices, index.search_pairs(values, options, choices))
}

// A check has its own claim that it answers for any column that exists.
pub proof fn choices_change_no_figures(
  index: Index,
  values: [Text],
  options: Options,
  choices: Choices,
) {
  claim every found in index.search(values, options, choices) {
    checked = index.check(values, found.table, found.column, options.examples)
    index.has_column(found.table, found.column) and if checked is some(same) { same == found }
  }
}

pub proof fn choices_change_no_figures_of_pairs(
  index: Index,
  values: [Pair],
  options: Options,
  choices: Choices,
) {
  claim every found in index.search_pairs(values, options, choices) {
    checked = index.check_pair(values, found.table, found.column, options.examples)
    index.has_column(found.table, found.column.0)
      and index.has_column(found.table, found.column.1)
      and if checked is some(same) { same == found }
  }
}

spec fn Index.is_blank(self, value: Text) -> Bool { @blanks.has(@comparison.form_of(value)) }

spec fn Index.has_column(self, table: Str, column: Str) -> Bool {
  @number_of(table, column) < @labels.size
}

spec fn Index.cells(self, table: Str, column: Str) -> [Text] {
  @store.columns().get(@number_of(table, column)) else []
}

spec fn Index.pair_rows(self, table: Str, columns: Pair) -> [Pair] {
  pair_cells(@store, @number_of(table, columns.0), @number_of(table, columns.1))
}

proof fn more_cells_cover_more<K: Key>(keys: [K], cells: [K], more: [K]) {
  require every cell in cells { more.has(cell) }
  claim covered(keys, cells) <= covered(keys, more)
}

proof fn blanks_are_dropped<K: Exact>(
  join: JoinSize,
  given: [K],
  rows: [K],
  keys: [K],
  cells: [K],
  is_blank: fn(K) -> Bool,
) {
  require join.is_of(rows.map(row => if keys.has(row) { cells.count_of(row) } else { 0 }))
  require given.size == rows.size,
    every at, value in given { not (is_blank(value) and keys.has(rows[at])) }
  claim join.dropped >= given.count(is_blank)
}

proof fn examples_are_rows<K: Exact>(
  figures: (Coverage, [K], JoinSize, Size),
  given: [K],
  rows: [K],
  keys: [K],
  cells: [K],
  examples: Int,
) {
  require describes(figures, given, rows, keys, cells, examples)
  require given.size == rows.size, every key in keys { rows.has(key) }
  claim every example in figures.1 {
    any at, row in rows {
      identical(given[at], example) and keys.has(row) and not cells.has(row)
    }
  }
}
