// Puts columns in the order that a search for pairs tries them.

import ./terms { Span, Terms }

// Returns the columns that may be suggested. A small table tends to fit more closely.
internal fn likeliest_to_win_a_tie(terms: Terms) -> List<Size> {
  claim every column: Size { result.has(column) == terms.includes(column) }

  var columns = terms.columns()
  if terms.closest_fit { columns.sort_by_int(column => terms.spans[column].rows) }
  columns
}

// Returns each table's columns, from the highest score down.
internal fn order_each_table(spans: [Span], scores: [Int]) -> Map<Span, List<Size>> {
  proved require every table in spans { table.first <= table.end <= scores.size }
  claim every table in spans {
    result.get(table) is some(columns) and is_order_of(columns, table, scores)
  }

  var orders = Map<Span, List<Size>>()
  for at, table in spans {
    invariant every each, columns in orders { is_order_of(columns, each, scores) }
    invariant every each in spans[..at] { orders.has(each) }

    if not orders.has(table) { orders[table] = order_of(table, scores) }
  }

  orders
}

fn order_of(table: Span, scores: [Int]) -> List<Size> {
  proved require table.first <= table.end <= scores.size
  claim is_order_of(result, table, scores)

  columns = List<Size>.filled_by(table.end - table.first, at => table.first + at)
  prove every column in table.first..table.end { columns[column - table.first] == column }
  highest_first(columns, scores)
}

// Returns the columns from the highest score down. `scores` has an item for each column.
internal fn highest_first(take columns: List<Size>, scores: [Int]) -> List<Size> {
  proved require every column in columns { column < scores.size }
  claim is_permutation(result, old columns) and is_highest_first(result, scores)

  columns.sort_with((a, b) => scores[a] > scores[b])
  columns
}

// The claims are written in these terms.

pub spec fn is_highest_first(columns: [Size], scores: [Int]) -> Bool {
  (every column in columns { column < scores.size }) and every i in 0..columns.size {
    every j in 0..i { scores[columns[j]] >= scores[columns[i]] }
  }
}

pub spec fn is_order_of(columns: [Size], table: Span, scores: [Int]) -> Bool {
  is_highest_first(columns, scores)
    and columns.all_distinct(column => column)
    and every column: Size { columns.has(column) == (table.first <= column < table.end) }
}
