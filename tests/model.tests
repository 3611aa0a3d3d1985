// A slow, plain version of the package, which runs every join row by row.
import joinable { Choices, Coverage, JoinSize, Options, Pair, Suggestion }

pub data Table { name: Text, header: List<Text>, rows: List<List<Text>> }

// Every column's suggestion, in the order of the tables.
pub fn compare_columns(
  tables: [Table],
  blanks: [Text],
  values: [Text],
  examples: Size,
) -> List<Suggestion<Text>> {
  var all = List<Suggestion<Text>>()
  for table in tables {
    for at, name in table.header {
      cells = table.rows.map(row => row[at])
      all.push(run_join(values, cells, value => blanks.has(value), table.name, name, examples))
    }
  }

  all
}

// The same for every two different columns of a table, in both orders.
pub fn compare_pairs(
  tables: [Table],
  blanks: [Text],
  values: [Pair],
  examples: Size,
) -> List<Suggestion<Pair>> {
  var all = List<Suggestion<Pair>>()
  for table in tables {
    for a, first in table.header {
      for b, second in table.header {
        if a == b { continue }
        cells: List<Pair> = table.rows.map(row => (row[a], row[b]))
        names: Pair = (first, second)
        all.push(
          run_join(values, cells, pair => has_blank(pair, blanks), table.name, names, examples)
        )
      }
    }
  }

  all
}

fn has_blank(pair: Pair, blanks: [Text]) -> Bool { blanks.has(pair.0) or blanks.has(pair.1) }

pub fn top<K: Copy>(
  all: [Suggestion<K>],
  options: Options,
  choices: Choices = Choices {},
) -> List<Suggestion<K>> {
  var found = all.filter(one => {
    Coverage { matched, total } = one.coverage
    matched > 0 and matched * 100 >= total * options.min_percent
  })

  found.retain(one => not choices.leave_out.has(one.table))
  if choices.max_matches is some(cap) { found.retain(one => one.join.most_matches <= cap) }

  // Sorts are stable, so the last one decides, and the earlier orders break its ties.
  if choices.closest_fit {
    found.sort_by(one => (one.join.left_rows(), one.unused_rows))
  }

  found.sort_by(one => if choices.by_rows_kept { -one.join.kept } else { -one.coverage.matched })

  var kept = List<Suggestion<K>>()
  for one in found {
    if kept.count(other => other.table == one.table) != choices.per_table { kept.push(one) }
  }

  kept.truncate(options.limit)
  kept
}

fn run_join<K: Equal + Copy>(
  left: [K],
  right: [K],
  is_blank: fn(K) -> Bool,
  table: Str,
  take column: K,
  examples: Size,
) -> Suggestion<K> {
  var join = JoinSize { kept: 0, dropped: 0, multiplied: 0, most_matches: 0, inner_rows: 0 }
  var matched = List<K>(), unmatched = List<K>()
  for mine in left {
    var copies = 0
    for theirs in right {
      if mine == theirs and not is_blank(mine) and not is_blank(theirs) {
        copies += 1
        join.inner_rows += 1
      }
    }

    if copies == 0 { join.dropped += 1 } else { join.kept += 1 }
    if copies > 1 { join.multiplied += 1 }
    join.most_matches = max(join.most_matches, copies)
    if copies > 0 {
      matched.push_unique(mine)
    } else if not is_blank(mine) {
      unmatched.push_unique(mine)
    }
  }

  coverage = Coverage { matched: matched.size, total: matched.size + unmatched.size }
  unmatched.truncate(examples)
  unused_rows = right.count(theirs => is_blank(theirs) or not left.has(theirs))
  Suggestion { table, column, coverage, unmatched, join, unused_rows }
}
