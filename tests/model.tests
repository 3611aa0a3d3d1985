// A slow, plain version of the package, which runs every join row by row.
import joinable { Choices, Coverage, JoinSize, Options, Pair, Suggestion }

pub data Table { name: Text, header: List<Text>, rows: List<List<Text>> }

// Whether two values are the same. `is_loose` says that case and outer spaces are ignored.
fn is_same(a: Str, b: Str, is_loose: Bool) -> Bool {
  if not is_loose { return a == b }
  without_outer_spaces(a).equals_no_case_ascii(without_outer_spaces(b))
}

fn without_outer_spaces(bytes: [u8]) -> [u8] {
  var start = 0, end = bytes.size
  while start < end and bytes[start] is ' ' | '\t' { start += 1 }
  while start < end and bytes[end - 1] is ' ' | '\t' { end -= 1 }
  bytes[start..end]
}

fn is_among(value: Str, blanks: [Text], is_loose: Bool) -> Bool {
  blanks.any(blank => is_same(value, blank, is_loose))
}

// Every column's suggestion, in the order of the tables.
pub fn compare_columns(
  tables: [Table],
  blanks: [Text],
  values: [Text],
  examples: Size,
  is_loose: Bool = false,
) -> List<Suggestion<Text>> {
  var all = List<Suggestion<Text>>()
  for table in tables {
    for at, name in table.header {
      cells = table.rows.map(row => row[at])
      all.push(
        run_join(
          values,
          cells,
          (mine, theirs) => is_same(mine, theirs, is_loose),
          value => is_among(value, blanks, is_loose),
          table.name,
          name,
          examples,
        )
      )
    }
  }

  all
}

// The same for every two different columns of a table, in both orders.
pub fn compare_pairs(
  tables: [Table],
  blanks: [Text],
  values: [Pair],
  examples: Size,
  is_loose: Bool = false,
) -> List<Suggestion<Pair>> {
  var all = List<Suggestion<Pair>>()
  for table in tables {
    for a, first in table.header {
      for b, second in table.header {
        if a == b { continue }
        cells: List<Pair> = table.rows.map(row => (row[a], row[b]))
        names: Pair = (first, second)
        all.push(
          run_join(
            values,
            cells,
            (x, y) => is_same(x.0, y.0, is_loose) and is_same(x.1, y.1, is_loose),
            pair => is_among(pair.0, blanks, is_loose) or is_among(pair.1, blanks, is_loose),
            table.name,
            names,
            examples,
          )
        )
      }
    }
  }

  all
}

pub fn top<K: Copy>(
  all: [Suggestion<K>],
  options: Options,
  choices: Choices = Choices {},
) -> List<Suggestion<K>> {
  var found = all.filter(one => {
    Coverage { matched, total } = one.coverage
    matched > 0 and matched * 100 >= total * options.min_percent
  })

  found.retain(one => not choices.leave_out.has(one.table))
  if choices.max_matches is some(cap) { found.retain(one => one.join.most_matches <= cap) }

  // Sorts are stable, so the last one decides, and the earlier orders break its ties.
  if choices.closest_fit {
    found.sort_by(one => (one.join.left_rows(), one.unused_rows))
  }

  found.sort_by(one => if choices.by_rows_kept { -one.join.kept } else { -one.coverage.matched })

  var kept = List<Suggestion<K>>()
  for one in found {
    if kept.count(other => other.table == one.table) != choices.per_table { kept.push(one) }
  }

  kept.truncate(options.limit)
  kept
}

fn run_join<K: Copy>(
  left: [K],
  right: [K],
  matches: fn(K, K) -> Bool,
  is_blank: fn(K) -> Bool,
  table: Str,
  take column: K,
  examples: Size,
) -> Suggestion<K> {
  var join = JoinSize { kept: 0, dropped: 0, multiplied: 0, most_matches: 0, inner_rows: 0 }
  var matched = List<K>(), unmatched = List<K>()
  for row, mine in left {
    var copies = 0
    for theirs in right {
      if matches(mine, theirs) and not is_blank(mine) and not is_blank(theirs) {
        copies += 1
        join.inner_rows += 1
      }
    }

    if copies == 0 { join.dropped += 1 } else { join.kept += 1 }
    if copies > 1 { join.multiplied += 1 }
    join.most_matches = max(join.most_matches, copies)
    if left[..row].any(earlier => matches(earlier, mine)) { continue }
    if copies > 0 { matched.push(mine) } else if not is_blank(mine) { unmatched.push(mine) }
  }

  coverage = Coverage { matched: matched.size, total: matched.size + unmatched.size }
  unmatched.truncate(examples)
  unused_rows =
    right.count(theirs => is_blank(theirs) or not left.any(mine => matches(mine, theirs)))
  Suggestion { table, column, coverage, unmatched, join, unused_rows }
}
