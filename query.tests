import sim
import tasks

const sample_rows: List<Text> = ["a", "b", "", "a", "c", "d", ""]

fn sample() -> Query<Text> { Query<Text>.of(sample_rows, key => key == "") }

test "a query has each key once, in order, and no blanks" {
  expect sample().keys == ["a", "b", "c", "d"]
}

test "coverage counts distinct keys" {
  coverage = sample().coverage([3, 0, 1, 0])
  expect coverage == Coverage { matched: 2, total: 4 } and coverage.fraction() == 0.5
  expect Coverage { matched: 0, total: 0 }.fraction() is none
  expect Coverage { matched: 0, total: 3 }.fraction() == 0.0
  expect Coverage { matched: 3, total: 4 }.fraction() == 0.75
  expect Coverage { matched: 3, total: 3 }.fraction() == 1.0
}

test "the unmatched examples are the first keys with no match" {
  expect sample().unmatched([3, 0, 1, 0], 9) == ["b", "d"]
  expect sample().unmatched([3, 0, 1, 0], 1) == ["b"]
  expect sample().unmatched([3, 0, 1, 0], 0).is_empty()
}

test "repeats on the two sides multiply, and blank rows are dropped" {
  join = sample().join_size([3, 0, 1, 0])
  expect join == JoinSize { kept: 3, dropped: 4, multiplied: 2, most_matches: 3, inner_rows: 7 }
  expect join.left_rows() == 11
}

test "a join's size is exact up to the largest Int, and one row more panics" {
  rows = List<Text>.filled(127, "a") + ["b"]
  mine = Query<Text>.of(rows, _ => false)
  expect mine.join_size([1 << 56, (1 << 56) - 1]).inner_rows == Int.max_value()

  sim.allow_panics(1)
  expect tasks.isolated(() => mine.join_size([1 << 56, 1 << 56])) fails tasks.StopReport { .. }
}

test "a left join's size is exact up to the largest Int, and one row more panics" {
  rows = List<Text>.filled(127, "a") + ["b", "c"]
  mine = Query<Text>.of(rows, _ => false)
  expect mine.join_size([1 << 56, (1 << 56) - 2, 0]).left_rows() == Int.max_value()

  join = mine.join_size([1 << 56, (1 << 56) - 1, 0])
  sim.allow_panics(1)
  expect tasks.isolated(() => join.left_rows()) fails tasks.StopReport { .. }
}
