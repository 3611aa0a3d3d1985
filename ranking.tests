import random
import ./terms { Span }

fn held_by(columns: [Int]) -> List<Holder> {
  columns.map(column => Holder { column: u32(column), rows: 1 })
}

// Each column is a table of its own.
fn spans_of(column_count: Size) -> List<Span> {
  List.filled_by(column_count, first => Span { first, end: first + 1, rows: 2000 })
}

fn best_of(values: [List<Holder>], column_count: Size, limit: Size, needed: Int) -> List<Size> {
  spans = spans_of(column_count)
  best(values.map(holders => Value { holders, repeats: 1 }), Terms { spans, limit, needed })
    .map(entry => entry.first)
}

test "the columns with the most values come first, and the lower number wins a tie" {
  values = [held_by([1, 2, 3]), held_by([3]), held_by([]), held_by([0, 2, 3]), held_by([0])]
  expect best_of(values, 5, 9, 1) == [3, 0, 2, 1]
  expect best_of(values, 5, 2, 1) == [3, 0]
  expect best_of(values, 5, 9, 3) == [3]
  expect best_of(values, 5, 0, 1).is_empty()
}

// Column 99 alone has the first `rare` values, and the others share the next `common`.
fn rare_then_common(rare: Size, common: Size) -> List<List<Holder>> {
  List.filled(rare, held_by([99])) + List.filled(common, held_by(List.filled_by(99, i => i)))
}

test "a column that has only the commonest values can still win, even by a tie" {
  expect best_of(rare_then_common(200, 201), 100, 1, 1) == [0]
  expect best_of(rare_then_common(200, 200), 100, 1, 1) == [0]
  expect best_of(rare_then_common(200, 199), 100, 1, 1) == [99]
}

test "columns that can't win are dropped before most of the common values are read" {
  everyone = held_by(List.filled_by(100, i => i))
  values = List.filled(10, held_by([7])) + List.filled(1000, everyone)
  slices = values.map(holders => Value { holders, repeats: 1 })
  spans = spans_of(100)
  top_one = Terms { spans, limit: 1, needed: 1 }
  var race = Race.new(slices, top_one)
  expect race.run().map(entry => entry.first) == [7]
  expect race.running == [7] and race.counts[7] == 1010
  expect race.counts[0] < 100
}

test "a column that could only tie with the leaders, and would lose the tie, is dropped" {
  values = List.filled(1000, held_by(List.filled_by(500, i => i)))
  slices = values.map(holders => Value { holders, repeats: 1 })
  spans = spans_of(500)
  top_three = Terms { spans, limit: 3, needed: 1 }
  var race = Race.new(slices, top_three)
  expect race.run().map(entry => entry.first) == [0, 1, 2]
  expect race.counts[3] < 100 and race.running == [0, 1, 2]
}

// Generated lists are too short to set off a review, so these come from a seed.
test "the winners are those of a full count" (seed: u32) {
  var rng = random.new(seed)
  column_count = 1 + rng.below(60)
  limit = rng.below(5)
  needed = 1 + rng.below(3) * rng.below(30)

  // Columns come in a few sizes, and some favor rare values, so there are ties and late comebacks.
  kinds = List.filled_by(column_count, _ => (F64(rng.below(4)) / 3.0, F64(rng.below(4)) / 3.0))
  var values = List<List<Holder>>(), totals = List.filled(column_count, 0)
  for _ in 0..rng.below(200) {
    is_rare = rng.chance(0.3)
    var columns = List<Int>()
    for column, (rare, common) in kinds {
      if rng.chance(if is_rare { rare.powi(8) } else { common }) { columns.push(column) }
    }

    for column in columns { totals[column] += 1 }
    values.push(held_by(columns))
  }

  var expected = List<Size>.filled_by(column_count, column => column)
  expected.retain(column => totals[column] >= needed)
  expected.sort_by(column => -totals[column])
  expect best_of(values, column_count, limit, needed) == expected.first_items(limit)
}

test "joins of 2^63 rows or more are still ranked by their size" {
  holders = [Holder { column: 0, rows: 0xffff_ffff }, Holder { column: 1, rows: 0xffff_fffe }]
  spans = List.filled(2, Span { first: 0, end: 2, rows: 0xffff_ffff })
  closest = Terms { spans, limit: 2, needed: 1, closest_fit: true }
  expect best([Value { holders, repeats: 1 << 48 }], closest).map(entry => entry.first) == [1, 0]
}

test "columns that multiply are dropped early, under a cap or the closest fit" {
  holders =
    List.filled_by(500, at => Holder { column: u32(at), rows: if at == 321 { 1 } else { 2 } })
  values = List.filled(1000, Value { holders, repeats: 1 })
  spans = spans_of(500)
  asked = if each(true, false) {
    Terms { spans, limit: 3, needed: 1, cap: 1 }
  } else {
    Terms { spans, limit: 1, needed: 1, closest_fit: true }
  }

  var race = Race.new(values, asked)
  expect race.run().map(entry => entry.first) == [321]
  expect race.running == [321] and race.tallies[0].matched < 100
}
