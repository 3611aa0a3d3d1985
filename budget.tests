const tiny = Span { first: 0, end: 2, rows: 3 }
const survey = Span { first: 0, end: 100, rows: 100_000 }

test "a large table is weighed at once, and a tiny one isn't" {
  var budget = Budget.new(keys: 27, holders: 500.0)
  expect not budget.spend(cost_to_gather(26), tiny)
  expect budget.spend(cost_to_gather(26), survey)
}

test "weighing that saves nothing stops, until enough has been read" {
  var budget = Budget.new(keys: 0, holders: 0.0)
  expect budget.spend(1_000_000.0, survey) and not budget.spend(1_000_000.0, survey)
  budget.note_reading(1_000_000.0)
  expect not budget.spend(1_000_000.0, survey)
  budget.note_reading(7_000_000.0)
  expect budget.spend(1_000_000.0, survey)
}

test "weighing that saves as much as it costs carries on" {
  var budget = Budget.new(keys: 0, holders: 0.0)
  for _ in 0..10 {
    expect budget.spend(1_000_000.0, survey)
    budget.note_saving(1_000_000.0)
  }
}
