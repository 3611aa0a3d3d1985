// Decides when a search for pairs can afford to weigh a column before it reads it. Weighing can
// save nearly all the reading, or none of it. So it may take as long as the reading that it has
// saved, and a small share of the reading that's been done. Nothing here affects more than the
// speed.
//
// The constants are estimates. They were tried by timing whole searches, and no measurement of any
// one was kept. test/skipping.stet fails if the budget never refuses. A note in brackets says what
// failed when a constant was made 100 times too high or too low. Where there's none, nothing did,
// so time a change to that one by hand.

import ./pairs { Sifted }
import ./terms { Span }

// That small share, which is about how much weighing may slow a search that it doesn't help.
// [Too low: test/surveys.stet and test/hopeless_pairs.stet. Either way: budget.tests.]
const reading_share = 0.125

// A column that has begun to read may pause once that has cost this many times as much as coming
// back would.
const turn_length = 4.0

// Each cost is roughly how many rows could be read in the same time.

// Making the Overlap, for each key and for each holder of a first half.
// [Too high: test/surveys.stet and test/hopeless_pairs.stet.]
const setup_key_cost = 20.0
const setup_holder_cost = 1.0

// Gathering a column's second halves, for the column and for each key that it begins.
// [Too high: test/hopeless_pairs.stet.]
const column_cost = 50.0
const key_cost = 8.0

// Looking at one pair of columns, to work out its best case or to start reading it.
const pair_cost = 8.0

// Adding a second half to the best case of one of its holders.
const holder_cost = 0.25

// The cost of gathering the second halves for a column that holds this many keys' first halves.
pub fn cost_to_gather(keys: Int) -> F64 { column_cost + F64(keys) * key_cost }

// The cost of turning the second halves, which have this many holders, into best cases.
pub fn cost_to_rank(table: Span, holders: F64) -> F64 {
  F64(table.end - table.first) * pair_cost + holders * holder_cost
}

// The cost of reading pairs of columns, once the first column's rows have been sifted down to
// `rows`.
pub fn cost_to_read(pairs: Int, rows: F64) -> F64 { F64(pairs) * (pair_cost + rows) }

// Whether a column may pause after reading this many pairs. Coming back means weighing and sifting
// again, so once it has begun, it reads enough to be worth that.
pub fn may_pause(read: Int, sifted: Sifted, weighing: F64) -> Bool {
  read == 0
    or cost_to_read(read, F64(sifted.rows.size)) > turn_length * (weighing + F64(sifted.end))
}

// `setup` is a cost that has to be paid before the first column is weighed.
pub type Budget { setup: F64, balance: F64 }

// `holders` is how many holders the keys' distinct first halves have in all.
pub fn Budget.new(keys: Size, holders: F64) -> Budget {
  Budget { setup: F64(keys) * setup_key_cost + holders * setup_holder_cost, balance: 0.0 }
}

// Pays for weighing one of a table's columns, or returns false if that's too dear. It may borrow
// against reading that column, so a large table needn't be read before it can be weighed.
pub fn Budget.spend(edit self, cost: F64, table: Span) -> Bool {
  due = cost + @setup
  if due > @balance + reading_share * cost_to_read(table.end - table.first, F64(table.rows)) {
    return false
  }

  @balance -= due
  @setup = 0.0
  true
}

pub fn Budget.note_reading(edit self, cost: F64) { @balance += reading_share * cost }

pub fn Budget.note_saving(edit self, cost: F64) { @balance += cost }
