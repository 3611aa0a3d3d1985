// Works out the best case of two columns from the values that they hold, without reading their
// rows. They can match a key only if one has its first half, and the other has its second.

import ./pairs { Pair }
import ./query { Query }
import ./store { Holder, Store, rows_in }
import ./terms { Span }

// The most keys that two columns could match, and how many of the query's rows have those keys.
pub data BestCase { matched: Int = 0, kept: Int = 0 }

fn BestCase.plus(self, other: BestCase) -> BestCase {
  BestCase { matched: @matched + other.matched, kept: @kept + other.kept }
}

// Numbers the distinct values in one half of the keys. `holders` has an item for each number.
type Halves { of_key: List<Size>, holders: List<[Holder]> }

fn Halves.new(store: Store, values: [Str]) -> Halves {
  var numbers = Map<Str, Size>(), of_key = List<Size>(), holders = List<[Holder]>()
  for value in values {
    number = numbers.get_or_insert(value, holders.size)
    if number == holders.size { holders.push(store.holders_of(value)) }
    of_key.push(number)
  }

  Halves { of_key, holders }
}

pub type Overlap {
  repeats: [Int],
  firsts: Halves,
  seconds: Halves,
  keys_with: List<List<Size>>,  // The keys that have each first half.
  held_by: List<List<Size>>,    // The first halves that each column holds.
}

pub fn Overlap.new(store: Store, wanted: Query<Pair>) -> Overlap {
  firsts = Halves.new(store, wanted.keys.map(key => key.0[..]))
  seconds = Halves.new(store, wanted.keys.map(key => key.1[..]))

  var keys_with = List.filled(firsts.holders.size, List<Size>())
  for key, half in firsts.of_key { keys_with[half].push(key) }

  var held_by = List.filled(store.column_count(), List<Size>())
  for half, holders in firsts.holders {
    for holder in holders { held_by[holder.column].push(half) }
  }

  Overlap { repeats: wanted.repeats, firsts, seconds, keys_with, held_by }
}

// Returns how many of a column's rows hold the first half of a key.
pub fn Overlap.rows_that_begin_a_key(self, column: Size) -> Int {
  @held_by[column].sum(half => rows_in(@firsts.holders[half], column))
}

// A second half that goes with some of one column's first halves. `holders` has its holders in that
// column's table, and `worth` is what it adds to the best case of each.
data Partner { holders: [Holder], worth: BestCase }

// The second halves that could complete one column's keys.
pub type Partners { table: Span, all: List<Partner> }

pub fn Overlap.partners_of(self, first: Size, table: Span) -> Partners {
  var worths = Map<Size, BestCase>()
  for half in @held_by[first] {
    for key in @keys_with[half] {
      edit worth = worths.get_or_insert(@seconds.of_key[key], BestCase {})
      worth = worth.plus(BestCase { matched: 1, kept: @repeats[key] })
    }
  }

  var all = List<Partner>()
  for half, worth in worths {
    holders = in_table(@seconds.holders[half], table)
    if not holders.is_empty() { all.push(Partner { holders, worth }) }
  }

  Partners { table, all }
}

fn in_table(holders: [Holder], table: Span) -> [Holder] {
  rest = holders[holders.partition_point(holder => holder.column < table.first)..]
  rest[..rest.partition_point(holder => holder.column < table.end)]
}

// The best case of a second column that held every value in the table.
pub fn Partners.together(self) -> BestCase {
  var sum = BestCase {}
  for partner in @all { sum = sum.plus(partner.worth) }
  sum
}

// Returns the best case with each of the table's columns as the second.
pub fn Partners.best_cases(self) -> List<BestCase> {
  var cases = List.filled(@table.end - @table.first, BestCase {})
  for partner in @all {
    for holder in partner.holders {
      edit case = cases[holder.column - @table.first]
      case = case.plus(partner.worth)
    }
  }

  cases
}

// Returns how many holders `best_cases` has to go through.
pub fn Partners.holder_count(self) -> Int { @all.sum(partner => partner.holders.size) }
