test "a value lists each column that holds it once, with its rows" {
  var store = Store.new()
  store.add_column([["a"], ["b"], ["a"]], 0)
  store.add_column([], 0)
  store.add_column([["c"], ["a"]], 0)
  expect store.column_count() == 3
  expect store.holders_of("a") == [Holder { column: 0, rows: 2 }, Holder { column: 2, rows: 1 }]
  expect store.holders_of("z").is_empty()
}

type Letter = a | b | c | d

test "the rows of a value are those that a scan counts" (columns: List<List<Letter>>) {
  var store = Store.new()
  for column in columns { store.add_column(column.map(letter => [letter.name]), 0) }
  for letter in Letter.all {
    for number, column in columns {
      expect rows_in(store.holders_of(letter.name), number) == column.count(cell => cell == letter)
    }
  }
}

test "there's no room for a table that could overflow a 32-bit number" {
  var store = Store.new()
  store.add_column([["a"]], 0)
  expect store.has_room(2, 0x7fff_ffff) and not store.has_room(1, 0xffff_ffff)
  expect store.has_room(0xffff_fffe, 0) and not store.has_room(0xffff_ffff, 0)
  expect not store.has_room(1 << 31, 1 << 56)
}
