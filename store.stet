// The inverted index: for each distinct value, the columns that hold it and in how many rows.
// Columns are numbered from 0 in the order that they're added.

// Counts and numbers are stored in 32 bits, which is also the limit on a Map's size.
const max_count: Int = 0xffff_ffff

// A column that holds some value, and how many of its rows do.
pub data Holder { column: u32, rows: u32 }

// Each value's holders are in the order of their columns. A column's cells are kept as positions in
// `holders`, since a compound key depends on which values share a row.
pub type Store { holders: Map<Text, List<Holder>>, cells: List<List<u32>> }
  claim every ids in @cells {
    ids.size <= max_count and every id in ids { id < @holders.size }
  }
  claim indexes(@holders, @columns())

pub fn Store.new() -> Store {
  claim result.columns().size == 0 and result.value_count() == 0

  Store { holders: Map(), cells: [] }
}

pub fn Store.column_count(self) -> Size {
  claim result == @columns().size

  @cells.size
}

// Whether a table of this shape is sure to fit, even if every value in it is new.
pub fn Store.has_room(self, columns: Size, rows: Size) -> Bool {
  claim result == @fits(columns, rows)

  @cells.size + columns <= max_count and i128(columns) * i128(rows) <= max_count - @holders.size
}

// Adds the column at position `at` of these rows.
pub fn Store.add_column(edit self, rows: [List<Text>], at: Size) {
  require @has_room(1, rows.size), every row in rows { at < row.size }
  claim @columns() == (old self).columns() + [column_of(rows, at)]
  claim @value_count() <= (old self).value_count() + rows.size
  claim never panics

  spec earlier = @columns()
  spec values = column_of(rows, at)
  column = u32(@cells.size)
  var cells = List<u32>()
  cells.reserve_exact(rows.size)
  for done, row in rows {
    invariant indexes(@holders, earlier + [values[..done]])

    // Each row adds at most one value, so the room that was checked for never runs out.
    invariant @holders.size <= (old @holders).size + done

    spec before = @holders
    cells.push(add_cell(edit @holders, row[at], column))
    proof one_more_cell(before, @holders, earlier, values[..done], row[at])
  }

  @cells.push(cells)
  proof spelled_out(@holders, @cells, earlier + [values])
}

// Counts one more row of the newest column as holding a value, and returns the value's id.
fn add_cell(edit holders: Map<Text, List<Holder>>, value: Text, newest: u32) -> u32 {
  proved require holders.size < max_count
    and listed_rows(listed(holders, value), newest) < max_count
  claim never panics
  claim has_counted(old holders, holders, value, newest)
  claim result < holders.size and holders.key_at(result) == value
  claim (old holders).size <= holders.size <= (old holders).size + 1
  claim every id in 0..(old holders).size { holders.key_at(id) == (old holders).key_at(id) }

  id = holders.position_or_insert(value, [])
  count_row(edit holders.value_at(id), newest)
  u32(id)
}

// The newest column has the highest number, so if it's listed at all, it's last.
fn count_row(edit holders: List<Holder>, newest: u32) {
  proved require listed_rows(holders, newest) < max_count
  claim never panics
  claim has_one_more(old holders, holders, newest)

  if edit holders.last() is some(last) and last.column == newest {
    last.rows += 1
  } else {
    holders.push(Holder { column: newest, rows: 1 })
  }
}

pub fn Store.holders_of(self, value: Text) -> [Holder] {
  claim is_tidy(result, @columns().size)
  claim every column, cells in @columns() { listed_rows(result, column) == cells.count_of(value) }

  holders = @holders.get(value) else return []
  holders
}

// Returns the number that stands for a value in `cells_of`, or none if no column has the value.
pub fn Store.id_of(self, value: Text) -> u32? {
  claim every id: u32 { @stands_for(id, value) == (result == id) }

  u32(try @holders.position(value))
}

// Like `holders_of`, for the value that an id stands for.
internal fn Store.holders_at(self, id: u32) -> [Holder] {
  proved require id < @value_count()
  claim is_tidy(result, @columns().size)
  claim every column: Int { (listed_rows(result, column) > 0) == @holds(column, id) }
  claim never panics

  @holders.value_at(id)
}

pub fn Store.cells_of(self, column: Size) -> [u32] {
  require column < @column_count()
  claim result.size == @columns()[column].size and result.size <= max_count
  claim every row, id in result { @stands_for(id, @columns()[column][row]) }

  @cells[column]
}

// Returns how many rows of a column hold the value that these are the holders of.
pub fn rows_in(holders: [Holder], column: Int) -> Size {
  claim if is_in_order(holders) { result == listed_rows(holders, column) }

  at = holders.partition_point(holder => holder.column < column)
  if at < holders.size and holders[at].column == column { holders[at].rows } else { 0 }
}

// Adds `amount` to the count of each holder's column.
internal fn credit(edit counts: List<Int>, holders: [Holder], amount: Int) {
  proved require is_tidy(holders, counts.size)
  proved require amount >= 0 and every count in counts { count + amount <= Int.max_value() }
  claim never panics
  claim counts.size == (old counts).size
  claim every column in 0..counts.size {
    counts[column]
      == (old counts)[column] + if listed_rows(holders, column) > 0 { amount } else { 0 }
  }

  for holder in holders { counts[holder.column] += amount }
}

// The claims are written in these terms.

// The values in each column, row by row.
pub spec fn Store.columns(self) -> [[Text]] { texts_of(@holders, @cells) }

pub spec fn Store.row_count(self, column: Int) -> Int { (@columns().get(column) else []).size }

pub spec fn Store.value_count(self) -> Int { @holders.size }

// Whether there would still be under 2^32 columns and distinct values, if every cell were new.
pub spec fn Store.fits(self, columns: Int, rows: Int) -> Bool {
  @columns().size + columns < 1 << 32 and @value_count() + columns * rows < 1 << 32
}

pub spec fn Store.has(self, value: Text) -> Bool { @id_for(value) is not none }

pub spec fn Store.id_for(self, value: Text) -> u32? {
  opaque

  claim every id: u32 { @stands_for(id, value) == (result == id) }
  claim every column: Int {
    result is not none or not (@columns().get(column) else []).has(value)
  }

  u32.of(try @holders.keys().find(value))
}

pub spec fn Store.stands_for(self, id: u32, value: Text) -> Bool {
  id < @holders.size and @holders.keys()[id] == value
}

pub spec fn Store.holds(self, column: Int, id: u32) -> Bool {
  opaque

  claim every value: Text {
    if @stands_for(id, value) { result == (@columns().get(column) else []).has(value) }
  }

  id < @holders.size and (@columns().get(column) else []).has(@holders.keys()[id])
}

spec fn texts_of(holders: Map<Text, List<Holder>>, cells: [List<u32>]) -> [[Text]] {
  cells.map(ids => ids.map(id => holders.keys().get(id) else ""))
}

pub spec fn column_of(rows: [List<Text>], at: Int) -> [Text] {
  rows.map(row => row.get(at) else "")
}

pub spec fn listed_rows(holders: [Holder], column: Int) -> Int {
  holders.sum(holder => if holder.column == column { Int(holder.rows) } else { 0 })
}

pub spec fn is_in_order(holders: [Holder]) -> Bool {
  every i in 0..holders.size {
    every j in 0..i { holders[j].column < holders[i].column }
  }
}

pub spec fn is_tidy(holders: [Holder], column_count: Int) -> Bool {
  is_in_order(holders)
    and every holder in holders { holder.column < column_count and holder.rows > 0 }
}

spec fn listed(holders: Map<Text, List<Holder>>, value: Text) -> [Holder] {
  if holders.get(value) is some(list) { list } else { [] }
}

// Every value's holders say just how often each column has it.
spec fn indexes(holders: Map<Text, List<Holder>>, columns: [[Text]]) -> Bool {
  every value: Text {
    is_tidy(listed(holders, value), columns.size) and every column, cells in columns {
      listed_rows(listed(holders, value), column) == cells.count_of(value)
    }
  }
}

spec fn spells(holders: Map<Text, List<Holder>>, ids: [u32], values: [Text]) -> Bool {
  ids.size == values.size
    and every row, id in ids { id < holders.size and holders.key_at(id) == values[row] }
}

spec fn has_one_more(before: [Holder], after: [Holder], newest: Int) -> Bool {
  (if is_tidy(before, newest + 1) { is_tidy(after, newest + 1) }) and every column: Int {
    listed_rows(after, column) == listed_rows(before, column) + Int(column == newest)
  }
}

spec fn has_counted(
  before: Map<Text, List<Holder>>,
  after: Map<Text, List<Holder>>,
  value: Text,
  newest: Int,
) -> Bool {
  has_one_more(listed(before, value), listed(after, value), newest) and every other: Text {
    other == value or listed(after, other) == listed(before, other)
  }
}

proof fn one_more_cell(
  before: Map<Text, List<Holder>>,
  after: Map<Text, List<Holder>>,
  columns: [[Text]],
  cells: [Text],
  value: Text,
) {
  require indexes(before, columns + [cells]), has_counted(before, after, value, columns.size)
  claim indexes(after, columns + [cells + [value]])
}

proof fn spelled_out(holders: Map<Text, List<Holder>>, cells: [List<u32>], columns: [[Text]]) {
  require cells.size == columns.size
  require every number, ids in cells { spells(holders, ids, columns[number]) }
  claim texts_of(holders, cells) == columns
}
