// The inverted index: for each distinct value, the columns that hold it and in how many rows.
// Columns are numbered from 0 in the order that they're added.

// Counts and numbers are stored in 32 bits, which is also the limit on a Map's size.
const max_count: Int = 0xffff_ffff

// A column that holds some value, and how many of its rows do.
pub data Holder { column: u32, rows: u32 }

// Each value's holders are in the order of their columns. A column's cells are kept as positions in
// `holders`, since a compound key depends on which values share a row.
pub type Store { holders: Map<Text, List<Holder>>, cells: List<List<u32>> }

pub fn Store.new() -> Store { Store { holders: Map(), cells: [] } }

pub fn Store.column_count(self) -> Size { @cells.size }

// Whether a table of this shape is sure to fit, even if every value in it is new.
pub fn Store.has_room(self, columns: Size, rows: Size) -> Bool {
  @cells.size + columns <= max_count and i128(columns) * i128(rows) <= max_count - @holders.size
}

pub fn Store.add_column(edit self, values: [Str]) {
  require @has_room(1, values.size)

  column = u32(@cells.size)
  var cells = List<u32>()
  cells.reserve_exact(values.size)
  for value in values {
    id = @holders.position_or_insert(value, [])
    count_row(edit @holders.value_at(id), column)
    cells.push(u32(id))
  }

  @cells.push(cells)
}

// The newest column has the highest number, so if it's listed at all, it's last.
fn count_row(edit holders: List<Holder>, newest: u32) {
  if edit holders.last() is some(last) and last.column == newest {
    last.rows += 1
  } else {
    holders.push(Holder { column: newest, rows: 1 })
  }
}

pub fn Store.holders_of(self, value: Str) -> [Holder] {
  holders = @holders.get(value) else return []
  holders
}

// Returns the number that stands for a value in `cells_of`, or none if no column has the value.
pub fn Store.id_of(self, value: Str) -> u32? { u32(try @holders.position(value)) }

pub fn Store.cells_of(self, column: Size) -> [u32] {
  require column < @column_count()

  @cells[column]
}

// Returns how many rows of a column hold the value that these are the holders of.
pub fn rows_in(holders: [Holder], column: Int) -> Size {
  at = holders.partition_point(holder => holder.column < column)
  if at < holders.size and holders[at].column == column { holders[at].rows } else { 0 }
}
