// Times a search for a million values. Its optional argument is the rows in each table, and
// README.md's figures are for 10,000.
import joinable { Index, Options }
import random

const header: List<Text> = ["a", "b", "c", "d", "e", "f"]

fn main() {
  rows = match Env.args() {
    [] => 1000
    [count] if count.to_int() is some(n) and n > 0 => n
    else => panic("the argument is a number of rows")
  }

  var rng = random.new(1), index = Index.new()
  values = List.filled_by(1_000_000, n => "v{n}")
  for table in 0..1000 {
    cells = List.filled_by(rows, _ => header.map(_ => values[rng.below(values.size)]))
    index.add_table("t{table}", header, cells)
  }

  for limit in [10, 1000] {
    start = Clock.monotonic()
    found = index.search(values, Options { limit })
    Console.print("{found.size} suggestions took {Clock.monotonic() - start}")
  }
}
