// Fails if a search reads pairs of columns whose values already show that they can't win. It draws
// queries and tables in which each decoy column has more halves than the winners, but any two of
// them can make fewer whole pairs. Then it times every mix of choices against reading the decoys.
import joinable { Choices, Index, Options, Pair }
import random { Rng }
import ./timing { keep_within, time }

const draws = 8
const runs = 3

// A search that skips none of the decoys' pairs takes about as long as reading them all.
const least_speedup = 5

const winners: List<Text> = ["gold", "silver", "bronze"]

data WrongAnswer { draw: Int, choices: Text }

// About half of the pairs of numbers under 40, in any order.
fn draw_keys(edit rng: Rng) -> List<Pair> {
  var keys = List<Pair>.filled_by(1600, n => ("{n / 40}", "{n % 40}"))
  keys.retain(_ => rng.chance(0.5))
  rng.shuffle(edit keys)
  keys
}

// Each column has 4 of the numbers, which begin about 80 keys. Two columns can make at most 16, and
// may have fewer in one row. Some tables also number their rows, so that a few pairs could win.
fn draw_decoy(edit rng: Rng, width: Size, count: Size) -> List<List<Text>> {
  is_numbered = rng.chance(0.5)
  is_alike = rng.chance(0.5)
  least = List.filled_by(width, _ => if is_alike { 1 } else { rng.below(37) })
  variety = 2 + rng.below(3)
  List.filled_by(count, row => {
    start = rng.below(4)
    var cells = least.map(low => "{low + (start + rng.below(variety)) % 4}")
    if is_numbered { cells[width - 1] = "{row + 20}" }
    cells
  })
}

fn every_mix() -> List<Choices> {
  List.filled_by(32, mix => Choices {
    leave_out: if (mix & 1) > 0 { ["decoy 0"] } else { [] },
    max_matches: if (mix & 2) > 0 { 100_000 } else { none },
    by_rows_kept: (mix & 4) > 0,
    closest_fit: (mix & 8) > 0,
    per_table: if (mix & 16) > 0 { 2 } else { none },
  })
}

fn try_draw(draw: Int) {
  var rng = random.new(draw), index = Index.new()
  width = [100, 200, 400][rng.below(3)]
  header = List.filled_by(width, at => "c{at}")
  decoys = List.filled_by(2, n => "decoy {n}")
  for decoy in decoys {
    index.add_table(decoy, header, draw_decoy(edit rng, width, 20_000_000 / (width * width)))
  }

  // No key is in more than 3 of my rows, so a winner's 49 keys also keep more rows than any 16.
  keys = draw_keys(edit rng)
  mine = keys.flat_map(key => List.filled(1 + rng.below(3), key))
  for winner in winners {
    index.add_table(winner, ["a", "b"], keys[..49].map(key => [key.0, key.1]))
  }

  // This stands for reading every pair, which would take too long to time.
  var narrow = Index.new()
  narrow.add_table("t", header[..10], draw_decoy(edit rng, 10, 20_000_000 / 90))
  reading_all = time(runs, () => {
    _ = narrow.search_pairs(mine, Options { limit: 90, examples: 0 })
  })

  options = Options { limit: winners.size, min_percent: rng.below(2) }
  for choices in every_mix() {
    without = Choices { ..choices, leave_out: copy decoys }
    if index.search_pairs(mine, options, choices) != index.search_pairs(mine, options, without) {
      fail WrongAnswer { draw, choices: "{choices}" }
    }

    took = time(runs, () => { _ = index.search_pairs(mine, options, choices) })
    keep_within("draw {draw}, with {choices}", took, reading_all / least_speedup)
  }
}

fn main() {
  for draw in 0..draws { try_draw(draw) }
}
