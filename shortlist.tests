import random

test "the winners are the same in whatever order the entries come, and however often" (seed: u32) {
  var rng = random.new(seed)
  spans = List.filled_by(30, at => Span { first: at / 6 * 6, end: at / 6 * 6 + 6, rows: 9 })
  per_table = rng.below(4)
  limits = Terms { spans, limit: rng.below(12), needed: 1, per_table }
  entries = List.filled_by(30, at => Entry { score: rng.below(9), first: at, second: at })

  var offers = entries + entries, places = Shortlist.new(limits)
  rng.shuffle(edit offers)
  for entry in offers { places.offer(entry) }

  var expected = List<Entry>()
  for entry in entries.sorted_by(each => -each.score) {
    if expected.count(kept => kept.first / 6 == entry.first / 6) < per_table {
      expected.push(entry)
    }
  }

  expect places.best_first() == expected.first_items(limits.limit)
}
