// Keeps the best few of the pairs of columns that it's offered.

pub data Entry { matched: Int, first: Size, second: Size }

// The worst entry is on top of the heap.
pub type Podium { entries: Heap<Entry>, pub readonly limit: Size, pub readonly needed: Int }
  claim is_heap(@entries.items(), is_worse) and @entries.size <= @limit
  claim @entries.items().all_distinct(entry => entry)
  claim every entry in @entries.items() { entry.matched >= @needed }

// It has `limit` places, for entries that match at least `needed` keys.
pub fn Podium.new(limit: Size, needed: Int) -> Podium {
  claim result.limit == limit and result.needed == needed and result.items().size == 0

  Podium { entries: Heap(), limit, needed }
}

fn is_worse(a: Entry, b: Entry) -> Bool {
  claim result == is_ahead(b, a)

  (a.matched, b.first, b.second) < (b.matched, a.first, a.second)
}

pub fn Podium.admits(self, entry: Entry) -> Bool {
  claim result == @has_place_for(entry)

  // If an entry isn't admitted, one that's no better would get no new place either.
  claim if not result {
    every lesser: Entry {
      if not is_ahead(lesser, entry) { @settles(lesser) }
    }
  }

  entry.matched >= @needed
    and (@entries.size < @limit or (@entries.peek() is some(worst) and is_worse(worst, entry)))
}

pub fn Podium.offer(edit self, entry: Entry) {
  proved require not @items().has(entry)
  claim @limit == old @limit and @needed == old @needed
  claim every kept in @items() { kept == entry or (old self).items().has(kept) }
  claim every other: Entry {
    if other == entry or (old self).settles(other) { @settles(other) }
  }

  if not @admits(entry) { return }
  if @entries.size == @limit {
    @entries.pop(is_worse)
    proof permutation_distinct(
      @entries.items() + [(old self).items()[0]],
      (old self).items(),
      each => each,
    )
  }

  spec others = @entries.items()
  prove others.all_distinct(each => each) and not others.has(entry)
  @entries.push(entry, is_worse)
  proof permutation_distinct(@entries.items(), others + [entry], each => each)
}

pub fn Podium.best_first(self) -> List<Entry> {
  claim result.size <= @limit and is_descending(result)
  claim every entry in result { entry.matched >= @needed and @items().has(entry) }
  claim every entry: Entry {
    if @settles(entry) { is_settled(entry, result, @limit, @needed) }
  }

  var entries = copy @entries.unordered()
  entries.sort_with((a, b) => is_worse(b, a))
  entries
}

// The claims are written in these terms.

// The order that callers are promised: more matches, then the earlier first column, and then the
// earlier second. It's kept apart from `is_worse`, so that a slip there can't change the promise.
pub spec fn is_ahead(a: Entry, b: Entry) -> Bool {
  a.matched > b.matched
    or (a.matched == b.matched and a.first < b.first)
    or (a.matched == b.matched and a.first == b.first and a.second < b.second)
}

pub spec fn Podium.items(self) -> [Entry] { @entries.items() }

// Whether an entry matches enough, and would take a free place or push another entry out.
pub spec fn Podium.has_place_for(self, entry: Entry) -> Bool {
  entry.matched >= @needed
    and (@items().size < @limit or any kept in @items() { is_ahead(entry, kept) })
}

pub spec fn Podium.settles(self, entry: Entry) -> Bool {
  is_settled(entry, @items(), @limit, @needed)
}

// Whether an entry either has a place or doesn't deserve one.
pub spec fn is_settled(entry: Entry, places: [Entry], limit: Int, needed: Int) -> Bool {
  entry.matched < needed
    or places.has(entry)
    or (places.size == limit and every kept in places { is_ahead(kept, entry) })
}

pub spec fn is_descending(entries: [Entry]) -> Bool {
  every i in 0..entries.size {
    every j in 0..i { is_ahead(entries[j], entries[i]) }
  }
}
