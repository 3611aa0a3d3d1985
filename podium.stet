// Keeps the best few of the entries that it's offered.

import ./terms { Entry, is_ahead, is_better, is_worse }

// The heap has the worst entry on top. One that's withdrawn stays in it until it reaches the top,
// since looking for it would take a pass over the heap.
pub type Podium { held: Set<Entry>, heap: Heap<Entry>, pub readonly limit: Size }
  claim is_heap(@heap.items(), is_worse) and @held.size <= @limit
  claim every entry in @held { @heap.items().has(entry) }
  claim @heap.size == 0 or @held.has(@heap.items()[0])

pub fn Podium.new(limit: Size) -> Podium {
  claim result.limit == limit
    and result.items().size == 0
    and every entry: Entry { not result.holds(entry) }

  Podium { held: Set(), heap: Heap(), limit }
}

pub fn Podium.admits(self, entry: Entry) -> Bool {
  claim result == not @shuts_out(entry)

  @held.size < @limit or (@heap.peek() is some(worst) and not is_worse(entry, worst))
}

// Returns the entry that lost its place to this one, if any did. An entry may be offered again.
pub fn Podium.offer(edit self, entry: Entry) -> ignorable Entry? {
  claim @limit == old @limit
  claim every other: Entry {
    @holds(other)
      == (result != other
        and ((old self).holds(other) or (other == entry and not (old self).shuts_out(entry))))
  }

  claim if result is some(loser) { (old self).holds(loser) and is_ahead(entry, loser) }
  claim if (old self).holds(entry) { result is none }
  claim @items().size == min(@limit, (old self).items().size + Int(not (old self).holds(entry)))
  claim every other: Entry {
    if other == entry or (old self).settles(other) { @settles(other) }
  }

  if not @admits(entry) or @held.has(entry) { return none }
  loser: Entry? = if @held.size == @limit { @heap.peek() } else { none }
  if loser is some(worst) {
    prove every kept in @held { kept == worst or is_ahead(kept, worst) }
    @withdraw(worst)
  }

  @held.add(entry)
  @heap.push(entry, is_worse)
  loser
}

// Frees an entry's place, if it has one.
pub fn Podium.withdraw(edit self, entry: Entry) {
  claim @limit == old @limit
  claim @items().size == (old self).items().size - Int((old self).holds(entry))
  claim every other: Entry {
    @holds(other) == (other != entry and (old self).holds(other))
  }

  @held.swap_remove(entry)
  while @heap.peek() is some(worst) and not @held.has(worst) {
    decreases @heap.size

    @heap.pop(is_worse)
  }
}

pub fn Podium.best_first(self) -> List<Entry> {
  claim result.size == @items().size and result.size <= @limit and is_descending(result)
  claim every entry: Entry { result.has(entry) == @holds(entry) }

  var entries = @held.keys()
  entries.sort_with(is_better)
  entries
}

// The claims are written in these terms.

pub spec fn Podium.items(self) -> [Entry] {
  claim result.all_distinct(entry => entry) and result.size <= @limit
  claim every entry: Entry { result.has(entry) == @holds(entry) }

  @held.keys()
}

pub spec fn Podium.holds(self, entry: Entry) -> Bool { @held.has(entry) }

// Whether every place is taken by an entry that's ahead of this one.
pub spec fn Podium.shuts_out(self, entry: Entry) -> Bool {
  @items().size == @limit and every kept: Entry {
    if @holds(kept) { is_ahead(kept, entry) }
  }
}

// Whether an entry either has a place or doesn't deserve one.
pub spec fn Podium.settles(self, entry: Entry) -> Bool { @holds(entry) or @shuts_out(entry) }

pub spec fn is_descending(entries: [Entry]) -> Bool {
  every i in 0..entries.size {
    every j in 0..i { is_ahead(entries[j], entries[i]) }
  }
}
