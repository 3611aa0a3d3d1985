// Keeps the best few of the entries that it's offered.

import ./terms { Entry, is_ahead, is_worse }

// The heap has the same entries as `held`, with the worst on top.
pub type Podium { held: Set<Entry>, heap: Heap<Entry>, pub readonly limit: Size }
  claim is_heap(@heap.items(), is_worse) and @held.size <= @limit
  claim every entry: Entry { @heap.items().count_of(entry) == Int(@held.has(entry)) }

pub fn Podium.new(limit: Size) -> Podium {
  claim result.limit == limit and result.items().size == 0

  Podium { held: Set(), heap: Heap(), limit }
}

pub fn Podium.admits(self, entry: Entry) -> Bool {
  claim result == not @shuts_out(entry)

  @held.size < @limit or (@heap.peek() is some(worst) and not is_worse(entry, worst))
}

// An entry may be offered more than once.
pub fn Podium.offer(edit self, entry: Entry) {
  claim @limit == old @limit
  claim every kept in @items() { kept == entry or (old self).items().has(kept) }
  claim every other: Entry {
    if other == entry or (old self).settles(other) { @settles(other) }
  }

  if not @admits(entry) or not @held.add(entry) { return }
  @heap.push(entry, is_worse)
  if @held.size > @limit and @heap.pop(is_worse) is some(worst) { @held.swap_remove(worst) }
}

pub fn Podium.best_first(self) -> List<Entry> {
  claim result.size <= @limit and is_descending(result)
  claim every entry in result { @items().has(entry) }
  claim every entry: Entry {
    if @settles(entry) { is_settled(entry, result, @limit) }
  }

  var entries = @held.keys()
  entries.sort_with((a, b) => is_worse(b, a))
  entries
}

// The claims are written in these terms.

pub spec fn Podium.items(self) -> [Entry] { @held.keys() }

// Whether every place is taken by an entry that's ahead of this one.
pub spec fn Podium.shuts_out(self, entry: Entry) -> Bool {
  @items().size == @limit and every kept in @items() { is_ahead(kept, entry) }
}

// Whether an entry either has a place or doesn't deserve one.
pub spec fn Podium.settles(self, entry: Entry) -> Bool { @items().has(entry) or @shuts_out(entry) }

// Whether `winners` is what comparing every candidate's entry would give.
pub spec fn is_top(winners: [Entry], limit: Int, is_candidate: fn(Entry) -> Bool) -> Bool {
  winners.size <= limit
    and is_descending(winners)
    and (every entry in winners { is_candidate(entry) })
    and every entry: Entry {
      if is_candidate(entry) { is_settled(entry, winners, limit) }
    }
}

pub spec fn is_settled(entry: Entry, winners: [Entry], limit: Int) -> Bool {
  winners.has(entry) or (winners.size == limit and every kept in winners { is_ahead(kept, entry) })
}

pub spec fn is_descending(entries: [Entry]) -> Bool {
  every i in 0..entries.size {
    every j in 0..i { is_ahead(entries[j], entries[i]) }
  }
}
