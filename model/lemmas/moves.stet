// Terms that only serve the proofs about the safe list's moves.

part of fitting

// Whether the order has each index once, with the pinned ones in place and no others there.
spec fn is_arrangement(entries: [Entry], order: [Size]) -> Bool {
  order.size == entries.size
    and (every at in 0..order.size {
      every above in 0..at { order[above] != order[at] }
    })
    and every at, index in order {
      index < entries.size
        and if entries[at].is_pinned { index == at } else { not entries[index].is_pinned }
    }
}

// Whether these are unpinned places with only pinned ones between them.
spec fn are_neighbors(entries: [Entry], upper: Int, lower: Int) -> Bool {
  0 <= upper < lower < entries.size
    and not entries[upper].is_pinned
    and not entries[lower].is_pinned
    and every between in upper + 1..lower { entries[between].is_pinned }
}

spec fn Model.wins(self, entries: [Entry], caution: Caution, a: Int, b: Int) -> Bool {
  0 <= a < entries.size
    and 0 <= b < entries.size
    and @beats(entries[a].standings, entries[b].standings, caution)
}

// Whether no unpinned item above `end` beats an unpinned one that's directly over it.
spec fn Model.is_settled_above(
  self,
  entries: [Entry],
  caution: Caution,
  order: [Size],
  end: Int,
) -> Bool {
  order.size == entries.size and end <= order.size and every at in 1..end {
    entries[at - 1].is_pinned
      or entries[at].is_pinned
      or not @wins(entries, caution, order[at], order[at - 1])
  }
}

// Whether no item in `start..end` beats its neighbor above, even if there are pins between them.
spec fn Model.is_settled_across_pins(
  self,
  entries: [Entry],
  caution: Caution,
  order: [Size],
  start: Int,
  end: Int,
) -> Bool {
  0 <= start and end <= order.size and every at in start..end {
    every upper in 0..at {
      if are_neighbors(entries, upper, at) { not @wins(entries, caution, order[at], order[upper]) }
    }
  }
}

// Whether each unpinned item beats all the unpinned ones that it has passed.
spec fn Model.are_free_moves_clear(
  self,
  entries: [Entry],
  caution: Caution,
  order: [Size],
) -> Bool {
  order.size == entries.size and every at in 0..order.size {
    every above in 0..at {
      entries[above].is_pinned
        or entries[at].is_pinned
        or order[above] < order[at]
        or @wins(entries, caution, order[above], order[at])
    }
  }
}

// Whether the item that was given at `index` can stand at `at`, as far as the pins go.
spec fn Model.is_fair_at(self, entries: [Entry], caution: Caution, index: Int, at: Int) -> Bool {
  every pin in 0..entries.size { @is_fair_to(entries, caution, index, at, pin) }
}

spec fn Model.is_fair_to(
  self,
  entries: [Entry],
  caution: Caution,
  index: Int,
  at: Int,
  pin: Int,
) -> Bool {
  if not (0 <= pin < entries.size and 0 <= index < entries.size) { return true }
  if not entries[pin].is_pinned or entries[pin].item == entries[index].item { return true }
  if at < pin < index { return @wins(entries, caution, index, pin) }
  if index < pin < at { return @wins(entries, caution, pin, index) }
  true
}
