// A list that's changed only where the log is clear.

part of fitting

// An item of the list that was given.
data Entry { item: Str, standings: Standings, is_pinned: Bool }

// Takes the unpinned items from the top down, and has each change places with the nearest unpinned
// one above it for as long as it's clearly better than that one. Moves are held back if the list
// would otherwise end with a pinned item and another out of order, and no clear lead for that.
// `pinned` has positions, and the top is 1.
pub fn Model.safe_list(
  self,
  query: Str,
  items: [Str],
  caution: Caution = default_caution,
  pinned: [Int] = [],
) -> List<Text> {
  claim result.size == items.size
  claim every position in pinned {
    if 1 <= position <= items.size { result[position - 1] == items[position - 1] }
  }

  // Items can repeat, so this says where in `items` each one came from.
  claim any order: List<Size> {
    @is_safe_order(query, items, caution, pin_flags(items.size, pinned), order)
      and order.size == items.size
      and result.size == items.size
      and every at, index in order { result[at] == items[index] }
  }

  order = @safe_order(query, items, caution, pin_flags(items.size, pinned))
  order.map(index => items[index])
}

// Whether the order has each index once, leaves the pinned ones in place, puts an item ahead of an
// earlier one only if it's clearly better or one is the other's pinned twin, and leaves no unpinned
// item just below an unpinned one that it's clearly better than.
spec fn Model.is_safe_order(
  self,
  query: Str,
  items: [Str],
  caution: Caution,
  is_pinned: [Bool],
  order: [Size],
) -> Bool {
  order.size == items.size
    and is_pinned.size == items.size
    and order.all_distinct(index => index)
    and (every index in order { index < items.size })
    and (every at, index in order {
      if is_pinned[at] { index == at }
    })
    and (every at in 0..order.size {
      every above in 0..at {
        if @compare_items(query, items[order[above]], items[order[at]], caution) returns verdict {
          order[above] < order[at]
            or is_win_for(verdict, items[order[above]])
            or ((is_pinned[above] or is_pinned[at]) and items[order[above]] == items[order[at]])
        }
      }
    })
    and every at in 1..order.size {
      if @compare_items(query, items[order[at]], items[order[at - 1]], caution) returns verdict {
        is_pinned[at - 1] or is_pinned[at] or not is_win_for(verdict, items[order[at]])
      }
    }
}

spec fn is_win_for(verdict: Verdict, item: Str) -> Bool {
  verdict is :clearly_better(winner) and winner == item
}

// Whether each position of the list is pinned, from the top down.
fn pin_flags(size: Size, pinned: [Int]) -> List<Bool> {
  claim result.size == size and every at, flag in result { flag == pinned.has(at + 1) }

  var flags = List.filled(size, false)
  for position in pinned {
    if 1 <= position <= size { flags[position - 1] = true }
  }

  flags
}

// The indexes of the items, in their new order.
fn Model.safe_order(
  self,
  query: Str,
  items: [Str],
  caution: Caution,
  is_pinned: [Bool],
) -> List<Size> {
  proved require is_pinned.size == items.size

  claim result.size == items.size and @is_safe_order(query, items, caution, is_pinned, result)

  entries = List.filled_by(items.size, index => Entry {
    item: items[index],
    standings: @standings(query, items[index]),
    is_pinned: is_pinned[index],
  })

  // An item that wrongly passes a pin can be pushed back by a later one, so it's the end that
  // counts.
  order = @move_up_freely(entries, caution)
  if @is_fair_to_pins(entries, caution, order) { return order }
  @move_up_minding_pins(entries, caution)
}

// Each unpinned item in turn rises past the unpinned ones that it beats, whatever is pinned between
// them. "Clearly better" doesn't chain, so a sort can't do this. Two items never change places
// twice.
fn Model.move_up_freely(self, entries: [Entry], caution: Caution) -> List<Size> {
  claim result.size == entries.size and is_arrangement(entries, result)
  claim @are_free_moves_clear(entries, caution, result)
  claim @is_settled_above(entries, caution, result, result.size)

  var order: List<Size> = List.filled_by(entries.size, index => index)
  for start in 0..entries.size {
    invariant @is_settled_across_pins(entries, caution, order, 0, start)

    if entries[start].is_pinned { continue }
    rising = order[start]
    var place = start
    for above in reverse 0..start {
      invariant above <= place <= start
        and order.size == entries.size
        and is_arrangement(entries, order)
      invariant order[place] == rising and not entries[place].is_pinned
      invariant every between in above..place { entries[between].is_pinned }
      invariant @are_free_moves_clear(entries, caution, order)

      // No item beats its neighbor, either above the rising one or below it.
      invariant @is_settled_across_pins(entries, caution, order, 0, place)
      invariant @is_settled_across_pins(entries, caution, order, place + 1, start + 1)

      // Nor does the item under the rising one beat the one over it, as those two may meet next.
      invariant every at in place + 1..start + 1 {
        every upper in 0..place {
          if are_neighbors(entries, upper, place) and are_neighbors(entries, place, at) {
            not @wins(entries, caution, order[at], order[upper])
          }
        }
      }

      if entries[above].is_pinned { continue }
      if not @beats(entries[rising].standings, entries[order[above]].standings, caution) { break }
      order.swap(above, place)
      place = above
    }
  }

  order
}

// Makes the highest move that's fair to the pins it crosses, again and again until none is left.
fn Model.move_up_minding_pins(self, entries: [Entry], caution: Caution) -> List<Size> {
  claim result.size == entries.size and is_arrangement(entries, result)
  claim @are_free_moves_clear(entries, caution, result)
  claim every at, index in result { @is_fair_at(entries, caution, index, at) }
  claim @is_settled_above(entries, caution, result, result.size)

  var order: List<Size> = List.filled_by(entries.size, index => index)
  var place: Size = 0
  while place < entries.size {
    // No item has passed a pin without a clear lead.
    invariant every at, index in order { @is_fair_at(entries, caution, index, at) }

    // Above `place`, no item beats its neighbor, unless it's a pin that holds it back.
    invariant @is_settled_above(entries, caution, order, place)

    if neighbor_above(entries, place) is some(above)
        and @beats(entries[order[place]].standings, entries[order[above]].standings, caution)
        and @may_pass_pins(entries, caution, order[place], place, above)
        and @may_pass_pins(entries, caution, order[above], above, place) {
      order.swap(above, place)

      // Going on from here also retries the items below, which a pin may no longer hold back.
      place = above
    } else {
      place += 1
    }
  }

  order
}

// The nearest unpinned place above an unpinned one. A pinned place has no neighbor.
fn neighbor_above(entries: [Entry], place: Size) -> Size? {
  proved require place < entries.size

  claim if result is some(above) { are_neighbors(entries, above, place) }
  claim if are_neighbors(entries, place - 1, place) { result is some(above) and above == place - 1 }

  if entries[place].is_pinned { return none }
  entries[..place].find_last_where(entry => not entry.is_pinned)
}

fn Model.is_fair_to_pins(self, entries: [Entry], caution: Caution, order: [Size]) -> Bool {
  proved require is_arrangement(entries, order)

  claim if result {
    every at, index in order { @is_fair_at(entries, caution, index, at) }
  }

  for at, index in order {
    if not @may_pass_pins(entries, caution, index, index, at) { return false }
  }

  true
}

// Whether the item that was given at `index` may pass all the pins between two places.
fn Model.may_pass_pins(
  self,
  entries: [Entry],
  caution: Caution,
  index: Size,
  source: Size,
  target: Size,
) -> Bool {
  proved require index < entries.size and source < entries.size and target < entries.size

  claim result == every pin in min(source, target) + 1..max(source, target) {
    @is_fair_to(entries, caution, index, target, pin)
  }

  for pin in min(source, target) + 1..max(source, target) {
    if not entries[pin].is_pinned or entries[pin].item == entries[index].item { continue }
    (ahead, behind) = if target < pin { (index, pin) } else { (pin, index) }
    if ahead > behind and not @beats(entries[ahead].standings, entries[behind].standings, caution) {
      return false
    }
  }

  true
}
