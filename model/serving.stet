// A list that's changed only where the log is clear.

part of fitting

// Takes the items from the top down, and moves each up past the one just above it for as long as
// it's clearly better than that one. "Clearly better" doesn't chain, so a sort can't do this.
pub fn Model.safe_list(
  self,
  query: Str,
  items: [Str],
  caution: Caution = default_caution,
) -> List<Text> {
  // Items can repeat, so this says where in `items` each one came from.
  claim any order: List<Size> {
    @is_safe_order(query, items, caution, order)
      and order.size == items.size
      and result.size == items.size
      and every at, index in order { result[at] == items[index] }
  }

  order = @safe_order(query, items, caution)
  order.map(index => items[index])
}

// The indexes of the items, in their new order.
fn Model.safe_order(self, query: Str, items: [Str], caution: Caution) -> List<Size> {
  claim result.size == items.size and @is_safe_order(query, items, caution, result)

  standings = items.map(item => @standings(query, item))
  var order = List<Size>()
  for index, rising in standings {
    invariant order.size == index and order.all_distinct(other => other)
    invariant every other in order { other < index }
    invariant every at in 0..index {
      every above in 0..at {
        order[above] < order[at] or @beats(standings[order[above]], standings[order[at]], caution)
      }
    }

    invariant every at in 1..index {
      not @beats(standings[order[at]], standings[order[at - 1]], caution)
    }

    var place = index
    while place > 0 and @beats(rising, standings[order[place - 1]], caution) {
      invariant 0 <= place <= index
      invariant every at in place..index { @beats(rising, standings[order[at]], caution) }

      place -= 1
    }

    order.insert(place, index)
  }

  order
}

// Whether the order has each index once, puts an item ahead of an earlier one only if it's clearly
// better, and leaves none just below one that it's clearly better than.
spec fn Model.is_safe_order(
  self,
  query: Str,
  items: [Str],
  caution: Caution,
  order: [Size],
) -> Bool {
  order.size == items.size
    and order.all_distinct(index => index)
    and (every index in order { index < items.size })
    and (every at in 0..order.size {
      every above in 0..at {
        order[above] < order[at]
          or @is_better(query, items[order[above]], items[order[at]], caution)
      }
    })
    and every at in 1..order.size {
      not @is_better(query, items[order[at]], items[order[at - 1]], caution)
    }
}

spec fn Model.is_better(self, query: Str, a: Str, b: Str, caution: Caution) -> Bool {
  @compare_items(query, a, b, caution) is :clearly_better(winner) and winner == a
}
