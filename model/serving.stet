// A list that's changed only where the log is clear.

part of fitting

// Takes the items from the top down, and moves each up past the one just above it for as long as
// it's clearly better than that one. "Clearly better" doesn't chain, so this can't be left to a
// sort.
pub fn Model.safe_list(
  self,
  query: Str,
  items: [Str],
  caution: Caution = default_caution,
) -> List<Text> {
  @safe_order(query, items, caution).map(index => items[index])
}

// The indexes of the items, in their new order.
fn Model.safe_order(self, query: Str, items: [Str], caution: Caution) -> List<Size> {
  standings = items.map(item => @standings(query, item))
  var order = List<Size>()
  for index, rising in standings {
    var place = index
    while place > 0 and @beats(rising, standings[order[place - 1]], caution) { place -= 1 }
    order.insert(place, index)
  }

  order
}
