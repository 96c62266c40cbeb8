// The edges that shared items put in a network.
//
// With clicks as Poisson counts and every appeal free, a shared item has an edge between each two
// of its positions. The edge's strength is the product of the clicks that the two expect, over the
// item's total.
//
// An edge isn't a link. Links need clicks at both ends, and decide the groups (grouping.stet).
// Edges lie within a group, and also reach positions where the item was only shown.

part of curve

// The length of its longest edge.
fn SharedItem.span(self) -> Int { @cells[@cells.size - 1].index - @cells[0].index }

fn SharedItem.is_wide(self, max_span: Int) -> Bool { @span() > max_span }

// Adds those of its edges that are no longer than `max_span`.
fn SharedItem.add_edges(self, edit network: Network, max_span: Int) {
  for at, cell in @cells {
    fraction = cell.expected / @clicks
    for other in @cells[at + 1..] {
      if other.index - cell.index > max_span { break }
      network.add_edge(cell.index, other.index, fraction * other.expected)
    }
  }
}
