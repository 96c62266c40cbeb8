// The edges that shared items put in a network, and how many of them it can afford.
//
// With clicks as Poisson counts and every appeal free, a shared item has an edge between each two
// of its positions. The edge's strength is the product of the clicks that the two expect, over the
// item's total.
//
// An edge isn't a link. Links need clicks at both ends, and decide the groups (grouping.stet).
// Edges lie within a group, and also reach positions where the item was only shown.

part of curve

// The length of its longest edge.
fn SharedItem.span(self) -> Int { @cells[@cells.size - 1].index - @cells[0].index }

fn SharedItem.is_wide(self, max_span: Int) -> Bool { @span() > max_span }

// Adds those of its edges that are no longer than `max_span`.
fn SharedItem.add_edges(self, edit network: Network, max_span: Int) {
  for at, cell in @cells {
    fraction = cell.expected / @clicks
    for other in @cells[at + 1..] {
      if other.index - cell.index > max_span { break }
      network.add_edge(cell.index, other.index, fraction * other.expected)
    }
  }
}

// How long a network's edges can be, if building and folding it may take this many steps. It's the
// number of positions if all the edges can be had.
fn affordable_span(items: [SharedItem], position_count: Size, steps: F64) -> Int {
  var reaches = List.filled(position_count, 0)
  for item in items {
    bottom = item.cells[0].index + item.span()
    for cell in item.cells {
      reaches[cell.index] = max(reaches[cell.index], bottom - cell.index)
    }
  }

  var max_span: Int = position_count
  loop {
    folding = fold_cost(reaches.map(reach => min(reach, max_span)))
    if folding + items.sum(item => item.edge_count(max_span)) <= steps { return max_span }
    max_span = max_span * 3 / 4
  }
}

// Roughly how many edges `add_edges` adds.
fn SharedItem.edge_count(self, max_span: Int) -> F64 {
  F64(@cells.size).powi(2) * min(F64(max_span) / F64(@span()), 0.5)
}

fn cell_count(items: [SharedItem]) -> F64 { F64(items.sum(item => item.cells.size)) }
