// The links that shared items make, and how many of them a network can afford.
//
// With clicks as Poisson counts and every appeal free, a shared item links each two of its
// positions. The link's strength is the product of the clicks that the two expect, over the item's
// total.

part of curve

// The length of its longest link.
fn SharedItem.span(self) -> Int { @cells[@cells.size - 1].index - @cells[0].index }

fn SharedItem.is_wide(self, max_span: Int) -> Bool { @span() > max_span }

// Adds those of its links that are no longer than `max_span`.
fn SharedItem.add_links(self, edit network: Network, max_span: Int) {
  for at, cell in @cells {
    share = cell.expected / @clicks
    for other in @cells[at + 1..] {
      if other.index - cell.index > max_span { break }
      network.link(cell.index, other.index, share * other.expected)
    }
  }
}

// How long a network's links can be, if building and folding it may take this many steps. It's the
// number of positions if all the links can be had.
fn affordable_span(items: [SharedItem], position_count: Size, steps: F64) -> Int {
  var reaches = List.filled(position_count, 0)
  for item in items {
    bottom = item.cells[0].index + item.span()
    for cell in item.cells {
      reaches[cell.index] = max(reaches[cell.index], bottom - cell.index)
    }
  }

  var max_span: Int = position_count
  loop {
    folding = fold_cost(reaches.map(reach => min(reach, max_span)))
    if folding + items.sum(item => item.link_count(max_span)) <= steps { return max_span }
    max_span = max_span * 3 / 4
  }
}

// Roughly how many links `add_links` adds.
fn SharedItem.link_count(self, max_span: Int) -> F64 {
  F64(@cells.size).powi(2) * min(F64(max_span) / F64(@span()), 0.5)
}

fn cell_count(items: [SharedItem]) -> F64 { F64(items.sum(item => item.cells.size)) }
