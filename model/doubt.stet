// How sure the fitted curve is.
//
// With clicks as Poisson counts and every appeal free, a shared item links each two of its
// positions. The link's strength is the product of the clicks that the two expect, over the item's
// total. A doubt is the square root of a variance in the network of those links.

part of curve

pub type Doubts { folded: Folded }

fn Doubts.new(take items: List<SharedItem>, levels: [F64]) -> Doubts {
  var network = Network(levels.size)
  for edit item in items {
    item.fit_appeal(levels)
    item.add_links(edit network)
  }

  Doubts { folded: network.fold() }
}

fn SharedItem.add_links(self, edit network: Network) {
  for at, cell in @cells {
    share = cell.expected / @clicks
    for other in @cells[..at] {
      network.link(cell.index, other.index, share * other.expected)
    }
  }
}

// The square of the doubt in a weighted sum of one group's levels. The weights go from position 1
// down, as far as they need to, and add up to 0.
pub fn Doubts.variance(self, weights: [F64]) -> F64 { @folded.variance(weights) }
