// How sure the fitted curve is.
//
// With clicks as Poisson counts and every appeal free, a shared item links each two of its
// positions. The link's strength is the product of the clicks that the two expect, over the item's
// total. A doubt is the square root of a variance in the network of those links.

part of curve

pub type Doubts { folded: Folded }

fn Doubts.new(take items: List<SharedItem>, levels: [F64]) -> Doubts {
  var network = Network(levels.size)
  for edit item in items {
    item.fit_appeal(levels)
    item.add_links(edit network)
  }

  Doubts { folded: network.fold() }
}

fn SharedItem.add_links(self, edit network: Network) {
  for at, cell in @cells {
    share = cell.expected / @clicks
    for other in @cells[..at] {
      network.link(cell.index, other.index, share * other.expected)
    }
  }
}

// How much of an item's looks it had at one position.
pub data Share { position: Int, fraction: F64 = 1.0 }

// How far the logarithm of the ratio of two items' looks moves with each position's level.
pub fn contrast(first: [Share], second: [Share]) -> List<F64> {
  var weights = List<F64>()
  for share in first {
    weights.grow_to(share.position, 0.0)
    weights[share.position - 1] += share.fraction
  }

  for share in second {
    weights.grow_to(share.position, 0.0)
    weights[share.position - 1] -= share.fraction
  }

  weights
}

// The square of the doubt in a weighted sum of one group's levels. The weights go from position 1
// down, as far as they need to, and add up to 0.
pub fn Doubts.variance(self, weights: [F64]) -> F64 { @folded.variance(weights) }
