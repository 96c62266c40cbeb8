// Finds the change in levels that would give each position so many more clicks.
//
// `linear.solve` takes steps, and each goes over the whole log. So that one part of a log can't
// slow another, the steps have to be both cheap and few. They're cheap because narrow items are
// summed into one network, however many there are. They're few because each is guided by the answer
// for a similar network, which follows a chain of edges to its end at once.

part of curve

// The guide has a wide item's edges too, if they're no longer than this.
const longest_guide_edge = 32

type Solver {
  narrow_edges: Network,
  wide_items: List<SharedItem>,
  guide: Folded,
  // Only the ratios within a group are determined, so its top position stays where it is.
  is_top: List<Bool>,
}

fn Solver.new(items: [SharedItem], groups: [Size], max_span: Int) -> Solver {
  var narrow_edges = Network(groups.size), wide_items = List<SharedItem>()
  for item in items {
    if item.is_wide(max_span) {
      wide_items.push(item)
    } else {
      item.add_edges(edit narrow_edges, max_span)
    }
  }

  var guide = copy narrow_edges, anchors = List.filled(groups.size, 0.0)
  for item in wide_items { item.add_rough_edges(edit guide, edit anchors) }
  is_top = List.filled_by(groups.size, index => groups[index] == index + 1)
  Solver { narrow_edges, wide_items, guide: guide.fold(anchors), is_top }
}

// Joins each cell to the busiest alone. Where they're far apart, both are anchored instead, each by
// about the strength that its real edges have in all.
fn SharedItem.add_rough_edges(self, edit guide: Network, edit anchors: List<F64>) {
  busiest = @cells[@busiest]
  for cell in @cells {
    distance = (cell.index - busiest.index).abs()
    if distance > longest_guide_edge {
      anchors[cell.index] += cell.expected
      anchors[busiest.index] += cell.expected * (busiest.expected / @clicks)
    } else if distance > 0 {
      guide.add_edge(cell.index, busiest.index, cell.expected)
    }
  }
}

// The clicks go from the top position down, as far as they need to.
fn Solver.solve(self, take clicks: List<F64>, reduction: F64) -> linear.Solution {
  clicks.grow_to(@is_top.size, 0.0)
  linear.solve(
    clicks,
    missing => @guide.solve(missing, @is_top),
    step => @clicks_gained(step),
    reduction,
  )
}

// How each position's expected clicks would change with a small step in the levels, if each item's
// total stayed the same.
fn Solver.clicks_gained(self, step: [F64]) -> List<F64> {
  var gains = List.filled(step.size, 0.0)
  for item in @wide_items {
    busiest = item.cells[item.busiest].index
    mean_rise =
      item.cells.sum(cell => cell.expected * (step[cell.index] - step[busiest])) / item.clicks
    var total = 0.0
    for cell in item.cells {
      if cell.index == busiest { continue }
      gain = cell.expected * (step[cell.index] - step[busiest] - mean_rise)
      gains[cell.index] += gain
      total += gain
    }

    gains[busiest] -= total
  }

  @narrow_edges.add_gains(step, edit gains)
  gains
}
