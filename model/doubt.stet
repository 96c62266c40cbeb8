// How sure the fitted curve is. A doubt is the square root of a variance in the network of the
// shared items' edges.

part of curve

// Most lists that are served have about this many items.
const page_size = 10

pub type Doubts { folded: Folded, whole: Whole? }

// All the edges, for a log with items that are too wide to put in the network without slowing the
// fit. Those are allowed for when a question comes.
type Whole {
  solver: Solver,
  // The covariances of the top few levels, if they were worked out in advance.
  top: List<List<F64>> = [],
}

fn Doubts.new(
  take items: List<SharedItem>,
  levels: [F64],
  groups: [Size],
  max_span: Int,
) -> Doubts {
  // Even a wide item gives its shorter edges, which are enough to settle nearly every verdict.
  var network = Network(levels.size)
  for edit item in items {
    item.fit_appeal(levels)
    item.add_edges(edit network, max_span)
  }

  folded = network.fold()
  if not items.any(item => item.is_wide(max_span)) { return Doubts { folded, whole: none } }
  Doubts { folded, whole: Whole { solver: Solver(items, groups, max_span) } }
}

// With all the edges in the network, no question needs the solver. That's worth about as much time
// as the rest of the fit, or a tenth of a second in any case. Just some of them are worth less.
fn span_for_doubts(items: [SharedItem], position_count: Size) -> Int {
  cells = cell_count(items)
  span = affordable_span(items, position_count, steps: max(512.0 * cells, 2e8))
  if span == position_count { return span }
  affordable_span(items, position_count, steps: 128.0 * cells)
}

// `variance_bound` settles nearly every verdict, unless it's mainly wide items that join the top
// positions. Then about `query_count × bound` verdicts would each need the solver. If that's a lot,
// it's run now instead, once for each position.
fn Doubts.prepare_for(edit self, query_count: Size, groups: [Size]) {
  top = groups.first_items(page_size)
  bounds = List.filled_by(top.size, index => {
    @variance_bound(contrast([Share { position: index + 1 }], [Share { position: top[index] }]))
  })

  if bounds.any(bound => F64(query_count) * min(bound, 1.0) >= 100.0)
      and edit @whole is some(whole) {
    whole.top = whole.covariances(top.size) else []
  }
}

fn Whole.covariances(self, size: Size) -> List<List<F64>>? {
  var rows = List<List<F64>>()
  for index in 0..size {
    rows.push(copy (try @solve(List.filled(index, 0.0) + [1.0]))[..size])
  }

  rows
}

// How much of an item's looks it had at one position.
pub data Share { position: Int, fraction: F64 = 1.0 }

// How far the logarithm of the ratio of two items' looks moves with each position's level.
pub fn contrast(first: [Share], second: [Share]) -> List<F64> {
  var weights = List<F64>()
  for share in first {
    weights.grow_to(share.position, 0.0)
    weights[share.position - 1] += share.fraction
  }

  for share in second {
    weights.grow_to(share.position, 0.0)
    weights[share.position - 1] -= share.fraction
  }

  weights
}

// The square of the doubt in a weighted sum of one group's levels. The weights go from position 1
// down, as far as they need to, and add up to 0.
pub fn Doubts.variance(self, weights: [F64]) -> F64 {
  claim identical(result, @variance_bound(weights)) or 0.0 <= result < @variance_bound(weights)

  // A bound of 0 also covers the positions below the last link, which the solver doesn't have.
  bound = @variance_bound(weights)
  if bound == 0.0 { return bound }

  // If the solver ran out of steps, its answer would be too sure.
  if @whole?.variance(weights) is some(found) and found < bound { found } else { bound }
}

// A quick upper bound on the variance, since leaving edges out can only add doubt.
pub fn Doubts.variance_bound(self, weights: [F64]) -> F64 { @folded.variance(weights) }

fn Whole.variance(self, weights: [F64]) -> F64? {
  changes = if weights.size <= @top.size {
    @top.map(row => dot(weights, row[..weights.size]))
  } else {
    try @solve(weights)
  }

  // Rounding can leave a variance of 0 just under it.
  max(dot(weights, changes[..weights.size]), 0.0)
}

fn Whole.solve(self, clicks: [F64]) -> List<F64>? {
  // Unlike a fit, this has no later round to find a very weak edge that the solver missed.
  solution = @solver.solve(clicks, reduction: 1e-26)
  if solution.is_complete { solution.values } else { none }
}
