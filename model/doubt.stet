// How sure the fitted curve is. A doubt is the square root of a variance in the network of the
// shared items' edges.

part of curve

pub type Doubts {
  // The edges that the fit could afford (budget.stet).
  folded: Folded,
  // It's none if no item is wide, since `folded` is then exact.
  exact: ExactDoubts?,
}

// Finds a variance from all the edges, including the long ones that the network left out. That's
// slow, so it's mostly left until a question comes.
type ExactDoubts {
  solver: Solver,
  // Those of the top few levels, if they were solved for in advance.
  top_covariances: List<List<F64>> = [],
}

fn Doubts.new(
  take items: List<SharedItem>,
  levels: [F64],
  groups: [Size],
  max_span: Int,
) -> Doubts {
  // Even a wide item gives its shorter edges, which are enough to settle nearly every verdict.
  var network = Network(levels.size)
  for edit item in items {
    item.fit_appeal(levels)
    item.add_edges(edit network, max_span)
  }

  folded = network.fold()
  if not items.any(item => item.is_wide(max_span)) { return Doubts { folded, exact: none } }
  Doubts { folded, exact: ExactDoubts { solver: Solver(items, groups, max_span) } }
}

// Solves for the top positions in advance, if that's worth it for this many queries.
fn Doubts.prepare_for(edit self, query_count: Size, groups: [Size]) {
  top = groups.first_items(page_size)
  bounds = List.filled_by(top.size, index => {
    @variance_bound(contrast([Share { position: index + 1 }], [Share { position: top[index] }]))
  })

  if bounds.any(bound => is_worth_solving_in_advance(query_count, bound))
      and edit @exact is some(exact) {
    exact.top_covariances = exact.covariances(top.size) else []
  }
}

fn ExactDoubts.covariances(self, size: Size) -> List<List<F64>>? {
  var rows = List<List<F64>>()
  for index in 0..size {
    rows.push(copy (try @solve(List.filled(index, 0.0) + [1.0]))[..size])
  }

  rows
}

// How much of an item's looks it had at one position.
pub data Share { position: Int, fraction: F64 = 1.0 }

// How far the logarithm of the ratio of two items' looks moves with each position's level.
pub fn contrast(first: [Share], second: [Share]) -> List<F64> {
  var weights = List<F64>()
  for share in first {
    weights.grow_to(share.position, 0.0)
    weights[share.position - 1] += share.fraction
  }

  for share in second {
    weights.grow_to(share.position, 0.0)
    weights[share.position - 1] -= share.fraction
  }

  weights
}

// The square of the doubt in a weighted sum of one group's levels. The weights go from position 1
// down, as far as they need to, and add up to 0.
pub fn Doubts.variance(self, weights: [F64]) -> F64 {
  claim identical(result, @variance_bound(weights)) or 0.0 <= result < @variance_bound(weights)

  // A bound of 0 also covers the positions below the last link, which the solver doesn't have.
  bound = @variance_bound(weights)
  if bound == 0.0 { return bound }

  // If the solver ran out of steps, its answer would be too sure.
  if @exact?.variance(weights) is some(found) and found < bound { found } else { bound }
}

// A quick upper bound on the variance, since leaving edges out can only add doubt.
pub fn Doubts.variance_bound(self, weights: [F64]) -> F64 { @folded.variance(weights) }

fn ExactDoubts.variance(self, weights: [F64]) -> F64? {
  changes = if weights.size <= @top_covariances.size {
    @top_covariances.map(row => dot(weights, row[..weights.size]))
  } else {
    try @solve(weights)
  }

  // Rounding can leave a variance of 0 just under it.
  max(dot(weights, changes[..weights.size]), 0.0)
}

fn ExactDoubts.solve(self, clicks: [F64]) -> List<F64>? {
  // Unlike a fit, this has no later round to find a very weak edge that the solver missed.
  solution = @solver.solve(clicks, reduction: 1e-26)
  if solution.is_complete { solution.values } else { none }
}
