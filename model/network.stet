// Works out variances from the edges between positions, whose indexes count from 0.
//
// An edge's strength is one over the variance that it alone would leave between the levels of its
// two ends. Edges then combine as conductors do: variances add along a chain, and strengths add
// side by side.

import math { dot }

// Each position has the strengths of its edges to those below it, the nearest first. Folding never
// lengthens such a row, so a far edge costs its length, and not the square of that.
pub type Network { rows: List<List<F64>> }

pub fn Network.new(position_count: Size) -> Network {
  Network { rows: List.filled(position_count, List<F64>()) }
}

pub fn Network.add_edge(edit self, a: Size, b: Size, strength: F64) {
  require a != b

  edit row = @rows[min(a, b)]
  distance = (a - b).abs()
  if row.size < distance { row.grow_to(distance, 0.0) }
  row[distance - 1] += strength
}

// With a small step in the levels, each edge moves clicks toward the end that rose more.
pub fn Network.add_gains(self, step: [F64], edit gains: List<F64>) {
  for index, row in @rows {
    var total = 0.0
    for at, strength in row {
      gain = strength * (step[index] - step[index + 1 + at])
      total += gain
      gains[index + 1 + at] -= gain
    }

    gains[index] += total
  }
}

// The edges as they are when each position is taken out, after all those below it.
pub type Folded {
  // A position's strength in all, and the highest position that it's joined to.
  totals: List<F64>,
  highest: List<Size>,
  // How much of each lower position's total is its edge to this one, the nearest first.
  multipliers: List<List<F64>>,
}

// Takes the positions out from the bottom up. Each is replaced by edges among its neighbors that
// say as much. Nothing is subtracted, so strong edges can't swamp a weak one by rounding.
//
// A position's anchor is the strength of its edge to a level that never moves.
pub fn Network.fold(take self, take anchors: List<F64> = []) -> Folded {
  var rows = take @rows
  anchors.grow_to(rows.size, 0.0)
  var totals = List.filled(rows.size, 0.0)
  var highest: List<Size> = List.filled_by(rows.size, index => index)
  var ending_at = List.filled(rows.size, List<Size>())
  for index, row in rows { ending_at[index + row.size].push(index) }

  // The positions above this one whose rows reach it.
  var neighbors = List<Size>()
  for index in reverse 0..rows.size {
    neighbors.extend(ending_at[index])
    neighbors.retain(neighbor => neighbor != index)
    for at, edit strength in rows[index] {
      if strength > 0.0 { strength /= totals[index + 1 + at] }
    }

    multipliers = copy rows[index]
    anchors[index] += inherited(multipliers, anchors[index + 1..])
    totals[index] = anchors[index]
    for neighbor in neighbors {
      edit row = rows[neighbor]
      at = index - neighbor - 1
      row[at] += inherited(multipliers, row[at + 1..])
      totals[index] += row[at]
      if row[at] > 0.0 { highest[index] = min(highest[index], neighbor) }
    }
  }

  Folded { totals, highest, multipliers: rows }
}

// What a position takes over of the amounts that those below it have.
fn inherited(multipliers: [F64], amounts: [F64]) -> F64 {
  dot(multipliers.first_items(amounts.size), amounts.first_items(multipliers.size))
}

// About how many steps a fold takes, if each position's edges reach this far below it.
pub fn fold_cost(reaches: [Int]) -> F64 {
  var ending_at = List.filled(reaches.size, 0.0), neighbors = 0.0, steps = 0.0
  for index, reach in reaches {
    steps += neighbors * neighbors / 2.0
    ending_at[index + reach] += 1.0
    neighbors += 1.0 - ending_at[index]
  }

  steps
}

// The variance of a weighted sum of the levels, whose weights add up to 0. They go from the top
// position down, as far as they need to. It's infinite if edges don't connect the positions.
pub fn Folded.variance(self, take weights: List<F64>) -> F64 {
  var highest = weights.find_where(weight => weight != 0.0) else return 0.0
  var variance = 0.0
  for index in reverse 0..weights.size {
    // The weights have all met, and so cancel. Edges further up mustn't magnify what rounding left.
    if index == highest { break }
    weights[index] += inherited(@multipliers[index], weights[index + 1..])
    weight = weights[index]
    if weight == 0.0 { continue }
    if @totals[index] == 0.0 { return F64.infinity() }

    variance += weight * weight / @totals[index]
    highest = min(highest, @highest[index])
  }

  variance
}

// The change in levels that would give each position this many more clicks. A position that's held
// stays where it is, and can't have edges to any above it.
pub fn Folded.solve(self, take clicks: List<F64>, is_held: [Bool]) -> List<F64> {
  for index, multipliers in reverse @multipliers {
    clicks[index] += inherited(multipliers, clicks[index + 1..])
  }

  var changes = List.filled(clicks.size, 0.0)
  for index, multipliers in @multipliers {
    if is_held[index] { continue }
    change = changes[index] + clicks[index] / @totals[index]
    changes[index] = change
    edit below = changes[index + 1..index + 1 + multipliers.size]
    for at, multiplier in multipliers { below[at] += multiplier * change }
  }

  changes
}
