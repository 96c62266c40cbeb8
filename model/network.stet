// Works out variances from the links between positions, whose indexes count from 0.
//
// A link's strength is one over the variance that it alone would leave between the levels of its
// two ends. Links then combine as conductors do: variances add along a chain, and strengths add
// side by side.

// Each position has the strengths of its links to those above it, the nearest first.
pub type Network { rows: List<List<F64>> }

pub fn Network.new(position_count: Size) -> Network {
  Network { rows: List.filled(position_count, List<F64>()) }
}

pub fn Network.link(edit self, a: Size, b: Size, strength: F64) {
  require a != b

  edit row = @rows[max(a, b)]
  distance = (a - b).abs()
  if row.size < distance { row.grow_to(distance, 0.0) }
  row[distance - 1] += strength
}

// With a small step in the levels, each link moves clicks toward the end that rose more.
pub fn Network.add_gains(self, step: [F64], edit gains: List<F64>) {
  for index, row in @rows {
    for at, strength in row {
      gain = strength * (step[index] - step[index - 1 - at])
      gains[index] += gain
      gains[index - 1 - at] -= gain
    }
  }
}

// Each position's links as they are once all the positions below it have been taken out.
pub type Folded { rows: List<List<F64>>, totals: List<F64> }

// Takes the positions out from the bottom up. Each is replaced by links among its neighbors that
// say as much. Nothing is subtracted, so strong links can't swamp a weak one by rounding.
pub fn Network.fold(take self) -> Folded {
  var rows = take @rows, totals = List.filled(rows.size, 0.0)
  for index in reverse 0..rows.size {
    totals[index] = rows[index].sum()
    row = copy rows[index]
    for at, strength in row {
      if strength == 0.0 { continue }
      share = strength / totals[index]
      further = row[at + 1..]
      edit neighbor = rows[index - 1 - at]
      if neighbor.size < further.size { neighbor.grow_to(further.size, 0.0) }
      for gap, other in further { neighbor[gap] += share * other }
    }
  }

  Folded { rows, totals }
}

// The variance of a weighted sum of the levels, whose weights add up to 0. They go from the top
// position down, as far as they need to. It's infinite if links don't connect the positions.
pub fn Folded.variance(self, take weights: List<F64>) -> F64 {
  var highest = weights.find_where(weight => weight != 0.0) else return 0.0
  var variance = 0.0
  for index in reverse 0..weights.size {
    // The weights have all met, and so cancel. Links further up mustn't magnify what rounding left.
    if index == highest { break }
    weight = weights[index]
    if weight == 0.0 { continue }
    if @totals[index] == 0.0 { return F64.infinity() }

    variance += weight * weight / @totals[index]
    for at, strength in @rows[index] {
      weights[index - 1 - at] += weight * (strength / @totals[index])
    }

    highest = min(highest, index - @rows[index].size)
  }

  variance
}
