// Solves a symmetric, positive definite system of equations by conjugate gradients. It never builds
// the matrix, so its memory doesn't grow with the square of the number of unknowns.

import math { dot }

// If the solver ran out of steps, the values are just the best that it had reached.
pub data Solution { values: List<F64>, is_complete: Bool }

// Finds the values for which `multiply(values)` is `target`. Each scale should be roughly one over
// the matrix's diagonal entry. A scale of 0 holds that value at 0, and drops its equation. The
// solver stops when it has cut the squared error by a factor of `reduction`.
pub fn solve(
  target: [F64],
  scales: [F64],
  multiply: fn([F64]) -> List<F64>,
  reduction: F64 = 1e-14,
) -> Solution {
  require scales.size == target.size

  var values = List.filled(target.size, 0.0), residual = copy target
  var direction = scaled(residual, scales)
  var error = dot(residual, direction)
  goal = error * reduction

  // With exact arithmetic it would need one step for each unknown. Rounding can make that dozens,
  // where some parts of the matrix are a billion times the size of others.
  for _ in 0..100 * target.size {
    if error <= goal { break }
    effect = multiply(direction)
    distance = error / dot(direction, effect)
    for at in 0..target.size {
      values[at] += distance * direction[at]
      residual[at] -= distance * effect[at]
    }

    descent = scaled(residual, scales)
    next_error = dot(residual, descent)
    for at, edit part in direction { part = descent[at] + part * (next_error / error) }
    error = next_error
  }

  Solution { values, is_complete: error <= goal }
}

fn scaled(values: [F64], scales: [F64]) -> List<F64> {
  List.filled_by(values.size, at => values[at] * scales[at])
}
