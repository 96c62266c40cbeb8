// Solves a symmetric, positive definite system of equations by conjugate gradients. It never builds
// the matrix, so its memory doesn't grow with the square of the number of unknowns.

import math { dot }

// If the solver ran out of steps, the values are just the best that it had reached.
pub data Solution { values: List<F64>, is_complete: Bool }

// Finds the values for which `multiply(values)` is `target`. `guess` should solve a similar system,
// and the closer that is, the fewer steps this takes. A value that it always gives as 0 is held
// there, and its equation is dropped. The solver stops when it has cut the squared error by a
// factor of `reduction`.
pub fn solve(
  target: [F64],
  guess: fn([F64]) -> List<F64>,
  multiply: fn([F64]) -> List<F64>,
  reduction: F64 = 1e-14,
) -> Solution {
  var values = List.filled(target.size, 0.0), residual = copy target
  var direction = guess(residual)
  var error = dot(residual, direction)
  goal = error * reduction

  // With exact arithmetic it would need one step for each unknown. Rounding can make that dozens,
  // where some parts of the matrix are a billion times the size of others.
  for _ in 0..100 * target.size {
    if error <= goal { break }
    effect = multiply(direction)
    distance = error / dot(direction, effect)
    for at in 0..target.size {
      values[at] += distance * direction[at]
      residual[at] -= distance * effect[at]
    }

    descent = guess(residual)
    next_error = dot(residual, descent)
    for at, edit part in direction { part = descent[at] + part * (next_error / error) }
    error = next_error
  }

  Solution { values, is_complete: error <= goal }
}
