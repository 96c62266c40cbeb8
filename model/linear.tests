import random
import ./helpers { are_near }

// A guess for `solve` that takes each equation by itself.
fn diagonal_guess(values: [F64], factors: [F64]) -> List<F64> {
  List.filled_by(values.size, at => values[at] * factors[at])
}

fn multiply_sample(x: [F64]) -> List<F64> { [4.0 * x[0] + x[1], x[0] + 3.0 * x[1]] }

test "it solves a small system" {
  solution = solve([6.0, 7.0], x => diagonal_guess(x, [0.25, 0.3]), multiply_sample)
  expect solution.is_complete and are_near(solution.values, [1.0, 2.0], 1e-12)
}

test "a value that the guess always gives as 0 is held there" {
  solution = solve([5.0, 6.0], x => diagonal_guess(x, [0.0, 0.3]), multiply_sample)
  expect solution.is_complete and are_near(solution.values, [0.0, 2.0], 1e-12)
}

expect solve([0.0, 0.0], x => diagonal_guess(x, [1.0, 1.0]), multiply_sample)
  == Solution { values: [0.0, 0.0], is_complete: true }

// Each value is tied to the one before it, and the first to 0, with these strengths.
fn multiply_chain(strengths: [F64], x: [F64]) -> List<F64> {
  pulls = List.filled_by(x.size, at => strengths[at] * (x[at] - (x.get(at - 1) else 0.0)))
  List.filled_by(x.size, at => pulls[at] - (pulls.get(at + 1) else 0.0))
}

test "it has enough steps for a long chain of very uneven strengths" (seed: u32) {
  var rng = random.new(seed)
  size = 1 + rng.below(200)
  strengths = List.filled_by(size, _ => (10.0).pow(9.0 * rng.float()))
  factors = List.filled_by(size, at => 1.0 / (strengths[at] + (strengths.get(at + 1) else 0.0)))

  // A pull of 1 on the far end stretches each tie by one over its strength.
  target = List.filled_by(size, at => if at == size - 1 { 1.0 } else { 0.0 })
  solution = solve(target, x => diagonal_guess(x, factors), x => multiply_chain(strengths, x))
  expect solution.is_complete
  expect (solution.values[size - 1] / strengths.sum(strength => 1.0 / strength) - 1.0).abs() <= 1e-3
}
