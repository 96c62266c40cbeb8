import ./helpers { are_near }

fn multiply_sample(x: [F64]) -> List<F64> { [4.0 * x[0] + x[1], x[0] + 3.0 * x[1]] }

test "it solves a small system" {
  solution = solve([6.0, 7.0], [0.25, 0.3], multiply_sample)
  expect solution.is_complete and are_near(solution.values, [1.0, 2.0], 1e-12)
}

test "a scale of 0 holds a value at 0" {
  solution = solve([5.0, 6.0], [0.0, 0.3], multiply_sample)
  expect solution.is_complete and are_near(solution.values, [0.0, 2.0], 1e-12)
}

expect solve([0.0, 0.0], [1.0, 1.0], multiply_sample)
  == Solution { values: [0.0, 0.0], is_complete: true }
