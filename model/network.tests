import random
import ./helpers { are_near }

fn folded(position_count: Size, edges: [(Size, Size, F64)]) -> Folded {
  var network = Network(position_count)
  for (a, b, strength) in edges { network.add_edge(a, b, strength) }
  network.fold()
}

test "variances add along a chain" {
  chain = folded(3, [(0, 1, 2.0), (2, 1, 4.0)])
  expect chain.variance([1.0, -1.0]) == 0.5
  expect chain.variance([0.0, -1.0, 1.0]) == 0.25
  expect chain.variance([1.0, 0.0, -1.0]) == 0.75
  expect chain.variance([0.5, 0.5, -1.0]) == 0.375
}

test "strengths add side by side, even by way of a position further down" {
  expect folded(2, [(0, 1, 1.0), (1, 0, 3.0)]).variance([1.0, -1.0]) == 0.25
  expect folded(3, [(0, 1, 1.0), (0, 2, 6.0), (1, 2, 6.0)]).variance([1.0, -1.0]) == 0.25
}

test "a weak edge elsewhere doesn't blur a strong one" {
  chain = folded(5, [(0, 1, 1e-200), (1, 2, 1e12), (2, 3, 1e12), (3, 4, 1e-200)])
  expect (chain.variance([0.0, 0.3, -0.1, -0.2]) / 0.13e-12 - 1.0).abs() <= 1e-12
}

test "only positions that edges connect have a finite variance" {
  pairs = folded(4, [(0, 2, 2.0), (1, 3, 4.0)])
  expect pairs.variance([0.0, 1.0, 0.0, -1.0]) == 0.25
  expect pairs.variance([0.0, 0.0, 1.0, -1.0]) == F64.infinity()
  expect pairs.variance([0.0, 0.0]) == 0.0
}

test "a far edge stands beside the whole chain that it spans" {
  chain: List<(Size, Size, F64)> = List.filled_by(100, index => (index, index + 1, 100.0))
  ring = folded(101, chain + [(0, 100, 3.0)])
  expect (ring.variance([1.0] + List.filled(99, 0.0) + [-1.0]) - 0.25).abs() <= 1e-12
}

test "a far edge adds to a fold's cost by its length" {
  var reaches = List.filled(1000, 1) + [0]
  expect fold_cost(reaches) == 500.0
  reaches[0] = 1000
  expect fold_cost(reaches) == 0.5 + 999.0 * 2.0
}

test "solving finds the step that gave some gains, with any edges and anchors" (seed: u32) {
  var rng = random.new(seed)
  size = 1 + rng.below(40)
  var network = Network(size)
  for index in 1..size {
    for _ in 0..=rng.below(3) { network.add_edge(rng.below(index), index, 1.0 + rng.float()) }
  }

  anchors = List.filled_by(size, _ => F64(rng.below(2)))
  step = [0.0] + List.filled_by(size - 1, _ => rng.float())
  var gains = List.filled_by(size, index => anchors[index] * step[index])
  network.add_gains(step, edit gains)
  is_held = List.filled_by(size, index => index == 0)
  expect are_near(network.fold(anchors).solve(gains, is_held), step, 1e-9)
}
