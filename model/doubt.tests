// doubt.stet is a part of curve, so these tests share the wild items of curve.tests.

import random

// Whichever items are kept out of the network, the variances have to be those of the whole of it.
fn expect_same_variances(edit rng: random.Rng, take items: List<SharedItem>, position_count: Size) {
  groups = List.filled(position_count, Size(1))
  levels = fit_levels(edit items, groups, 200)
  all = Doubts(items, levels, groups, max_span: position_count)
  split = Doubts(items, levels, groups, max_span: rng.below(position_count))
  for _ in 0..10 {
    reach = 1 + rng.below(position_count)
    weights = contrast([Share { position: 1 + rng.below(reach) }], List.filled_by(2, _ => Share {
      position: 1 + rng.below(reach),
      fraction: 0.5,
    }))

    exact = all.variance(weights)

    bound = split.variance_bound(weights)
    expect bound >= exact * (1.0 - 1e-9)

    // The solver's rounding grows with the doubt. Past a trillion it can't finish, and errs high.
    found = split.variance(weights)
    expect (found - exact).abs() <= (1e-9 + 1e-11 * exact.sqrt()) * exact
      or (exact > 1e24 and found == bound)
  }
}

test "wide items count toward the doubt as others do, with wild counts" (seed: u32) {
  var rng = random.new(seed)
  position_count = 2 + rng.below(30)
  items = wild_group(edit rng, position_count)
  expect_same_variances(edit rng, items, position_count)
}

fn expect_same_ring_variances(seed: u32) {
  var rng = random.new(seed)
  position_count = 4 + rng.below(40)
  items = contradictory_ring(edit rng, position_count)
  expect_same_variances(edit rng, items, position_count)
}

test "a wide item that closes a contradictory ring counts too" (seed: u32) {
  expect_same_ring_variances(seed)
}

test "the solver doesn't stop short of a ring's weakest link" {
  expect_same_ring_variances(753_287_020)
}

test "a doubt that's too large for the solver isn't understated" {
  expect_same_ring_variances(4_197_842_860)
}

test "the top positions have the same doubts if they're prepared for many queries" (seed: u32) {
  var rng = random.new(seed), items = List<SharedItem>()

  // The odd positions are one group, and the even ones another.
  groups = List.filled_by(4 + rng.below(20), index => Size(1 + index % 2))
  for index in 2..groups.size {
    above = index - 2 * (1 + rng.below(index / 2))
    items.push(SharedItem([
      wild_cell(edit rng, above, 1.0, digits: 6.0),
      wild_cell(edit rng, index, 1.0, digits: 6.0),
    ]))
  }

  levels = fit_levels(edit items, groups, 200)
  all = Doubts(items, levels, groups, max_span: groups.size)
  var prepared = Doubts(items, levels, groups, max_span: 0)
  prepared.prepare_for(each(100, 100_000), groups)
  expect prepared.exact is some(exact) and exact.top_covariances.size == min(groups.size, page_size)
  for first in 1..=groups.size {
    for second in first..=groups.size by 2 {
      weights = contrast([Share { position: first }], [Share { position: second }])
      expect (prepared.variance(weights) - all.variance(weights)).abs()
        <= 1e-6 * all.variance(weights)
    }
  }
}
