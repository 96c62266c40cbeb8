import random
import ./grouping { find_groups }
import ./helpers { are_near, record_many }

fn curve_of(log: ClickLog) -> List<F64> {
  estimate_curve(log, find_groups(log, 1), 200).map(chance => F64(chance))
}

expect curve_of(ClickLog()).is_empty()

test "a swap shows how much of an item's lead is down to its position" {
  var log = ClickLog()
  record_many(edit log, "boots", 100, [("red", 40), ("blue", 20)])
  record_many(edit log, "boots", 20, [("blue", 16), ("red", 2)])
  expect are_near(curve_of(log), [1.0, 0.25], 1e-5)
}

test "each group has its own scale, and needn't peak at its top" {
  var log = ClickLog()
  record_many(edit log, "boots", 10, [("a", 4), ("b", 4), ("c", 2), ("d", 4)])
  record_many(edit log, "boots", 10, [("b", 8), ("a", 2), ("d", 1), ("c", 8)])
  expect are_near(curve_of(log), [1.0, 0.5, 0.25, 1.0], 1e-5)
}

test "a fit that runs out of rounds says so" {
  var log = ClickLog()
  record_many(edit log, "boots", 10, [("red", 8), ("blue", 1)])
  record_many(edit log, "boots", 10, [("blue", 4), ("red", 2)])
  expect estimate_curve(log, [1, 1], 1) fails NotSettled { max_rounds: 1 }
}

test "the curve is right even if no query is asked more than twice" {
  examination = [1.0, 0.4]
  var log = ClickLog(), rng = random.new(1)
  for query in 0..10_000 {
    appeals = [rng.float(), rng.float() / 2.0]
    for order in [[0, 1], [1, 0]] {
      var clicked = List<Int>()
      for at, item in order {
        if rng.chance(examination[at] * appeals[item]) { clicked.push(at + 1) }
      }

      log.record("{query}", order[..].map(item => "{item}"), clicked)
    }
  }

  expect are_near(curve_of(log), examination, 0.02)
}
