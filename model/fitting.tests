import random
import ./helpers { are_near, record_many }

// The top two positions are swapped now and then, and the third never changes.
fn two_group_log() -> ClickLog {
  var log = ClickLog()
  record_many(edit log, "boots", 100, [("red", 40), ("blue", 20), ("green", 5)])
  record_many(edit log, "boots", 20, [("blue", 16), ("red", 2), ("green", 1)])
  log
}

test "the curve comes in groups, and a position that's alone has no estimate" {
  [linked, alone] = Model.fit(two_group_log()).groups() else panic("there should be two groups")
  expect linked.top == 1 and linked.curve.map(point => point.position) == [1, 2]
  expect are_near(linked.curve.filter_map(point => point.examination), [1.0, 0.25], 1e-5)
  expect alone == Group {
    top: 3,
    curve: [
      CurvePoint { position: 3, counts: Counts { impressions: 120, clicks: 6 }, examination: none },
    ],
  }
}

test "only positions of one group are comparable" {
  model = Model.fit(two_group_log())
  expect model.are_comparable(1, 2) and model.are_comparable(2, 1) and model.are_comparable(3, 3)
  expect not model.are_comparable(2, 3)
}

test "a position that was never shown is comparable with nothing" {
  model = Model.fit(two_group_log())
  position = each(0, 4, Int.min_value())
  expect model.group_of(position) is none
  expect not model.are_comparable(position, position) and not model.are_comparable(1, position)
}

test "asking for stronger links splits a group" {
  expect Model.fit(two_group_log(), Options { link_clicks: 16 }).are_comparable(1, 2)
  expect not Model.fit(two_group_log(), Options { link_clicks: 17 }).are_comparable(1, 2)
}

test "a model isn't changed by what's recorded later" {
  var log = two_group_log()
  model = Model.fit(log)
  log.record("boots", ["green", "red", "blue"], [1])
  expect model.log == two_group_log() and not model.are_comparable(1, 3)
  expect Model.fit(log).are_comparable(1, 3)
}

expect Model.fit(ClickLog()).groups().is_empty()
expect Model.fit(two_group_log(), Options { max_rounds: 1 }) fails NotSettled { max_rounds: 1 }

test "a chain of near ties doesn't carry an item above one that's clearly better" {
  rows: List<(Text, Chance)> = [("a", 0.499_999_999_3), ("b", 0.499_999_999_65), ("c", 0.5)]
  estimates = rows.map(((item, chance)) => Estimate {
    item,
    group: 1,
    counts: Counts {},
    chance,
    score: chance,
    is_corrected: true,
  })

  expect best_first(estimates).map(estimate => estimate.item) == ["b", "c", "a"]
}

fn record_shuffled(
  edit log: ClickLog,
  edit rng: random.Rng,
  query: Str,
  size: Size,
  click_chance: F64,
) {
  var items = List.filled_by(size, item => "{item}")
  rng.shuffle(edit items)
  log.record(query, items, List.filled_by(size, at => at + 1).filter(_ => rng.chance(click_chance)))
}

// Answers come from the doubts, so the very same doubts also mean the same speed and rounding.
fn expect_unclicked_lists_change_nothing(seed: u32, size: Size) {
  var log = ClickLog(), rng = random.new(seed)
  for _ in 0..8 {
    record_shuffled(edit log, edit rng, "boots", size, click_chance: 0.5)
  }

  before = Model.fit(log)

  for _ in 0..rng.below(3) {
    record_shuffled(edit log, edit rng, "show all", rng.below(3000), click_chance: 0.0)
  }

  for query in 0..rng.below(2000) { log.record("{query}", ["a", "b"], []) }
  after = Model.fit(log)

  expect after.doubts == before.doubts
  expect after.levels[..size] == before.levels and after.group_tops[..size] == before.group_tops
  items = List.filled_by(min(size, 10), item => "{item}")
  for caution in [0.0, 0.5, 2.0] {
    expect after.safe_list("boots", items, caution) == before.safe_list("boots", items, caution)
  }
}

type ListSize = Int where 1 <= it <= 100

test "lists for queries with no clicks change nothing that other verdicts rest on" (
  seed: u32,
  size: ListSize,
) {
  expect_unclicked_lists_change_nothing(seed, size)
}

test "nor do they where lists are so long that doubts need the solver" {
  expect_unclicked_lists_change_nothing(each(1, 2, 3), size: 2000)
}
