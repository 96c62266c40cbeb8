import random
import relevance { ClickLog, Model, Options, Range }
import ../model/helpers { are_near, record_at, record_many }
import ./logs { boots_log, fixed_order_log, steep_log, weak_link_log }

fn figures(range: Range?) -> List<F64> {
  if range is some(found) { [found.ratio, found.low, found.high] } else { [] }
}

test "more clicks narrow the range" {
  few = Model.fit(boots_log(1))
  expect are_near(figures(few.compare_positions(2, 1)), [0.25, 0.1154, 0.5417], 5e-5)
  expect are_near(figures(few.compare_positions(1, 2)), [4.0, 1.846, 8.667], 5e-4)

  many = Model.fit(boots_log(10))
  expect are_near(figures(many.compare_positions(2, 1)), [0.25, 0.1958, 0.3193], 5e-5)
}

test "a weak link blurs only the positions that it lies between" {
  model = Model.fit(weak_link_log())
  expect are_near(figures(model.compare_positions(2, 1)), [0.01, 0.00059, 0.16919], 5e-6)
  expect are_near(figures(model.compare_positions(3, 2)), [0.25, 0.1360, 0.4595], 5e-5)
}

test "doubt grows along a chain, and a further link reduces it" {
  var log = ClickLog()
  record_many(edit log, "p", 100, [("a", 40)])
  record_many(edit log, "p", 100, [("x", 0), ("a", 20)])
  record_many(edit log, "q", 100, [("x", 0), ("b", 20)])
  record_many(edit log, "q", 100, [("x", 0), ("y", 0), ("b", 10)])
  expect are_near(figures(Model.fit(log).compare_positions(3, 1)), [0.25, 0.0968, 0.6456], 5e-5)

  record_many(edit log, "r", 100, [("c", 40)])
  record_many(edit log, "r", 100, [("x", 0), ("y", 0), ("c", 10)])
  expect are_near(figures(Model.fit(log).compare_positions(3, 1)), [0.25, 0.1418, 0.4407], 5e-5)
}

test "positions that aren't comparable get no numbers" {
  model = Model.fit(fixed_order_log())
  (first, second) = each((2, 1), (3, 3), (0, 0), (1, Int.min_value()), (Int.max_value(), 1))
  expect model.compare_positions(first, second) is none
}

test "a position is examined just as often as itself, at any caution" {
  expect Model.fit(fixed_order_log()).compare_positions(2, 2, each(0.0, 2.0, F64.infinity()))
    == Range { ratio: 1.0, low: 1.0, high: 1.0 }
}

test "a position below the last link has no doubt, even where others need the solver" {
  var log = ClickLog(), rng = random.new(1), items = List.filled_by(2000, item => "{item}")
  for _ in 0..5 {
    rng.shuffle(edit items)
    log.record("q", items + ["last"], List.filled_by(2001, at => at + 1))
  }

  expect Model.fit(log).compare_positions(2001, 2001) == Range { ratio: 1.0, low: 1.0, high: 1.0 }
}

type Clicks = Int where 1 <= it <= 50

test "one item's link has a doubt of √(1/m + 1/n)" (m: Clicks, n: Clicks, caution: Clicks) {
  var log = ClickLog()
  record_at(edit log, "q", "a", position: 1, times: 50, clicks: m)
  record_at(edit log, "q", "a", position: 3, times: 50, clicks: n)
  lead = (F64(m) / F64(n)).ln()
  margin = F64(caution) * (1.0 / F64(m) + 1.0 / F64(n)).sqrt()
  range = Model.fit(log).compare_positions(1, 3, F64(caution))
  expect are_near(
    figures(range).map(figure => figure.ln()),
    [lead, lead - margin, lead + margin],
    1e-8,
  )
}

test "the range goes from nothing with no caution to everything with too much" {
  model = Model.fit(boots_log(1))
  expect are_near(figures(model.compare_positions(2, 1, 0.0)), [0.25, 0.25, 0.25], 1e-9)
  widest = model.compare_positions(2, 1, each(1e4, F64.max_value(), F64.infinity()))
  expect are_near(figures(widest), [0.25, 0.0, F64.max_value()], 1e-9)
}

test "only the figures that are too large to hold are cut down" {
  model = Model.fit(steep_log())
  [ratio, low, high] = figures(model.compare_positions(1, 330)) else panic("they're linked")
  expect ratio == F64.max_value() and high == F64.max_value()
  expect (low.ln() - (329.0 * (10.0).ln() - 2.0 * (658.0).sqrt())).abs() <= 1e-6
  expect are_near(figures(model.compare_positions(329, 330)), [10.0, 0.5911, 169.1883], 5e-5)
}

test "one list can make a link" {
  var log = ClickLog()
  log.record("q", ["red", "red"], [1, 2])
  expect are_near(figures(Model.fit(log).compare_positions(2, 1)), [1.0, 0.0591, 16.9188], 5e-5)
}

test "a group can skip a position, and nothing passes the item that was shown there" {
  var log = ClickLog()
  record_many(edit log, "q", 1000, [("red", 400), ("ad", 100), ("blue", 200)])
  record_many(edit log, "q", 100, [("blue", 80), ("ad", 10), ("red", 10)])
  model = Model.fit(log)
  expect are_near(figures(model.compare_positions(3, 1)), [0.25, 0.1958, 0.3193], 5e-5)
  expect model.compare_positions(2, 1) is none
  expect model.compare_items("q", "red", "blue") == :clearly_better("blue")
  expect model.compare_items("q", each("red", "blue"), "ad") == :not_comparable
  expect model.safe_list("q", ["red", "blue"]) == ["blue", "red"]
  expect model.safe_list("q", ["red", "ad", "blue"]) == ["red", "ad", "blue"]
  expect model.safe_list("q", ["red", "ad", "blue"], pinned: [2]) == ["red", "ad", "blue"]
}

test "a range needs a link, and a verdict doesn't" {
  linked = Model.fit(boots_log(10), Options { link_clicks: 80 })
  expect are_near(figures(linked.compare_positions(2, 1)), [0.25, 0.1958, 0.3193], 5e-5)

  unlinked = Model.fit(boots_log(10), Options { link_clicks: 81 })
  expect unlinked.compare_positions(2, 1) is none
  expect unlinked.rankings("boots").map(ranking => ranking.items.map(entry => entry.item))
    == [["blue", "red"], ["blue", "red"]]

  for model in [linked, unlinked] {
    expect model.compare_items("boots", "red", "blue") == :clearly_better("blue")
    expect model.safe_list("boots", ["red", "blue"]) == ["blue", "red"]
  }
}
