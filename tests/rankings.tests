import relevance { ClickLog, Counts, Estimate, Model, Options }
import ../model/helpers { are_near, record_at, record_many }
import ./ranked { chances_of, names_of, unsmoothed }

test "an item that has more clicks only because it's on top is ranked below a better one" {
  var log = ClickLog()
  record_many(edit log, "boots", 100, [("red", 40), ("blue", 20)])
  record_many(edit log, "boots", 20, [("blue", 16), ("red", 2)])
  expect log.counts("boots", "red").clicks > log.counts("boots", "blue").clicks

  rankings = Model.fit(log, unsmoothed).rankings("boots")
  expect rankings.map(names_of) == [["blue", "red"]]
  expect are_near(chances_of(rankings[0]), [0.8, 0.4], 1e-5)
  expect rankings[0].items.all(estimate => estimate.is_corrected)
}

test "one query's swaps correct another query whose list never changes" {
  var log = ClickLog()
  record_many(edit log, "boots", 10, [("red", 8), ("blue", 0)])
  record_many(edit log, "boots", 10, [("blue", 0), ("red", 2)])
  record_many(edit log, "hats", 100, [("cap", 30), ("beret", 15)])
  rankings = Model.fit(log, unsmoothed).rankings("hats")
  expect rankings.map(names_of) == [["beret", "cap"]]
  expect are_near(chances_of(rankings[0]), [0.6, 0.3], 1e-5)
}

test "items at positions that can't be compared aren't ranked against each other" {
  var log = ClickLog()
  record_many(edit log, "boots", 10, [("red", 5), ("blue", 9)])
  rankings = Model.fit(log).rankings("boots")
  expect rankings.map(names_of) == [["red"], ["blue"]]
  expect rankings[0].items == [
    Estimate {
      item: "red",
      group: 1,
      counts: Counts { impressions: 10, clicks: 5 },
      chance: 0.5,
      score: 0.5,
      is_corrected: false,
    },
  ]
}

test "an item that was shown in two groups has an estimate in each" {
  var log = ClickLog()
  record_many(edit log, "boots", 4, [("blue", 1), ("red", 0)])
  record_many(edit log, "boots", 10, [("red", 5)])
  model = Model.fit(log, unsmoothed)
  expect model.rankings("boots").map(names_of) == [["red", "blue"], ["red"]]

  :known(estimates) = model.appeal("boots", "red") else panic("red was shown")
  expect estimates.map(estimate => (estimate.group, estimate.counts.impressions))
    == [(1, 10), (2, 4)]
}

test "an item that was never shown is unknown, unlike one that was never clicked" {
  var log = ClickLog()
  log.record("boots", ["red"], [])
  log.record("hats", ["blue"], [1])
  model = Model.fit(log, unsmoothed)
  expect model.appeal("boots", "blue") == :unknown and model.appeal("socks", "red") == :unknown
  expect model.rankings("socks").is_empty()
  expect model.appeal("boots", "red") is :known([Estimate { chance, .. }]) and chance == 0.0
}

test "one lucky click doesn't put an item first, unless smoothing is off" {
  var log = ClickLog()
  record_many(edit log, "boots", 99, [("steady", 49)])
  record_many(edit log, "boots", 400, [("dull", 50)])
  log.record("boots", ["lucky"], [1])

  // The average appeal is 100 in 500, so each item starts with 1 click in 5 looks.
  ranking = Model.fit(log).rankings("boots")[0]
  expect names_of(ranking) == ["steady", "lucky", "dull"]
  expect are_near(chances_of(ranking), [50.0 / 104.0, 2.0 / 6.0, 51.0 / 405.0], 1e-12)
  expect names_of(Model.fit(log, unsmoothed).rankings("boots")[0]) == ["lucky", "steady", "dull"]
}

test "a click at a rarely examined position can take a score above 1, but not a chance" {
  var log = ClickLog()
  record_many(edit log, "boots", 100, [("red", 50)])
  record_many(edit log, "boots", 100, [("blue", 0), ("red", 5)])
  log.record("hats", ["cap", "beret"], [2])
  raw = Model.fit(log, unsmoothed).rankings("hats")[0]
  expect chances_of(raw) == [1.0, 0.0]
  expect are_near(raw.items.map(estimate => F64(estimate.score)), [10.0, 0.0], 1e-5)

  average = 56.0 / (201.0 + 10.1)
  smoothed = chances_of(Model.fit(log).rankings("hats")[0])
  expect are_near(smoothed, [(1.0 + 5.0 * average) / 5.1, 5.0 * average / 6.0], 1e-5)
}

test "ties go by name, and not by what was shown first" {
  var log = ClickLog()
  for item in ["c", "a", "b"] { record_many(edit log, "boots", 2, [(item, 1)]) }
  expect Model.fit(log).rankings("boots").map(names_of) == [["a", "b", "c"]]
}

test "chances stay in range when the curve rises further than a float can hold" {
  // Each position is examined twenty times as often as the one above, so the last is near 1e338.
  last = 261
  var log = ClickLog()
  for upper in 1..last {
    record_at(edit log, "query {upper}", "link", upper, times: 20, clicks: 1)
    record_at(edit log, "query {upper}", "link", upper + 1, times: 1, clicks: 1)
  }

  model = Model.fit(log, each(unsmoothed, Options {}))
  [group] = model.groups() else panic("there should be one group")
  expect group.curve[0].examination == 0.0 and group.curve[last - 1].examination == 1.0
  expect model.rankings("query {last - 1}")[0].items.size == last
  expect model.appeal("query 1", "link") is :known([estimate])
    and (estimate.chance - 2.0 / F64(40 + model.options.smoothing)).abs() <= 1e-9
}

test "chances stay in range when the curve falls further than a float can hold" {
  // Each position is examined a twentieth as often as the one above, so the last is near 1e-338.
  last = 261
  fillers = List.filled_by(last, at => "filler {at}")
  var log = ClickLog()
  for upper in 1..last {
    for position in upper..=upper + 1 {
      shown = fillers[..position - 1] + ["link"]
      log.record("query {upper}", shown, [position])
      if position == upper { continue }
      for _ in 1..20 { log.record("query {upper}", shown, []) }
    }
  }

  model = Model.fit(log, each(unsmoothed, Options {}))
  [group] = model.groups() else panic("there should be one group")
  expect group.curve[0].examination == 1.0 and group.curve[last - 1].examination == 0.0
  [ranking] = model.rankings("query {last - 1}") else panic("there should be one ranking")
  expect ranking.items.size == last and ranking.items[0].item == "link"
  expect ranking.items.all(estimate => 0.0 <= estimate.chance <= 1.0)
}

test "queries and items are matched, and names are ordered, by their exact text" {
  var log = ClickLog()
  for item in ["red", "Red", "9", "10"] { log.record("q", [item], []) }
  model = Model.fit(log)
  expect model.rankings("q").map(names_of) == [["10", "9", "Red", "red"]]
  expect model.appeal("q", each("RED", "red ")) == :unknown
  expect model.appeal("Q", "red") == :unknown
}

test "an unclicked query can change a ranking through smoothing, but not a verdict" {
  var log = ClickLog()
  record_many(edit log, "q", 100, [("old", 40)])
  record_many(edit log, "q", 1, [("new", 1)])
  before = Model.fit(log)
  expect before.rankings("q").map(names_of) == [["new", "old"]]
  expect are_near(chances_of(before.rankings("q")[0]), [0.5050, 0.4003], 5e-5)

  record_many(edit log, "crawl", 1000, [("x", 0)])
  after = Model.fit(log)
  expect after.rankings("q").map(names_of) == [["old", "new"]]
  expect are_near(chances_of(after.rankings("q")[0]), [0.3827, 0.1977], 5e-5)

  for model in [before, after] {
    expect model.compare_items("q", "old", "new") == :too_close
    expect model.safe_list("q", ["old", "new"]) == ["old", "new"]
    expect model.safe_list("q", ["new", "old"]) == ["new", "old"]
  }
}
