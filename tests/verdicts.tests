import relevance { Caution, ClickLog, Model, Options }
import ../model/helpers { record_at, record_many }
import ./logs {
  boots_log, fixed_order_log, single_position_log, split_log, steep_log, weak_link_log,
}

// Checks the very caution at which a lead stops being clear.
fn expect_clear_up_to(model: Model, query: Str, winner: Str, loser: Str, limit: Caution) {
  expect model.compare_items(query, winner, loser, limit * 0.999) == :clearly_better(winner)
  expect model.compare_items(query, loser, winner, limit * 0.999) == :clearly_better(winner)
  expect model.compare_items(query, winner, loser, limit * 1.001) == :too_close
}

test "a lead on few clicks is too close to call, unless there's less caution" {
  model = Model.fit(boots_log(1))
  expect model.compare_items("boots", "blue", "red") == :too_close
  expect model.compare_items("boots", "blue", "red", caution: 1.0) == :clearly_better("blue")
  expect_clear_up_to(model, "boots", "blue", "red", 2.0 * 0.6327 / 0.7266)
}

test "the same lead on more clicks is clear, whatever the smoothing" {
  model = Model.fit(boots_log(10), Options { smoothing: each(0, 5, 1_000_000) })
  expect model.compare_items("boots", "blue", "red") == :clearly_better("blue")
}

test "an item that was never shown for the query is unknown" {
  model = Model.fit(boots_log(10))
  other = each("red", "blue", "green")
  expect model.compare_items("boots", "green", other) == :unknown
  expect model.compare_items("boots", other, "green") == :unknown
  expect model.compare_items("hats", "red", other) == :unknown
}

test "a known item against itself is too close to call" {
  expect Model.fit(boots_log(10)).compare_items("boots", "red", "red", each(0.0, 2.0)) == :too_close
}

test "a weak link elsewhere upsets a ranking, and not a verdict" {
  model = Model.fit(weak_link_log())
  expect model.rankings("boots")[0].items.map(entry => entry.item) == ["red", "suede", "ad"]
  expect model.compare_items("boots", "suede", "red") == :clearly_better("suede")
  expect_clear_up_to(model, "boots", "suede", "red", 2.0 * 0.6414 / 0.5504)
}

test "items that share no group aren't comparable, even with no caution" {
  expect Model.fit(fixed_order_log()).compare_items("q", "a", "b", each(0.0, 2.0))
    == :not_comparable
}

test "a group of one position counts, but a single click doesn't" {
  model = Model.fit(single_position_log())
  expect model.compare_items("q", "x", "y") == :clearly_better("x")
  expect_clear_up_to(model, "q", "x", "y", 2.0 * 0.9694 / 0.7082)
  expect model.compare_items("q", "z", "w", each(0.0, 2.0)) == :too_close
}

test "items that each lead in a group are too close to call" {
  expect Model.fit(split_log()).compare_items("q", "a", "b") == :too_close
}

test "items that are spread alike have no doubt, however weak the link" {
  var log = ClickLog()
  for (item, clicks) in [("x", 30), ("y", 10)] {
    record_at(edit log, "q", item, position: 1, times: 100, clicks)
    record_at(edit log, "q", item, position: 2, times: 100, clicks: Int(item == "x"))
  }

  limit = (30.0 / 11.0).ln() / (1.0 / 30.0 + 1.0 / 11.0).sqrt()
  expect_clear_up_to(Model.fit(log), "q", "x", "y", limit)
}

type Few = Int where 1 <= it <= 12

test "rounding doesn't break an exact tie" (clicks: Few, scale: Few, times: Few) {
  var log = boots_log(1)
  record_at(edit log, "q", "a", position: 1, times: 13 * times, clicks: clicks + 1)
  record_at(edit log, "q", "b", position: 2, times: 52 * times * scale, clicks: clicks * scale - 1)
  expect Model.fit(log).compare_items("q", "a", "b", caution: 0.0) == :too_close
}

test "items can be compared where their looks are too few for a float" {
  var log = steep_log()
  record_at(edit log, "q", "x", position: 330, times: 100, clicks: 30)
  record_at(edit log, "q", "y", position: 330, times: 100, clicks: 10)
  expect_clear_up_to(Model.fit(log), "q", "x", "y", 2.0 * 0.9694 / 0.7082)
}

test "a link between distant positions counts like any other" {
  far = each(2, 25, 26, 300)
  var log = ClickLog()
  record_at(edit log, "link", "a", position: 1, times: 100, clicks: 40)
  record_at(edit log, "link", "a", far, times: 100, clicks: 10)
  record_at(edit log, "q", "x", far, times: 100, clicks: 31)
  record_at(edit log, "q", "y", position: 1, times: 100, clicks: 19)
  record_at(edit log, "q", "z", position: 1, times: 100, clicks: 39)
  model = Model.fit(log)
  variance = 1.0 / 40.0 + 1.0 / 10.0
  expect_clear_up_to(model, "q", "x", "y", 1.2 / variance.sqrt())
  expect_clear_up_to(model, "q", "x", "z", (3.0).ln() / (1.0 / 30.0 + 1.0 / 40.0 + variance).sqrt())
}
