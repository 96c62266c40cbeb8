// Items that are equally attractive go by name. Each test gives out the names both ways round, so
// it can't pass by the luck of how a number was rounded.

import relevance { ClickLog, Model, Options }
import ../model/helpers { are_near, record_at, record_many }
import ./ranked { chances_of, names_of, unsmoothed }

fn ranked_names(model: Model, query: Str) -> List<List<Text>> {
  model.rankings(query).map(names_of)
}

test "a tie across positions goes by name, and not by which was shown higher" {
  (upper, lower) = each(("a", "b"), ("b", "a"))
  var log = ClickLog()
  record_many(edit log, "boots", 30, [(upper, 9), (lower, 3)])
  record_many(edit log, "boots", 10, [(lower, 3), (upper, 1)])
  model = Model.fit(log, each(unsmoothed, Options {}))
  expect ranked_names(model, "boots") == [["a", "b"]]
  expect are_near(chances_of(model.rankings("boots")[0]), [0.3, 0.3], 1e-9)
}

type Few = Int where 1 <= it <= 9

test "equal appeals tie, whatever the curve and however often each order was shown" (
  clicks: Few,
  rarity: Few,
  advantage: Few,
  usual: Few,
  swapped: Few,
) {
  // The appeal is clicks / (clicks + rarity), and the second position divides it by `advantage`.
  batch = (clicks + rarity) * advantage
  for (upper, lower) in [("a", "b"), ("b", "a")] {
    var log = ClickLog()
    for _ in 0..usual {
      record_many(edit log, "boots", batch, [(upper, clicks * advantage), (lower, clicks)])
    }

    for _ in 0..swapped {
      record_many(edit log, "boots", batch, [(lower, clicks * advantage), (upper, clicks)])
    }

    expect ranked_names(Model.fit(log, unsmoothed), "boots") == [["a", "b"]]
    expect ranked_names(Model.fit(log), "boots") == [["a", "b"]]
  }
}

test "smoothing doesn't break a tie at one position" (clicks: Few, rarity: Few, times: Few) {
  for (rare, common) in [("a", "b"), ("b", "a")] {
    var log = ClickLog()
    record_many(edit log, "boots", clicks + rarity, [(rare, clicks)])
    record_many(edit log, "boots", (clicks + rarity) * times, [(common, clicks * times)])
    expect ranked_names(Model.fit(log), "boots") == [["a", "b"]]
  }
}

test "a tie holds from one end of a long chain of links to the other" {
  (upper, lower) = each(("a", "b"), ("b", "a"))
  last = 60

  // Position p is examined 1/p as often as the top, and only neighbors are linked.
  var log = ClickLog()
  for link in 1..last {
    for position in link..=link + 1 {
      record_at(edit log, "link {link}", "item", position, times: 2 * position, clicks: 1)
    }
  }

  record_at(edit log, "boots", upper, position: 1, times: 10, clicks: 3)
  record_at(edit log, "boots", lower, position: last, times: 10 * last, clicks: 3)
  expect ranked_names(Model.fit(log, unsmoothed), "boots")[0][..2] == ["a", "b"]
}

test "a lead of two parts in a million isn't a tie" {
  var log = ClickLog()
  for time in 0..1000 {
    log.record("boots", ["a"], if time < 998 { [1] } else { [] })
  }

  for time in 0..1001 {
    log.record("boots", ["b"], if time < 999 { [1] } else { [] })
  }

  expect ranked_names(Model.fit(log, unsmoothed), "boots") == [["b", "a"]]
}
