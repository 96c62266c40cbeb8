// Rule 5 of NOTES.md: what being shown higher up can and can't do for an item.

import random
import relevance { ClickLog, Model, Options }
import ../model/helpers { are_near, record_many }
import ./ranked { ranked_boots, unsmoothed }

// Appeals are in tenths, so that each item can get exactly the clicks that it's due.
type Tenths = Int where 0 <= it <= 10
type Few = Int where 1 <= it <= 10

// Another query's clicks show that the top position is examined `advantage` times as often as the
// second, and make the average appeal close to the one that's given.
fn background(advantage: Few, average: Few) -> ClickLog {
  var log = ClickLog()
  for (upper, lower) in [("cap", "beret"), ("beret", "cap")] {
    clicks = 10 * average
    record_many(edit log, "hats", 100 * advantage, [(upper, clicks * advantage), (lower, clicks)])
  }

  log
}

// Shows two items until the lower one has had `10 * batches` looks.
fn show_pair(edit log: ClickLog, advantage: Few, batches: Few, rows: [(Text, Tenths); 2]) {
  [(upper, upper_appeal), (lower, lower_appeal)] = rows
  record_many(edit log, "boots", 10 * batches * advantage, [
    (upper, upper_appeal * batches * advantage),
    (lower, lower_appeal * batches),
  ])
}

test "with smoothing off, the more attractive item leads from either position" (
  advantage: Few,
  average: Few,
  batches: Few,
  top: Tenths,
  low: Tenths,
) {
  var log = background(advantage, average)
  show_pair(edit log, advantage, batches, [("top", top), ("low", low)])
  (names, _) = ranked_boots(log, unsmoothed)
  expect names[0] == if top > low { "top" } else { "low" }
}

test "with any smoothing, the more attractive of two items that had the same looks leads" (
  advantage: Few,
  average: Few,
  top: Tenths,
  low: Tenths,
  smoothing: u16,
) {
  var log = background(advantage, average)
  record_many(edit log, "boots", 10, [("top", top)])
  record_many(edit log, "boots", 10 * advantage, [("filler", 0), ("low", low)])
  for options in [Options {}, Options { smoothing }] {
    (names, _) = ranked_boots(log, options)
    expect names.filter(name => name != "filler")[0] == if top > low { "top" } else { "low" }
  }
}

test "with any smoothing, the same clicks from the same showings are worth more lower down" (
  advantage: Few,
  average: Few,
  clicks: Tenths,
  spare: Few,
  smoothing: u16,
) {
  // A tie would go to "above", by name.
  var log = background(advantage, average)
  times = 10 * advantage + spare
  record_many(edit log, "boots", times, [("above", clicks), ("below", clicks)])
  for options in [Options {}, Options { smoothing }] {
    (names, _) = ranked_boots(log, options)
    is_tie = advantage == 1 or (clicks == 0 and options.smoothing == 0)
    expect names[0] == if is_tie { "above" } else { "below" }
  }
}

test "smoothing only holds back a lead that's small for its looks" (
  advantage: Few,
  average: Few,
  batches: Few,
  top: Tenths,
  low: Tenths,
  smoothing: u8,
) {
  var log = background(advantage, average)
  show_pair(edit log, advantage, batches, [("top", top), ("low", low)])
  clicks = log.position_counts(1).clicks + log.position_counts(2).clicks
  all_looks = F64(log.position_counts(1).impressions) * (1.0 + 1.0 / F64(advantage))
  average_appeal = F64(clicks) / all_looks
  (top_appeal, low_appeal) = (F64(top) / 10.0, F64(low) / 10.0)

  for options in [Options {}, Options { smoothing }] {
    (names, _) = ranked_boots(log, options)
    if low > top and names[0] == "top" {
      pull = F64(options.smoothing) / F64(10 * batches + options.smoothing)
      expect top_appeal > average_appeal
      expect low_appeal - top_appeal < pull * (low_appeal - average_appeal)
    }
  }
}

test "a lead of 0.8 to 0.6 is held back on five looks, and comes through on ten" {
  var log = ClickLog()
  record_many(edit log, "hats", 10_000, [("cap", 2000), ("beret", 200)])
  record_many(edit log, "hats", 10_000, [("beret", 2000), ("cap", 200)])

  record_many(edit log, "boots", 50, [("top", 30), ("low", 4)])
  (raw_names, raw_chances) = ranked_boots(log, unsmoothed)
  expect raw_names == ["low", "top"] and are_near(raw_chances, [0.8, 0.6], 1e-9)
  (names, chances) = ranked_boots(log, Options {})
  expect names == ["top", "low"] and are_near(chances, [0.5637, 0.5005], 1e-4)

  record_many(edit log, "boots", 50, [("top", 30), ("low", 4)])
  expect ranked_boots(log, Options {}).0 == ["low", "top"]
}

// The harm itself, judged by the shoppers' true tastes, where clicks are a matter of luck.
test "the default smoothing leaves fewer better items stuck below worse ones than none does" {
  times = each(10, 50, 200)
  var log = background(advantage: 10, average: 2), rng = random.new(1), better_below = List<Text>()
  for number in 0..2000 {
    query = "query {number}"
    top = rng.float().powi(4)
    low = rng.float().powi(4)
    var top_clicks = 0, low_clicks = 0
    for _ in 0..times {
      top_clicks += Int(rng.chance(top))
      low_clicks += Int(rng.chance(low / 10.0))
    }

    record_many(edit log, query, times, [("top", top_clicks), ("low", low_clicks)])
    if low > top { better_below.push(query) }
  }

  smoothed = Model.fit(log)
  raw = Model.fit(log, unsmoothed)
  expect better_below.count(query => smoothed.rankings(query)[0].items[0].item == "top")
    < better_below.count(query => raw.rankings(query)[0].items[0].item == "top")
}
