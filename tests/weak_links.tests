// A link that rests on a click or two can be out by a large factor. These tests say what that can
// and can't do to the rest of the log.

import relevance { ClickLog, Model, Options }
import ../model/helpers { are_near, record_at, record_many }
import ./logs { weak_link_log }
import ./ranked { chances_of, names_of, ranked_boots, unsmoothed }

test "one lucky click on a hat, at a new position, leaves the boots as they were" {
  var log = ClickLog()
  record_many(edit log, "boots", 10_000, [("red", 4000), ("suede", 2000)])
  record_many(edit log, "boots", 2000, [("suede", 1600), ("red", 200)])
  record_many(edit log, "hats", 1000, [("cap", 10), ("beret", 5)])

  // This makes position 3 seem to be examined 100 times as often as the top.
  log.record("hats", ["fez", "bowler", "cap"], [3])

  (names, chances) = ranked_boots(log, each(unsmoothed, Options {}))
  expect names == ["suede", "red"] and are_near(chances, [0.8, 0.4], 0.001)
}

test "impressions at a position count once it's linked" {
  var log = ClickLog()
  record_many(edit log, "boots", 100, [("red", 45)])
  record_many(edit log, "boots", 10, [("blue", 5)])
  record_many(edit log, "boots", 1000, [("ad", 0), ("blue", 0)])
  record_many(edit log, "hats", 1000, [("cap", 10)])
  [before, _] =
    Model.fit(log, unsmoothed).rankings("boots") else panic("there should be two groups")
  expect names_of(before) == ["blue", "red", "ad"]
  expect are_near(chances_of(before), [0.5, 0.45, 0.0], 1e-9)

  log.record("hats", ["fez", "cap"], [2])
  after = ranked_boots(log, unsmoothed)
  expect after.0 == ["red", "blue", "ad"] and are_near(after.1, [0.45, 0.4, 0.0], 5e-5)
}

test "one lucky click above two boots doesn't put the one with more clicks first" {
  var log = ClickLog()
  record_many(edit log, "boots", 10_000, [("ad", 0), ("red", 4000), ("suede", 2000)])
  record_many(edit log, "boots", 2000, [("ad", 0), ("suede", 1600), ("red", 200)])

  // This makes position 2 seem to be examined a tenth as often as the top, so that both boots seem
  // to have had more clicks than looks.
  record_at(edit log, "hats", "cap", position: 1, times: 1, clicks: 1)
  record_at(edit log, "hats", "cap", position: 2, times: 1000, clicks: 100)

  expect ranked_boots(log, each(unsmoothed, Options {})).0 == ["suede", "red", "ad"]
}

test "on a small log, a weak link lets smoothing lose a clear lead, unless links need more clicks" {
  log = weak_link_log()
  expect ranked_boots(log, unsmoothed).0 == ["suede", "red", "ad"]
  expect ranked_boots(log, Options {}).0 == ["red", "suede", "ad"]

  rankings = Model.fit(log, Options { link_clicks: 2 }).rankings("boots")
  expect rankings.map(names_of) == [["ad"], ["suede", "red"]]
}

type Tenths = Int where 1 <= it <= 10
type Few = Int where 1 <= it <= 5

// One end of a link, which can have any click rate from 1 down to about 1 in 200.
data LinkEnd { clicks: Few, misses: Misses }
type Misses = Int where 0 <= it <= 200

// Each joins one more position to one of those above it.
type Links = List<(Few, LinkEnd, LinkEnd)> where it.size <= 3

fn record_link(edit log: ClickLog, query: Str, ends: [(Int, LinkEnd); 2]) {
  for (position, end) in ends {
    record_at(edit log, query, "link", position, end.clicks + end.misses, end.clicks)
  }
}

// Shows two boots both ways round, just below `above` other positions. The lower one is examined
// half as often, and each item gets just the clicks that it's due in 300 looks at the upper one.
fn record_boots(edit log: ClickLog, above: Int, red: Tenths, suede: Tenths) {
  for (item, appeal) in [("red", red), ("suede", suede)] {
    record_at(edit log, "boots", item, above + 1, times: 200, clicks: 20 * appeal)
    record_at(edit log, "boots", item, above + 2, times: 200, clicks: 10 * appeal)
  }
}

test "whatever is linked on below them, items keep the chances that their own clicks show" (
  red: Tenths,
  suede: Tenths,
  links: Links,
) {
  var log = ClickLog()
  record_boots(edit log, above: 0, red, suede)
  for at, (from, upper, lower) in links {
    record_link(edit log, "link {at}", [(min(from, at + 2), upper), (at + 3, lower)])
  }

  for smoothing in [0, 5] {
    model = Model.fit(log, Options { smoothing })
    margin = F64(smoothing) / F64(300 + smoothing) + 1e-9
    for (item, appeal) in [("red", red), ("suede", suede)] {
      expect model.appeal("boots", item) is :known([estimate])
        and (estimate.chance - F64(appeal) / 10.0).abs() <= margin
    }
  }
}

test "however a link above them turns out, the more attractive of two items leads" (
  red: Tenths,
  suede: Tenths,
  upper: LinkEnd,
  lower: LinkEnd,
) {
  var log = ClickLog()
  record_boots(edit log, above: 1, red, suede)
  record_link(edit log, "link", [(1, upper), (2, lower)])
  for options in [unsmoothed, Options {}] {
    expect ranked_boots(log, options).0.first_where(name => name is "red" | "suede")
      == if suede > red { "suede" } else { "red" }
  }

  // Now the better item can have far fewer clicks, since it's mostly shown lower down.
  record_many(edit log, "boots", 2000, [("ad", 0), ("red", 200 * red), ("suede", 100 * suede)])
  expect ranked_boots(log, unsmoothed).0[0] == if suede > red { "suede" } else { "red" }
}
