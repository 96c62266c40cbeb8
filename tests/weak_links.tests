// A link that rests on a click or two can be out by a large factor. That mustn't spoil what the
// rest of the log shows clearly.

import relevance { ClickLog, Model, Options }
import ../model/helpers { are_near, record_many }

const unsmoothed = Options { smoothing: 0 }

fn ranked_boots(log: ClickLog, options: Options) -> (List<Text>, List<F64>) {
  ranking = Model.fit(log, options).rankings("boots")[0]
  (ranking.items.map(entry => entry.item), ranking.items.map(entry => F64(entry.chance)))
}

test "one lucky click on a hat, at a new position, leaves the boots as they were" {
  var log = ClickLog()
  record_many(edit log, "boots", 10_000, [("red", 4000), ("suede", 2000)])
  record_many(edit log, "boots", 2000, [("suede", 1600), ("red", 200)])
  record_many(edit log, "hats", 1000, [("cap", 10), ("beret", 5)])

  // This makes position 3 seem to be examined 100 times as often as the top.
  log.record("hats", ["fez", "bowler", "cap"], [3])

  (names, chances) = ranked_boots(log, each(unsmoothed, Options {}))
  expect names == ["suede", "red"] and are_near(chances, [0.8, 0.4], 0.001)
}
