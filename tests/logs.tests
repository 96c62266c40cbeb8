// Worked examples that the tests of ranges, verdicts and safe lists share.

import relevance { ClickLog }
import ../model/helpers { record_at, record_many }

// Blue appeals twice as much as red, and is mostly shown below it.
pub fn boots_log(scale: Int) -> ClickLog {
  var log = ClickLog()
  record_many(edit log, "boots", 100 * scale, [("red", 40 * scale), ("blue", 20 * scale)])
  record_many(edit log, "boots", 10 * scale, [("blue", 8 * scale), ("red", scale)])
  log
}

// The boots link positions 2 and 3 well, and two clicks on a cap link those to the top.
pub fn weak_link_log() -> ClickLog {
  var log = ClickLog()
  record_many(edit log, "boots", 100, [("ad", 0), ("red", 40), ("suede", 20)])
  record_many(edit log, "boots", 20, [("ad", 0), ("suede", 16), ("red", 2)])
  record_many(edit log, "hats", 1, [("cap", 1)])
  record_many(edit log, "hats", 100, [("fez", 0), ("cap", 1)])
  log
}

pub fn fixed_order_log() -> ClickLog {
  var log = ClickLog()
  record_many(edit log, "q", 1000, [("a", 100), ("b", 500)])
  log
}

pub fn single_position_log() -> ClickLog {
  var log = ClickLog()
  for (item, clicks, times) in [("x", 30, 100), ("y", 10, 100), ("z", 1, 1), ("w", 0, 1000)] {
    record_at(edit log, "q", item, position: 1, times, clicks)
  }

  log
}

// Each of a, b, c and d is clearly better than those after it.
pub fn graded_log() -> ClickLog {
  var log = ClickLog()
  for (item, clicks) in [("a", 400), ("b", 200), ("c", 100), ("d", 20)] {
    record_at(edit log, "q", item, position: 1, times: 1000, clicks)
  }

  log
}

// Nothing links the two positions. a leads at the first, and b at the second.
pub fn split_log() -> ClickLog {
  var log = ClickLog()
  record_many(edit log, "q", 100, [("a", 50), ("b", 50)])
  record_many(edit log, "q", 100, [("b", 0), ("a", 0)])
  log
}

// Each of 330 positions is examined a tenth as often as the one above, which no float can span.
pub fn steep_log() -> ClickLog {
  var log = ClickLog()
  for position in 1..330 {
    record_at(edit log, "links", "item {position}", position, times: 1, clicks: 1)
    record_at(edit log, "links", "item {position}", position + 1, times: 10, clicks: 1)
  }

  log
}
