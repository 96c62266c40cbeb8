// A lead counts only if caution × doubt is at most 1.2.

import relevance { ClickLog, Model }
import ../model/helpers { are_near, record_at, record_many }
import ./logs { weak_link_log }

// The boots never change places, so only the cap links their positions. Each pair is the cap's
// impressions and clicks.
fn linked_by_cap(below: (Int, Int), on_top: (Int, Int)) -> Model {
  var log = ClickLog()
  record_many(edit log, "boots", 1000, [("red", 400), ("blue", 300)])
  record_many(edit log, "hats", below.0, [("fez", 0), ("cap", below.1)])
  record_many(edit log, "hats", on_top.0, [("cap", on_top.1), ("fez", 0)])
  Model.fit(log)
}

test "one click on a hat doesn't reorder the boots, unless there's less caution" {
  model = linked_by_cap(below: (1000, 10), on_top: (1, 1))
  expect model.compare_items("boots", "red", "blue") == :too_close
  expect model.safe_list("boots", ["red", "blue"]) == ["red", "blue"]
  expect model.safe_list("boots", ["red", "blue"], caution: each(0.0, 1.0)) == ["blue", "red"]
  expect model.compare_positions(2, 1) is some(range)
    and are_near([range.ratio, range.low, range.high], [0.01, 0.0012, 0.0815], 5e-5)
}

test "a fourth click brings the doubt within the limit" {
  three = linked_by_cap(below: (1000, 10), on_top: (40, 3))
  expect three.compare_items("boots", "red", "blue") == :too_close
  four = linked_by_cap(below: (1000, 10), on_top: (40, 4))
  expect four.compare_items("boots", "red", "blue") == :clearly_better("blue")
}

test "a doubt of exactly 1 allows a caution of 1.2, and up to a billionth more" {
  model = linked_by_cap(below: (200, 2), on_top: (4, 2))
  expect model.compare_items("boots", "red", "blue", each(1.2, 1.2 + 0.9e-9))
    == :clearly_better("blue")
  expect model.compare_items("boots", "red", "blue", each(1.21, 1.2 + 1.1e-9)) == :too_close
}

test "a weak link holds back only the leads that rest on it" {
  model = Model.fit(weak_link_log())
  expect model.compare_items("boots", "suede", "red") == :clearly_better("suede")
  expect model.compare_items("boots", each("suede", "red"), "ad") == :too_close
}

test "a lead with too much doubt doesn't cancel one in another group" {
  var log = ClickLog()
  record_many(edit log, "boots", 100, [("red", 50)])
  record_many(edit log, "boots", 100, [("blue", 0)])
  record_many(edit log, "boots", 1000, [("ad", 0), ("red", 0), ("blue", 300)])
  record_many(edit log, "hats", 1000, [("ad", 0), ("fez", 0), ("cap", 10)])
  record_many(edit log, "hats", 1, [("ad", 0), ("cap", 1), ("fez", 0)])
  expect Model.fit(log).compare_items("boots", "red", "blue") == :clearly_better("red")
}

type Clicks = Int where 1 <= it <= 12
type Gap = Int where 1 <= it <= 40

// Each link goes this far down from the end of the last, and has these clicks at its two ends.
type Chain = List<(Gap, Clicks, Clicks)> where 1 <= it.size <= 4

test "a huge lead across any chain of links is clear just when its doubt is within the limit" (
  chain: Chain,
) {
  var log = ClickLog(), position = 1, variance = 0.0
  for at, (gap, upper, lower) in chain {
    record_at(edit log, "link {at}", "item", position, times: upper, clicks: upper)
    position += gap
    record_at(edit log, "link {at}", "item", position, times: 10 * lower, clicks: lower)
    variance += 1.0 / F64(upper) + 1.0 / F64(lower)
  }

  record_at(edit log, "boots", "red", position: 1, times: 200, clicks: 50)
  record_at(edit log, "boots", "blue", position, times: 100, clicks: 100)
  model = Model.fit(log)
  for caution in [0.0, 0.5, 1.0, 1.5, 2.0, 3.0] {
    expect model.compare_items("boots", "red", "blue", caution)
      == if caution * variance.sqrt() <= 1.2 + 1e-9 { :clearly_better("blue") } else { :too_close }
  }
}
