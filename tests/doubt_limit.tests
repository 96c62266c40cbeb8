// A lead counts only if caution × doubt is at most 1.2.

import relevance { ClickLog, Model }
import ../model/helpers { are_near, record_many }

// The boots never change places, so only the cap links their positions. Each pair is the cap's
// impressions and clicks.
fn linked_by_cap(below: (Int, Int), on_top: (Int, Int)) -> Model {
  var log = ClickLog()
  record_many(edit log, "boots", 1000, [("red", 400), ("blue", 300)])
  record_many(edit log, "hats", below.0, [("fez", 0), ("cap", below.1)])
  record_many(edit log, "hats", on_top.0, [("cap", on_top.1), ("fez", 0)])
  Model.fit(log)
}

test "one click on a hat doesn't reorder the boots, unless there's less caution" {
  model = linked_by_cap(below: (1000, 10), on_top: (1, 1))
  expect model.compare_items("boots", "red", "blue") == :too_close
  expect model.safe_list("boots", ["red", "blue"]) == ["red", "blue"]
  expect model.safe_list("boots", ["red", "blue"], caution: each(0.0, 1.0)) == ["blue", "red"]
  expect model.compare_positions(2, 1) is some(range)
    and are_near([range.ratio, range.low, range.high], [0.01, 0.0012, 0.0815], 5e-5)
}
