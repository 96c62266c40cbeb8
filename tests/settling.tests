// A fit has to settle even where the log contradicts itself.

import relevance { ClickLog, Model }
import ../model/helpers { record_at }

// A chain of links says that each position is examined `fall` times less than the one above. Two
// more positions follow, with these clicks in ten lists each. Single clicks link that pair to both
// ends of the chain, so almost any level between the ends suits the pair equally well.
fn ring(length: Int, fall: Int, upper_clicks: Int, lower_clicks: Int) -> ClickLog {
  var log = ClickLog()
  for position in 1..length {
    record_at(edit log, "link {position}", "item", position, times: 5, clicks: 5)
    record_at(edit log, "link {position}", "item", position + 1, times: 5 * fall, clicks: 5)
  }

  record_at(edit log, "pair", "item", length + 1, times: 10, upper_clicks)
  record_at(edit log, "pair", "item", length + 2, times: 10, lower_clicks)
  for position in [length, length + 1] { record_at(edit log, "down", "item", position, 1, 1) }
  for position in [length + 2, 1] { record_at(edit log, "up", "item", position, 1, 1) }
  log
}

test "a log settles though it can hardly tell where two positions belong" {
  expect Model.fit(ring(length: 30, fall: 10, upper_clicks: 2, lower_clicks: 3)) succeeds
}
