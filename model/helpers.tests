import ./click_log { ClickLog }

// Records a list several times. Each row is an item, and in how many of those times it's clicked.
pub fn record_many(edit log: ClickLog, query: Str, times: Int, rows: [(Text, Int)]) {
  shown = rows.map(row => row.0)
  for time in 0..times {
    var clicked = List<Int>()
    for at, (_, clicks) in rows {
      if time < clicks { clicked.push(at + 1) }
    }

    log.record(query, shown, clicked)
  }
}

// Records a list with one item at this position, below others that are never clicked.
pub fn record_at(
  edit log: ClickLog,
  query: Str,
  item: Str,
  position: Int,
  times: Int,
  clicks: Int,
) {
  var rows = List<(Text, Int)>()
  for above in 1..position { rows.push(("filler {above}", 0)) }
  rows.push((item, clicks))
  record_many(edit log, query, times, rows)
}

pub fn are_near(actual: [F64], expected: [F64], margin: F64) -> Bool {
  if actual.size != expected.size { return false }
  for at, value in actual {
    if not ((value - expected[at]).abs() <= margin) { return false }
  }

  true
}
