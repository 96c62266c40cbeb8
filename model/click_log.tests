test "impressions and clicks are counted by query, item and position" {
  var log = ClickLog()
  log.record("boots", ["red", "blue"], [2])
  log.record("boots", ["blue", "red", "green"], [3, 1])
  log.record("hats", ["red"], [])

  expect log.counts_at("boots", "blue", 2) == Counts { impressions: 1, clicks: 1 }
  expect log.counts("boots", "blue") == Counts { impressions: 2, clicks: 2 }
  expect log.counts("boots", "red") == Counts { impressions: 2, clicks: 0 }
  expect log.counts("hats", "blue") == Counts { impressions: 0, clicks: 0 }
  expect log.position_counts(1) == Counts { impressions: 3, clicks: 1 }
  expect log.position_counts(each(0, 4, Int.min_value())) == Counts { impressions: 0, clicks: 0 }
}

test "a click outside the list is refused, and nothing of that list is counted" {
  position = each(0, -1, 3, Int.min_value(), Int.max_value())
  var log = ClickLog()
  expect log.record("boots", ["red", "blue"], [1, position]) fails NoSuchPosition {
    list_size: 2,
    ..,
  }

  expect log == ClickLog()
}

expect "{NoSuchPosition { position: 0, list_size: 2 }}"
  == "a click at position 0 isn't in a list of 2 (the top position is 1)"

test "a position that's clicked twice counts once" {
  var log = ClickLog()
  log.record("boots", ["red"], [1, 1])
  expect log.counts("boots", "red") == Counts { impressions: 1, clicks: 1 }
}

test "an item that's listed twice has two impressions" {
  var log = ClickLog()
  log.record("boots", ["red", "red"], [2])
  expect log.counts("boots", "red") == Counts { impressions: 2, clicks: 1 }
}

test "an empty list leaves no trace" {
  var log = ClickLog()
  log.record("boots", [], [])
  expect log == ClickLog()
}

type Name = a | b | c
type Rows = List<(Name, Bool)> where it.size <= 16
type Lists = List<(Name, Rows)> where it.size <= 24

test "the counts match a search of all the lists" (lists: Lists) {
  var log = ClickLog(), showings = List<(Name, Name, Bool)>()
  for (query, rows) in lists {
    var clicked = List<Int>()
    for at, (item, is_clicked) in rows {
      showings.push((query, item, is_clicked))
      if is_clicked { clicked.push(at + 1) }
    }

    log.record(query.name, rows.map(row => row.0.name), clicked)
  }

  for query in Name.all {
    for item in Name.all {
      counts = log.counts(query.name, item.name)
      expect counts.impressions == showings.count(row => row.0 == query and row.1 == item)
      expect counts.clicks == showings.count(row => row == (query, item, true))
    }
  }
}

test "a list can be borrowed from a line of a file, or owned" {
  var log = ClickLog()
  owned: List<Text> = ["red", "blue"]
  log.record("boots", owned, [])
  log.record("boots", "red blue".words().list(), [])
  expect log.counts_at("boots", "blue", 2).impressions == 2
}

test "a refusal names the first bad click" {
  var log = ClickLog()
  expect log.record("q", ["a", "b"], [1, 5, 0]) fails NoSuchPosition { position: 5, list_size: 2 }
  expect log.record("q", [], [1]) fails NoSuchPosition { position: 1, list_size: 0 }
  expect log == ClickLog()
}
