expect find_groups(ClickLog(), 1).is_empty()

test "a list that never changes links nothing, however much it's clicked" {
  var log = ClickLog()
  for _ in 0..5 { log.record("boots", ["red", "blue", "green"], [1, 2, 3]) }
  expect find_groups(log, 1) == [1, 2, 3]
}

test "links chain across queries, and can skip a position" {
  var log = ClickLog()
  log.record("boots", ["a", "b", "c", "d"], [3])
  log.record("boots", ["a", "b", "d", "c"], [4])
  log.record("hats", ["x", "y", "z"], [1])
  log.record("hats", ["z", "y", "x"], [3])
  expect find_groups(log, 1) == [1, 2, 1, 1]
}

test "an item links nothing by appearing for two queries" {
  var log = ClickLog()
  log.record("boots", ["red", "blue"], [1, 2])
  log.record("hats", ["blue", "red"], [1, 2])
  expect find_groups(log, 1) == [1, 2]
}

test "a position that nobody clicks doesn't connect its neighbors" {
  var log = ClickLog()
  log.record("boots", ["red", "blue", "green"], [1, 3])
  log.record("boots", ["pink", "red", "green"], [3])
  log.record("boots", ["red", "green", "pink"], [1])
  expect find_groups(log, 1) == [1, 2, 3]
}

test "a link needs enough clicks at both of its ends" {
  var log = ClickLog()
  for _ in 0..3 { log.record("boots", ["red", "blue"], [1]) }
  for _ in 0..2 { log.record("boots", ["blue", "red"], [2]) }
  expect find_groups(log, 2) == [1, 1]
  expect find_groups(log, 3) == [1, 2]
}

test "a group is named after its top position, whichever was clicked first" {
  var log = ClickLog()
  log.record("boots", ["a", "b", "c"], [3])
  log.record("boots", ["a", "c", "b"], [2])
  expect find_groups(log, 1) == [1, 2, 2]
}
