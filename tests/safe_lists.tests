import relevance { ClickLog, Model }
import ../model/helpers { record_many }
import ./logs { boots_log, fixed_order_log, single_position_log, split_log, weak_link_log }

test "a lead on few clicks changes nothing, unless there's less caution" {
  model = Model.fit(boots_log(1))
  expect model.safe_list("boots", ["red", "blue"]) == ["red", "blue"]
  expect model.safe_list("boots", ["red", "blue"], caution: 1.0) == ["blue", "red"]
}

test "a clearly better item moves up, however often it's given" {
  model = Model.fit(boots_log(10))
  expect model.safe_list("boots", ["red", "blue"]) == ["blue", "red"]
  expect model.safe_list("boots", ["red", "blue", "red", "blue"]) == ["blue", "blue", "red", "red"]
}

test "nothing passes an unknown item" {
  model = Model.fit(boots_log(10))
  expect model.safe_list("boots", ["green", "red", "blue"]) == ["green", "blue", "red"]
  expect model.safe_list("boots", ["red", "green", "blue"]) == ["red", "green", "blue"]
}

test "any list is accepted, for any query" {
  model = Model.fit(each(boots_log(10), ClickLog()))
  expect model.safe_list("boots", []).is_empty()
  expect model.safe_list("hats", ["red", "blue"]) == ["red", "blue"]
}

test "a weak link holds back only the moves across it" {
  expect Model.fit(weak_link_log()).safe_list("boots", ["ad", "red", "suede"])
    == ["ad", "suede", "red"]
}

test "a list that was never reordered comes back as it was" {
  expect Model.fit(fixed_order_log()).safe_list("q", ["a", "b"], each(0.0, 2.0)) == ["a", "b"]
}

test "an item stops at the first that it isn't clearly better than" {
  model = Model.fit(single_position_log())
  expect model.safe_list("q", ["w", "y", "x"]) == ["x", "y", "w"]
  expect model.safe_list("q", ["y", "z", "x"]) == ["y", "z", "x"]
}

test "items that each lead in a group stay in either order" {
  model = Model.fit(split_log())
  expect model.safe_list("q", ["a", "b"]) == ["a", "b"]
  expect model.safe_list("q", ["b", "a"]) == ["b", "a"]
}

test "items can be clearly better than each other in a circle" {
  var log = ClickLog()
  record_many(edit log, "q", 100, [("a", 50)])
  record_many(edit log, "q", 100, [("x", 0), ("b", 50)])
  record_many(edit log, "q", 100, [("x", 0), ("y", 0), ("c", 50)])
  record_many(edit log, "q", 100, [("b", 0)])
  record_many(edit log, "q", 100, [("x", 0), ("c", 0)])
  record_many(edit log, "q", 100, [("x", 0), ("y", 0), ("a", 0)])
  model = Model.fit(log)
  for (winner, loser) in [("a", "b"), ("b", "c"), ("c", "a")] {
    expect model.compare_items("q", winner, loser) == :clearly_better(winner)
  }

  expect model.safe_list("q", ["a", "b", "c"]) == ["a", "b", "c"]
  expect model.safe_list("q", ["b", "c", "a"]) == ["b", "c", "a"]
  expect model.safe_list("q", ["c", "b", "a"]) == ["b", "c", "a"]
  expect model.safe_list("q", ["a", "c", "b"]) == ["c", "a", "b"]
}
