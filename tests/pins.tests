import relevance { Model }
import ./logs { boots_log, graded_log, weak_link_log }

// The items are separated by spaces.
fn served(items: Str, pinned: [Int]) -> Text {
  Model.fit(graded_log()).safe_list("q", items.words().list(), pinned: pinned).join(" ")
}

test "a pinned ad doesn't sink, even with so little caution that it would" {
  model = Model.fit(weak_link_log())
  items = ["ad", "red", "suede"]
  expect model.safe_list("boots", items, pinned: []) == ["ad", "suede", "red"]
  expect model.safe_list("boots", items, pinned: [1]) == ["ad", "suede", "red"]
  expect model.safe_list("boots", items, caution: 0.5, pinned: []) == ["suede", "red", "ad"]
  expect model.safe_list("boots", items, caution: 0.5, pinned: [1]) == ["ad", "suede", "red"]
}

test "the other items share the positions that are left" {
  expect served("d c b a", [1]) == "d a b c"
  expect served("d c b a", [4]) == "b c d a"
  expect served("d c b a", [4, 1, 4]) == "d b c a"
  expect served("d c b a", [1, 2, 3, 4]) == "d c b a"
}

test "items change places across pins" {
  expect served("c b a", [2]) == "a b c"
  expect served("d c b a", [2, 3]) == "a c b d"
}

test "an unknown item can be pinned, and nothing passes one that isn't" {
  expect served("b a new d c", [3]) == "a b new c d"
  expect served("d c new a", [1]) == "d c new a"
}

test "a copy of a pinned item is free to move, even past its twin" {
  expect served("c c a", [1]) == "c a c"
  expect served("c c a", [2]) == "a c c"
  expect served("c a a", [2]) == "a a c"
}

test "a position that the list doesn't have pins nothing" {
  expect served("b a", [-1, 0, 3]) == "a b"
  expect served("b a", [Int.min_value(), Int.max_value()]) == "a b"
  expect Model.fit(graded_log()).safe_list("q", [], pinned: [1]).is_empty()
}

test "caution works with pins" {
  model = Model.fit(boots_log(1))
  expect model.safe_list("boots", ["red", "red", "blue"], pinned: [1]) == ["red", "red", "blue"]
  expect model.safe_list("boots", ["red", "red", "blue"], caution: 1.0, pinned: [1])
    == ["red", "blue", "red"]
}

test "an item doesn't go ahead of a pinned one that it isn't clearly better than" {
  expect served("c new a", [2]) == "c new a"
  expect served("c a b", [2]) == "c a b"
}

test "a pinned item doesn't go ahead of one that it isn't clearly better than" {
  expect served("b d a", [2]) == "b d a"
  expect served("c b d a", [2, 3]) == "c b d a"

  // That a copy of the pinned c started ahead of b doesn't let the pinned one pass it.
  expect served("c b c a a", [3]) == "a b c a c"
}

test "nothing is held back if a later move puts the order right" {
  // c passes the pinned b, and a then pushes it back.
  expect served("d b c a", [2]) == "a b c d"
}

test "where a pin holds one move back, the others are still made" {
  expect served("b d c a a", [3]) == "a b c a d"

  // c can't pass the pinned b, but passes d once a has pushed that down.
  expect served("d b c a new a", [2, 5]) == "a b c d new a"
}
