// Rules that span several calls, stated as a user of the package would see them.
//
// A promise about one call is a claim at the top of that function. In model/, those on counts are
// in click_log.stet, on groups in fitting.stet, on appeals and rankings in ranking.stet, on ranges
// in ranges.stet, on verdicts in verdicts.stet and on the safe list in serving.stet.

import ./model/click_log { ClickLog }
import ./model/fitting { Caution, Model }

// Takes any set of positions such that no query's item was shown both inside and outside it. No
// chain of shared items leaves such a set, and so nothing in it is comparable with anything
// outside.
pub proof fn unconnected_positions_are_never_comparable(
  model: Model,
  side: Set<Int>,
  inside: Int,
  outside: Int,
) {
  require side.has(inside), not side.has(outside)
  require every query: Text, item: Text, a: Int, b: Int {
    if was_shown_at(model.log, query, item, a) and was_shown_at(model.log, query, item, b) {
      side.has(a) == side.has(b)
    }
  }

  claim not model.are_comparable(inside, outside) and not model.are_comparable(outside, inside)
  claim if model.group_of(inside) is some(group) { model.group_of(outside) != group }
}

pub proof fn linked_positions_are_comparable(
  model: Model,
  query: Text,
  item: Text,
  a: Int,
  b: Int,
) {
  require model.log.counts_at(query, item, a).clicks >= model.options.link_clicks
  require model.log.counts_at(query, item, b).clicks >= model.options.link_clicks

  claim model.are_comparable(a, b)
}

pub proof fn comparisons_chain(model: Model, a: Int, b: Int, c: Int) {
  require model.are_comparable(a, b), model.are_comparable(b, c)

  claim model.are_comparable(a, c)
}

spec fn was_shown_at(log: ClickLog, query: Str, item: Str, position: Int) -> Bool {
  log.counts_at(query, item, position).impressions > 0
}

pub proof fn either_order_gives_one_verdict(
  model: Model,
  query: Text,
  a: Text,
  b: Text,
  caution: Caution,
) {
  claim model.compare_items(query, a, b, caution) == model.compare_items(query, b, a, caution)
}

pub proof fn pins_outside_the_list_change_nothing(
  model: Model,
  query: Str,
  items: [Str],
  caution: Caution,
  pinned: [Int],
) {
  require every position in pinned { position < 1 or position > items.size }

  claim if model.safe_list(query, items, caution, pinned) returns with_pins {
    if model.safe_list(query, items, caution) returns without { with_pins == without }
  }
}
