// Why adding up an item's stored counts gives its exact totals.

part of click_log

// It's enough to add up the included positions where the item was shown, each once.
pub proof fn total_is_exact(
  log: ClickLog,
  query: Str,
  item: Str,
  is_included: fn(Int) -> Bool,
  visited: [Int],
  parts: [Counts],
  sum: Counts,
) {
  require parts.size == visited.size, visited.all_distinct(position => position)
  require every at, position in visited {
    1 <= position <= log.positions.size
      and parts[at] == log.included_counts(query, item, position, is_included)
  }

  require every position in 1..=log.positions.size {
    visited.has(position)
      or log.included_counts(query, item, position, is_included).impressions == 0
  }

  require sum.impressions == parts.sum(part => part.impressions)
  require sum.clicks == parts.sum(part => part.clicks)

  claim log.adds_up_to(sum, query, item, is_included)

  all = range_list(1, log.positions.size + 1)
  prove every position in visited { all[position - 1] == position }
  sum_skips_zeros(
    visited,
    all,
    position => log.included_counts(query, item, position, is_included).impressions,
  )
  sum_skips_zeros(
    visited,
    all,
    position => log.included_counts(query, item, position, is_included).clicks,
  )
  prove sum.impressions
    == visited.sum(position => log.included_counts(query, item, position, is_included).impressions)
  prove sum.clicks
    == visited.sum(position => log.included_counts(query, item, position, is_included).clicks)
}

// An item has no more clicks at some of its positions than at all of them.
pub proof fn part_is_within_total(
  log: ClickLog,
  query: Str,
  item: Str,
  is_included: fn(Int) -> Bool,
  sum: Counts,
) {
  require log.adds_up_to(sum, query, item, is_included)

  claim sum.clicks <= log.counts(query, item).clicks
}

// A sum needn't visit the numbers that add nothing, and can take the rest in any order.
proof fn sum_skips_zeros(visited: [Int], all: [Int], term: fn(Int) -> Int) {
  require visited.all_distinct(number => number), all.all_distinct(number => number)
  require every number in visited { all.has(number) }
  require every number in all { visited.has(number) or term(number) == 0 }
  decreases all.size

  claim visited.sum(term) == all.sum(term)

  if all.last() is some(last) {
    if visited.find(last) is some(at) {
      sum_skips_zeros(visited.without(at), all[..all.size - 1], term)
    } else {
      sum_skips_zeros(visited, all[..all.size - 1], term)
    }
  }
}
