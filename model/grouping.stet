// Finds which positions can be compared.
//
// An item that was clicked at two positions for one query links them, since its appeal is the same
// at both and so any difference in its click rate is down to position. A group is a set of
// positions that chains of links connect, and it's named after its top position.

import graph { UnionFind }
import ./click_log { ClickLog, Placements }

// How many clicks an item needs at each of two positions to link them. It can't be 0, since an item
// that nobody clicks looks the same however often its positions are examined.
pub type LinkClicks = Int where it >= 1

// Returns each position's group, from the top position down.
pub fn find_groups(log: ClickLog, link_clicks: LinkClicks) -> List<Size> {
  claim result.size == log.positions.size
  claim are_named_by_top(result)
  claim keeps_links_together(log, link_clicks, result)
  claim joins_only_by_chains(log, link_clicks, result)

  var sets = UnionFind.new()
  for query, items in log.queries {
    invariant is_justified(log, link_clicks, sets) and leaves_zero_alone(sets)
    invariant every done: Text, item: Text {
      if not _rest.has(done) { has_joined(log, link_clicks, done, item, sets) }
    }

    spec before = sets
    for item, placements in items {
      invariant is_justified(log, link_clicks, sets) and has_only_merged(before, sets)
      invariant leaves_zero_alone(sets)
      invariant every done: Text {
        if not _rest.has(done) { has_joined(log, link_clicks, query, done, sets) }
      }

      ends = link_ends(placements, link_clicks)
      prove every position: Int {
        ends.has(position) == (log.counts_at(query, item, position).clicks >= link_clicks)
      }

      prove every a in ends {
        every b in ends { is_link(log, link_clicks, query, item, a, b) }
      }

      join_all(edit sets, ends)
    }
  }

  copy sets.labels(log.positions.size + 1)[1..]
}

// The positions that one item links.
fn link_ends(placements: Placements, link_clicks: LinkClicks) -> List<Int> {
  claim every position: Int {
    result.has(position)
      == (placements.get(position) is some(counts) and counts.clicks >= link_clicks)
  }

  var ends = List<Int>()
  for position, counts in placements {
    if counts.clicks >= link_clicks { ends.push(position) }
  }

  ends
}

fn join_all(edit sets: UnionFind, positions: [Int]) {
  proved require leaves_zero_alone(sets), every position in positions { position >= 1 }

  claim has_only_merged(old sets, sets) and leaves_zero_alone(sets)
  claim every position in positions { are_joined(sets, position, positions[0]) }
  claim every side: Set<Int> {
    if no_set_leaves(old sets, side)
        and (every position in positions { side.has(position) == side.has(positions[0]) }) {
      no_set_leaves(sets, side)
    }
  }

  for position in positions { _ = sets.union(positions[0], position) }
}

pub spec fn is_link(
  log: ClickLog,
  link_clicks: Int,
  query: Str,
  item: Str,
  a: Int,
  b: Int,
) -> Bool {
  log.counts_at(query, item, a).clicks >= link_clicks
    and log.counts_at(query, item, b).clicks >= link_clicks
}

// Each group's name is a position in it, with none of the group above it.
pub spec fn are_named_by_top(groups: [Size]) -> Bool {
  every at, top in groups { 1 <= top <= at + 1 and groups[top - 1] == top }
}

// Linked positions are in the same group, and so are the two ends of any chain of links.
pub spec fn keeps_links_together(log: ClickLog, link_clicks: Int, groups: [Size]) -> Bool {
  every query: Text, item: Text, a: Int, b: Int {
    if 1 <= a <= groups.size
        and 1 <= b <= groups.size
        and is_link(log, link_clicks, query, item, a, b) {
      groups[a - 1] == groups[b - 1]
    }
  }
}

// No chain connects two positions exactly when some set of positions that no link leaves has just
// one of them. So this says that a chain connects each position to the top of its group.
pub spec fn joins_only_by_chains(log: ClickLog, link_clicks: Int, groups: [Size]) -> Bool {
  every side: Set<Int> {
    if no_link_leaves(log, link_clicks, side) {
      every at in 0..groups.size { side.has(at + 1) == side.has(groups[at]) }
    }
  }
}

pub spec fn no_link_leaves(log: ClickLog, link_clicks: Int, side: Set<Int>) -> Bool {
  every query: Text, item: Text, a: Int, b: Int {
    if is_link(log, link_clicks, query, item, a, b) { side.has(a) == side.has(b) }
  }
}

// The rest only serves the proof.

spec fn are_joined(sets: UnionFind, a: Int, b: Int) -> Bool {
  sets.smallest_in_set(a) == sets.smallest_in_set(b)
}

// The sets count from 0, which isn't a position.
spec fn leaves_zero_alone(sets: UnionFind) -> Bool {
  every position: Int {
    if position >= 1 { sets.smallest_in_set(position) >= 1 }
  }
}

spec fn has_only_merged(before: UnionFind, after: UnionFind) -> Bool {
  every a: Int, b: Int {
    if are_joined(before, a, b) { are_joined(after, a, b) }
  }
}

spec fn has_joined(
  log: ClickLog,
  link_clicks: Int,
  query: Str,
  item: Str,
  sets: UnionFind,
) -> Bool {
  every a: Int, b: Int {
    if is_link(log, link_clicks, query, item, a, b) { are_joined(sets, a, b) }
  }
}

spec fn no_set_leaves(sets: UnionFind, side: Set<Int>) -> Bool {
  every position: Int {
    side.has(position) == side.has(sets.smallest_in_set(position))
  }
}

spec fn is_justified(log: ClickLog, link_clicks: Int, sets: UnionFind) -> Bool {
  every side: Set<Int> {
    if no_link_leaves(log, link_clicks, side) { no_set_leaves(sets, side) }
  }
}
