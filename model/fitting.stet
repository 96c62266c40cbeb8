// A fitted model, and what it says about positions.

// This has a release prove each index and each Chance here, and in the parts.
must only panic explicitly

part caution, ordering, ranges, ranking, serving, tallies, verdicts, lemmas/estimates, lemmas/moves

import ./chance { Chance, Ratio, chance_from, ratio_from_log, ratio_of }
import ./click_log {
  ClickLog, Counts, Placements, part_is_within_total, total, total_is_exact, were_all_shown,
}
import ./curve { Curve, Doubts, Exposure, NotSettled, Share, contrast, estimate_curve }
import ./grouping {
  LinkClicks, are_named_by_top, find_groups, joins_only_by_chains, keeps_links_together,
}

pub data Options {
  // Raise this so that a stray click or two can't make positions comparable.
  link_clicks: LinkClicks = 1,
  // Each item starts as if it had been seen this many times, and had its group's average appeal.
  // That keeps one lucky click from putting it first. 0 turns it off.
  smoothing: Size = 5,
  max_rounds: Size = 200,
}

pub type Model {
  // The log as it was when the model was fitted.
  pub readonly log: ClickLog,
  pub readonly options: Options,
  // These have an entry for each position, from the top down.
  group_tops: List<Size>,
  exposures: List<Exposure>,
  // The logarithms of the examinations, which hold even where an exposure is out of a float's
  // range.
  levels: List<F64>,
  // Keyed by each group's top position.
  summaries: Map<Size, GroupSummary>,
  doubts: Doubts,
}
  claim @group_tops.size == @log.positions.size and @exposures.size == @log.positions.size
  claim @levels.size == @log.positions.size
  claim are_summarized(@group_tops, @summaries)
  claim are_named_by_top(@group_tops)
  claim keeps_links_together(@log, @options.link_clicks, @group_tops)
  claim joins_only_by_chains(@log, @options.link_clicks, @group_tops)

// A group's number of positions, and its totals over all queries and items.
type GroupSummary { size: Int = 0, clicks: F64 = 0.0, looks: F64 = 0.0 }
  claim @clicks >= 0.0 and @looks >= 0.0

// Positions that can be compared with each other, and with no others. `top` is the first of them,
// and serves as the group's name.
pub data Group { top: Size, curve: List<CurvePoint> }

pub data CurvePoint {
  position: Size,
  counts: Counts,
  // The chance of being examined, taking that of the group's most examined position as 1. It's none
  // for a position that's alone in its group, where the log can't tell examination from appeal.
  examination: Chance?,
}

// Estimates the position curve and the items' appeal. The log can go on being added to and fitted
// again, which doesn't change the models that it has already given.
pub fn Model.fit(take log: ClickLog, options: Options = Options {}) -> Model fails NotSettled {
  claim if succeeds { identical(result.log, old log) and result.options == options }

  group_tops = find_groups(log, options.link_clicks)
  Curve { exposures, levels, doubts } = estimate_curve(log, group_tops, options.max_rounds)
  summaries = summarize(log.positions, group_tops, exposures)
  Model { log, options, group_tops, exposures, levels, summaries, doubts }
}

fn summarize(
  positions: [Counts],
  group_tops: [Size],
  exposures: [Exposure],
) -> Map<Size, GroupSummary> {
  proved require group_tops.size == positions.size, exposures.size == positions.size

  claim are_summarized(group_tops, result)

  var summaries = Map<Size, GroupSummary>()
  for index, top in group_tops {
    invariant every group: Size {
      (summaries.get(group)?.size else 0) == group_tops[..index].count(other => other == group)
    }

    summaries.get_or_insert(top, GroupSummary {}).add(positions[index], exposures[index])
  }

  summaries
}

fn GroupSummary.add(edit self, counts: Counts, exposure: Exposure) {
  prove F64(counts.clicks) >= 0.0
  @size += 1
  @clicks += F64(counts.clicks)
  @looks += expected_looks(counts, exposure)
}

// One impression at the group's top position counts as one look.
fn expected_looks(counts: Counts, exposure: Exposure) -> F64 {
  claim result >= 0.0

  F64(counts.impressions) * exposure.of_top
}

// The top position of a position's group, or none if no list was that long.
pub fn Model.group_of(self, position: Int) -> Size? {
  claim (result is not none) == (1 <= position <= @log.positions.size)

  if 1 <= position <= @group_tops.size { @group_tops[position - 1] } else { none }
}

pub fn Model.are_comparable(self, a: Int, b: Int) -> Bool {
  @group_of(a) is not none and @group_of(a) == @group_of(b)
}

// The position curve, in one piece for each group. Groups and their positions go from the top down.
pub fn Model.groups(self) -> List<Group> {
  claim every group in result {
    every point in group.curve {
      @group_of(point.position) == group.top
        and point.counts == @log.position_counts(point.position)
    }
  }

  // No position is left out, and none comes twice.
  claim every position in 1..=@log.positions.size {
    any group in result {
      any point in group.curve { point.position == position }
    }
  }

  claim every at in 0..result.size {
    every above in 0..at { result[above].top < result[at].top }
  }

  claim every group in result {
    group.curve.size > 0 and group.curve[0].position == group.top
  }

  claim every group in result {
    every at in 0..group.curve.size {
      every above in 0..at { group.curve[above].position < group.curve[at].position }
    }
  }

  // An examination is given just where there's another position to compare it with.
  claim every group in result {
    every point in group.curve { (point.examination is none) == (group.curve.size == 1) }
  }

  positions = List.filled_by(@group_tops.size, index => index + 1)
  prove every position in 1..=@group_tops.size { positions[position - 1] == position }
  by_group = @split_by_group(positions)
  prove every top, members in by_group { @are_members(top, members) }
  prove every position in 1..=@group_tops.size { by_group.has(@group_tops[position - 1]) }
  tops = sorted_groups(by_group)
  groups = tops.map(top => @group(top, by_group[top]))
  prove every at, top in tops { groups[at].top == top }
  prove every position in 1..=@group_tops.size { tops.has(@group_tops[position - 1]) }
  prove every position in 1..=@group_tops.size {
    any group in groups { @is_in(position, group.top) }
  }

  groups
}

fn Model.group(self, top: Size, members: [Int]) -> Group {
  proved require @are_members(top, members)

  claim result.top == top and result.curve.size == members.size
  claim every at, point in result.curve {
    point.position == members[at]
      and point.counts == @log.position_counts(point.position)
      and (point.examination is none) == (members.size == 1)
  }

  claim every position in 1..=@group_tops.size {
    if @is_in(position, top) {
      any point in result.curve { point.position == position }
    }
  }

  claim result.curve[0].position == top

  curve = members.map(position => CurvePoint {
    position,
    counts: @log.position_counts(position),
    examination: if members.size > 1 { @exposures[position - 1].of_peak } else { none },
  })

  prove @is_in(members[0], top) and @is_in(top, top) and members.has(top)
  Group { top, curve }
}

fn Model.split_by_group(self, positions: [Int]) -> Map<Size, List<Int>> {
  proved require every position in positions { 1 <= position <= @group_tops.size }
  proved require is_rising(positions)

  claim @is_split(positions, result)

  var by_group = Map<Size, List<Int>>()
  for at, position in positions {
    invariant @is_split(positions[..at], by_group)

    by_group.get_or_insert(@group_tops[position - 1], []).push(position)
  }

  by_group
}

fn sorted_groups<T: Any>(by_group: Map<Size, T>) -> List<Size> {
  claim every group in result { by_group.has(group) }
  claim every group, _ in by_group { result.has(group) }
  claim every at in 0..result.size {
    every above in 0..at { result[above] < result[at] }
  }

  by_group.keys().sorted()
}

spec fn Model.is_in(self, position: Int, group: Int) -> Bool {
  1 <= position <= @log.positions.size and @group_of(position) is some(top) and top == group
}

spec fn are_summarized(group_tops: [Size], summaries: Map<Size, GroupSummary>) -> Bool {
  every top in group_tops {
    summaries.get(top) is some(summary) and summary.size == group_tops.count(other => other == top)
  }
}
