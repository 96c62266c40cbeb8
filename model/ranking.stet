// What a model says about items. Each answer is worked out from the item's counts and the curve.

part of fitting

// An item has an estimate for each group that it was shown in, from the top group down. They're on
// different scales, so they can't be merged into one.
pub type Appeal = unknown | known(List<Estimate>)

pub data Estimate {
  item: Text,
  // The group's top position. Compare only estimates that have the same one.
  group: Size,
  // The item's counts at that group's positions.
  counts: Counts,
  // The chance of a click if the item were shown at the group's top position.
  chance: Chance,
  // What rankings go by. It's the same as the chance, except that it goes on above 1 where the item
  // seems to have had more clicks than looks.
  score: Ratio,
  // False if the group has just one position, whose advantage is then still part of the chance.
  is_corrected: Bool,
}

// A query's items in one group, the most attractive first. Ties go by name.
pub data Ranking { group: Size, items: List<Estimate> }

pub fn Model.appeal(self, query: Str, item: Str) -> Appeal {
  claim (result is :unknown)
    == every position: Int { @log.counts_at(query, item, position).impressions == 0 }
  claim if result is :known(estimates) { @are_all_estimates(query, item, estimates) }

  placements = @log.placements(query, item) else return :unknown
  :known(@estimates(query, item, placements))
}

// One ranking for each group that the query's items were shown in, from the top group down. There
// are none for a query that the log hasn't seen.
pub fn Model.rankings(self, query: Str) -> List<Ranking> {
  // Items are only ranked together if they were shown at positions that can be compared.
  claim every ranking in result {
    every estimate in ranking.items {
      estimate.group == ranking.group and @was_shown_in(query, estimate.item, ranking.group)
    }
  }

  claim every ranking in result {
    every estimate in ranking.items { @is_exact(query, estimate) }
  }

  // No item is left out of a group that it was shown in.
  claim every item: Text, position: Int {
    if @log.counts_at(query, item, position).impressions > 0 {
      any ranking in result {
        @is_in(position, ranking.group) and any estimate in ranking.items { estimate.item == item }
      }
    }
  }

  // No group or item comes twice, and no ranking is empty.
  claim every at in 0..result.size {
    every above in 0..at { result[above].group < result[at].group }
  }

  claim every ranking in result {
    ranking.items.size > 0 and ranking.items.all_distinct(estimate => estimate.item)
  }

  claim every ranking in result { is_best_first(ranking.items) }

  // So the chances fall too.
  claim every ranking in result { have_falling_chances(ranking.items) }

  rankings = into_rankings(@query_estimates(query))
  prove every ranking in rankings { have_falling_chances(ranking.items) } by {
    chances_follow_scores(ranking.items)
  }

  rankings
}

fn into_rankings(estimates: [Estimate]) -> List<Ranking> {
  proved require estimates.all_distinct(estimate => (estimate.item, estimate.group))

  claim every ranking in result { is_group_of(estimates, ranking.group, ranking.items) }
  claim every ranking in result { is_best_first(ranking.items) }
  claim every estimate in estimates {
    any ranking in result { ranking.group == estimate.group }
  }

  claim every at in 0..result.size {
    every above in 0..at { result[above].group < result[at].group }
  }

  by_group = estimates.group_by(estimate => estimate.group)
  prove every group, members in by_group { is_group_of(estimates, group, members) }
  groups = sorted_groups(by_group)
  rankings = groups.map(group => Ranking { group, items: best_first(by_group[group]) })
  prove every at, group in groups { rankings[at].group == group }
  prove every estimate in estimates { groups.has(estimate.group) }
  rankings
}

fn Model.query_estimates(self, query: Str) -> List<Estimate> {
  claim every estimate in result { @is_exact(query, estimate) }
  claim every item: Text { @covers(query, item, result) }
  claim result.all_distinct(estimate => (estimate.item, estimate.group))

  items = @log.queries.get(query) else return []
  var estimates = List<Estimate>()
  for item, placements in items {
    invariant every estimate in estimates {
      @is_exact(query, estimate) and not _rest.has(estimate.item)
    }

    invariant every done: Text {
      if not _rest.has(done) { @covers(query, done, estimates) }
    }

    invariant estimates.all_distinct(estimate => (estimate.item, estimate.group))

    estimates.append(@estimates(query, item, placements))
  }

  estimates
}

fn Model.estimates(self, query: Str, item: Str, placements: Placements) -> List<Estimate> {
  proved require @are_placements(query, item, placements)

  claim @are_all_estimates(query, item, result)

  tallies = @tallies(query, item, placements)
  estimates = tallies.map(tally => @estimate(query, item, tally))
  prove every position, _ in placements {
    any estimate in estimates { @is_in(position, estimate.group) }
  }

  estimates
}

fn Model.estimate(self, _query: Str, item: Str, tally: Tally) -> Estimate {
  proved require @is_exact_tally(_query, item, tally)

  claim result.item == item and result.group == tally.group and @is_exact(_query, result)

  var looks = 0.0
  for spot in tally.spots {
    invariant looks >= 0.0

    looks += expected_looks(spot.counts, @exposures[spot.position - 1])
  }

  summary = @summaries[tally.group]
  average = chance_from(ratio_of(summary.clicks, summary.looks))
  score = smoothed_appeal(tally.counts.clicks, looks, average, @options.smoothing)
  Estimate {
    item,
    group: tally.group,
    counts: tally.counts,
    chance: chance_from(score),
    score,
    is_corrected: summary.size > 1,
  }
}

// `looks` is how many times the item is expected to have been seen. A weak link can put that far
// under the clicks for many items at once, so capping the result would lose their order.
fn smoothed_appeal(clicks: Int, looks: F64, average: Chance, smoothing: Size) -> Ratio {
  proved require clicks >= 0, looks >= 0.0

  ratio_of(F64(clicks) + F64(smoothing) * average, looks + F64(smoothing))
}

// Being shown higher up means more looks. Without more clicks, those never raise a score.
pub proof fn looks_alone_never_help(
  clicks: Int,
  few: F64,
  many: F64,
  average: Chance,
  smoothing: Size,
) {
  require clicks >= 0, 0.0 <= few <= many

  claim smoothed_appeal(clicks, many, average, smoothing)
    <= smoothed_appeal(clicks, few, average, smoothing)
}

// Whether there's one exact estimate for each group that the item was shown in, from the top down.
spec fn Model.are_all_estimates(self, query: Str, item: Str, estimates: [Estimate]) -> Bool {
  (every estimate in estimates { estimate.item == item and @is_exact(query, estimate) })
    and @covers(query, item, estimates)
    and every at in 0..estimates.size {
      every above in 0..at { estimates[above].group < estimates[at].group }
    }
}

// Whether the item has an estimate for every position where it was shown.
spec fn Model.covers(self, query: Str, item: Str, estimates: [Estimate]) -> Bool {
  every position: Int {
    if @log.counts_at(query, item, position).impressions > 0 {
      any estimate in estimates { estimate.item == item and @is_in(position, estimate.group) }
    }
  }
}

// Whether the item was shown in the estimate's group, and has just its counts from there. It's
// only called corrected if the group has more than one position, and its chance is its score, up
// to 1.
spec fn Model.is_exact(self, query: Str, estimate: Estimate) -> Bool {
  @was_shown_in(query, estimate.item, estimate.group)
    and @log.adds_up_to(
      estimate.counts,
      query,
      estimate.item,
      position => @is_in(position, estimate.group),
    )
    and estimate.is_corrected == (@group_tops.count(top => top == estimate.group) > 1)
    and estimate.chance == min(F64(estimate.score), 1.0)
}

spec fn Model.was_shown_in(self, query: Str, item: Str, group: Int) -> Bool {
  any position: Int {
    @log.counts_at(query, item, position).impressions > 0 and @is_in(position, group)
  }
}
