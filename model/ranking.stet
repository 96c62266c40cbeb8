// What a model says about items. Each answer is worked out from the item's counts and the curve.

part of fitting

// An item has an estimate for each group that it was shown in, from the top group down. They're on
// different scales, so they can't be merged into one.
pub type Appeal = unknown | known(List<Estimate>)

pub data Estimate {
  item: Text,
  // The group's top position. Compare only estimates that have the same one.
  group: Size,
  // The item's counts at that group's positions.
  counts: Counts,
  // The chance of a click if the item were shown at the group's most examined position.
  chance: Chance,
  // False if the group has just one position, whose advantage is then still part of the chance.
  is_corrected: Bool,
}

// A query's items in one group, the most attractive first. Ties go by name.
pub data Ranking { group: Size, items: List<Estimate> }

pub fn Model.appeal(self, query: Str, item: Str) -> Appeal {
  claim (result is :unknown)
    == every position: Int { @log.counts_at(query, item, position).impressions == 0 }

  prove if @log.placements(query, item) is some(found) {
    @log.counts_at(query, item, found.key_at(0)).impressions > 0
  }

  placements = @log.placements(query, item) else return :unknown
  :known(@estimates(item, placements).sorted_by(estimate => estimate.group))
}

// One ranking for each group that the query's items were shown in, from the top group down. There
// are none for a query that the log hasn't seen.
pub fn Model.rankings(self, query: Str) -> List<Ranking> {
  // Items are only ranked together if they were shown at positions that can be compared.
  claim every ranking in result {
    every estimate in ranking.items {
      estimate.group == ranking.group and @was_shown_in(query, estimate.item, ranking.group)
    }
  }

  items = @log.queries.get(query) else return []
  var estimates = List<Estimate>()
  for item, placements in items {
    invariant every estimate in estimates { @was_shown_in(query, estimate.item, estimate.group) }

    estimates.append(@estimates(item, placements))
  }

  by_group = estimates.group_by(estimate => estimate.group)
  by_group.keys().sorted().map(group => Ranking { group, items: best_first(by_group[group]) })
}

fn Model.estimates(self, item: Str, placements: Placements) -> List<Estimate> {
  claim every estimate in result {
    estimate.item == item
      and any position, _ in placements { @group_of(position) == estimate.group }
  }

  // Sorting makes the sums round the same way, whatever order the lists were recorded in.
  positions_by_group = placements.keys().sorted().group_by(position => @group_tops[position - 1])
  prove every group, positions in positions_by_group {
    positions.size > 0 and placements.has(positions[0]) and @group_of(positions[0]) == group
  }

  positions_by_group.map((group, positions) => {
    summary = @summaries[group]
    counts = total(positions.map(position => placements[position]))
    looks =
      positions.sum(position => F64(placements[position].impressions) * @examination[position - 1])
    Estimate {
      item,
      group,
      counts,
      chance: smoothed_appeal(counts.clicks, looks, summary.average_appeal, @options.smoothing),
      is_corrected: summary.size > 1,
    }
  })
}

// `looks` is how many times the item is expected to have been seen. It was certainly seen whenever
// it was clicked, so a click at a rarely examined position isn't worth more than one look.
fn smoothed_appeal(clicks: Int, looks: F64, average: Chance, smoothing: Size) -> Chance {
  chance_of(F64(clicks) + F64(smoothing) * average, max(looks, F64(clicks)) + F64(smoothing))
}

spec fn Model.was_shown_in(self, query: Str, item: Str, group: Int) -> Bool {
  any position: Int {
    @log.counts_at(query, item, position).impressions > 0 and @group_of(position) == group
  }
}
