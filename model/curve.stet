// Estimates how often each position is examined.
//
// An item is clicked when its position is examined and it appeals, so its expected clicks at a
// position are impressions × examination × appeal. The estimate is the curve for which every item
// and every position is expected to have just the clicks that it had. Each round works out the
// appeals from the curve, and then the curve from the appeals.
//
// The fit puts no prior or cap on the appeals. Either would make rarely shown items look more alike
// than they are, and the curve would then take the credit for good items being shown first.

import ./chance { Chance }
import ./click_log { ClickLog }

// The estimates were still moving after this many rounds.
pub data NotSettled { max_rounds: Size }

NotSettled is Shown {
  fn text(self) -> Text {
    "the position curve hadn't settled when max_rounds ({@max_rounds}) ran out"
  }
}

// The fit ends when a round changes no examination by more than about this fraction.
const tolerance = 1e-6

// An item at one position, whose index counts from 0.
data Cell { index: Size, impressions: F64, clicks: F64 }

// An item that was clicked, with its cells at two or more positions of one group. No other item
// says anything about the curve, since some appeal explains its clicks whatever the curve is.
data SharedItem { cells: List<Cell>, clicks: F64 }

// Returns each position's examination, from the top down, where the highest in each group is 1.
// Clicks only show the product of examination and appeal, so that scale is a convention.
pub fn estimate_curve(log: ClickLog, groups: [Size], max_rounds: Size) -> List<Chance>
    fails NotSettled {
  claim if succeeds { result.size == groups.size }

  levels = fit_levels(shared_items(log, groups), groups, max_rounds)
  var peaks = Map<Size, F64>()
  for index, group in groups {
    edit peak = peaks.get_or_insert(group, levels[index])
    peak = max(peak, levels[index])
  }

  List.filled_by(groups.size, index => Chance((levels[index] - peaks[groups[index]]).exp()))
}

fn shared_items(log: ClickLog, groups: [Size]) -> List<SharedItem> {
  var shared_items = List<SharedItem>()
  for _, items in log.queries {
    for _, placements in items {
      if placements.size < 2 { continue }
      all_cells = placements.map((position, counts) => Cell {
        index: position - 1,
        impressions: F64(counts.impressions),
        clicks: F64(counts.clicks),
      })

      for _, cells in all_cells.group_by(cell => groups[cell.index]) {
        clicks = cells.sum(cell => cell.clicks)
        if cells.size >= 2 and clicks > 0.0 { shared_items.push(SharedItem { cells, clicks }) }
      }
    }
  }

  shared_items
}

// A position's level is the logarithm of its examination, which can't underflow as a long chain of
// ratios could.
fn fit_levels(items: [SharedItem], groups: [Size], max_rounds: Size) -> List<F64> {
  var levels = List.filled(groups.size, 0.0)
  for _ in 0..max_rounds {
    var actual = List.filled(groups.size, 0.0), expected = List.filled(groups.size, 0.0)
    for item in items {
      appeal = item.clicks / item.cells.sum(cell => cell.impressions * levels[cell.index].exp())
      for cell in item.cells {
        actual[cell.index] += cell.clicks
        expected[cell.index] += cell.impressions * levels[cell.index].exp() * appeal
      }
    }

    var largest_step = 0.0
    for index, edit level in levels {
      if actual[index] == 0.0 { continue }
      step = (actual[index] / expected[index]).ln()
      level += step
      largest_step = max(largest_step, step.abs())
    }

    if largest_step <= tolerance { return levels }
  }

  fail NotSettled { max_rounds }
}
