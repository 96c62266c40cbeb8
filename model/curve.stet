// Estimates how often each position is examined.
//
// An item is clicked when its position is examined and it appeals, so its expected clicks at a
// position are impressions × examination × appeal. The estimate is the curve for which every item
// and every position is expected to have just the clicks that it had. Each round works out the
// appeals from the curve, and then the curve from the appeals.
//
// The fit puts no prior or cap on the appeals. Either would make rarely shown items look more alike
// than they are, and the curve would then take the credit for good items being shown first.

part budget, doubt, edges, solver

import math { dot }
import ./chance { Chance, Ratio }
import ./click_log { ClickLog }
import ./linear
import ./network { Folded, Network, fold_cost }

// The estimates were still moving after this many rounds.
pub data NotSettled { max_rounds: Size }

NotSettled is Shown {
  fn text(self) -> Text {
    "the position curve hadn't settled when max_rounds ({@max_rounds}) ran out"
  }
}

// The fit ends when a round changes no ratio of examinations by more than this fraction. By then
// each round squares the error, so what's left is far smaller.
const tolerance = 1e-6

// Where links contradict each other, a wide range of levels can fit equally well, and rounding
// keeps them moving. So the fit also ends when its promise stops falling, once that's under this.
// The step is then less than a thousandth of the log's own margin of error.
const negligible_promise = 1e-6

// A round's change in levels. `promise` is twice the gain in log-likelihood that it's expected to
// bring, which is also the square of its length in standard errors.
data Step { values: List<F64>, is_complete: Bool, promise: F64 }

// An item at one position, whose index counts from 0. `expected` is the number of clicks that the
// current estimates predict.
data Cell { index: Size, impressions: F64, clicks: F64, expected: F64 = 0.0 }

// An item that was clicked, with its cells at two or more positions of one group. No other item
// says anything about the curve, since some appeal explains its clicks whatever the curve is.
data SharedItem {
  // From the top position down.
  cells: List<Cell>,
  clicks: F64,
  // Which of the cells expects the most clicks.
  busiest: Size = 0,
}

fn SharedItem.new(take cells: List<Cell>) -> SharedItem {
  cells.sort_by_int(cell => cell.index)
  clicks = cells.sum(cell => cell.clicks)
  SharedItem { cells, clicks }
}

// How often a position is examined. Clicks only show the product of examination and appeal, so
// that's only known next to another position of its group.
pub data Exposure {
  // Next to the most examined position, so that the curve can be reported as chances.
  of_peak: Chance,
  // Next to the top position. Items are measured by this, since the top is in the most lists, while
  // one lucky click can make a rare position seem to be the peak.
  of_top: Ratio,
}

// The lists have an entry for each position, from the top down.
pub data Curve { exposures: List<Exposure>, levels: List<F64>, doubts: Doubts }

pub fn estimate_curve(log: ClickLog, groups: [Size], max_rounds: Size) -> Curve fails NotSettled {
  claim if succeeds {
    result.exposures.size == groups.size and result.levels.size == groups.size
  }

  // Positions below the last link are left out, and so are queries that have no clicks. Lists for
  // those queries then can't change how any answer is found, or how it rounds.
  var items = shared_items(log, groups)
  linked = groups[..last_linked_position(groups)]
  var levels = fit_levels(edit items, linked, max_rounds)
  max_span = span_for_doubts(items, linked.size)
  var doubts = Doubts(items, levels, linked, max_span)
  doubts.prepare_for(clicked_query_count(log), linked)

  levels.grow_to(groups.size, 0.0)
  Curve { exposures: exposures(levels, groups) else fail NotSettled { max_rounds }, doubts, levels }
}

fn last_linked_position(groups: [Size]) -> Size {
  var last: Size = 0
  for index, top in groups {
    if top != index + 1 { last = index + 1 }
  }

  last
}

fn clicked_query_count(log: ClickLog) -> Size {
  log.queries.count((_, items) => {
    items.any((_, placements) => placements.any((_, counts) => counts.clicks > 0))
  })
}

// Returns none if a level has run off to infinity or isn't a number. No log is known to do that,
// but the prover can't follow `exp`, and a caller can handle a failure better than a panic.
fn exposures(levels: [F64], groups: [Size]) -> List<Exposure>? {
  proved require levels.size == groups.size

  claim never panics
  claim if result is some(curve) { curve.size == groups.size }

  var peaks = Map<Size, F64>()
  for index, group in groups {
    edit peak = peaks.get_or_insert(group, levels[index])
    peak = max(peak, levels[index])
  }

  var curve = List<Exposure>()
  for index, group in groups {
    // A long chain of links can rise further than a float can hold.
    of_top = try Ratio.of(min(levels[index].exp(), F64.max_value()))
    curve.push(Exposure { of_peak: try Chance.of((levels[index] - peaks[group]).exp()), of_top })
  }

  curve
}

fn shared_items(log: ClickLog, groups: [Size]) -> List<SharedItem> {
  var shared_items = List<SharedItem>()
  for _, items in log.queries {
    for _, placements in items {
      if placements.size < 2 { continue }
      all_cells = placements.map((position, counts) => Cell {
        index: position - 1,
        impressions: F64(counts.impressions),
        clicks: F64(counts.clicks),
      })

      for _, cells in all_cells.group_by(cell => groups[cell.index]) {
        if cells.size >= 2 and cells.any(cell => cell.clicks > 0.0) {
          shared_items.push(SharedItem(cells))
        }
      }
    }
  }

  shared_items
}

// A position's level is the logarithm of its examination, which can't underflow as a long chain of
// ratios could. Each group's top position has a level of 0.
fn fit_levels(edit items: List<SharedItem>, groups: [Size], max_rounds: Size) -> List<F64> {
  claim if succeeds { result.size == groups.size }

  max_span = span_for_rounds(items, groups.size)
  var levels = List.filled(groups.size, 0.0), last_promise = F64.infinity()
  for _ in 0..max_rounds {
    for edit item in items { item.fit_appeal(levels) }

    step = curve_step(items, groups, max_span)
    change = largest_change(items, step.values)

    // A large step can overshoot, but this much of it always improves the fit.
    fraction = if change <= 1.0 { 1.0 } else { (1.0 + change).ln() / change }
    for index, edit level in levels { level += fraction * step.values[index] }
    has_stalled = last_promise <= step.promise <= negligible_promise
    if step.is_complete and (change <= tolerance or has_stalled) { return levels }
    last_promise = step.promise
  }

  fail NotSettled { max_rounds }
}

// The first half of a round: gives the item the appeal that explains its clicks under this curve.
fn SharedItem.fit_appeal(edit self, levels: [F64]) {
  var highest = -F64.infinity()
  for cell in @cells { highest = max(highest, levels[cell.index]) }
  for edit cell in @cells {
    cell.expected = cell.impressions * (levels[cell.index] - highest).exp()
  }

  appeal = @clicks / @cells.sum(cell => cell.expected)
  for edit cell in @cells { cell.expected *= appeal }
  @busiest = @cells.find_max_by(cell => cell.expected) else panic("a shared item has cells")
}

// The second half: finds the change in levels that gives each position the clicks that it had.
//
// This is Newton's method, which allows for how the appeals will follow. Holding them still is
// simpler, but where one list in a million is swapped, that takes millions of rounds.
//
// What an item's other cells gain, its busiest cell loses. Working that one out from the others
// keeps its rounding errors from swamping a few swaps.
fn curve_step(items: [SharedItem], groups: [Size], max_span: Int) -> Step {
  var surplus = List.filled(groups.size, 0.0)
  for item in items {
    busiest = item.cells[item.busiest].index
    for cell in item.cells {
      if cell.index == busiest { continue }
      surplus[cell.index] += cell.clicks - cell.expected
      surplus[busiest] -= cell.clicks - cell.expected
    }
  }

  linear.Solution { values, is_complete } =
    Solver(items, groups, max_span).solve(surplus, reduction: 1e-14)
  promise = dot(surplus, values)
  Step { values, is_complete, promise }
}

// The most that a step moves two positions of one item apart.
fn largest_change(items: [SharedItem], step: [F64]) -> F64 {
  var largest = 0.0
  for item in items {
    var low = F64.infinity(), high = -F64.infinity()
    for cell in item.cells {
      low = min(low, step[cell.index])
      high = max(high, step[cell.index])
    }

    largest = max(largest, high - low)
  }

  largest
}
