import random
import ./grouping { find_groups }
import ./helpers { are_near, record_many }

fn curve_of(log: ClickLog) -> List<F64> {
  estimate_curve(log, find_groups(log, 1), 200).exposures.map(exposure => F64(exposure.of_peak))
}

expect curve_of(ClickLog()).is_empty()

test "a swap shows how much of an item's lead is down to its position" {
  var log = ClickLog()
  record_many(edit log, "boots", 100, [("red", 40), ("blue", 20)])
  record_many(edit log, "boots", 20, [("blue", 16), ("red", 2)])
  expect are_near(curve_of(log), [1.0, 0.25], 1e-5)
}

test "each group has its own scale, and needn't peak at its top" {
  var log = ClickLog()
  record_many(edit log, "boots", 10, [("a", 4), ("b", 4), ("c", 2), ("d", 4)])
  record_many(edit log, "boots", 10, [("b", 8), ("a", 2), ("d", 1), ("c", 8)])
  expect are_near(curve_of(log), [1.0, 0.5, 0.25, 1.0], 1e-5)
}

test "a fit that runs out of rounds says so" {
  var log = ClickLog()
  record_many(edit log, "boots", 10, [("red", 8), ("blue", 1)])
  record_many(edit log, "boots", 10, [("blue", 4), ("red", 2)])
  expect estimate_curve(log, [1, 1], 1) fails NotSettled { max_rounds: 1 }
}

test "the curve is right even if no query is asked more than twice" {
  examination = [1.0, 0.4]
  names = ["red", "blue"]
  var log = ClickLog(), rng = random.new(1)
  for query in 0..10_000 {
    appeals = [rng.float(), rng.float() / 2.0]
    for order in [[0, 1], [1, 0]] {
      var clicked = List<Int>()
      for at, item in order {
        if rng.chance(examination[at] * appeals[item]) { clicked.push(at + 1) }
      }

      log.record("{query}", order[..].map(item => names[item]), clicked)
    }
  }

  expect are_near(curve_of(log), examination, 0.02)
}

// An item whose clicks are just what a curve predicts. Each row is an index and its impressions.
fn exact_item(curve: [F64], appeal: F64, rows: [(Size, F64)]) -> SharedItem {
  cells = rows.map(((index, impressions)) => Cell {
    index,
    impressions,
    clicks: impressions * curve[index] * appeal,
  })

  SharedItem(cells)
}

// Fits positions that are all in one group, and returns their examination relative to the first.
fn ratios(take items: List<SharedItem>, position_count: Size) -> List<F64> {
  levels = fit_levels(edit items, List.filled(position_count, Size(1)), 200)
  levels.map(level => (level - levels[0]).exp())
}

test "a few swaps among very many lists are enough" {
  usual = each(1e3, 1e6, 1e9, 1e12)
  curve = [1.0, 0.25]
  items = [
    exact_item(curve, 0.4, [(0, usual), (1, 10.0)]),
    exact_item(curve, 0.8, [(1, usual), (0, 10.0)]),
  ]

  expect are_near(ratios(items, 2), curve, 1e-7)
}

test "a single weak link joins two busy pairs of positions" {
  busy = each(1e3, 1e6, 1e9)
  curve = [1.0, 0.5, 0.2, 0.1]
  items = [
    exact_item(curve, 0.5, [(0, busy), (1, busy)]),
    exact_item(curve, 0.5, [(1, 20.0), (2, 10.0)]),
    exact_item(curve, 0.5, [(2, busy), (3, busy)]),
  ]

  expect are_near(ratios(items, 4), curve, 1e-7)
}

test "swaps of neighbors carry the curve down a long list" {
  curve = List.filled_by(300, index => 1.0 / F64(index + 1))
  items = List.filled_by(299, index => exact_item(curve, 0.5, [(index, 1e4), (index + 1, 1e4)]))
  expect are_near(ratios(items, 300), curve, 1e-7)
}

// Counts of any size from 1 to 10^digits, which needn't agree with any curve.
fn wild_cell(edit rng: random.Rng, index: Size, least_clicks: F64, digits: F64 = 9.0) -> Cell {
  impressions = (10.0).pow(digits * rng.float()).floor()
  clicks = max((impressions + 1.0).pow(rng.float()).floor() - 1.0, least_clicks)
  Cell { index, impressions, clicks }
}

// An item at any few positions, which was clicked at one of them at least.
fn wild_item(
  edit rng: random.Rng,
  position_count: Size,
  most_cells: Size,
  digits: F64 = 9.0,
) -> SharedItem {
  indexes =
    rng.sample(List.filled_by(position_count, index => index), 2 + rng.below(most_cells - 1))
  SharedItem(
    indexes.map(
      index => wild_cell(edit rng, index, if index == indexes[0] { 1.0 } else { 0.0 }, digits)
    )
  )
}

// Links each position to some position above it, and then adds a few wild items.
fn wild_group(edit rng: random.Rng, position_count: Size) -> List<SharedItem> {
  var items = List<SharedItem>()
  for index in 1..position_count {
    items.push(SharedItem([
      wild_cell(edit rng, rng.below(index), 1.0),
      wild_cell(edit rng, index, 1.0),
    ]))
  }

  for _ in 0..rng.below(6) {
    items.push(wild_item(edit rng, position_count, position_count))
  }

  items
}

// Links each position to the next.
fn wild_chain(edit rng: random.Rng, position_count: Size, digits: F64 = 9.0) -> List<SharedItem> {
  List.filled_by(position_count - 1, index => SharedItem([
    wild_cell(edit rng, index, 1.0, digits),
    wild_cell(edit rng, index + 1, 1.0, digits),
  ]))
}

// The fit has to settle where each position is expected to have the clicks that it had.
fn expect_settles(items: [SharedItem], position_count: Size) {
  curve = ratios(items, position_count)
  var actual = List.filled(position_count, 0.0), expected = List.filled(position_count, 0.0)
  for item in items {
    looks = item.cells.sum(cell => cell.impressions * curve[cell.index])
    for cell in item.cells {
      actual[cell.index] += cell.clicks
      expected[cell.index] += item.clicks * cell.impressions * curve[cell.index] / looks
    }
  }

  for index, clicks in actual { expect (expected[index] / clicks - 1.0).abs() <= 1e-6 }
}

test "wild and contradictory counts settle where each position has the clicks it should" (
  seed: u32,
) {
  var rng = random.new(seed)
  position_count = 2 + rng.below(8)
  items = wild_group(edit rng, position_count)
  expect_settles(items, position_count)
}

test "a chain of a hundred wild links settles" {
  var rng = random.new(each(0..10))
  var items = wild_chain(edit rng, 100, digits: 7.0)
  for _ in 0..2 {
    items.push(wild_item(edit rng, 100, most_cells: 4, digits: 7.0))
  }

  expect_settles(items, 100)
}

test "a chain of a hundred links with counts of up to a billion settles" {
  var rng = random.new(1882)
  var items = wild_chain(edit rng, 100)
  for _ in 0..rng.below(6) { items.push(wild_item(edit rng, 100, most_cells: 4)) }
  expect_settles(items, 100)
}

// Each link says that the next position is examined less, and the last comes round to the first.
// The weakest links take the strain, and the levels between two of those are barely determined.
fn contradictory_ring(edit rng: random.Rng, position_count: Size) -> List<SharedItem> {
  var items = List<SharedItem>()
  steepest = (10.0).pow(3.0 * rng.float())
  busiest = (10.0).pow(6.0 * rng.float())
  weakest = (busiest.pow(rng.float()) / 2.0).ceil()
  weak_links = rng.sample(List.filled_by(position_count, index => index), 2 + rng.below(3))
  for index in 0..position_count {
    clicks = weakest + if weak_links.has(index) { 0.0 } else { (busiest * rng.float()).ceil() }
    impressions = (clicks * steepest.pow(rng.float())).ceil()
    items.push(SharedItem([
      Cell { index, impressions: clicks, clicks },
      Cell { index: (index + 1) % position_count, impressions, clicks },
    ]))
  }

  items
}

test "a ring of links that contradict each other settles" (seed: u32) {
  var rng = random.new(seed)
  position_count = 4 + rng.below(40)
  expect_settles(contradictory_ring(edit rng, position_count), position_count)
}

test "levels that aren't numbers give no curve, and no panic" {
  expect exposures([0.0, each(0.0 / 0.0, F64.infinity())], [1, 1]) is none
}

expect "{NotSettled { max_rounds: 3 }}"
  == "the position curve hadn't settled when max_rounds (3) ran out"
