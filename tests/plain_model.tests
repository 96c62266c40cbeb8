// Compares the package with a slow version that works straight from a list of showings.

import math { dot }
import relevance { ClickLog, Counts, Model, Options, Verdict }
import ../model/helpers { record_at }

type Query = boots | hats
type Item = a | b | c | d
type Rows = List<(Item, Bool)> where it.size <= 5

// Lists are repeated so that an item often has the clicks that a stronger link needs.
type Times = Int where 1 <= it <= 3
type Lists = List<(Query, Rows, Times)> where it.size <= 12
type FewClicks = Int where 1 <= it <= 4

data Showing { query: Query, item: Item, position: Int, is_clicked: Bool }

// A position that's alone in its group has an examination of 1 here.
data PlainGroup { positions: List<Int>, showings: List<Showing>, curve: Map<Int, F64> }
data PlainEstimate { item: Text, counts: Counts, score: F64 }

fn log_of(lists: Lists) -> ClickLog {
  var log = ClickLog()
  for (query, rows, times) in lists {
    clicked = List.filled_by(rows.size, at => at + 1).filter(position => rows[position - 1].1)
    for _ in 0..times { log.record(query.name, rows.map(row => row.0.name), clicked) }
  }

  log
}

fn showings_of(lists: Lists) -> List<Showing> {
  var showings = List<Showing>()
  for (query, rows, times) in lists {
    for at, (item, is_clicked) in rows {
      showings.grow_by(times, Showing { query, item, position: at + 1, is_clicked })
    }
  }

  showings
}

// The positions that chains of items with enough clicks connect to this one, in order.
fn connected_to(showings: [Showing], start: Int, link_clicks: Int) -> List<Int> {
  ends = Set.of(showings).keys().filter(showing => {
    showing.is_clicked and showings.count(other => other == showing) >= link_clicks
  })

  var reached = Set.of([start]), last_size = 0
  while reached.size > last_size {
    last_size = reached.size
    for from in ends {
      for to in ends {
        is_same_item = from.query == to.query and from.item == to.item
        if is_same_item and reached.has(from.position) { reached.add(to.position) }
      }
    }
  }

  reached.keys().sorted()
}

fn counts_of(showings: [Showing]) -> Counts {
  Counts { impressions: showings.size, clicks: showings.count(showing => showing.is_clicked) }
}

// The textbook alternation, on the showings of one group. Its highest examination is 1.
fn plain_curve(showings: [Showing]) -> Map<Int, F64> {
  by_item = showings.group_by(showing => (showing.query, showing.item))
  by_position = showings.group_by(showing => showing.position)
  var curve = Map.of(showings, showing => (showing.position, 1.0))
  if curve.size == 1 { return curve }

  var appeals = Map<(Query, Item), F64>()
  loop {
    for key, rows in by_item {
      appeals[key] = F64(counts_of(rows).clicks) / rows.sum(row => curve[row.position])
    }

    var is_settled = true
    for position, rows in by_position {
      next = F64(counts_of(rows).clicks) / rows.sum(row => appeals[(row.query, row.item)])
      if (next / curve[position] - 1.0).abs() > 1e-13 { is_settled = false }
      curve[position] = next
    }

    if is_settled { break }
  }

  peak = curve.values().max_by(value => value) else panic("a group has a position")
  Map.of_pairs(curve.map((position, value) => (position, value / peak)))
}

fn plain_groups(lists: Lists, link_clicks: Int) -> List<PlainGroup> {
  all = showings_of(lists)
  shown_positions = Set.of(all.map(showing => showing.position)).keys().sorted()
  Set.of(shown_positions.map(start => connected_to(all, start, link_clicks))).map(positions => {
    showings = all.filter(showing => positions.has(showing.position))
    PlainGroup { positions, showings, curve: plain_curve(showings) }
  })
}

fn PlainGroup.looks(self, rows: [Showing]) -> F64 {
  rows.sum(row => @curve[row.position]) / @curve[@positions[0]]
}

fn PlainGroup.clicks_per_look(self, rows: [Showing]) -> F64 {
  F64(counts_of(rows).clicks) / @looks(rows)
}

// The query's items in this group, by name. Each score is a mix of the item's own clicks per look
// and the group's, which count for its looks and for the smoothing.
fn PlainGroup.estimates(self, query: Query, smoothing: Size) -> List<PlainEstimate> {
  Item.all.filter_map(item => {
    rows = @showings.filter(showing => showing.query == query and showing.item == item)
    if rows.is_empty() { return none }
    looks = @looks(rows)
    trust = looks / (looks + F64(smoothing))
    score = trust * @clicks_per_look(rows) + (1.0 - trust) * min(@clicks_per_look(@showings), 1.0)
    PlainEstimate { item: item.name, counts: counts_of(rows), score }
  })
}

// Picks out the best each time, with any that are within a billionth of it. They're given by name.
fn plain_order(estimates: [PlainEstimate]) -> List<Text> {
  best = estimates.max_by(estimate => estimate.score) else return []
  least = best.score - best.score / 1e9
  estimates.filter(estimate => estimate.score >= least).map(estimate => estimate.item)
    + plain_order(estimates.filter(estimate => estimate.score < least))
}

test "the groups and the curve match the plain version" (
  lists: Lists,
  link_clicks: FewClicks,
  smoothing: Size,
) {
  groups = Model.fit(log_of(lists), Options { link_clicks, smoothing }).groups()
  plain = plain_groups(lists, link_clicks)
  expect groups.map(group => group.curve.map(point => Int(point.position)))
    == plain.map(group => group.positions)

  for at, group in groups {
    expect group.top == plain[at].positions[0]
    for point in group.curve {
      expect point.counts
        == counts_of(plain[at].showings.filter(showing => showing.position == point.position))

      if group.curve.size == 1 {
        expect point.examination is none
      } else {
        expect point.examination is some(chance)
          and (chance - plain[at].curve[point.position]).abs() <= 1e-6
      }
    }
  }
}

fn expect_plain_rankings(model: Model, groups: [PlainGroup], smoothing: Size) {
  for query in Query.all {
    rankings = model.rankings(query.name)
    used = groups.filter(group => group.showings.any(showing => showing.query == query))
    expect rankings.map(ranking => Int(ranking.group)) == used.map(group => group.positions[0])

    for at, ranking in rankings {
      plain = used[at].estimates(query, smoothing)
      expect ranking.items.size == plain.size
      for index, estimate in ranking.items.sorted_by(estimate => estimate.item) {
        expect estimate.item == plain[index].item and estimate.group == ranking.group
        expect estimate.counts == plain[index].counts
        expect estimate.is_corrected == (used[at].positions.size > 1)
        expect (estimate.score - plain[index].score).abs() <= 1e-6
        expect (estimate.chance - min(plain[index].score, 1.0)).abs() <= 1e-6
      }

      expect ranking.items.map(estimate => estimate.item) == plain_order(plain)
    }

    for item in Item.all {
      estimates =
        rankings.flat_map(ranking => ranking.items.filter(entry => entry.item == item.name))
      expect model.appeal(query.name, item.name)
        == if estimates.is_empty() { :unknown } else { :known(estimates) }
    }
  }
}

test "the default rankings match the plain version" (lists: Lists) {
  expect_plain_rankings(Model.fit(log_of(lists)), plain_groups(lists, link_clicks: 1), smoothing: 5)
}

test "the rankings match the plain version under other options" (
  lists: Lists,
  link_clicks: FewClicks,
  any_smoothing: Size,
) {
  groups = plain_groups(lists, link_clicks)
  for smoothing in [0, 1, 5, any_smoothing] {
    model = Model.fit(log_of(lists), Options { link_clicks, smoothing })
    expect_plain_rankings(model, groups, smoothing)
  }
}

test "any options give chances between zero and one" (
  lists: Lists,
  link_clicks: relevance.LinkClicks,
  smoothing: Size,
) {
  model = Model.fit(log_of(lists), Options { link_clicks, smoothing })
  for group in model.groups() {
    expect group.curve.filter_map(point => point.examination).all(chance => 0.0 < chance <= 1.0)
  }

  for query in Query.all {
    for ranking in model.rankings(query.name) {
      expect ranking.items.all(estimate => 0.0 <= estimate.chance <= 1.0)
    }
  }
}

// Gaussian elimination, on rows that each end with their equation's right-hand side.
fn plain_solve(take rows: List<List<F64>>) -> List<F64> {
  for at in 0..rows.size {
    pivot = rows[at].map(entry => entry / rows[at][at])
    rows =
      rows.map(row => List.filled_by(row.size, column => row[column] - row[at] * pivot[column]))
    rows[at] = pivot
  }

  rows.map(row => row[rows.size])
}

// The textbook variance of a function of the curve, from the Fisher information of a Poisson
// regression. Its unknowns are the logarithms of each examination but the first, and of each
// clicked item's appeal. `slope` is how far the function moves with a position's logarithm.
fn PlainGroup.variance(self, slope: fn(Int) -> F64) -> F64 {
  free = @positions[1..]
  items = @showings
    .group_by(showing => (showing.query, showing.item))
    .values()
    .filter(rows => counts_of(rows).clicks > 0)
  slopes = free.map(position => slope(position)) + List.filled(items.size, 0.0)

  var information = slopes.map(entry => List.filled(slopes.size, 0.0) + [entry])
  for number, rows in items {
    for row in rows {
      expected = @clicks_per_look(rows) * @looks([row])
      var unknowns: List<Int> = [free.size + number]
      if free.find(row.position) is some(at) { unknowns.push(at) }
      for a in unknowns {
        for b in unknowns { information[a][b] += expected }
      }
    }
  }

  dot(slopes, plain_solve(information))
}

fn PlainGroup.rows(self, query: Query, item: Item) -> List<Showing> {
  @showings.filter(showing => showing.query == query and showing.item == item)
}

fn PlainGroup.leads(self, first: [Showing], second: [Showing], caution: F64) -> Bool {
  a = F64(counts_of(first).clicks - 1)
  b = F64(counts_of(second).clicks + 1)
  if a <= 0.0 { return false }
  variance = @variance(position => {
    @looks(first.filter(row => row.position == position)) / @looks(first)
      - @looks(second.filter(row => row.position == position)) / @looks(second)
  })

  if caution * variance.sqrt() > 1.2 + 1e-9 { return false }
  ((a / @looks(first)) / (b / @looks(second))).ln()
    > caution * (1.0 / a + 1.0 / b + variance).sqrt() + 1e-9
}

fn plain_verdict(groups: [PlainGroup], query: Query, a: Item, b: Item, caution: F64) -> Verdict {
  if [a, b].any(item => groups.all(group => group.rows(query, item).is_empty())) { return :unknown }
  shared = groups.filter(group => [a, b].all(item => not group.rows(query, item).is_empty()))
  if shared.is_empty() { return :not_comparable }
  a_leads = shared.any(group => group.leads(group.rows(query, a), group.rows(query, b), caution))
  b_leads = shared.any(group => group.leads(group.rows(query, b), group.rows(query, a), caution))
  if a_leads == b_leads {
    :too_close
  } else {
    :clearly_better(if a_leads { a.name } else { b.name })
  }
}

fn plain_safe_list(groups: [PlainGroup], query: Query, items: [Item], caution: F64) -> List<Text> {
  var list = copy items
  for start in 0..list.size {
    for at in reverse 1..start + 1 {
      verdict = plain_verdict(groups, query, list[at], list[at - 1], caution)
      if verdict != :clearly_better(list[at].name) { break }
      list.swap(at - 1, at)
    }
  }

  list.map(item => item.name)
}

// Rule 7 of NOTES.md. `order` says where in `items` each one came from.
fn keeps_order(items: [Item], order: [Int], is_better: fn(Item, Item) -> Bool) -> Bool {
  for at, behind in order {
    for ahead in order[..at] {
      has_passed = ahead > behind and items[ahead] != items[behind]
      if has_passed and not is_better(items[ahead], items[behind]) { return false }
    }
  }

  true
}

fn plain_pinned_list(
  items: [Item],
  pinned: [Int],
  is_better: fn(Item, Item) -> Bool,
) -> List<Text> {
  given = List.filled_by(items.size, at => at)
  free = given.filter(at => not pinned.has(at + 1))
  var order = copy given
  for start in 0..free.size {
    for slot in reverse 1..start + 1 {
      if not is_better(items[order[free[slot]]], items[order[free[slot - 1]]]) { break }
      order.swap(free[slot - 1], free[slot])
    }
  }

  if not keeps_order(items, order, is_better) {
    order = given
    var slot = 1
    while slot < free.size {
      var moved = copy order
      moved.swap(free[slot - 1], free[slot])
      is_clear = is_better(items[order[free[slot]]], items[order[free[slot - 1]]])
      if is_clear and keeps_order(items, moved, is_better) {
        order = moved
        slot = 1
      } else {
        slot += 1
      }
    }
  }

  order.map(index => items[index].name)
}

test "the ranges match the plain version" (lists: Lists, link_clicks: FewClicks) {
  model = Model.fit(log_of(lists), Options { link_clicks })
  groups = plain_groups(lists, link_clicks)
  for first in 0..=6 {
    for second in 0..=6 {
      range = model.compare_positions(first, second)
      group = groups.first_where(
        found => found.positions.has(first) and found.positions.has(second)
      ) else {
        expect range is none
        continue
      }

      ratio = group.curve[first] / group.curve[second]
      doubt =
        group.variance(position => F64(Int(position == first) - Int(position == second))).sqrt()
      found = range else panic("the positions are comparable")
      expect (found.ratio / ratio - 1.0).abs() <= 1e-6
      expect (found.low / (ratio / (2.0 * doubt).exp()) - 1.0).abs() <= 1e-6
      expect (found.high / (ratio * (2.0 * doubt).exp()) - 1.0).abs() <= 1e-6
    }
  }
}

type Served = List<Item> where it.size <= 6
type Pin = Int where -1 <= it <= 7
type Pins = List<Pin> where it.size <= 4

// These logs are small, so it takes little caution for some leads to be clear and others not.
test "the verdicts and safe lists match the plain version" (
  lists: Lists,
  link_clicks: FewClicks,
  smoothing: Size,
  items: Served,
  pins: Pins,
) {
  model = Model.fit(log_of(lists), Options { link_clicks, smoothing })
  groups = plain_groups(lists, link_clicks)
  pinned = pins.map(pin => Int(pin))
  for caution in [0.0, 0.25, 0.5, 1.0, 2.0] {
    for query in Query.all {
      for a in Item.all {
        for b in Item.all {
          expect model.compare_items(query.name, a.name, b.name, caution)
            == plain_verdict(groups, query, a, b, caution)
        }
      }

      expect model.safe_list(query.name, items.map(item => item.name), caution)
        == plain_safe_list(groups, query, items, caution)
      expect model.safe_list(query.name, items.map(item => item.name), caution, pinned)
        == plain_pinned_list(items, pinned, (a, b) => {
          plain_verdict(groups, query, a, b, caution) == :clearly_better(a.name)
        })
    }
  }
}

// In the first log every lead is clear. In the second, a and b are too close, and so are b and c.
test "every way of pinning a short list matches the plain version" {
  var log = ClickLog()
  clicks = each([400, 200, 100, 20], [240, 210, 180, 20])
  for at, item in Item.all {
    record_at(edit log, "q", item.name, position: 1, times: 1000, clicks: clicks[at])
  }

  model = Model.fit(log)
  size = each(0..6)
  for code in 0..4.pow(size) {
    items = List.filled_by(size, at => Item.all[code / 4.pow(at) % 4])
    for mask in 0..2.pow(size) {
      pinned = List.filled_by(size, at => at + 1).filter(pin => mask / 2.pow(pin - 1) % 2 == 1)
      expect model.safe_list("q", items.map(item => item.name), pinned: pinned)
        == plain_pinned_list(items, pinned, (a, b) => {
          model.compare_items("q", a.name, b.name) == :clearly_better(a.name)
        })
    }
  }
}
