// Compares the package with a slow version that works straight from a list of showings.

import relevance { ClickLog, Counts, Model, Options }

type Query = boots | hats
type Item = a | b | c | d
type Rows = List<(Item, Bool)> where it.size <= 5
type Lists = List<(Query, Rows)> where it.size <= 12

data Showing { query: Query, item: Item, position: Int, is_clicked: Bool }

fn log_of(lists: [(Query, Rows)]) -> ClickLog {
  var log = ClickLog()
  for (query, rows) in lists {
    clicked = List.filled_by(rows.size, at => at + 1).filter(position => rows[position - 1].1)
    log.record(query.name, rows.map(row => row.0.name), clicked)
  }

  log
}

fn showings_of(lists: [(Query, Rows)]) -> List<Showing> {
  lists.flat_map(((query, rows)) => List.filled_by(rows.size, at => Showing {
    query,
    item: rows[at].0,
    position: at + 1,
    is_clicked: rows[at].1,
  }))
}

// The positions that chains of clicked items connect to this one, in order.
fn connected_to(showings: [Showing], start: Int) -> List<Int> {
  clicks = showings.filter(showing => showing.is_clicked)
  var reached = Set.of([start]), last_size = 0
  while reached.size > last_size {
    last_size = reached.size
    for from in clicks {
      for to in clicks {
        is_same_item = from.query == to.query and from.item == to.item
        if is_same_item and reached.has(from.position) { reached.add(to.position) }
      }
    }
  }

  reached.keys().sorted()
}

fn counts_of(showings: [Showing]) -> Counts {
  Counts { impressions: showings.size, clicks: showings.count(showing => showing.is_clicked) }
}

// The textbook alternation, on the showings of one group. Its highest examination is 1.
fn plain_curve(showings: [Showing]) -> Map<Int, F64> {
  by_item = showings.group_by(showing => (showing.query, showing.item))
  by_position = showings.group_by(showing => showing.position)
  var curve = Map.of(showings, showing => (showing.position, 1.0))
  var appeals = Map<(Query, Item), F64>()
  loop {
    for key, rows in by_item {
      appeals[key] = F64(counts_of(rows).clicks) / rows.sum(row => curve[row.position])
    }

    var is_settled = true
    for position, rows in by_position {
      next = F64(counts_of(rows).clicks) / rows.sum(row => appeals[(row.query, row.item)])
      if (next / curve[position] - 1.0).abs() > 1e-10 { is_settled = false }
      curve[position] = next
    }

    if is_settled { break }
  }

  peak = curve.values().max_by(value => value) else panic("a group has a position")
  Map.of_pairs(curve.map((position, value) => (position, value / peak)))
}

test "the groups and the curve match the plain version" (lists: Lists) {
  showings = showings_of(lists)
  groups = Model.fit(log_of(lists)).groups()
  positions = Set.of(showings.map(showing => showing.position)).keys().sorted()
  expected_groups = Set.of(positions.map(position => connected_to(showings, position))).keys()
  expect groups.map(group => group.curve.map(point => Int(point.position))) == expected_groups

  for at, group in groups {
    expect group.top == expected_groups[at][0]
    if group.curve.size == 1 {
      expect group.curve[0].examination is none
      continue
    }

    curve = plain_curve(showings.filter(showing => expected_groups[at].has(showing.position)))
    for point in group.curve {
      expect point.examination is some(chance) and (chance - curve[point.position]).abs() <= 1e-6
    }
  }
}

test "each shown item is ranked once in each of its groups, by its clicks per look" (lists: Lists) {
  showings = showings_of(lists)
  model = Model.fit(log_of(lists), Options { smoothing: 0 })
  for query in Query.all {
    rankings = model.rankings(query.name)
    expect rankings.map(ranking => ranking.group).is_sorted()
    for ranking in rankings { expect ranking.items.map(entry => -entry.chance).is_sorted() }

    for item in Item.all {
      own = showings.filter(showing => showing.query == query and showing.item == item)
      by_group = own.group_by(showing => connected_to(showings, showing.position)[0])
      estimates =
        rankings.flat_map(ranking => ranking.items.filter(entry => entry.item == item.name))
      expect estimates.map(estimate => Int(estimate.group)) == by_group.keys().sorted()
      expect model.appeal(query.name, item.name)
        == if own.is_empty() { :unknown } else { :known(estimates) }

      for estimate in estimates {
        rows = by_group[estimate.group]
        members = connected_to(showings, estimate.group)
        expect estimate.counts == counts_of(rows) and estimate.is_corrected == (members.size > 1)

        looks = if members.size == 1 {
          F64(rows.size)
        } else {
          curve = plain_curve(showings.filter(showing => members.has(showing.position)))
          rows.sum(row => curve[row.position])
        }

        expect (estimate.chance - min(F64(estimate.counts.clicks) / looks, 1.0)).abs() <= 1e-6
      }
    }
  }
}

test "any options give chances between zero and one" (
  lists: Lists,
  link_clicks: relevance.LinkClicks,
  smoothing: Size,
) {
  model = Model.fit(log_of(lists), Options { link_clicks, smoothing })
  for group in model.groups() {
    expect group.curve.filter_map(point => point.examination).all(chance => 0.0 < chance <= 1.0)
  }

  for query in Query.all {
    for ranking in model.rankings(query.name) {
      expect ranking.items.all(estimate => 0.0 <= estimate.chance <= 1.0)
    }
  }
}
