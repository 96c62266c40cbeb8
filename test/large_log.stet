// Fits a log that's too large for the ordinary tests, with the default options.

import relevance { Model }
import ./support/traffic { Traffic, check }

const list_count = 200_000
const query_count = 20_000
const list_size = 10

fn main() {
  var shop = Traffic()
  for number in 0..list_count {
    order = shop.swapped_order(list_size)
    shop.show("query {number % query_count}", order, (_, position) => 0.3 / F64(position))
  }

  model = Model.fit(shop.log)
  [group] = model.groups() else panic("there should be one group")
  for point in group.curve {
    examination = point.examination else panic("every position is linked")
    check((examination - 1.0 / F64(point.position)).abs() <= 0.02, "the true curve is recovered")
  }

  estimates = List
    .filled_by(query_count, number => "query {number}")
    .flat_map(query => model.rankings(query).flat_map(ranking => ranking.items))
  check(estimates.size == query_count * list_size, "every item is ranked once")
  check(
    estimates.sum(estimate => estimate.counts.impressions) == list_count * list_size,
    "every impression is counted",
  )
  check(estimates.sum(estimate => estimate.counts.clicks) == shop.clicks, "every click is counted")
}
