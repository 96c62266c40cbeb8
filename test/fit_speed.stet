// Times `Model.fit`, so that no size or mix of logs falls off a cliff.

import relevance { Model }
import ./support/traffic { Deadline, Traffic, check, plain_order }

fn fit_searches_with_a_browse_page(items: Size) {
  var shop = Traffic()
  shop.add_browse_page(items)
  shop.add_searches(queries: 100_000, items: 10)
  deadline = Deadline("a fit of 100,000 searches and a browse page of {items}")
  check(Model.fit(shop.log).are_comparable(1, items), "the page's ends are linked")
  deadline.check()
}

type Kind = short_searches | long_searches | shuffled | browse_page | reversed_page | restless_page

fn time_to_fit(kinds: [Kind]) -> Duration {
  var shop = Traffic()
  for kind in kinds {
    match kind {
      :short_searches => shop.add_searches(queries: 10_000, items: 10)
      :long_searches => shop.add_searches(queries: 1000, items: 100)
      :shuffled => shop.add_shuffled(queries: 10, items: 500, times: 100)
      :browse_page => shop.add_browse_page(items: 3000)
      :reversed_page => {
        shop.add_browse_page(items: 3000)
        shop.add_unclicked("browse", plain_order(3000).reversed())
      }
      :restless_page => shop.add_restless_page(items: 3000, reach: 20.0)
    }
  }

  started = Clock.monotonic()
  check(Model.fit(shop.log).are_comparable(1, 2), "the top positions are linked")
  Clock.monotonic() - started
}

fn fit_busy_logs_with_long_ones() {
  for busy in [Kind.short_searches, :long_searches, :shuffled] {
    alone = time_to_fit([busy])
    for long in [Kind.browse_page, :reversed_page, :restless_page] {
      apart = alone + time_to_fit([long])
      together = time_to_fit([busy, long])
      Console.print("{busy} and {long} took {apart} apart, and {together} together")
      check(together < apart * 5 + 2s, "two logs fit about as quickly together as apart")
    }
  }
}

fn main() {
  for items in [300, 3000] { fit_searches_with_a_browse_page(items) }
  fit_busy_logs_with_long_ones()
}
