// Whole kinds of log that have to be quick, so that no size or mix falls off a cliff.

import random
import relevance { Model }
import ./support/traffic { Deadline, Traffic, check, draw_curve, plain_order, serve }

fn draw_curves_after_far_moves() {
  var rng = random.new(1)
  for moves in [1, 2, 5, 20, 100] {
    var shop = Traffic()
    shop.add_browse_page(items: 3000)
    for _ in 0..moves {
      var order = plain_order(3000)
      moved = order.remove(rng.below(3000))
      order.insert([0, rng.below(3000), 2999][rng.below(3)], moved)
      shop.add_unclicked("browse", order)
    }

    draw_curve(shop.log, Deadline("3,000 ranges after {moves} far moves"))
  }
}

fn serve_from_shuffled_lists(queries: Size, items: Size, times: Size, calls: Size = 100) {
  var shop = Traffic()
  shop.add_shuffled(queries, items, times)
  model = Model.fit(shop.log)
  deadline = Deadline("{calls} safe lists, with lists of {items} shuffled {times} times")
  check(serve(model, queries, calls, deadline).all(list => list.size == 10), "no item is lost")
}

fn serve_from_lists_of_any_length() {
  serve_from_shuffled_lists(queries: 10, items: 100, times: 5)
  serve_from_shuffled_lists(queries: 1, items: 257, times: 2000)
  serve_from_shuffled_lists(queries: 2, items: 600, times: 30)
  serve_from_shuffled_lists(queries: 1, items: 800, times: 1000)

  // These have more links than the network can afford.
  serve_from_shuffled_lists(queries: 1, items: 1500, times: 50)
  serve_from_shuffled_lists(queries: 3, items: 3000, times: 100)

  // One verdict here is so close that each call needs a pass of the solver.
  serve_from_shuffled_lists(queries: 1, items: 10_000, times: 100, calls: 5)
}

type Kind = short_searches | long_searches | shuffled | browse_page | reversed_page | restless_page

fn time_to_fit(kinds: [Kind]) -> Duration {
  var shop = Traffic()
  for kind in kinds {
    match kind {
      :short_searches => shop.add_searches(queries: 10_000, items: 10)
      :long_searches => shop.add_searches(queries: 1000, items: 100)
      :shuffled => shop.add_shuffled(queries: 10, items: 500, times: 100)
      :browse_page => shop.add_browse_page(items: 3000)
      :reversed_page => {
        shop.add_browse_page(items: 3000)
        shop.add_unclicked("browse", plain_order(3000).reversed())
      }
      :restless_page => shop.add_restless_page(items: 3000, reach: 20.0)
    }
  }

  started = Clock.monotonic()
  check(Model.fit(shop.log).are_comparable(1, 2), "the top positions are linked")
  Clock.monotonic() - started
}

fn fit_busy_logs_with_long_ones() {
  for busy in [Kind.short_searches, :long_searches, :shuffled] {
    alone = time_to_fit([busy])
    for long in [Kind.browse_page, :reversed_page, :restless_page] {
      apart = alone + time_to_fit([long])
      together = time_to_fit([busy, long])
      Console.print("{busy} and {long} took {apart} apart, and {together} together")
      check(together < apart * 5 + 2s, "two logs fit about as quickly together as apart")
    }
  }
}

fn main() {
  fit_busy_logs_with_long_ones()
  draw_curves_after_far_moves()
  serve_from_lists_of_any_length()
}
