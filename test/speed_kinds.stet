// Whole kinds of log that have to be quick, so that no size or mix falls off a cliff.

import random
import relevance { Model }
import ./support/traffic { Deadline, Traffic, check, draw_curve, plain_order, serve }

fn draw_curves_after_far_moves() {
  var rng = random.new(1)
  for moves in [1, 2, 5, 20, 100] {
    var shop = Traffic()
    shop.add_browse_page(items: 3000)
    for _ in 0..moves {
      var order = plain_order(3000)
      moved = order.remove(rng.below(3000))
      order.insert([0, rng.below(3000), 2999][rng.below(3)], moved)
      shop.add_unclicked("browse", order)
    }

    draw_curve(shop.log, Deadline("3,000 ranges after {moves} far moves"))
  }
}

// The first few fit in the network whole, and the rest have too many links for that.
fn serve_from_lists_of_any_length() {
  for (queries, items, times) in [
    (10, 100, 5),
    (1, 257, 2000),
    (2, 600, 30),
    (1, 800, 1000),
    (1, 1500, 50),
    (3, 3000, 100),
    (1, 10_000, 100),
  ] {
    var shop = Traffic()
    shop.add_shuffled(queries, items, times)
    model = Model.fit(shop.log)
    deadline = Deadline("100 safe lists, with lists of {items} shuffled {times} times")
    check(
      serve(model, queries, calls: 100, deadline).all(list => list.size == 10),
      "no item is lost",
    )
  }
}

fn main() {
  draw_curves_after_far_moves()
  serve_from_lists_of_any_length()
}
