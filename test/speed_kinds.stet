// Whole kinds of log that have to be quick, so that no size or mix falls off a cliff.

import random
import ./support/traffic { Deadline, Traffic, draw_curve, plain_order }

fn draw_curves_after_far_moves() {
  var rng = random.new(1)
  for moves in [1, 2, 5, 20, 100] {
    var shop = Traffic()
    shop.add_browse_page(items: 3000)
    for _ in 0..moves {
      var order = plain_order(3000)
      moved = order.remove(rng.below(3000))
      order.insert([0, rng.below(3000), 2999][rng.below(3)], moved)
      shop.add_unclicked("browse", order)
    }

    draw_curve(shop.log, Deadline("3,000 ranges after {moves} far moves"))
  }
}

fn main() { draw_curves_after_far_moves() }
