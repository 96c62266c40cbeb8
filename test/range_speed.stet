// Times `Model.compare_positions`, on long pages where some items have moved far.

import random
import relevance { ClickLog, Model }
import ./support/traffic { Deadline, Traffic, check, plain_order }

// Fits a log, and asks for every position's range against the top.
fn draw_curve(log: ClickLog, deadline: Deadline) {
  model = Model.fit(log)
  for position in 2..=log.positions.size {
    range = model.compare_positions(position, 1) else panic("every position is linked")
    check(0.0 < range.low < range.ratio < range.high, "a range has some doubt, and a finite one")
    deadline.check()
  }
}

fn draw_the_curve_after_a_promotion() {
  var shop = Traffic(), order = plain_order(3000)
  shop.add_browse_page(items: 3000)
  promoted = order.remove(99)
  shop.add_unclicked("browse", [promoted] + order)
  draw_curve(shop.log, Deadline("3,000 ranges after one promotion"))
}

fn draw_curves_after_far_moves() {
  var rng = random.new(1)
  for moves in [1, 2, 5, 20, 100] {
    var shop = Traffic()
    shop.add_browse_page(items: 3000)
    for _ in 0..moves {
      var order = plain_order(3000)
      moved = order.remove(rng.below(3000))
      order.insert([0, rng.below(3000), 2999][rng.below(3)], moved)
      shop.add_unclicked("browse", order)
    }

    draw_curve(shop.log, Deadline("3,000 ranges after {moves} far moves"))
  }
}

fn main() {
  draw_the_curve_after_a_promotion()
  draw_curves_after_far_moves()
}
