// Makes a safe list of ten for each of 100,000 queries, with pins and without, in logs that also
// have very long lists. Inverting the curve's whole matrix, or solving it again for each verdict,
// would take hours here.

import relevance { Model }
import ./support/traffic { Deadline, Traffic, check, names, plain_order }

const query_count = 100_000
const page_size = 10
const long_size = 10_000

fn examination(position: Int) -> F64 { 0.5 + 0.5 / F64(position) }

// `swap_chance` is how often a short list has two items swapped. At 0, only the long lists link.
fn serve_all(swap_chance: F64) {
  var shop = Traffic()
  today = plain_order(page_size)
  appeals = List.filled_by(query_count, _ => List.filled_by(page_size, _ => shop.rng.float()))
  for query in 0..query_count {
    for _ in 0..1 + query % 40 {
      order = if shop.rng.chance(swap_chance) {
        shop.swapped_order(page_size)
      } else {
        plain_order(page_size)
      }

      shop.show("{query}", order, (item, position) => examination(position) * appeals[query][item])
    }
  }

  var long = plain_order(long_size)
  for _ in 0..30 {
    shop.rng.shuffle(edit long)
    shop.show("long", long, (_, position) => examination(position) * 0.9)
  }

  model = Model.fit(shop.log)
  range = model.compare_positions(long_size, 1, caution: 4.0) else panic("the ends are linked")
  check(range.low < 0.5 < range.high, "the range holds the truth")

  deadline = Deadline("a safe list for each query", 60s)
  lists = List.filled_by(query_count, query => model.safe_list("{query}", names(today)))
  deadline.check()

  var better = 0, worse = 0
  for query, list in lists {
    check(list.sorted() == names(today), "a safe list has just the items that were given")
    var gain = 0.0
    for at, name in list {
      item = name.to_int() else panic("items are numbered")
      gain += (appeals[query][item] - appeals[query][at]) / F64(at + 1)
    }

    if gain > 0.0 { better += 1 } else if gain < 0.0 { worse += 1 }
  }

  Console.print("{better} lists got better, and {worse} got worse")
  check(better > query_count / 4, "many lists get better")
  check(worse < query_count / 1000, "hardly any get worse")

  serve_with_pins(model, today, [8, 1, 4])
}

fn serve_with_pins(model: Model, today: [Int], pinned: [Int]) {
  deadline = Deadline("a safe list with pins for each query", 60s)
  lists =
    List.filled_by(query_count, query => model.safe_list("{query}", names(today), pinned: pinned))
  deadline.check()

  for list in lists {
    check(list.sorted() == names(today), "a safe list has just the items that were given")
    check(
      pinned.all(position => list[position - 1] == "{today[position - 1]}"),
      "pinned items stay",
    )
  }

  changed = lists.count(list => list != names(today))
  Console.print("{changed} lists changed with the pins {pinned}")
  check(changed > query_count / 10, "many lists still change")
}

fn main() {
  serve_all(swap_chance: 0.1)
  serve_all(swap_chance: 0.0)
}
