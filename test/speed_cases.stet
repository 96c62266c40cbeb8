// Particular logs that have to be quick.

import relevance { Model }
import ./support/traffic { Deadline, Traffic, check, plain_order, serve }

fn serve_beside_a_crawler() {
  var shop = Traffic()
  shop.add_shuffled(queries: 100, items: 100, times: 20)
  plain = Model.fit(shop.log)
  shop.add_unclicked("show all", plain_order(10_000))
  crawled = Model.fit(shop.log)

  usual = Deadline("10,000 safe lists")
  lists = serve(plain, queries: 100, calls: 10_000, usual)
  deadline = Deadline("10,000 safe lists beside a crawler's list", usual.elapsed() * 3 + 2s)
  check(serve(crawled, queries: 100, calls: 10_000, deadline) == lists, "the lists are the same")
}

fn main() { serve_beside_a_crawler() }
