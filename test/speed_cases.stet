// Particular logs that have to be quick.

import relevance { Model }
import ./support/traffic { Deadline, Traffic, check, draw_curve, plain_order, serve }

fn fit_searches_with_a_browse_page(items: Size) {
  var shop = Traffic()
  shop.add_browse_page(items)
  shop.add_searches(queries: 100_000, items: 10)
  deadline = Deadline("a fit of 100,000 searches and a browse page of {items}")
  check(Model.fit(shop.log).are_comparable(1, items), "the page's ends are linked")
  deadline.check()
}

fn serve_beside_a_crawler() {
  var shop = Traffic()
  shop.add_shuffled(queries: 100, items: 100, times: 20)
  plain = Model.fit(shop.log)
  shop.add_unclicked("show all", plain_order(10_000))
  crawled = Model.fit(shop.log)

  usual = Deadline("10,000 safe lists")
  lists = serve(plain, queries: 100, calls: 10_000, usual)
  deadline = Deadline("10,000 safe lists beside a crawler's list", usual.elapsed() * 3 + 2s)
  check(serve(crawled, queries: 100, calls: 10_000, deadline) == lists, "the lists are the same")
}

fn serve_from_shuffled_lists(items: Size) {
  var shop = Traffic()
  shop.add_shuffled(queries: 10, items, times: 1000)
  deadline = Deadline("a fit and 100 safe lists, with shuffled lists of {items}")
  lists = serve(Model.fit(shop.log), queries: 10, calls: 100, deadline)
  check(lists.all(list => list[0] == "9" and list[7..] == ["2", "1", "0"]), "the worst items sink")
}

fn draw_the_curve_after_a_promotion() {
  var shop = Traffic(), order = plain_order(3000)
  shop.add_browse_page(items: 3000)
  promoted = order.remove(99)
  shop.add_unclicked("browse", [promoted] + order)
  draw_curve(shop.log, Deadline("3,000 ranges after one promotion"))
}

fn main() {
  for items in [300, 3000] { fit_searches_with_a_browse_page(items) }
  serve_beside_a_crawler()
  for items in [300, 400] { serve_from_shuffled_lists(items) }
  draw_the_curve_after_a_promotion()
}
