// Times `Model.safe_list`, in logs with long lists. many_safe_lists.stet has the largest log.

import relevance { Model }
import ./support/traffic { Deadline, Traffic, check, plain_order }

// Asks for a safe list of ten, for the shuffled queries in turn.
fn serve(model: Model, queries: Size, calls: Size, deadline: Deadline) -> List<List<Text>> {
  List.filled_by(calls, call => {
    list = model.safe_list("{call % queries}", ["9", "0", "8", "1", "7", "2", "6", "3", "5", "4"])
    deadline.check()
    list
  })
}

fn serve_beside_a_crawler() {
  var shop = Traffic()
  shop.add_shuffled(queries: 100, items: 100, times: 20)
  plain = Model.fit(shop.log)
  shop.add_unclicked("show all", plain_order(10_000))
  crawled = Model.fit(shop.log)

  usual = Deadline("10,000 safe lists")
  lists = serve(plain, queries: 100, calls: 10_000, usual)
  deadline = Deadline("10,000 safe lists beside a crawler's list", usual.elapsed() * 3 + 2s)
  check(serve(crawled, queries: 100, calls: 10_000, deadline) == lists, "the lists are the same")
}

// The fit and the calls share one deadline.
fn serve_from_shuffled_lists(
  queries: Size,
  items: Size,
  times: Size,
  calls: Size = 100,
) -> List<List<Text>> {
  var shop = Traffic()
  shop.add_shuffled(queries, items, times)
  deadline = Deadline("a fit and {calls} safe lists, with lists of {items} shuffled {times} times")
  lists = serve(Model.fit(shop.log), queries, calls, deadline)
  check(lists.all(list => list.size == 10), "no item is lost")
  lists
}

fn sink_the_worst_items(items: Size) {
  lists = serve_from_shuffled_lists(queries: 10, items, times: 1000)
  check(lists.all(list => list[0] == "9" and list[7..] == ["2", "1", "0"]), "the worst items sink")
}

fn serve_from_lists_of_any_length() {
  _ = serve_from_shuffled_lists(queries: 10, items: 100, times: 5)
  _ = serve_from_shuffled_lists(queries: 1, items: 257, times: 2000)
  _ = serve_from_shuffled_lists(queries: 2, items: 600, times: 30)
  _ = serve_from_shuffled_lists(queries: 1, items: 800, times: 1000)

  // These have more links than the network can afford.
  _ = serve_from_shuffled_lists(queries: 1, items: 1500, times: 50)
  _ = serve_from_shuffled_lists(queries: 3, items: 3000, times: 100)

  // One verdict here is so close that each call needs a pass of the solver.
  _ = serve_from_shuffled_lists(queries: 1, items: 10_000, times: 100, calls: 5)
}

fn main() {
  serve_beside_a_crawler()
  for items in [300, 400] { sink_the_worst_items(items) }
  serve_from_lists_of_any_length()
}
