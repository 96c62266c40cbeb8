// Kinds of traffic for the scripts to mix, and a way to time them. Items are numbered from 0.

import random
import relevance { ClickLog }

// What's timed takes about a second at most, so this leaves room for a slow or busy machine.
pub const a_few_seconds = 10s

pub type Traffic {
  pub readonly log: ClickLog,
  // Counted apart from the log, so that the log can be checked against it.
  pub readonly clicks: Int = 0,
  pub rng: random.Rng,
}

pub fn Traffic.new() -> Traffic { Traffic { log: ClickLog(), rng: random.new(1) } }

// Shows one list, and simulates its clicks. `chance` is given an item and its position.
pub fn Traffic.show(edit self, query: Str, order: [Int], chance: fn(Int, Int) -> F64) {
  var clicked = List<Int>()
  for at, item in order {
    if @rng.chance(chance(item, at + 1)) { clicked.push(at + 1) }
  }

  @log.record(query, names(order), clicked)
  @clicks += clicked.size
}

// The plain order, with any two of its items swapped.
pub fn Traffic.swapped_order(edit self, items: Size) -> List<Int> {
  var order = plain_order(items)
  order.swap(@rng.below(items), @rng.below(items))
  order
}

pub fn Traffic.add_unclicked(edit self, query: Str, order: [Int]) {
  @log.record(query, names(order), [])
}

// Each list is in a fresh order, and an item's last digit gives its chance wherever it is.
pub fn Traffic.add_shuffled(edit self, queries: Size, items: Size, times: Size) {
  var order = plain_order(items)
  for query in 0..queries {
    for _ in 0..times {
      @rng.shuffle(edit order)
      @show("{query}", order, (item, _) => F64(item % 10) / 10.0)
    }
  }
}

// Each list is in a fresh order, and its clicks depend on position alone.
pub fn Traffic.add_searches(edit self, queries: Size, items: Size) {
  var order = plain_order(items)
  for query in 0..queries {
    for _ in 0..5 {
      @rng.shuffle(edit order)
      @show("search {query}", order, (_, position) => 0.5 / F64(position).sqrt())
    }
  }
}

// One query's list is shown 100 times, and no item ever moves more than one place.
pub fn Traffic.add_browse_page(edit self, items: Size) {
  for time in 0..100 {
    var order = plain_order(items)
    for at in time % 2..items - 1 by 2 {
      if @rng.chance(0.5) { order.swap(at, at + 1) }
    }

    @show("browse", order, (_, _) => 0.5)
  }
}

// One query's list is shown 30 times, and each time its items move by up to `reach` places.
pub fn Traffic.add_restless_page(edit self, items: Size, reach: F64) {
  for _ in 0..30 {
    places = List.filled_by(items, item => F64(item) + reach * @rng.float())
    @show("restless", plain_order(items).sorted_by(item => places[item]), (_, _) => 0.5)
  }
}

pub type Deadline { job: Text, limit: Duration, started: MonotonicTime }

pub fn Deadline.new(job: Str, limit: Duration = a_few_seconds) -> Deadline {
  Deadline { job, limit, started: Clock.monotonic() }
}

pub fn Deadline.elapsed(self) -> Duration { Clock.monotonic() - @started }

pub fn Deadline.check(self) { check(@elapsed() < @limit, "{@job}, in under {@limit}") }

pub fn check(holds: Bool, rule: Str) {
  if not holds { panic("broken: {rule}") }
}

pub fn plain_order(items: Size) -> List<Int> { List.filled_by(items, item => Int(item)) }

pub fn names(order: [Int]) -> List<Text> { order.map(item => "{item}") }
