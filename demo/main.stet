// A shop lists its boots in the wrong order, and now and then swaps two neighbors in the top four.
// Its shoppers are simulated, so the estimates can be set beside the truth.

import random
import relevance { ClickLog, Model }

const appeals = Map.of_pairs([
  ("rubber", 0.3),
  ("suede", 0.2),
  ("hiking", 0.45),
  ("winter", 0.6),
  ("cowboy", 0.5),
])

const examination = [1.0, 0.6, 0.4, 0.25, 0.15]

fn simulate_shoppers(count: Int) -> ClickLog {
  var log = ClickLog(), rng = random.new(1)
  for _ in 0..count {
    var shown = appeals.keys(), clicked = List<Int>()
    if rng.chance(0.2) {
      upper = rng.below(3)
      shown.swap(upper, upper + 1)
    }

    for at, item in shown {
      if rng.chance(examination[at] * appeals[item]) { clicked.push(at + 1) }
    }

    log.record("boots", shown, clicked)
  }

  log
}

fn print_curve(model: Model) {
  for group in model.groups() {
    Console.print("Positions comparable with {group.top}:")
    for point in group.curve {
      estimate = point.examination?.to_fixed(2) else "can't tell"
      truth = examination[point.position - 1].to_fixed(2)
      Console.print("  {point.position}  examined {estimate} (truly {truth})")
    }
  }
}

fn print_rankings(model: Model) {
  for ranking in model.rankings("boots") {
    Console.print("Boots at positions comparable with {ranking.group}, best first:")
    for estimate in ranking.items {
      clicks = estimate.counts.clicks.with_commas().pad_start(6)
      kind = if estimate.is_corrected { "appeal" } else { "uncorrected" }
      truth = appeals[estimate.item].to_fixed(2)
      Console.print(
        "  {estimate.item.pad_end(6)}  {clicks} clicks, {kind} {estimate.chance.to_fixed(2)} (truly {truth})"
      )
    }
  }
}

fn main() {
  model = Model.fit(simulate_shoppers(100_000))
  print_curve(model)
  print_rankings(model)
  if model.appeal("boots", "riding") is :unknown { Console.print("Riding boots were never shown.") }
}
