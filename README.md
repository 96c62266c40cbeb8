# Relevance Behind the Clicks
A Stet package that separates an item's appeal from the advantage of its position, using logs of
displayed lists and clicks, and says where the logs can't tell them apart.

## Using it
Add it to a project with `stet add PATH/TO/THIS/FOLDER search/relevance`.

To serve results, hand `safe_list` the list that you'd show today. It comes back changed only where
the logs are clear. Don't serve `rankings`: they come in pieces, and their leads may be luck.

```stet
import search/relevance { ClickLog, Model }

fn main() {
  var log = ClickLog()

  // Each list is the query, the items from the top down, and the positions clicked. The top is 1.
  for _ in 0..400 { log.record("boots", ["red", "blue"], [1]) }
  for _ in 0..200 { log.record("boots", ["red", "blue"], [2]) }
  for _ in 0..400 { log.record("boots", ["red", "blue"], []) }

  // A few lists in another order are what tell appeal from position.
  for _ in 0..80 { log.record("boots", ["blue", "red"], [1]) }
  for _ in 0..10 { log.record("boots", ["blue", "red"], [2]) }
  for _ in 0..10 { log.record("boots", ["blue", "red"], []) }

  // An ad that no one clicks.
  for _ in 0..100 { log.record("boots", ["ad"], []) }

  model = Model.fit(log)

  // Green was never shown, so it stays where it is.
  Console.print(model.safe_list("boots", ["green", "red", "blue"]).join(", "))

  // The ad sinks, unless its position is pinned.
  Console.print(model.safe_list("boots", ["ad", "red", "blue"]).join(", "))
  Console.print(model.safe_list("boots", ["ad", "red", "blue"], pinned: [1]).join(", "))

  if model.compare_items("boots", "red", "blue") is :clearly_better(winner) {
    Console.print("{winner} is clearly better")
  }

  if model.compare_positions(2, 1) is some(range) {
    bounds = "{range.low.to_fixed(2)} to {range.high.to_fixed(2)}"
    Console.print("Position 2 is examined {range.ratio.to_fixed(2)} times as often ({bounds})")
  }
}
```
```text
green, blue, red
blue, red, ad
ad, blue, red
blue is clearly better
Position 2 is examined 0.25 times as often (0.20 to 0.32)
```
For a fuller example, `stet run demo/main.stet` simulates shoppers and prints the estimates beside
the truth.

| Call | What it does |
|-|-|
| `log.record(query, shown, clicked)` | Counts one list. Fails with `NoSuchPosition` if a click is outside it. |
| `log.counts(query, item)` | Exact impressions and clicks. See also `counts_at` and `position_counts`. |
| `Model.fit(log, options)` | Fits a snapshot of the log, kept as `model.log`. Fails with `NotSettled` if the rounds run out. |
| `model.safe_list(query, items, caution, pinned)` | Your list, with each item moved up past those that it's clearly better than. Items at the `pinned` positions stay there. Any list is accepted. |
| `model.compare_items(query, a, b, caution)` | `:clearly_better(item)`, `:too_close`, `:not_comparable` or `:unknown`. |
| `model.compare_positions(a, b, caution)` | How many times as often `a` is examined as `b`, as a `ratio`, a `low` and a `high`. None if they aren't comparable. |
| `model.rankings(query)` | The query's items, best first, in one ranking for each group of positions. |
| `model.appeal(query, item)` | `:unknown`, or `:known` with an estimate for each group that it was shown in. |
| `model.groups()` | The groups of comparable positions, each with its piece of the position curve. |
| `model.are_comparable(a, b)` | Whether two positions are in one group. See also `group_of`. |

`caution` is how many standard errors to allow for luck. It's any number from 0 up, and 2 if you
leave it out. `pinned` is a list of positions in any order, and is empty if you leave it out. The top
is 1, and a position that the list doesn't have pins nothing.

| Option | Default | Meaning |
|-|-|-|
| `link_clicks` | 1 | The clicks that an item needs at each of two positions to link them. |
| `smoothing` | 5 | Each item starts with this many looks at its group's average appeal, so one lucky click doesn't put it first. 0 turns it off. |
| `max_rounds` | 200 | The most rounds that a fit may take. |

## Reading the answers
A click is taken to need two independent things: the position is examined, and the item appeals to
someone with that query. The fit alternately estimates the appeals and the position curve.

- **A range that rests on a click or two often misses the truth.** Ranges and verdicts go by standard
  errors, which describe large counts well and small ones badly. In simulated shops with only five
  swapped lists, more than half of the ranges missed.
- **A lead counts only if caution × doubt is at most 1.2,** however large the lead is. The doubt is
  the standard error in the logarithm of the ratio of the two items' looks, so by default it can be
  up to 0.6. That keeps one lucky click from reordering a safe list, and loses some good moves too.
  A clear lead can still now and then be luck. NOTES.md has the formulas. Smoothing plays no part in
  them.
- **The safe list only passes neighbors.** An item stops under the first that it isn't clearly better
  than, such as an unknown one, even if there are worse ones further up.
- **A pin in mid-page can hold items back.** Unpinned items change places across a pin, and so change
  order with the pinned item too. That needs a clear lead, like any change of order: an item that ends
  up ahead of the pinned one has to be clearly better than it, and one that ends up behind, clearly
  worse. So nothing crosses an unknown pinned item, and the items on each side are improved
  separately. Pins at the very top or bottom hold nothing back. If you don't mind what passes an ad,
  leave it out of the list, and put it back afterwards.
- **Groups.** An item that was clicked at two positions for one query links them, and a group is
  what chains of links connect. Never compare numbers from different groups.
- **Scale.** Clicks only show examination × appeal, so the curve takes each group's most
  examined position as 1. An item's chance is its chance of a click at its group's top position,
  even if another position is examined more.
- **Score and chance.** Rankings go by an estimate's `score`, which is its smoothed clicks per look.
  Its `chance` is the same, up to 1. A score above 1 is a sign of luck, or of a weak link.
- **Where the logs can't tell.** A position that's alone in its group has no examination, and its
  items' estimates have `is_corrected: false`. If your lists never change order, that's all of them.
- **Comparable doesn't mean precise.** A link that rests on a click or two is noisy, and the noise
  adds up along a chain, as `compare_positions` shows. It can lift all the items below it, and leave them so few looks that
  smoothing upsets their order. Raise `link_clicks` to ask for more.
- **Smoothing trusts looks, and low positions get few.** An impression at the group's top position
  is one look, and one elsewhere counts in proportion to its examination. An item's score is moved
  `smoothing / (looks + smoothing)` of the way to its group's average. So a good item far down can
  rank below a less attractive one on top, until it has had enough looks. Set `smoothing: 0` to rank
  purely by clicks per look.
- **Ties go by name.** Scores within a billionth of each other can tie, so the last digits of a
  ranking's scores may be out of order.

A fit's time grows with the distinct queries, items and positions. 100,000 queries of ten shuffled
items took about a second, and so did those together with a browse page whose swaps chain 3,000
positions. The worst mix that was found took five times as long as its parts. It had shuffled lists
of 100, and that page shown once in reverse.

Memory grows in the same way, at about 300 bytes for each query and item that's seen at a position or
two. Ten million lists of ten items, over 100,000 queries, took about 35 s to make and record, 1.4 s
to fit and 550 MB.

A safe list of ten for each of 100,000 queries took under a second, with pins or without. Lists for
queries that have no clicks don't slow them. Ten queries with lists of 400, each shuffled 1,000 times,
took half a second to fit, and 0.3 ms for a safe list of ten. The browse page's 3,000 ranges took
under 0.1 s, even after a hundred of its items had been moved far.

Lists of more than about a thousand cost more, if many hundreds of their items move far:
- With a list of 10,000 in the log, shuffled 30 times, those 100,000 safe lists took up to 3 s.
- A range, or a close verdict, can then need a pass of the solver. That took 2 ms for a list of 3,000
  that was shuffled 20 times, 14 ms for the browse page shown once in reverse, and 60 ms for a list
  of 10,000 that was shuffled 100 times.
- If it's mainly those lists that link the top ten positions, and a hundred queries or more have
  clicks, the fit solves for those ten in advance. It then took about twice as long.

## What's proved
These hold for every log and all options, on every call that returns. They don't say that the
estimates are accurate, or which items count as clearly better. Those are only tested.

- **Counts.** Recording a list adds exactly its impressions and clicks to each item at its position,
  and to the positions' totals, and changes no other count. A list is refused exactly when a click
  is outside it, and then nothing changes. `counts` is exactly the sum over the item's positions,
  and an estimate's counts are exactly the sum over its group's.
- **Unknown items.** An item is reported as unknown exactly when it was never shown for that query.
- **Nothing is left out.** `appeal` and `rankings` give an item just one estimate in each group that
  it was shown in for that query, and none in any other. `groups` has each position that a list
  reached just once, in its own group and with its exact counts, and has no others. All go from the
  top group down.
- **Comparing.** Positions that no chain of shared items connects are never called comparable or put
  in one group, and positions that a chain of links connects are always called comparable. A
  position has an examination, and its items are called corrected, exactly when it isn't alone in
  its group.
- **Order.** In a ranking, no item is above one whose score or chance is higher by more than a
  billionth of it, and items with the same score go by name.
- **Chances.** An item's chance is its score, up to 1, and is always from 0 to 1.
- **Smoothing.** With the same clicks and the same group average, the formula for a score never gives
  more for more looks. Working out an item's looks is only tested.
- **The safe list.** It has exactly the items that you gave. Two different items, pinned or not,
  change order only if `compare_items` calls the one that goes ahead clearly better. No item is left
  just under one that it's clearly better than, unless one of the two is pinned.
- **Pins.** The item at a pinned position comes back at that position. Pins that are all outside the
  list give the same answer as no pins.
- **Verdicts.** Asking the other way round gives the same verdict. A winner is one of the two items,
  and has at least two clicks for the query. The verdict is unknown exactly when either was never
  shown, and otherwise not comparable exactly when they share no group.
- **The limit on doubt.** A winner has a lead in some group where caution × doubt is at most 1.2, or a
  billionth more. Working out that doubt is only tested.
- **Ranges.** Two positions get numbers exactly when they're comparable, and those are finite and
  not negative.

**Checked at run time**
- Each examination is checked to be from 0 to 1, and each impression's looks not to be negative, since
  the prover can't follow `exp`. Otherwise `Model.fit` would fail with `NotSettled`. No log is known
  to cause that.
- The indexes in the code that works out the curve and its standard errors are checked, and so is that
  a count fits in 64 bits and a position in 32. A failed check would panic.

**Only tested,** against a plain version (at several `link_clicks` and any `smoothing`), simulated
users and worked examples:
- That a fit settles, and doesn't fail with `NotSettled`.
- The values of the curve, the looks and the scores, and that `appeal` and `rankings` give the same
  score.
- That with smoothing off the more attractive item leads wherever it was shown, and how far smoothing
  can hold it back (rule 5 of NOTES.md).
- That a lucky click which links a new position below a group changes the chances of items that
  weren't shown there only through smoothing (rule 6). An item that was shown there can lose chance,
  and its place in a ranking, since those impressions then count.
- That equal appeals come out close enough to tie, and then go by name.
- The values of the standard errors and the ranges, and which items count as clearly better.
- That lists for a query with no clicks change no other query's verdicts or safe lists (rule 11).
- That the safe list makes just the moves that NOTES.md describes, with pins or without. So it isn't
  proved that any item moves across a pin.
