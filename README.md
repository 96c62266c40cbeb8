# Relevance Behind the Clicks
Top results get clicked partly because they are on top, so ranking by clicks only entrenches them.
This Stet package separates an item's appeal from the advantage of its position, using your logs of
displayed lists and clicks. It also says where the logs can't tell the two apart.

## Using it
Add it to a project with `stet add PATH/TO/THIS/FOLDER search/relevance`. If you have no project yet,
`stet new . tool empty` makes one in an empty folder.

Record the lists that you've shown, fit a model, and hand `safe_list` the list that you'd show today.
It comes back changed only where the logs are clear. To try that, save this program as src/main.stet
in your project, and run `stet run src/main.stet`.

```stet
import search/relevance { ClickLog, Model }

fn main() {
  var log = ClickLog()

  // Each list is the query, the items from the top down, and the positions clicked. The top is 1.
  for _ in 0..400 { log.record("boots", ["red", "blue"], [1]) }
  for _ in 0..200 { log.record("boots", ["red", "blue"], [2]) }
  for _ in 0..400 { log.record("boots", ["red", "blue"], []) }

  // A few lists in another order are what tell appeal from position.
  for _ in 0..80 { log.record("boots", ["blue", "red"], [1]) }
  for _ in 0..10 { log.record("boots", ["blue", "red"], [2]) }
  for _ in 0..10 { log.record("boots", ["blue", "red"], []) }

  // An ad that no one clicks.
  for _ in 0..100 { log.record("boots", ["ad"], []) }

  model = Model.fit(log)

  // Green was never shown, so it stays where it is.
  Console.print(model.safe_list("boots", ["green", "red", "blue"]).join(", "))

  // The ad sinks, unless its position is pinned.
  Console.print(model.safe_list("boots", ["ad", "red", "blue"]).join(", "))
  Console.print(model.safe_list("boots", ["ad", "red", "blue"], pinned: [1]).join(", "))

  if model.compare_items("boots", "red", "blue") is :clearly_better(winner) {
    Console.print("{winner} is clearly better")
  }

  if model.compare_positions(2, 1) is some(range) {
    bounds = "{range.low.to_fixed(2)} to {range.high.to_fixed(2)}"
    Console.print("Position 2 is examined {range.ratio.to_fixed(2)} times as often ({bounds})")
  }
}
```
```text
green, blue, red
blue, red, ad
ad, blue, red
blue is clearly better
Position 2 is examined 0.25 times as often (0.20 to 0.32)
```
For a fuller example, `stet run demo/main.stet` simulates shoppers and prints the estimates beside
the truth.

## The terms that it uses
A click is taken to need two independent things: someone examines the position, and the item appeals
to someone with that query.

- The **curve** says how often each position is examined. A fit alternately estimates the curve and
  the items' appeals, in rounds, until they settle.
- An item that was clicked at two positions for one query **links** them. Its appeal is the same at
  both, so it shows how the positions differ.
- A **group** is a set of positions that chains of links connect. Positions can be compared only
  within a group, and so can the items that were shown there.
- An **impression** is one showing of an item. Its **looks** are its impressions, weighted by how often
  their positions are examined. An impression at the group's top position is one look.
- An item's **score** is its clicks per look, after **smoothing** has moved that
  `smoothing / (looks + smoothing)` of the way to its group's average. Its **chance** is the score, up
  to 1. That's its chance of a click at the group's top position, even if another is examined more.
- **Doubt** is how unsure the curve is. It's the standard error in the logarithm of the ratio of two
  positions' examinations, or of two items' looks.
- **Caution** is how many standard errors you want to allow for luck.
- An item has a **lead** over another in a group if it has more clicks per look there, by more than
  luck and doubt explain at your caution. Smoothing plays no part. NOTES.md has the formula.
- An item is **clearly better** than another if it leads in some group, and the other leads in none.

## The calls
| Call | What it does |
|-|-|
| `log.record(query, shown, clicked)` | It counts one list, or fails with `NoSuchPosition` if a click is outside it. |
| `log.counts(query, item)` | It gives the exact impressions and clicks. See also `counts_at` and `position_counts`. |
| `Model.fit(log, options)` | It fits a snapshot of the log, kept as `model.log`, or fails with `NotSettled` if the rounds run out. |
| `model.safe_list(query, items, caution, pinned)` | It moves each item up past those that it's clearly better than. Items at the `pinned` positions stay there. Any list is accepted, for any query. |
| `model.compare_items(query, a, b, caution)` | It gives a verdict, which is `:clearly_better(item)`, `:too_close`, `:not_comparable` or `:unknown`. |
| `model.compare_positions(a, b, caution)` | It says how many times as often `a` is examined as `b`, as a `ratio` with a range from `low` to `high`. It gives none if they aren't comparable. |
| `model.rankings(query)` | It ranks the query's items by score, in one ranking for each group. |
| `model.appeal(query, item)` | It gives `:unknown`, or `:known` with an estimate (counts, score and chance) for each group that the item was shown in. |
| `model.groups()` | It lists the groups, each with its piece of the curve. A group's most examined position is taken as 1. |
| `model.are_comparable(a, b)` | It says whether two positions are in one group. See also `group_of`. |

`caution` is any number from 0 up, and is 2 if you leave it out. `pinned` is a list of positions in any
order, and is empty if you leave it out. The top is 1, and a position that the list doesn't have pins
nothing. Options are passed as in `Model.fit(log, Options { link_clicks: 2 })`.

| Option | Default | Meaning |
|-|-|-|
| `link_clicks` | 1 | An item needs this many clicks at each of two positions to link them. |
| `smoothing` | 5 | Each item starts with this many looks at its group's average appeal, so one lucky click doesn't put it first. 0 turns it off. |
| `max_rounds` | 200 | A fit may take this many rounds. |

## Warnings
- **Don't serve `rankings`.** They come in pieces, and their order may be luck. Serve the safe list.
- **Never compare numbers from different groups.** Each group has its own scale.
- **Lists that never change order tell you nothing about position.** A position that's alone in its
  group has no examination, and its items' estimates have `is_corrected: false`.
- **Comparable doesn't mean precise.** A link that rests on a click or two is noisy, and the noise
  adds up along a chain, as `compare_positions` shows. It can lift all the items below it, and leave
  them so few looks that smoothing upsets their order. A score above 1 is a sign of such a link, or of
  luck. Raise `link_clicks` to ask for more.
- **A range that rests on a click or two often misses the truth.** Ranges and verdicts go by standard
  errors, which describe large counts well and small ones badly. In simulated shops with only five
  swapped lists, more than half of the ranges missed.
- **A lead counts only if caution × doubt is at most 1.2,** however large the lead is. So by default
  the doubt can be up to 0.6. That keeps one lucky click from reordering a safe list, and loses some
  good moves too. A lead can still now and then be luck.
- **The safe list only passes neighbors.** An item stops under the first that it isn't clearly better
  than, such as an unknown one, even if there are worse ones further up. Items can even be clearly
  better than each other in a circle, so don't sort by `compare_items`.
- **A pin in mid-page can hold items back.** Unpinned items change places across a pin, and so change
  order with the pinned item too. An item that ends up ahead of the pinned one has to be clearly better
  than it, and one that ends up behind has to be clearly worse. So nothing crosses an unknown pinned
  item, and the items on each side are improved separately. Pins at the very top or bottom hold nothing
  back. If you don't mind what passes an ad, leave it out of the list, and put it back afterwards.
- **Smoothing trusts looks, and low positions get few.** So a good item far down can rank below a less
  attractive one on top, until it has had enough looks. Set `smoothing: 0` to rank purely by clicks
  per look.
- **Ties go by name.** Scores within a billionth of each other can tie, so the last digits of a
  ranking's scores may be out of order.

## What it costs
A fit's time and memory grow with the number of distinct queries, items and positions. For 100,000
queries of ten items, a fit takes about a second, and safe lists for all of them take under a second
together, with pins or without. Memory is about 300 bytes for each query and item that's seen at a
position or two. Ten million lists over those queries took 550 MB.

## Known limits
- **Safe lists can be slow where very long shuffled lists are the main link between positions.** If 100
  queries or more have clicks, the fit then works out the top ten positions' doubts in advance, and
  takes about twice as long. Safe lists are still slow past the top ten, or with under 100 clicked
  queries. Beside a shuffled list of 3,000, a safe list of results 11 to 20 took about 25 ms. With 90
  queries beside one of 10,000, a safe list of ten took about 0.13 s.
- **Lists of over a thousand cost more if many hundreds of their items move far.** A range or a close
  verdict can then take from 2 to 60 ms. A log that mixes such lists with other traffic can take five
  times as long to fit as its parts do.
- **A ring of hundreds of links that contradict each other can fail with `NotSettled`.** The three that
  were tried with `max_rounds` at 5,000 all settled.

## What's proved
These hold for every log and all options, on every call that returns. They don't say that the
estimates are accurate, or which items count as clearly better. Those are only tested.

- **Counts.** Recording a list adds exactly its impressions and clicks to each item at its position,
  and to the positions' totals, and changes no other count. A list is refused exactly when a click
  is outside it, and then nothing changes. `counts` is exactly the sum over the item's positions,
  and an estimate's counts are exactly the sum over its group's.
- **Unknown items.** An item is reported as unknown exactly when it was never shown for that query.
- **Nothing is left out.** `appeal` and `rankings` give an item just one estimate in each group that
  it was shown in for that query, and none in any other. `groups` has each position that a list
  reached just once, in its own group and with its exact counts, and has no others. All go from the
  top group down.
- **Comparing.** Positions that no chain of shared items connects are never called comparable or put
  in one group, and positions that a chain of links connects are always called comparable. A
  position has an examination, and its items are called corrected, exactly when it isn't alone in
  its group.
- **Order.** In a ranking, no item is above one whose score or chance is higher by more than a
  billionth of it, and items with the same score go by name.
- **Chances.** An item's chance is its score, up to 1, and is always from 0 to 1.
- **Smoothing.** With the same clicks and the same group average, the formula for a score never gives
  more for more looks. Working out an item's looks is only tested.
- **The safe list.** It has exactly the items that you gave. Two different items, pinned or not,
  change order only if `compare_items` calls the one that goes ahead clearly better. No item is left
  just under one that it's clearly better than, unless one of the two is pinned.
- **Pins.** The item at a pinned position comes back at that position. Pins that are all outside the
  list give the same answer as no pins.
- **Verdicts.** Asking the other way round gives the same verdict. A winner is one of the two items,
  and has at least two clicks for the query. The verdict is unknown exactly when either was never
  shown, and otherwise not comparable exactly when they share no group.
- **The limit on doubt.** A winner has a lead in some group where caution × doubt is at most 1.2, or a
  billionth more. Working out that doubt is only tested.
- **Ranges.** Two positions get numbers exactly when they're comparable, and those are finite and
  not negative.

## What's checked at run time
- Each examination is checked to be from 0 to 1, and each impression's looks not to be negative, since
  the prover can't follow `exp`. Otherwise `Model.fit` would fail with `NotSettled`. No log is known
  to cause that.
- The indexes in the code that works out the curve and its standard errors are checked, and so is that
  a count fits in 64 bits and a position in 32. A failed check would panic.

## What's only tested
These are tested against a plain version (at several `link_clicks` and any `smoothing`), simulated
users and worked examples.

- A fit settles, apart from the known limit above.
- The curve, the looks and the scores have the right values, and `appeal` and `rankings` give the same
  score.
- With smoothing off, the more attractive item ranks higher wherever it was shown, and smoothing can
  hold it back only so far (rule 5 of NOTES.md).
- A lucky click that links a new position below a group changes the chances of items that weren't
  shown there only through smoothing (rule 6). An item that was shown there can lose chance, and its
  place in a ranking, since those impressions then count.
- Equal appeals come out close enough to tie, and then go by name.
- The doubts and the ranges have the right values, and the right items count as clearly better.
- Lists for a query with no clicks change no other query's verdicts or safe lists (rule 11), and don't
  slow them. They can change its rankings, through the average that smoothing uses.
- The safe list makes just the moves that NOTES.md describes, with pins or without. So it isn't proved
  that any item moves across a pin.
