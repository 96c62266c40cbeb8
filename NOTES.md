# Notes

## Rules that must always hold
1. Every impression and click that I record is counted exactly, and a list that's refused changes
   nothing.
2. An item that was never shown for a query is reported as unknown, and one that was shown is never
   left out.
3. Positions that no chain of shared items connects are never presented as comparable, and nor are
   the items in them.
4. Every estimated chance is between zero and one.
5. An item doesn't outrank a more attractive one just because it was shown higher up. An item's
   looks are its impressions times their positions' examination, taking that of the group's top
   position as 1. Its own appeal is its clicks per look, even where that comes out above 1.
   - With smoothing off, items are ranked by their own appeal, wherever they were shown.
   - Smoothing moves that toward the group's average, by `smoothing / (looks + smoothing)` of the
     way, and does nothing else. So items with equal looks keep their order, none crosses the
     average, and only a lead that's smaller than those moves can be lost.
   - With any smoothing, the same clicks from the same impressions are never worth more at a
     position that's examined more.
6. When an item links a new position on below a group, however lucky its clicks were, items that
   weren't shown at that position have their chances changed only through the average that smoothing
   uses. Impressions at that position do count once it's linked.
7. The safe list has exactly the items that I gave, and two of them change order only if the one that
   goes ahead is clearly better than the other. That covers pinned items too: two items that change
   places across a pin also change order with the pinned one.
8. Asking about two items the other way round names the same winner, or the same lack of one.
9. An item is never clearly better than another on fewer than two clicks, or on the strength of a
   lead whose caution × doubt is over 1.2. So that rounding can't decide a tie, up to a billionth
   more than 1.2 is allowed.
10. An item at a pinned position comes back at that position, whether it's known or not. A position
    that the list doesn't have pins nothing, and changes nothing.
11. Lists for a query that has never had a click change no other query's verdicts or safe lists.

## Other rules
These are the ones that neither SPEC.md nor README.md gives.

### The log
- Queries and items are matched by their exact text, with no trimming or case folding.
- A position that's clicked twice in one list counts once. An empty list counts for nothing.
- An item that appears twice in one list has two impressions, so one list can make a link.
- A refusal names the first bad click, in the order that I gave them.

### Groups, the curve and rankings
- A group is named after its top position. A position that no list reached has no group, and isn't
  comparable even with itself.
- Links that contradict each other can leave many curves that fit equally well. The fit gives one.
- The average that smoothing uses is the group's clicks per look over all queries, up to 1. Smoothing
  never affects the curve or the groups.
- In a ranking, the best item ties with all those within a billionth of its score, then the best of
  the rest does the same, and so on down.

### Ranges and verdicts
- Doubt is the standard error that the fitted curve implies, with clicks as Poisson counts and every
  appeal free. For two positions it's that of the logarithm of the ratio of their examinations, and
  for two items in a group, of their looks. It goes by the clicks that the curve expects, so within a
  group, a clicked item also counts at positions where it was only shown.
- A doubt of more than a trillion, which takes links that contradict each other, can be overstated.
- A range goes from the ratio divided by e^(caution × doubt) to the ratio multiplied by that. A figure
  too large to hold is the largest finite one, and one too small is 0.
- In a group where both were shown, even one of a single position, A leads B if a is above 0 and
  `ln((a / A's looks) / (b / B's looks)) > caution × √(1/a + 1/b + doubt²)`. Here a is A's clicks
  there less one, and b is B's plus one. So that rounding can't decide a tie, the left side has to be
  ahead by more than a billionth. That same doubt also has to be within rule 9's limit, or there's no
  lead in that group.
- Two items that share a group are too close to call if neither is clearly better, and so is a known
  item against itself.

### The safe list
- The safe list takes my unpinned items from the top down. Each changes places with the nearest
  unpinned item above it, for as long as it's clearly better than that one.
- If those moves would end in a list that breaks rule 7, they're made afresh, leaving out each one
  that would break it. The highest move that's allowed is always made next, until none is left.
- Repeating a pin changes nothing. A copy of a pinned item is free to move, and passing its pinned
  twin isn't a change of order.
