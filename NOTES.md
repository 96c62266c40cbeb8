# Notes

## Open questions about the spec
- **May smoothing hold back a lead that rests on a few looks?** Here, yes, and that falls short of
  rule 5 read strictly. Let position 2 be examined a tenth as often as position 1, with an average
  appeal of 0.2. In 50 lists, an item on top with 30 clicks (0.6 a look) outranks one below it with
  4 (0.8 a look, on 5 looks), though it wouldn't if they had swapped places. In 100 lists it no
  longer does. This favors the top item when both are above the average, and the lower one when both
  are under it. `smoothing: 0` keeps the strict rule. But it lets one lucky click far down win, and
  with simulated shoppers it left more truly better items below worse ones, so the default stays.
  Should it be 0?
- **Should one click be enough to link two positions?** Here, yes, since `link_clicks` is 1 by
  default. Such a link can be out by 100 times. It then puts the whole curve on one side of it out by
  that much, and can lift every item below it to a chance of 1. Those items also seem to have had few
  looks, so smoothing can lose a clear lead between them: 0.8 to 0.4, on 120 lists. A higher default
  would prevent that, but would leave more positions that can't be compared. Should it be higher?
- **At which position is an item's chance measured?** Here, at the top of its group, which is shown
  the most. The alternative is the most examined position, where the curve is 1. They're usually the
  same, but one lucky click can make a rare position seem the most examined.
- **When is an item "shared" by two positions?** Here, when it was *clicked* at both, for the same
  query. Being shown at both isn't enough: an item that nobody clicks says nothing about how its
  positions compare, and one click says nothing finite. So groups can be smaller than the chains of
  shown items would allow, and never larger.
- **Does a position that's clicked twice in one list count twice?** Here, once. The spec speaks of
  "the positions clicked", and a showing is either clicked or not.

## Rules that must always hold
1. Every impression and click that I record is counted exactly, and a list that's refused changes
   nothing.
2. An item that was never shown for a query is reported as unknown, and one that was shown is never
   left out.
3. Positions that no chain of shared items connects are never presented as comparable, and nor are
   the items in them.
4. Every estimated chance is between zero and one.
5. An item doesn't outrank a more attractive one just because it was shown higher up. An item's
   looks are its impressions times their positions' examination, taking that of the group's top
   position as 1. Its own appeal is its clicks per look, even where that comes out above 1.
   - With smoothing off, items are ranked by their own appeal, wherever they were shown.
   - Smoothing moves that toward the group's average, by `smoothing / (looks + smoothing)` of the
     way, and does nothing else. So items with equal looks keep their order, none crosses the
     average, and only a lead that's smaller than those moves can be lost (see the first question).
   - With any smoothing, the same clicks from the same impressions are never worth more at a
     position that's examined more.
6. An item that links a new position on below a group changes the other items' chances only through
   the average that smoothing uses, however lucky its clicks were.

## Other rules
- Queries and items are matched by their exact text, with no trimming or case folding.
- An item that appears twice in one list has two impressions. An empty list counts for nothing.
- A group is named after its top position. Groups and rankings come from the top down.
- Items with equal scores are ranked by name, and not by where they were shown. So that rounding
  can't decide, the best item ties with all those within a billionth of its score, and so on down.
- An item that was shown in several groups is ranked in each, on just its counts in that group.
- The average that smoothing uses is the group's clicks per look over all queries, up to 1.
- Smoothing affects the items' scores and chances, and never the curve or the groups.
- Links that contradict each other can leave many curves that fit equally well. The fit gives one.
- A position that no list reached has no group, and isn't comparable even with itself.
