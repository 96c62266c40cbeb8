# Notes

## Open questions about the spec
- **When is an item "shared" by two positions?** Here, when it was *clicked* at both, for the same
  query. Being shown at both isn't enough: an item that nobody clicks says nothing about how its
  positions compare, and one click says nothing finite. So groups can be smaller than the chains of
  shown items would allow, and never larger.
- **Does a position that's clicked twice in one list count twice?** Here, once. The spec speaks of
  "the positions clicked", and a showing is either clicked or not.

## Rules that must always hold
1. Every impression and click that I record is counted exactly, and a list that's refused changes
   nothing.
2. An item that was never shown for a query is reported as unknown, and one that was shown is never
   left out.
3. Positions that no chain of shared items connects are never presented as comparable, and nor are
   the items in them.
4. Every estimated chance is between zero and one.
5. An item doesn't outrank a more attractive one just because it was shown higher up.

## Other rules
- Queries and items are matched by their exact text, with no trimming or case folding.
- An item that appears twice in one list has two impressions. An empty list counts for nothing.
- A group is named after its top position. Groups and rankings come from the top down.
- Items with equal chances are ranked by name, and not by where they were shown. So that rounding
  can't decide, the best item ties with all those within a billionth of its chance, and so on down.
- An item that was shown in several groups is ranked in each, on just its counts in that group.
- An item is taken to have been seen at least as often as it was clicked, so lucky clicks at a rarely
  examined position can't take its chance above 1.
- Smoothing affects the items' chances, and never the curve or the groups.
- A position that no list reached has no group, and isn't comparable even with itself.
