# Reviews

## 2027-01-07, of 06b0b46
I called the package from a built program of my own. On 3,000 random logs (lists of up to 70, repeated
items, uneven counts, several options and cautions), I compared its scores, ranges, verdicts and
36,000 safe lists, with up to four pins, against a separate version written from NOTES.md. All agreed,
and every fit settled. README.md's example prints what it shows. I also timed some 30 larger logs,
changing one thing at a time. On an ordinary one, 100,000 pinned lists of ten took 0.3 s.

### Bugs, worst first
Bugs 1 and 2 use logs made like this. Each query has the items 0 to n − 1, and every list shows all of
them in a fresh random order. Item i is clicked with chance (i mod 10) / 10, wherever it is. Options
are the defaults. Each call is `safe_list(query, [9, 0, 8, 1, 7, 2, 6, 3, 5, 4])`, for the queries in turn.

1. **One long list that nobody clicked makes other queries' safe lists 1,800 times slower.**
   - Input: 100 queries, n = 100, and 20 lists for each. Then record one list of 10,000 items for
     another query, once and with no clicks, as a crawler on a "show all" page would. Make 10,000 calls.
   - Right: about 0.2 s, as without that list, or with one of 5,000. It links nothing and changes no
     answer, and the ticket wants 100,000 lists of ten in seconds. README.md only warns of long lists
     whose items move, and these never do.
   - Seen: the same answers in 352 s, and in 361 s with another seed. The fit still took 0.05 s.
2. **With shuffled lists of 300 in the log, one safe list of ten takes 3 s.**
   - Input: 10 queries, n = 300, and 1,000 lists for each. Make 100 calls.
   - Right: well under a second, as with n = 250, which took 0.06 s. README.md warns of minutes for a
     safe list of hundreds of items, but for lists of ten its worst figure is 13 s for 100,000.
   - Seen: 307 s for the 100 calls. The fit took 0.4 s.
3. **One lucky click at a new position changes another query's ranking, against rule 6 of NOTES.md.**
   - Input: for "boots", [red] 100 times with 45 clicks, [blue] 10 times with 5, and [ad, blue] 1,000
     times with none. For "hats", [cap] 1,000 times with 10 clicks. With `smoothing: 0`, blue has a
     chance of 0.5 and leads red's 0.45. Now record [fez, cap] once for "hats", with cap clicked.
   - Right: by rule 6, cap's link changes other items' chances only through smoothing, which is off.
     So blue keeps 0.5, and its lead.
   - Seen: blue falls to 0.4, and red leads. That's what the model implies for an item that was also
     shown at the new position, so it may be the rule that promises too much.

### For the owner to decide
These gaps are named in README.md or NOTES.md, and could hurt a user.
- **An ad that's pinned mid-page stops items from crossing it** (the open question in NOTES.md). On the
  log of the ticket's case 2, [d, c, ad, b, a] with 3 pinned becomes [c, d, ad, a, b], so the two worst
  items stay on top. The ticket's moves give [a, b, ad, c, d]. A known ad that's never clicked does the
  same: on case 1's log, [red, ad, suede] with 2 pinned is unchanged, though suede is clearly better
  than red. The ticket and rule 7 can't both hold there.
- **Only the top ten positions are solved in advance, and only from 1,000 queries up.** Both cases have
  short lists in a fixed order, and one query with a long shuffled list.
  - With 100,000 queries of 20 results, and a list of 3,000 shuffled 20 times, safe lists of the second
    ten results took 106 s for 10,000 queries. That's about 18 minutes for all of them.
  - With lists of ten, and one of 10,000 shuffled 30 times, 900 safe lists took 49 s if the log had 900
    queries, and 0.003 s if it had 1,000.
- **A weak link lets smoothing reverse a clear lead.** On case 1's log, `rankings` puts red above suede,
  while `compare_items` calls suede clearly better. The safe list isn't affected.
