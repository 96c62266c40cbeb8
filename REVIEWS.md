# Reviews

## 2027-01-07, of 06b0b46
I called the package from a built program of my own. On 3,000 random logs (lists of up to 70, repeated
items, uneven counts, several options and cautions), I compared its scores, ranges, verdicts and
36,000 safe lists, with up to four pins, against a separate version written from NOTES.md. All agreed,
and every fit settled. README.md's example prints what it shows. I also timed some 30 larger logs,
changing one thing at a time. On an ordinary one, 100,000 pinned lists of ten took 0.3 s.

### Bugs, worst first
Bugs 1 and 2 use logs made like this. Each query has the items 0 to n − 1, and every list shows all of
them in a fresh random order. Item i is clicked with chance (i mod 10) / 10, wherever it is. Options
are the defaults. Each call is `safe_list(query, [9, 0, 8, 1, 7, 2, 6, 3, 5, 4])`, for the queries in turn.

1. **One long list that nobody clicked makes other queries' safe lists 1,800 times slower.**
   - Input: 100 queries, n = 100, and 20 lists for each. Then record one list of 10,000 items for
     another query, once and with no clicks, as a crawler on a "show all" page would. Make 10,000 calls.
   - Right: about 0.2 s, as without that list, or with one of 5,000. It links nothing and changes no
     answer, and the ticket wants 100,000 lists of ten in seconds. README.md only warns of long lists
     whose items move, and these never do.
   - Seen: the same answers in 352 s, and in 361 s with another seed. The fit still took 0.05 s.
2. **With shuffled lists of 300 in the log, one safe list of ten takes 3 s.**
   - Input: 10 queries, n = 300, and 1,000 lists for each. Make 100 calls.
   - Right: well under a second, as with n = 250, which took 0.06 s. README.md warns of minutes for a
     safe list of hundreds of items, but for lists of ten its worst figure is 13 s for 100,000.
   - Seen: 307 s for the 100 calls. The fit took 0.4 s.
3. **One lucky click at a new position changes another query's ranking, against rule 6 of NOTES.md.**
   - Input: for "boots", [red] 100 times with 45 clicks, [blue] 10 times with 5, and [ad, blue] 1,000
     times with none. For "hats", [cap] 1,000 times with 10 clicks. With `smoothing: 0`, blue has a
     chance of 0.5 and leads red's 0.45. Now record [fez, cap] once for "hats", with cap clicked.
   - Right: by rule 6, cap's link changes other items' chances only through smoothing, which is off.
     So blue keeps 0.5, and its lead.
   - Seen: blue falls to 0.4, and red leads. That's what the model implies for an item that was also
     shown at the new position, so it may be the rule that promises too much.

### For the owner to decide
These gaps are named in README.md or NOTES.md, and could hurt a user.
- **An ad that's pinned mid-page stops items from crossing it** (the open question in NOTES.md). On the
  log of the ticket's case 2, [d, c, ad, b, a] with 3 pinned becomes [c, d, ad, a, b], so the two worst
  items stay on top. The ticket's moves give [a, b, ad, c, d]. A known ad that's never clicked does the
  same: on case 1's log, [red, ad, suede] with 2 pinned is unchanged, though suede is clearly better
  than red. The ticket and rule 7 can't both hold there.
- **Only the top ten positions are solved in advance, and only from 1,000 queries up.** Both cases have
  short lists in a fixed order, and one query with a long shuffled list.
  - With 100,000 queries of 20 results, and a list of 3,000 shuffled 20 times, safe lists of the second
    ten results took 106 s for 10,000 queries. That's about 18 minutes for all of them.
  - With lists of ten, and one of 10,000 shuffled 30 times, 900 safe lists took 49 s if the log had 900
    queries, and 0.003 s if it had 1,000.
- **A weak link lets smoothing reverse a clear lead.** On case 1's log, `rankings` puts red above suede,
  while `compare_items` calls suede clearly better. The safe list isn't affected.

## 2027-01-07, of dcdc32e
The code is the same as in the review above, so I looked elsewhere, from a built program of my own.
- I fitted 2,500 logs of lists of up to 1,000 that change as real ones do: neighbors swapped, feeds
  that slide down, items promoted or sold out. Every fit settled.
- On 2,000 random logs, with odd names, extreme options and extreme pins, I recorded the lists in
  another order, and added 1,500 other queries. Neither changed a curve, range, verdict or safe list.
- A safe list that reverses 2,000 items took under 0.2 s, with anything from no pins to 400.
- I set ranges and safe lists beside a known truth, on 3,000 simulated shops (see the last section).
- I timed logs that mix two kinds of traffic, which is where both bugs are. I found no answer that
  NOTES.md rules out.

### Bugs, worst first
Both use a *browse page*: one query with the items 0 to 2,999, shown 100 times. Each list starts in
that order. Even lists take the pairs of positions (1, 2), (3, 4), …, and odd ones (2, 3), (4, 5), …,
and swap each pair with chance 0.5. So no item moves more than one place. Each position is clicked
with chance 0.5. Options are the defaults.

1. **Two logs that fit in 2 s between them take over 5 minutes as one.**
   - Input: the browse page, and 100,000 other queries. Each of those has ten items, shown 5 times in
     a fresh random order, with position p clicked with chance 0.5 / √p. Call `Model.fit`.
   - Right: a few seconds. The browse page alone fits in 0.2 s, and the other queries alone in 1.7 s.
     README.md gives up to 4 s for a chain of 3,000 positions and 1.4 s for 100,000 queries, and its
     worst case for a mix is four times as long.
   - Seen: 326 s. With another seed and 40 lists of the browse page, it took 253 s. Cut to 1,000
     items, that page still made the fit take 79 s, and cut to 300, 23 s. Alone, those two took 0.02 s
     and 0.005 s.
2. **Promoting one item once makes the curve's ranges nearly 4,000 times slower.**
   - Input: the browse page. Then record it once more, in its plain order but with the 100th item
     moved to the top, and no clicks. Call `compare_positions(p, 1)` for each p from 1 to 3,000, as
     you would to draw the curve with its error bars.
   - Right: seconds at most. Without that last list, the 3,000 calls took 0.04 s. README.md does warn
     of long lists whose items move far, but its 10 ms a range is for 3,000 items that are all
     shuffled. Here one item moved far, once.
   - Seen: 164 s, or 55 ms a range. The fit still took 0.4 s.

### For the owner to decide
**Where lists are seldom reordered, one click can decide a safe list, and ranges often miss.** The
answers follow the formulas in NOTES.md. README.md names the gap, but says only that a clear lead
"can now and then be luck".
- For "boots", [red, blue] is shown 1,000 times, with 400 and 300 clicks. For "hats", [fez, cap] is
  shown 1,000 times, with 10 clicks on cap. Now record [cap, fez] once, with cap clicked. Blue becomes
  clearly better than red, and the safe list swaps them. Position 2 is said to be examined 0.001 to
  0.08 times as often as position 1. The log itself rules that out, since position 2 was clicked in
  30% of the lists for boots.
- I simulated shops with 20 queries of ten items, each shown 300 times in a fixed order. Appeals were
  from 0.03 to 0.3, and position p was examined with chance p^−0.7. Each shop also had a few lists
  with one pair of neighbors swapped. Each row is 300 shops, at the default caution of 2, which
  suggests that about 5% of ranges should miss.

  | Swapped lists | Ranges for neighbors that miss the truth | Pairs that safe lists reorder for the worse |
  |-|-|-|
  | 5 | 107 of 172 (62%) | 250 of 912 (27%) |
  | 20 | 232 of 622 (37%) | 488 of 2,480 (20%) |
  | 100 | 135 of 1,884 (7%) | 302 of 4,535 (7%) |
  | 1,000 | 105 of 2,700 (4%) | 104 of 15,181 (0.7%) |

  With `link_clicks: 2`, boots stays as it was, and no list changes in the first two rows. So the
  question is whether one click should be enough for a link that a safe list rests on.
