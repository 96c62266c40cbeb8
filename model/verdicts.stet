// Whether the log is clear that one item is better than another.

part of fitting

pub type Verdict = unknown | not_comparable | too_close | clearly_better(Text)

// What the log shows of an item in one group.
data Standing { counts: Counts, log_looks: F64, shares: List<Share> }

// An item's standing in each group where it was shown.
type Standings = Map<Size, Standing>

// An exact tie can come out either way by rounding, so a lead has to clear its margin by this much.
const least_lead = 1e-9

// The most that caution × doubt can be in a lead. A larger doubt rests on so few clicks that it
// understates their luck. The billionth keeps rounding from deciding a tie.
const doubt_limit = 1.2 + 1e-9

pub fn Model.compare_items(
  self,
  query: Str,
  first: Str,
  second: Str,
  caution: Caution = default_caution,
) -> Verdict {
  claim (result is :unknown) == not (@was_shown(query, first) and @was_shown(query, second))
  claim (result is :too_close | :clearly_better(_)) == any group: Size {
    @was_shown_in(query, first, group) and @was_shown_in(query, second, group)
  }

  claim if result is :clearly_better(winner) { winner == first or winner == second }

  // One click is never enough.
  claim if result is :clearly_better(winner) { @log.counts(query, winner).clicks >= 2 }

  // However large a lead is, it can't make up for too much doubt.
  claim if result is :clearly_better(winner) {
    loser = if winner == first { second } else { first }
    any group, standing in @standings(query, winner) {
      @standings(query, loser).get(group) is some(other)
        and @leads(standing, other, caution)
        and @has_little_doubt(standing, other, caution)
    }
  }

  // The safe list asks `beats` directly.
  claim (result is :clearly_better(winner) and winner == first)
    == @beats(@standings(query, first), @standings(query, second), caution)

  a = @standings(query, first)
  b = @standings(query, second)
  if a.is_empty() or b.is_empty() { return :unknown }
  if not a.any((group, _) => b.has(group)) { return :not_comparable }
  if @beats(a, b, caution) { return :clearly_better(first) }
  if @beats(b, a, caution) { return :clearly_better(second) }
  :too_close
}

fn Model.beats(self, a: Standings, b: Standings, caution: Caution) -> Bool {
  @leads_somewhere(a, b, caution) and not @leads_somewhere(b, a, caution)
}

fn Model.leads_somewhere(self, a: Standings, b: Standings, caution: Caution) -> Bool {
  a.any((group, standing) => b.get(group) is some(other) and @leads(standing, other, caution))
}

fn Model.leads(self, a: Standing, b: Standing, caution: Caution) -> Bool {
  claim if result { a.counts.clicks >= 2 and @has_little_doubt(a, b, caution) }

  if a.counts.clicks < 2 { return false }

  // The leader gives up a click and the other gains one, so that no one click can decide.
  fewer = F64(a.counts.clicks - 1)
  more = F64(b.counts.clicks) + 1.0
  lead = (fewer / more).ln() + (b.log_looks - a.log_looks) - least_lead
  luck = 1.0 / fewer + 1.0 / more

  // The exact doubt can be slow to find, and seldom decides, so its bounds are tried first.
  if not (lead > margin_for(caution, luck)) { return false }
  weights = contrast(a.shares, b.shares)
  proof margins_grow_with_variance(
    caution,
    @doubts.variance(weights),
    @doubts.variance_bound(weights),
  )
  is_clear(lead, luck, @doubts.variance_bound(weights), caution)
    or is_clear(lead, luck, @doubts.variance(weights), caution)
}

fn is_clear(lead: F64, luck: F64, variance: F64, caution: Caution) -> Bool {
  margin_for(caution, variance) <= doubt_limit and lead > margin_for(caution, luck + variance)
}

fn Model.standings(self, query: Str, item: Str) -> Standings {
  claim result.is_empty() == not @was_shown(query, item)
  claim every group: Size { result.has(group) == @was_shown_in(query, item, group) }
  claim every group, standing in result {
    @log.adds_up_to(standing.counts, query, item, position => @is_in(position, group))
  }

  claim every _, standing in result { standing.counts.clicks <= @log.counts(query, item).clicks }

  var standings = Standings()
  placements = @log.placements(query, item) else return standings
  tallies = @tallies(query, item, placements)
  for at, tally in tallies {
    invariant every done in 0..at { standings.has(tallies[done].group) }
    invariant every done, standing in standings {
      @was_shown_in(query, item, done)
        and @log.adds_up_to(standing.counts, query, item, position => @is_in(position, done))
    }

    standings[tally.group] = @standing(tally)
  }

  prove standings.has(tallies[0].group)
  prove every group, standing in standings {
    standing.counts.clicks <= @log.counts(query, item).clicks
  } by {
    part_is_within_total(@log, query, item, position => @is_in(position, group), standing.counts)
  }

  standings
}

// Looks are added up next to the most examined of these positions, since next to the group's top
// they can be out of a float's range.
fn Model.standing(self, tally: Tally) -> Standing {
  proved require every spot in tally.spots { @is_in(spot.position, tally.group) }

  claim result.counts == tally.counts

  var highest = -F64.infinity()
  for spot in tally.spots { highest = max(highest, @levels[spot.position - 1]) }

  var shares = tally.spots.map(spot => Share {
    position: spot.position,
    fraction: F64(spot.counts.impressions) * (@levels[spot.position - 1] - highest).exp(),
  })

  looks = shares.sum(share => share.fraction)
  for edit share in shares { share.fraction /= looks }
  Standing { counts: tally.counts, log_looks: highest + looks.ln(), shares }
}

spec fn Model.was_shown(self, query: Str, item: Str) -> Bool {
  any position: Int { @log.counts_at(query, item, position).impressions > 0 }
}

spec fn Model.has_little_doubt(self, a: Standing, b: Standing, caution: Caution) -> Bool {
  doubt = @doubts.variance(contrast(a.shares, b.shares)).sqrt()
  caution == 0.0 or doubt == 0.0 or caution * doubt <= 1.2 + 1e-9
}
