// Whether the log is clear that one item is better than another.

part of fitting

pub type Verdict = unknown | not_comparable | too_close | clearly_better(Text)

// What the log shows of an item in one group.
data Standing { clicks: Int, log_looks: F64, shares: List<Share> }

// An item's standing in each group where it was shown.
type Standings = Map<Size, Standing>

// An exact tie can come out either way by rounding, so a lead has to clear its margin by this much.
const least_lead = 1e-9

pub fn Model.compare_items(
  self,
  query: Str,
  first: Str,
  second: Str,
  caution: Caution = default_caution,
) -> Verdict {
  a = @standings(query, first)
  b = @standings(query, second)
  if a.is_empty() or b.is_empty() { return :unknown }
  if not a.any((group, _) => b.has(group)) { return :not_comparable }
  if @beats(a, b, caution) { return :clearly_better(first) }
  if @beats(b, a, caution) { return :clearly_better(second) }
  :too_close
}

fn Model.beats(self, a: Standings, b: Standings, caution: Caution) -> Bool {
  @leads_somewhere(a, b, caution) and not @leads_somewhere(b, a, caution)
}

fn Model.leads_somewhere(self, a: Standings, b: Standings, caution: Caution) -> Bool {
  a.any((group, standing) => b.get(group) is some(other) and @leads(standing, other, caution))
}

fn Model.leads(self, a: Standing, b: Standing, caution: Caution) -> Bool {
  if a.clicks < 2 { return false }

  // The leader gives up a click and the other gains one, so that no one click can decide.
  fewer = F64(a.clicks - 1)
  more = F64(b.clicks) + 1.0
  lead = (fewer / more).ln() + (b.log_looks - a.log_looks) - least_lead
  luck = 1.0 / fewer + 1.0 / more

  // The exact doubt can be slow to find, and seldom decides, so its limits are tried first.
  if not (lead > margin_for(caution, luck)) { return false }
  weights = contrast(a.shares, b.shares)
  lead > margin_for(caution, luck + @doubts.variance_limit(weights))
    or lead > margin_for(caution, luck + @doubts.variance(weights))
}

fn Model.standings(self, query: Str, item: Str) -> Standings {
  var standings = Standings()
  placements = @log.placements(query, item) else return standings

  // Sorting makes the sums round the same way, whatever order the lists were recorded in.
  for group, positions in @split_by_group(placements.keys().sorted()) {
    standings[group] = @standing(placements, positions)
  }

  standings
}

// Looks are added up next to the most examined of these positions, since next to the group's top
// they can be out of a float's range.
fn Model.standing(self, placements: Placements, positions: [Int]) -> Standing {
  var highest = -F64.infinity()
  for position in positions { highest = max(highest, @levels[position - 1]) }

  var shares = positions.map(position => Share {
    position,
    fraction: F64(placements[position].impressions) * (@levels[position - 1] - highest).exp(),
  })

  looks = shares.sum(share => share.fraction)
  for edit share in shares { share.fraction /= looks }
  clicks = total(positions.map(position => placements[position])).clicks
  Standing { clicks, log_looks: highest + looks.ln(), shares }
}
