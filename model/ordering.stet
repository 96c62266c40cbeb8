// The order of the items in one ranking.

part of fitting

// Two items with the same appeal get chances that differ in their last few digits, by rounding and
// by where the fit stopped. So a lead only counts if it's more than a billionth of the chance.
// Rounding the chances instead would still split two that fell either side of a boundary.
fn is_clearly_above(higher: Chance, lower: Chance) -> Bool { lower < higher * 0.999_999_999 }

// `level` is the highest chance among the items that this one ties with.
data Entrant { level: Chance, estimate: Estimate }

// Puts the highest chance first. The items that it isn't clearly above tie with it and go by name,
// and so on down.
fn best_first(take estimates: List<Estimate>) -> List<Estimate> {
  claim is_permutation(result, old estimates)

  estimates.sort_by(estimate => -estimate.chance)
  spec sorted = estimates
  var entrants = List<Entrant>()
  for at, estimate in take estimates {
    invariant identical(entrants.map(entrant => entrant.estimate), sorted[..at])

    level = match entrants.last() {
      some(above) if not is_clearly_above(above.level, estimate.chance) => above.level
      else => estimate.chance
    }

    entrants.push(Entrant { level, estimate })
  }

  entrants.sort_by(entrant => (-entrant.level, entrant.estimate.item[..]))
  entrants.map(entrant => entrant.estimate)
}
