// The order of the items in one ranking.

part of fitting

// Two items with the same appeal get chances that differ in their last few digits, by rounding and
// by where the fit stopped. So a lead only counts if it's more than a billionth of the chance.
// Rounding the chances instead would still split two that fell either side of a boundary.
fn is_clearly_above(higher: Chance, lower: Chance) -> Bool { lower < higher * 0.999_999_999 }

// `level` is the highest chance among the items that this one ties with.
data Entrant { level: Chance, estimate: Estimate }

fn goes_before(a: Entrant, b: Entrant) -> Bool {
  a.level > b.level or (a.level == b.level and a.estimate.item < b.estimate.item)
}

// Puts the highest chance first. The items that it isn't clearly above tie with it and go by name,
// and so on down.
fn best_first(take estimates: List<Estimate>) -> List<Estimate> {
  claim is_permutation(result, old estimates)
  claim is_best_first(result)

  estimates.sort_by(estimate => -estimate.chance)
  spec sorted = estimates
  var entrants = List<Entrant>()
  for at, estimate in take estimates {
    invariant identical(entrants.map(entrant => entrant.estimate), sorted[..at])
    invariant every entrant in entrants { has_fair_level(entrant, sorted) }
    invariant every a in entrants {
      every b in entrants {
        if b.level < a.level { b.level < least_tie(a.level) }
      }
    }

    invariant if at > 0 {
      every entrant in entrants { entrants[at - 1].level <= entrant.level }
    }

    invariant if at > 0 {
      every later in at..sorted.size { sorted[later].chance <= entrants[at - 1].level }
    }

    level = match entrants.last() {
      some(above) if not is_clearly_above(above.level, estimate.chance) => above.level
      else => estimate.chance
    }

    entrants.push(Entrant { level, estimate })
  }

  entrants.sort_with(goes_before)
  ranked = entrants.map(entrant => entrant.estimate)
  prove is_permutation(ranked, sorted)
  prove every entrant in entrants { has_fair_level(entrant, ranked) }
  prove every a in entrants {
    every b in entrants {
      if b.level < a.level { b.level < least_tie(a.level) }
    }
  }

  prove every at in 0..ranked.size {
    every above in 0..at {
      entrants[at].level < entrants[above].level
        or (entrants[at].level == entrants[above].level and ranked[above].item <= ranked[at].item)
    }
  }

  prove every at, entrant in entrants {
    least_tie(ranked[at].chance) <= least_tie(entrant.level) <= entrant.level
  }

  ranked
}

// No item comes before one that's clearly better. And two are only out of the order of their names
// if the first ties with a chance that's clearly above the second, so equal chances never are.
spec fn is_best_first(ranked: [Estimate]) -> Bool {
  every at, lower in ranked {
    every above in 0..at {
      upper = ranked[above]
      upper.chance >= least_tie(lower.chance)
        and (upper.item <= lower.item or any best in ranked {
          lower.chance < least_tie(best.chance) <= upper.chance <= best.chance
        })
    }
  }
}

spec fn least_tie(chance: F64) -> F64 { chance * 0.999_999_999 }

spec fn has_fair_level(entrant: Entrant, estimates: [Estimate]) -> Bool {
  least_tie(entrant.level) <= entrant.estimate.chance <= entrant.level
    and any best in estimates { identical(best.chance, entrant.level) }
}
