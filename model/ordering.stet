// The order of the items in one ranking.

part of fitting

// Two items with the same appeal get scores that differ in their last few digits, by rounding and
// by where the fit stopped. So a lead only counts if it's more than a billionth of the score.
// Rounding the scores instead would still split two that fell either side of a boundary.
fn is_clearly_above(higher: Ratio, lower: Ratio) -> Bool { lower < higher * 0.999_999_999 }

// `level` is the highest score among the items that this one ties with.
data Entrant { level: Ratio, estimate: Estimate }

fn goes_before(a: Entrant, b: Entrant) -> Bool {
  a.level > b.level or (a.level == b.level and a.estimate.item < b.estimate.item)
}

// Puts the highest score first. The items that it isn't clearly above tie with it and go by name,
// and so on down.
fn best_first(take estimates: List<Estimate>) -> List<Estimate> {
  claim is_permutation(result, old estimates)
  claim is_best_first(result)

  estimates.sort_by(estimate => -estimate.score)
  spec sorted = estimates
  var entrants = List<Entrant>()
  for at, estimate in take estimates {
    invariant identical(entrants.map(entrant => entrant.estimate), sorted[..at])
    invariant every entrant in entrants { has_fair_level(entrant, sorted) }
    invariant every a in entrants {
      every b in entrants {
        if b.level < a.level { b.level < least_tie(a.level) }
      }
    }

    invariant if at > 0 {
      every entrant in entrants { entrants[at - 1].level <= entrant.level }
    }

    invariant if at > 0 {
      every later in at..sorted.size { sorted[later].score <= entrants[at - 1].level }
    }

    level = match entrants.last() {
      some(above) if not is_clearly_above(above.level, estimate.score) => above.level
      else => estimate.score
    }

    entrants.push(Entrant { level, estimate })
  }

  entrants.sort_with(goes_before)
  ranked = entrants.map(entrant => entrant.estimate)
  prove is_permutation(ranked, sorted)
  prove every entrant in entrants { has_fair_level(entrant, ranked) }
  prove every a in entrants {
    every b in entrants {
      if b.level < a.level { b.level < least_tie(a.level) }
    }
  }

  prove every at in 0..ranked.size {
    every above in 0..at {
      entrants[at].level < entrants[above].level
        or (entrants[at].level == entrants[above].level and ranked[above].item <= ranked[at].item)
    }
  }

  prove every at, entrant in entrants {
    least_tie(ranked[at].score) <= least_tie(entrant.level) <= entrant.level
  }

  ranked
}

// No item comes before one that's clearly better. And two are only out of the order of their names
// if the first ties with a score that's clearly above the second, so equal scores never are.
spec fn is_best_first(ranked: [Estimate]) -> Bool {
  every at, lower in ranked {
    every above in 0..at {
      upper = ranked[above]
      upper.score >= least_tie(lower.score)
        and (upper.item <= lower.item or any best in ranked {
          lower.score < least_tie(best.score) <= upper.score <= best.score
        })
    }
  }
}

spec fn have_falling_chances(ranked: [Estimate]) -> Bool {
  every at, lower in ranked {
    every above in 0..at { ranked[above].chance >= least_tie(lower.chance) }
  }
}

spec fn least_tie(score: F64) -> F64 { score * 0.999_999_999 }

spec fn has_fair_level(entrant: Entrant, estimates: [Estimate]) -> Bool {
  least_tie(entrant.level) <= entrant.estimate.score <= entrant.level
    and any best in estimates { identical(best.score, entrant.level) }
}
