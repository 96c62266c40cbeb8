// How much room to leave for luck. Ranges, verdicts and safe lists all go by this.

part of fitting

// How many standard errors to allow for luck.
pub type Caution = F64 where it >= 0.0

const default_caution: Caution = 2.0

// Caution × doubt. Either can be infinite, and 0 times that wouldn't be a number.
fn margin_for(caution: Caution, variance: F64) -> F64 {
  if caution == 0.0 or variance == 0.0 { 0.0 } else { caution * variance.sqrt() }
}

proof fn margins_grow_with_variance(caution: Caution, less: F64, more: F64) {
  claim if 0.0 <= less <= more { margin_for(caution, less) <= margin_for(caution, more) }
}
