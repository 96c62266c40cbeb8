// A Chance that wasn't proved to be in range would be checked as the caller's program ran.
must not panic

pub type Chance = F64 where 0.0 <= it <= 1.0

// A quotient that, unlike a chance, can be above 1.
pub type Ratio = F64 where 0.0 <= it <= F64.max_value()

// Hits per try. The tries are only an estimate, so there can be fewer of them than hits, or none.
pub fn ratio_of(hits: F64, tries: F64) -> Ratio {
  proved require hits >= 0.0, tries >= 0.0

  if hits == 0.0 { return 0.0 }
  if tries > 0.0 and hits / tries < F64.max_value() { hits / tries } else { F64.max_value() }
}

// e to this power, or the largest finite number if that's too large to hold.
pub fn ratio_from_log(logarithm: F64) -> Ratio {
  ratio = logarithm.exp()
  if 0.0 <= ratio < F64.max_value() { ratio } else { F64.max_value() }
}

// With more hits than tries, the best guess is that every try is a hit.
pub fn chance_from(hits_per_try: Ratio) -> Chance { min(hits_per_try, 1.0) }

expect ratio_of(1.0, 4.0) == 0.25
expect ratio_of(1.0, 0.25) == 4.0
expect ratio_of(1.0, 0.0) == F64.max_value()
expect chance_from(ratio_of(0.0, 0.0)) == 0.0
expect chance_from(ratio_of(1.0, 4.0)) == 0.25
expect chance_from(ratio_of(1.0, each(0.0, 0.2, 1.0))) == 1.0
expect ratio_from_log(0.0) == 1.0
expect ratio_from_log(each(710.0, F64.infinity())) == F64.max_value()
expect ratio_from_log(each(-800.0, -F64.infinity())) == 0.0
