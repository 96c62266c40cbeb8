// A Chance that wasn't proved to be in range would be checked as the caller's program ran.
must not panic

pub type Chance = F64 where 0.0 <= it <= 1.0

// A quotient that, unlike a chance, can be above 1.
pub type Ratio = F64 where 0.0 <= it <= F64.max_value()

// The chance of something that happened `hits` times in about `tries` tries. The tries are only an
// estimate, so a lucky run can have more hits than tries. Then every try was a hit.
pub fn chance_of(hits: F64, tries: F64) -> Chance {
  proved require hits >= 0.0, tries >= 0.0

  if hits == 0.0 { 0.0 } else if hits >= tries { 1.0 } else { hits / tries }
}

expect chance_of(1.0, 4.0) == 0.25
expect chance_of(0.0, 0.0) == 0.0
expect chance_of(1.0, each(0.0, 0.2, 1.0)) == 1.0
