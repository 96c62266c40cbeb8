pub type Chance = F64 where 0.0 <= it <= 1.0

// The chance of something that happened `hits` times in about `tries` tries. The tries are only an
// estimate, so a lucky run can have more hits than tries. Then every try was a hit.
pub fn chance_of(hits: F64, tries: F64) -> Chance {
  if hits == 0.0 { 0.0 } else if hits >= tries { 1.0 } else { hits / tries }
}

expect chance_of(1.0, 4.0) == 0.25
expect chance_of(0.0, 0.0) == 0.0
expect chance_of(1.0, each(0.0, 0.2, 1.0)) == 1.0
