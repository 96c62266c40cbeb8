// What the tests of rankings share.

import relevance { ClickLog, Model, Options, Ranking }

pub const unsmoothed = Options { smoothing: 0 }

pub fn names_of(ranking: Ranking) -> List<Text> { ranking.items.map(estimate => estimate.item) }

pub fn chances_of(ranking: Ranking) -> List<F64> {
  ranking.items.map(estimate => F64(estimate.chance))
}

// The names and chances of the boots, in a log that has them all in one group.
pub fn ranked_boots(log: ClickLog, options: Options) -> (List<Text>, List<F64>) {
  [ranking] = Model.fit(log, options).rankings("boots") else panic("there should be one group")
  (names_of(ranking), chances_of(ranking))
}
