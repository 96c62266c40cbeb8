// How sure a model is about two positions.

part of fitting

pub data Range { ratio: Ratio, low: Ratio, high: Ratio }

// How many times as often the first position is examined as the second, or none if they aren't
// comparable.
pub fn Model.compare_positions(
  self,
  first: Int,
  second: Int,
  caution: Caution = default_caution,
) -> Range? {
  claim (result is not none) == @are_comparable(first, second)

  if not @are_comparable(first, second) { return none }
  weights = contrast([Share { position: first }], [Share { position: second }])
  lead = @levels[first - 1] - @levels[second - 1]
  margin = margin_for(caution, @doubts.variance(weights))
  Range {
    ratio: ratio_from_log(lead),
    low: ratio_from_log(lead - margin),
    high: ratio_from_log(lead + margin),
  }
}
