// Proves how a weighted total follows its weights.
part of refutation

proof fn total_of_zeros(weights: [Integer], count: Int, point: Point) {
  require every weight in weights { weight.value() == 0 }
  claim weighted_total(weights, count, point) == 0
}

proof fn total_after_change(
  before: [Integer],
  after: [Integer],
  at: Int,
  count: Int,
  point: Point,
) {
  require 0 <= at < before.size == after.size
  require after == before.with_item_at(at, after[at]), count <= before.size
  claim weighted_total(after, count, point)
    == weighted_total(before, count, point)
      + if at < count {
        (after[at].value() - before[at].value()) * point.numerator(at)
      } else {
        0
      }
}
