// Exact fractions, for claims.

// Any fraction at all, however long. It's a number only if its denominator is positive.
pub spec data Ratio { numerator: Int, denominator: Int }

// Whether these are numbers, and the same one.
pub spec fn Ratio.equals(self, other: Ratio) -> Bool {
  @denominator > 0
    and other.denominator > 0
    and @numerator * other.denominator == other.numerator * @denominator
}
