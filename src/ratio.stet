// Exact fractions, for claims.

// Any fraction at all, however long. It's a number only if its denominator is positive.
pub spec data Ratio { numerator: Int, denominator: Int }

// Whether these are numbers, and the same one.
pub spec fn Ratio.equals(self, other: Ratio) -> Bool {
  @denominator > 0
    and other.denominator > 0
    and @numerator * other.denominator == other.numerator * @denominator
}

pub spec fn Ratio.whole(number: Int) -> Ratio { Ratio { numerator: number, denominator: 1 } }

pub spec fn Ratio.times(self, other: Ratio) -> Ratio {
  Ratio { numerator: @numerator * other.numerator, denominator: @denominator * other.denominator }
}

// `other` has to be above zero.
pub spec fn Ratio.over(self, other: Ratio) -> Ratio {
  Ratio { numerator: @numerator * other.denominator, denominator: @denominator * other.numerator }
}

pub proof fn equality_is_transitive(a: Ratio, b: Ratio, c: Ratio) {
  require a.equals(b), b.equals(c)
  claim a.equals(c)
}

// Equal fractions are on the same side of any whole number.
pub proof fn equals_compare_alike(a: Ratio, b: Ratio, number: Int) {
  require a.equals(b)
  claim (number * a.denominator < a.numerator) == (number * b.denominator < b.numerator)
  claim (number * a.denominator == a.numerator) == (number * b.denominator == b.numerator)
}
