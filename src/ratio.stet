// Exact fractions, for claims.
part proofs/ratio

// Any fraction at all, however long. It's a number only if its denominator is positive.
pub spec data Ratio { numerator: Int, denominator: Int }

// Whether these are numbers, and the same one.
pub spec fn Ratio.equals(self, other: Ratio) -> Bool {
  @denominator > 0
    and other.denominator > 0
    and @numerator * other.denominator == other.numerator * @denominator
}

pub spec fn Ratio.is_below(self, other: Ratio) -> Bool {
  @numerator * other.denominator < other.numerator * @denominator
}

pub spec fn Ratio.whole(number: Int) -> Ratio { Ratio { numerator: number, denominator: 1 } }

pub spec fn Ratio.negated(self) -> Ratio { Ratio { ..self, numerator: -@numerator } }

pub spec fn Ratio.plus(self, other: Ratio) -> Ratio {
  Ratio {
    numerator: @numerator * other.denominator + other.numerator * @denominator,
    denominator: @denominator * other.denominator,
  }
}

pub spec fn Ratio.times(self, other: Ratio) -> Ratio {
  Ratio { numerator: @numerator * other.numerator, denominator: @denominator * other.denominator }
}

// `other` has to be above zero.
pub spec fn Ratio.over(self, other: Ratio) -> Ratio {
  Ratio { numerator: @numerator * other.denominator, denominator: @denominator * other.numerator }
}

// Whether this is `numerator / denominator`.
pub spec fn Ratio.is_quotient(self, numerator: Int, denominator: Int) -> Bool {
  @equals(Ratio { numerator, denominator })
}
