// Exact fractions, for claims.

// Any fraction at all, however long. It's a number only if its denominator is positive.
pub spec data Ratio { numerator: Int, denominator: Int }

// Whether these are numbers, and the same one.
pub spec fn Ratio.equals(self, other: Ratio) -> Bool {
  @denominator > 0
    and other.denominator > 0
    and @numerator * other.denominator == other.numerator * @denominator
}

pub spec fn Ratio.is_below(self, other: Ratio) -> Bool {
  @numerator * other.denominator < other.numerator * @denominator
}

pub spec fn Ratio.whole(number: Int) -> Ratio { Ratio { numerator: number, denominator: 1 } }

pub spec fn Ratio.negated(self) -> Ratio { Ratio { ..self, numerator: -@numerator } }

pub spec fn Ratio.plus(self, other: Ratio) -> Ratio {
  Ratio {
    numerator: @numerator * other.denominator + other.numerator * @denominator,
    denominator: @denominator * other.denominator,
  }
}

pub spec fn Ratio.times(self, other: Ratio) -> Ratio {
  Ratio { numerator: @numerator * other.numerator, denominator: @denominator * other.denominator }
}

// `other` has to be above zero.
pub spec fn Ratio.over(self, other: Ratio) -> Ratio {
  Ratio { numerator: @numerator * other.denominator, denominator: @denominator * other.numerator }
}

pub proof fn equality_is_transitive(a: Ratio, b: Ratio, c: Ratio) {
  require a.equals(b), b.equals(c)
  claim a.equals(c)
}

// Equal fractions are on the same side of any whole number.
pub proof fn equals_compare_alike(a: Ratio, b: Ratio, number: Int) {
  require a.equals(b)
  claim (number * a.denominator < a.numerator) == (number * b.denominator < b.numerator)
  claim (number * a.denominator == a.numerator) == (number * b.denominator == b.numerator)
}

// Whether this is `numerator / denominator`.
pub spec fn Ratio.is_quotient(self, numerator: Int, denominator: Int) -> Bool {
  @equals(Ratio { numerator, denominator })
}

// The next three lemmas work with fractions that are over one denominator.
pub proof fn numerators_add(a: Ratio, m: Int, b: Ratio, n: Int, denominator: Int) {
  require a.is_quotient(m, denominator), b.is_quotient(n, denominator)
  claim a.plus(b).is_quotient(m + n, denominator)
}

pub proof fn numerator_scales(a: Ratio, m: Int, factor: Ratio, n: Int, denominator: Int) {
  require a.is_quotient(m, denominator), factor.equals(Ratio.whole(n))
  claim a.times(factor).is_quotient(n * m, denominator)
}

pub proof fn numerators_compare(a: Ratio, m: Int, b: Ratio, n: Int, denominator: Int) {
  require a.is_quotient(m, denominator), b.is_quotient(n, denominator)
  claim a.equals(b) == (m == n)
}

// The same for a sum and a product that are written in other terms.
pub proof fn one_more_product(
  a: Ratio,
  m: Int,
  b: Ratio,
  n: Int,
  factor: Int,
  product: Ratio,
  sum: Ratio,
  denominator: Int,
) {
  spec scaled = b.times(Ratio.whole(factor))

  require a.is_quotient(m, denominator), b.is_quotient(n, denominator)
  require product.equals(scaled), sum.equals(a.plus(product))

  claim sum.is_quotient(m + factor * n, denominator)

  equality_is_transitive(product, scaled, Ratio { numerator: factor * n, denominator })
}
