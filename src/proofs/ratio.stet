// Proves the facts about fractions that other proofs use.
part of ratio

pub proof fn equality_is_transitive(a: Ratio, b: Ratio, c: Ratio) {
  require a.equals(b), b.equals(c)
  claim a.equals(c)
}

// Equal fractions are on the same side of any whole number.
pub proof fn equals_compare_alike(a: Ratio, b: Ratio, number: Int) {
  require a.equals(b)
  claim (number * a.denominator < a.numerator) == (number * b.denominator < b.numerator)
  claim (number * a.denominator == a.numerator) == (number * b.denominator == b.numerator)
}

// The next three lemmas work with fractions that are over one denominator.
pub proof fn numerators_add(a: Ratio, m: Int, b: Ratio, n: Int, denominator: Int) {
  require a.is_quotient(m, denominator), b.is_quotient(n, denominator)
  claim a.plus(b).is_quotient(m + n, denominator)
}

pub proof fn numerator_scales(a: Ratio, m: Int, factor: Ratio, n: Int, denominator: Int) {
  require a.is_quotient(m, denominator), factor.equals(Ratio.whole(n))
  claim a.times(factor).is_quotient(n * m, denominator)
}

pub proof fn numerators_compare(a: Ratio, m: Int, b: Ratio, n: Int, denominator: Int) {
  require a.is_quotient(m, denominator), b.is_quotient(n, denominator)
  claim a.equals(b) == (m == n)
}

// The same for a sum and a product that are written in other terms.
pub proof fn one_more_product(
  a: Ratio,
  m: Int,
  b: Ratio,
  n: Int,
  factor: Int,
  product: Ratio,
  sum: Ratio,
  denominator: Int,
) {
  spec scaled = b.times(Ratio.whole(factor))

  require a.is_quotient(m, denominator), b.is_quotient(n, denominator)
  require product.equals(scaled), sum.equals(a.plus(product))

  claim sum.is_quotient(m + factor * n, denominator)

  equality_is_transitive(product, scaled, Ratio { numerator: factor * n, denominator })
}
