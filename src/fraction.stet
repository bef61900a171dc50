// Exact fractions. They needn't be in lowest terms, but their arithmetic cancels the factors that
// would make a long sum's denominator grow.
import big { Integer }
import ./divisors { divide_exactly, gcd }
import ./ratio { Ratio }

pub data Fraction { numerator: Integer, denominator: Integer } where denominator.sign() > 0

pub spec fn Fraction.value(self) -> Ratio {
  Ratio { numerator: @numerator.value(), denominator: @denominator.value() }
}

pub fn Fraction.whole(take number: Integer) -> Fraction {
  Fraction { numerator: number, denominator: Integer.from_int(1) }
}

pub fn Fraction.times(self, factor: Integer) -> Fraction {
  claim result.value().equals(@value().times(Ratio.whole(factor.value())))

  if @denominator.to_int() == 1 { return Fraction.whole(@numerator.mul(factor)) }
  common = gcd(factor, @denominator)
  Fraction {
    numerator: @numerator.mul(divide_exactly(factor, common)),
    denominator: divide_exactly(@denominator, common),
  }
}

pub fn Fraction.plus(take self, other: Fraction) -> Fraction {
  claim result.value().equals(@value().plus(other.value()))

  if @denominator == other.denominator {
    return Fraction { numerator: @numerator.add(other.numerator), denominator: @denominator }
  }

  common = gcd(@denominator, other.denominator)
  mine = divide_exactly(@denominator, common)
  theirs = divide_exactly(other.denominator, common)
  Fraction {
    numerator: @numerator.mul(theirs).add(other.numerator.mul(mine)),
    denominator: @denominator.mul(theirs),
  }
}

// The divisor has to be positive. The result is in lowest terms.
pub fn Fraction.over(self, divisor: Integer) -> Fraction {
  denominator = @denominator.mul(divisor)
  common = gcd(@numerator, denominator)
  Fraction {
    numerator: divide_exactly(@numerator, common),
    denominator: divide_exactly(denominator, common),
  }
}

// Each weight's key is the position of its value.
pub fn weighted_sum(weights: Map<Size, Integer>, values: [Fraction]) -> Fraction {
  var sum = Fraction.whole(Integer.from_int(0))
  for at, weight in weights { sum = sum.plus(values[at].times(weight)) }
  sum
}

// Returns the fractions times their least common denominator.
pub fn in_proportion(fractions: [Fraction]) -> List<Integer> {
  var common = Integer.from_int(1)
  for it in fractions {
    common = common.mul(divide_exactly(it.denominator, gcd(common, it.denominator)))
  }

  fractions.map(it => it.numerator.mul(divide_exactly(common, it.denominator)))
}

test "rates that are weighted by their own sizes add up to a whole number" {
  var total = Fraction.whole(Integer.from_int(0))
  for size in [7, 11, 13].map(n => Integer.from_int(n)) {
    total = total.plus(Fraction { numerator: Integer.from_int(2), denominator: size }.times(size))
  }

  expect total == Fraction.whole(Integer.from_int(6))
}
