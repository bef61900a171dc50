// Evidence that statements agree, and the check that it has to pass before any value is offered.
import big { Integer }
import ./fraction { Fraction }
import ./ratio
import ./study { Equation, Point, Study, equals_are_allowed_alike }

// A value for each quantity. One denominator for thousands of rates would have thousands of digits.
pub data Values { fractions: List<Fraction> }

pub spec fn Values.point(self) -> Point { over_one_denominator(@fractions) }

spec fn over_one_denominator(fractions: [Fraction]) -> Point {
  claim result.denominator > 0 and result.numerators.size == fractions.size
  claim every at, fraction in fractions { fraction.value().equals(result.at(at)) }

  last = fractions.last() else return Point { numerators: [], denominator: 1 }
  before = over_one_denominator(fractions[..fractions.size - 1])
  Point {
    numerators: before.numerators.map(n => n * last.denominator.value())
      + [last.numerator.value() * before.denominator],
    denominator: before.denominator * last.denominator.value(),
  }
}

// Returns whether the values are within the limits, and make the statements on these lines true.
pub fn Values.fit(self, study: Study, lines: Set<Int>) -> Bool {
  claim result == study.is_fit_by(lines, @point())

  if @fractions.size != study.quantities.size { return false }
  for at, quantity in study.quantities {
    value = @fractions[at]
    proof equals_are_allowed_alike(quantity, lines, value.value(), @point().at(at))
    if not quantity.range(lines).contains(value) { return false }
  }

  for equation in study.equations {
    if lines.has(equation.line) and not @satisfy(equation) { return false }
  }

  true
}

pub fn Values.satisfy(self, equation: Equation) -> Bool {
  claim result == (equation.total(@point()) == 0)

  @total_for(equation).numerator.is_zero()
}

pub fn Values.total_for(self, equation: Equation) -> Fraction {
  claim result.value().is_quotient(equation.total(@point()), @point().denominator)

  spec point = @point()
  var total = Fraction.whole(Integer.from_int(0))
  for at, term in equation.terms {
    invariant total.value().is_quotient(
      equation.terms[..at].sum(done => done.weight.value() * point.numerator(done.quantity)),
      point.denominator,
    )

    value = @fractions[term.quantity]
    product = value.times(term.weight)
    spec before = total.value()
    total = total.plus(product)
    proof ratio.one_more_product(
      before,
      equation.terms[..at].sum(done => done.weight.value() * point.numerator(done.quantity)),
      value.value(),
      point.numerator(term.quantity),
      term.weight.value(),
      product.value(),
      total.value(),
      point.denominator,
    )
  }

  total
}
