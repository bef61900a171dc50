// Proves that the values that fit a study have no gaps: any mix of two points that fit does too.
import ../interval { Interval, Way }
import ../ratio { Ratio }
import ../study { Point, Study, Term }

// Whether some point that fits gives this quantity exactly this many ticks.
pub spec fn reaches(study: Study, lines: Set<Int>, at: Int, ticks: Int) -> Bool {
  any point: Point {
    study.is_fit_by(lines, point) and point.numerator(at) == ticks * point.denominator
  }
}

pub proof fn reaches_what_is_between(
  study: Study,
  lines: Set<Int>,
  at: Int,
  ticks: Int,
  way: Way,
  from: Point,
  to: Point,
) {
  require study.has_no_figures(), 0 <= at < study.quantities.size
  require study.is_fit_by(lines, from), study.extends_to(lines, to)
  require way.passes(ticks * from.denominator, from.numerator(at))
  require way.passes(to.numerator(at), ticks * to.denominator)
  claim reaches(study, lines, at, ticks)

  // Each point is weighted by the other's distance from the goal.
  spec a = way.sign * (to.numerator(at) - ticks * to.denominator)
  spec b = way.sign * (ticks * from.denominator - from.numerator(at))
  mix_fits(study, lines, a, from, b, to)
}

spec fn mix(a: Int, p: Point, b: Int, q: Point) -> Point {
  Point {
    numerators: range_list(0, p.numerators.size)
      .map(at => a * p.numerator(at) + b * q.numerator(at)),
    denominator: a * p.denominator + b * q.denominator,
  }
}

proof fn mix_fits(study: Study, lines: Set<Int>, a: Int, p: Point, b: Int, q: Point) {
  require study.has_no_figures(), a > 0, b > 0
  require study.is_fit_by(lines, p), study.extends_to(lines, q)
  claim study.is_fit_by(lines, mix(a, p, b, q))

  spec mixed = mix(a, p, b, q)

  prove every at, quantity in study.quantities { quantity.limits.has(mixed.at(at)) } by {
    mix_is_inside(quantity.limits, a, p.at(at), b, q.at(at), mixed.at(at))
  }

  prove every equation in study.equations {
    if lines.has(equation.line) { equation.total(mixed) == 0 }
  } by {
    totals_mix(equation.terms, a, p, b, q, mixed)
  }
}

proof fn mix_is_inside(range: Interval, a: Int, x: Ratio, b: Int, y: Ratio, mixed: Ratio) {
  require a > 0, b > 0, range.has(x), range.touches(y)
  require mixed.numerator == a * x.numerator + b * y.numerator
  require mixed.denominator == a * x.denominator + b * y.denominator
  claim range.has(mixed)
}

proof fn totals_mix(terms: [Term], a: Int, p: Point, b: Int, q: Point, mixed: Point) {
  require every term in terms {
    mixed.numerator(term.quantity)
      == a * p.numerator(term.quantity) + b * q.numerator(term.quantity)
  }

  claim terms.sum(term => term.weight.value() * mixed.numerator(term.quantity))
    == a * terms.sum(term => term.weight.value() * p.numerator(term.quantity))
      + b * terms.sum(term => term.weight.value() * q.numerator(term.quantity))
}
