// Evidence that statements conflict, and the check that it has to pass before anyone is accused.
part proofs/refutation

import big { Integer }
import ./interval { End, Interval }
import ./study { Equation, Point, Study }
import ./ratio { Ratio }

pub type Refutation =
  // This quantity's figure is outside its limits.
  | empty_range(quantity: Size)
  // These multiples of the equations add up to one whose total can only be above zero. By Farkas'
  // lemma, every other conflict has such multipliers.
  | combination(multipliers: List<Integer>)

// Returns true only if the statements on these lines can't all be true.
pub fn Refutation.refutes(self, study: Study, lines: Set<Int>) -> Bool {
  claim if result { not study.agrees(lines) }

  match self {
    :empty_range(at) => at < study.quantities.size and study.quantities[at].range(lines).is_empty()
    :combination(multipliers) => multipliers.size == study.equations.size
      and is_always_positive(combine(study, lines, multipliers), study, lines)
  }
}

spec fn weighted_total(weights: [Integer], count: Int, point: Point) -> Int {
  if count <= 0 or count > weights.size { return 0 }
  weighted_total(weights, count - 1, point)
    + weights[count - 1].value() * point.numerator(count - 1)
}

// Adds up multiples of the equations on these lines, and returns each quantity's weight in the sum.
fn combine(study: Study, lines: Set<Int>, multipliers: [Integer]) -> List<Integer> {
  require multipliers.size == study.equations.size
  claim result.size == study.quantities.size
  claim every point: Point {
    if study.is_fit_by(lines, point) { weighted_total(result, result.size, point) == 0 }
  }

  var weights = List.filled(study.quantities.size, Integer.from_int(0))
  prove every point: Point { weighted_total(weights, weights.size, point) == 0 } by {
    total_of_zeros(weights, weights.size, point)
  }

  for at, equation in study.equations {
    invariant weights.size == study.quantities.size
    invariant every point: Point {
      if study.is_fit_by(lines, point) { weighted_total(weights, weights.size, point) == 0 }
    }

    if lines.has(equation.line) { add_multiple(edit weights, multipliers[at], equation) }
  }

  weights
}

fn add_multiple(edit weights: List<Integer>, multiplier: Integer, equation: Equation) {
  claim weights.size == (old weights).size
  claim every point: Point {
    weighted_total(weights, weights.size, point)
      == weighted_total(old weights, weights.size, point)
        + multiplier.value() * equation.total(point)
  }

  for at, term in equation.terms {
    invariant every point: Point {
      weighted_total(weights, weights.size, point)
        == weighted_total(old weights, weights.size, point)
          + multiplier.value() * equation.terms[..at].sum(
            done => done.weight.value() * point.numerator(done.quantity)
          )
    }

    spec before = weights
    weights[term.quantity] = weights[term.quantity].add(multiplier.mul(term.weight))
    prove every point: Point {
      weighted_total(weights, weights.size, point)
        == weighted_total(before, weights.size, point)
          + multiplier.value() * (term.weight.value() * point.numerator(term.quantity))
    } by {
      total_after_change(before, weights, term.quantity, weights.size, point)
    }
  }
}

// Returns whether the weighted total is above zero, even with each quantity at the end of its range
// that makes the total least.
fn is_always_positive(weights: [Integer], study: Study, lines: Set<Int>) -> Bool {
  require weights.size == study.quantities.size
  claim if result {
    every point: Point {
      if study.is_fit_by(lines, point) { weighted_total(weights, weights.size, point) > 0 }
    }
  }

  var least = End { at: Integer.from_int(0) }
  for at, weight in weights {
    invariant every point: Point {
      if study.is_fit_by(lines, point) {
        least.is_below(Ratio {
          numerator: weighted_total(weights, at, point),
          denominator: point.denominator,
        })
      }
    }

    if weight.is_zero() { continue }
    range = study.quantities[at].range(lines)
    end = least_product(weight, range) else return false
    least = End { at: least.at.add(end.at), is_open: least.is_open or end.is_open }
  }

  least.at.sign() > 0 or (least.at.is_zero() and least.is_open)
}

// Returns the low end of the range that results from multiplying this one by the weight.
fn least_product(weight: Integer, range: Interval) -> End? {
  require not weight.is_zero()
  claim if result is some(least) {
    every x: Ratio {
      if range.has(x) {
        least.is_below(Ratio { ..x, numerator: weight.value() * x.numerator })
      }
    }
  }

  end = try if weight.sign() > 0 { range.low } else { range.high }
  End { at: weight.mul(end.at), is_open: end.is_open }
}
