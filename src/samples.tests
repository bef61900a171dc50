// Short ways to build studies in tests. Figures are printed in steps of 10 ticks.
import big { Integer }
import ./fit { Values }
import ./fraction { Fraction }
import ./interval { End, Interval }
import ./rounding { Printed }
import ./study { Equation, Figure, Quantity, Study, Term }
import ./syntax { Rule }

pub fn integers(numbers: [Int]) -> List<Integer> { numbers.map(n => Integer.from_int(n)) }

pub fn quotient(numerator: Int, denominator: Int) -> Fraction {
  Fraction { numerator: Integer.from_int(numerator), denominator: Integer.from_int(denominator) }
}

pub fn between(low: Int, high: Int) -> Interval {
  Interval { low: End { at: Integer.from_int(low) }, high: End { at: Integer.from_int(high) } }
}

pub fn figure(line: Int, steps: Int, rule: Rule) -> Figure {
  printed = Printed { steps: Integer.from_int(steps), half_step: Integer.from_int(5), rule }
  Figure { line, printed }
}

// Has a weight for each quantity, in order.
pub fn equation(line: Int, weights: [Int]) -> Equation {
  terms =
    List.filled_by(weights.size, at => Term { weight: Integer.from_int(weights[at]), quantity: at })
  Equation { line, terms }
}

// Percentages on lines 1, 2 and so on, and then a line that says that they add up to 100%. The last
// quantity is that 100%.
pub fn shares(percents: [Int], rule: Rule) -> Study {
  var quantities = List<Quantity>()
  for at, percent in percents {
    quantities.push(Quantity { limits: between(0, 1000), figure: figure(at + 1, percent, rule) })
  }

  quantities.push(Quantity { limits: between(1000, 1000) })
  weights = List.filled(percents.size, 1) + [-1]
  Study.new(quantities, [equation(percents.size + 1, weights)])
}

pub fn values(numerators: [Int], denominator: Int = 1) -> Values {
  Values { fractions: numerators.map(n => quotient(n, denominator)) }
}

pub type Small = Int where -3 <= it <= 3
pub data SmallQuantity { steps: Small?, rule: Rule, is_limited: Bool }

// A study that tests can generate. Its numbers are small, so that values often meet on a boundary.
pub data SmallStudy { quantities: [SmallQuantity; 4], equations: [[Small; 4]?; 3] }

// The figures are on lines 1 to 4, and the equations on lines 5 to 7.
pub fn SmallStudy.study(self) -> Study {
  var quantities = List<Quantity>(), equations = List<Equation>()
  for at, small in @quantities {
    limits = if small.is_limited { between(0, 20) } else { Interval {} }
    quantities.push(Quantity {
      limits,
      figure: small.steps.map(n => figure(at + 1, n, small.rule)),
    })
  }

  for at, small in @equations {
    if small is some(weights) { equations.push(equation(at + 5, weights.map(n => Int(n)))) }
  }

  Study.new(quantities, equations)
}

pub type SmallLine = Int where 1 <= it <= 7

// Returns the sets of lines to ask a solver about in turn. Each toggle drops a line or puts it
// back. Line 1 is toggled twice first, so that the whole study is always one of them.
pub fn toggled_lines(study: Study, toggles: [SmallLine]) -> List<Set<Int>> {
  var lines = study.lines(), sets = List<Set<Int>>()
  for line in [SmallLine(1), 1] + toggles {
    if lines.has(line) { _ = lines.swap_remove(line) } else { lines.add(line) }
    sets.push(lines)
  }

  sets
}
