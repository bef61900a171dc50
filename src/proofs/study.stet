// Proves that a quantity treats equal fractions alike, and that a line has one statement at most.
part of study

pub proof fn equals_are_allowed_alike(quantity: Quantity, lines: Set<Int>, a: Ratio, b: Ratio) {
  require a.equals(b)
  claim quantity.allows(lines, a) == quantity.allows(lines, b)

  if quantity.limits.low is some(end) { ratio.equals_compare_alike(a, b, end.at.value()) }
  if quantity.limits.high is some(end) { ratio.equals_compare_alike(a, b, end.at.value()) }
  if quantity.figure is some(Figure { printed, .. }) {
    spec step = Ratio.whole(2 * printed.half_step.value())
    rounding.equals_round_alike(a.over(step), b.over(step), printed.steps.value(), printed.rule)
  }
}

pub proof fn equals_print_alike(quantity: Quantity, a: Ratio, b: Ratio, line: Int, steps: Int) {
  require a.equals(b)
  claim quantity.would_print(a, line, steps) == quantity.would_print(b, line, steps)

  if quantity.figure is some(Figure { printed, .. }) {
    spec step = Ratio.whole(2 * printed.half_step.value())
    rounding.equals_round_alike(a.over(step), b.over(step), steps, printed.rule)
  }
}

// Whether any two statements on this line are the same one.
pub spec fn is_unshared(line: Int, quantities: [Quantity], equations: [Equation]) -> Bool {
  has_one_figure_at_most(line, quantities)
    and has_one_equation_at_most(line, equations)
    and not (quantities.any(it => it.is_printed_on(line)) and equations.any(it => it.line == line))
}

pub spec fn has_one_figure_at_most(line: Int, quantities: [Quantity]) -> Bool {
  every at, quantity in quantities {
    every before, earlier in quantities {
      not (before < at and quantity.is_printed_on(line) and earlier.is_printed_on(line))
    }
  }
}

pub spec fn has_one_equation_at_most(line: Int, equations: [Equation]) -> Bool {
  every at, equation in equations {
    every before, earlier in equations {
      not (before < at and equation.line == line and earlier.line == line)
    }
  }
}

pub proof fn count_statements(line: Int, quantities: [Quantity], equations: [Equation]) {
  claim (figures_on(line, quantities) + equations_on(line, equations) <= 1)
    == is_unshared(line, quantities, equations)
}

pub proof fn figure_is_alone(study: Study, at: Int, line: Int) {
  require 0 <= at < study.quantities.size, study.quantities[at].is_printed_on(line)
  claim every other, quantity in study.quantities {
    other == at or not quantity.is_printed_on(line)
  }

  count_statements(line, study.quantities, study.equations)
}
