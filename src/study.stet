// A study as mathematics: quantities, the statements about them, and what it means for values to
// fit. A statement is a printed figure or an equation, and is known by the line that it's on.
//
// Everything is counted in *ticks*, a unit so small that each printed number and each rounding
// boundary is a whole number of them. The unrounded values may be any fractions of a tick.
part derived, proofs/study

import big { Integer }
import ./interval { End, Interval }
import ./ratio { Ratio }
import ./rounding { Printed }

pub data Figure { line: Int, printed: Printed }

// The limits are taken as given, so they hold even when the figure is dropped. A size or a constant
// is a quantity whose limits leave it one value.
pub data Quantity { limits: Interval, figure: Figure? = none }

pub data Term { weight: Integer, quantity: Size }

// Says that the terms add up to zero.
pub data Equation { line: Int, terms: List<Term> }

pub type Study { pub readonly quantities: List<Quantity>, pub readonly equations: List<Equation> }
  where equations.all(equation => equation.terms.all(term => term.quantity < quantities.size))
  // No two statements share a line, so dropping a line drops just one of them.
  claim every line: Int {
    figures_on(line, @quantities) + equations_on(line, @equations) <= 1
  }

pub spec fn figures_on(line: Int, quantities: [Quantity]) -> Int {
  quantities.count(quantity => quantity.is_printed_on(line))
}

pub spec fn equations_on(line: Int, equations: [Equation]) -> Int {
  equations.count(equation => equation.line == line)
}

pub fn Study.new(take quantities: List<Quantity>, take equations: List<Equation>) -> Study {
  proved require every line: Int {
    figures_on(line, quantities) + equations_on(line, equations) <= 1
  }

  Study { quantities, equations }
}

// A value for each quantity, over one denominator. It's for claims, so its numbers have no limit.
pub spec data Point { numerators: List<Int>, denominator: Int }

pub spec fn Point.numerator(self, quantity: Int) -> Int { @numerators.get(quantity) else 0 }

pub spec fn Point.at(self, quantity: Int) -> Ratio {
  Ratio { numerator: @numerator(quantity), denominator: @denominator }
}

pub spec fn Quantity.allows(self, lines: Set<Int>, x: Ratio) -> Bool {
  @limits.has(x)
    and if @figure is some(figure) and lines.has(figure.line) {
      figure.printed.is_rounding_of(x)
    } else {
      true
    }
}

pub spec fn Equation.total(self, point: Point) -> Int {
  @terms.sum(term => term.weight.value() * point.numerator(term.quantity))
}

// Whether the point is within the limits, and makes the statements on these lines true.
pub spec fn Study.is_fit_by(self, lines: Set<Int>, point: Point) -> Bool {
  point.denominator > 0
    and point.numerators.size == @quantities.size
    and (every at, quantity in @quantities { quantity.allows(lines, point.at(at)) })
    and every equation in @equations {
      if lines.has(equation.line) { equation.total(point) == 0 }
    }
}

// Whether the statements on these lines can all be true.
pub spec fn Study.agrees(self, lines: Set<Int>) -> Bool {
  any point: Point { @is_fit_by(lines, point) }
}

// Whether any choice from these lines agrees, so long as it leaves out `dropped`.
pub spec fn Study.agrees_without(self, lines: Set<Int>, dropped: Int) -> Bool {
  every rest: Set<Int> {
    if lines.has_all(rest) and not rest.has(dropped) { @agrees(rest) }
  }
}

// Whether the point would fit if each open limit were closed. Its denominator may be zero, and then
// it stands for a direction that has no end. The figures are ignored.
pub spec fn Study.extends_to(self, lines: Set<Int>, point: Point) -> Bool {
  point.denominator >= 0
    and (every at, quantity in @quantities { quantity.limits.touches(point.at(at)) })
    and every equation in @equations {
      if lines.has(equation.line) { equation.total(point) == 0 }
    }
}

// Whether the figure on this line would be printed as this many steps, if it had the value `x`.
pub spec fn Quantity.would_print(self, x: Ratio, line: Int, steps: Int) -> Bool {
  if @figure is some(figure) and figure.line == line {
    figure.printed.would_print(x, steps)
  } else {
    true
  }
}

pub spec fn Study.would_print(self, point: Point, line: Int, steps: Int) -> Bool {
  every at, quantity in @quantities { quantity.would_print(point.at(at), line, steps) }
}

// Whether the statements on the other lines agree with the figure on this one, if it's printed as
// this many steps.
pub spec fn Study.agrees_if_printed(self, others: Set<Int>, line: Int, steps: Int) -> Bool {
  any point: Point {
    @is_fit_by(others, point) and @would_print(point, line, steps)
  }
}

pub spec fn Study.has_figure_on(self, line: Int) -> Bool {
  any quantity in @quantities { quantity.is_printed_on(line) }
}

pub spec fn Study.has_no_figures(self) -> Bool {
  every quantity in @quantities { quantity.figure is none }
}

// Whether each printed figure has exactly its printed value, as if nothing had been rounded.
pub spec fn Study.is_as_printed(self, point: Point) -> Bool {
  every at, quantity in @quantities { quantity.is_as_printed(point.at(at)) }
}

pub spec fn Quantity.is_as_printed(self, x: Ratio) -> Bool {
  if @figure is some(Figure { printed, .. }) {
    x.numerator == printed.steps.value() * 2 * printed.half_step.value() * x.denominator
  } else {
    true
  }
}

// Whether each figure whose rule is assumed would be printed as it is by `rounding half-up`.
pub spec fn Study.rounds_half_up(self, point: Point) -> Bool {
  every at, quantity in @quantities { quantity.rounds_half_up(point.at(at)) }
}

pub spec fn Quantity.rounds_half_up(self, x: Ratio) -> Bool {
  if @figure is some(Figure { printed, .. }) and printed.rule is :assumed {
    Printed { ..printed, rule: :stated(:half_up) }.is_rounding_of(x)
  } else {
    true
  }
}

// Whether its figure, if it has one, has that sort of rule.
pub spec fn Quantity.has_rule(self, is_assumed: Bool) -> Bool {
  if @figure is some(figure) { (figure.printed.rule is :assumed) == is_assumed } else { true }
}

pub spec fn Quantity.is_printed_on(self, line: Int) -> Bool {
  @figure is some(figure) and figure.line == line
}

pub spec fn Study.has_statement_on(self, line: Int) -> Bool {
  (any quantity in @quantities { quantity.is_printed_on(line) })
    or any equation in @equations { equation.line == line }
}

// Returns the lines of all the statements, and no others.
pub fn Study.lines(self) -> Set<Int> {
  claim every line: Int { result.has(line) == @has_statement_on(line) }

  var lines = Set<Int>()
  for quantity in @quantities {
    if quantity.figure is some(figure) { lines.add(figure.line) }
  }

  for equation in @equations { lines.add(equation.line) }

  lines
}

// Returns the values that the quantity may have, if only the statements on these lines are kept.
pub fn Quantity.range(self, lines: Set<Int>) -> Interval {
  claim every x: Ratio {
    if x.denominator > 0 { result.has(x) == @allows(lines, x) }
  }

  if @figure is some(figure) and lines.has(figure.line) {
    @limits.intersection(figure.printed.interval())
  } else {
    @limits
  }
}

pub fn Study.assumes_a_rule(self) -> Bool {
  @quantities.any(quantity => quantity.figure is some(figure) and figure.printed.rule is :assumed)
}
