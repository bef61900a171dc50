// The variables that a search works with. There's one for each of the study's quantities, which has
// that quantity's position as its number. After those, there's one for each equation's total.
import big { Integer }
import ./interval { End, Interval }
import ./nudged { Nudged }
import ./study { Study }

pub data Numbering { quantity_count: Size, equation_count: Size }

pub fn Numbering.of(study: Study) -> Numbering {
  Numbering { quantity_count: study.quantities.size, equation_count: study.equations.size }
}

pub fn Numbering.count(self) -> Size { @quantity_count + @equation_count }

pub fn Numbering.total_of(self, equation: Size) -> Size { @quantity_count + equation }

// Returns the equation whose total this is, or none if it's a quantity.
pub fn Numbering.equation_of(self, variable: Size) -> Size? { Size.of(variable - @quantity_count) }

// Adds the totals' ranges after the quantities'. An equation that's dropped may have any total.
pub fn with_totals(take ranges: List<Interval>, study: Study, lines: Set<Int>) -> List<Interval> {
  zero = End { at: Integer.from_int(0) }
  for equation in study.equations {
    ranges.push(
      if lines.has(equation.line) { Interval { low: zero, high: zero } } else { Interval {} }
    )
  }

  ranges
}

// A first search starts from the values as they were printed, which are seldom far from ones that
// fit. The quantities that aren't listed start at zero.
pub fn starting_values(study: Study) -> List<(Size, Nudged)> {
  var values = List<(Size, Nudged)>()
  for at, quantity in study.quantities {
    if quantity.figure is some(figure) { values.push((at, Nudged.of(figure.printed.value()))) }
  }

  values
}
