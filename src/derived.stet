// Studies that are made from another, so that the solver can be asked a different question about
// it. Each claims which values fit it, in terms of the study that it came from.
part of study

// Returns the study as it would be if none of its figures had been rounded.
pub fn Study.unrounded(self) -> Study {
  claim every lines: Set<Int> {
    every point: Point {
      result.is_fit_by(lines, point) == (@is_fit_by(lines, point) and @is_as_printed(point))
    }
  }

  Study.new(@quantities.map(quantity => quantity.unrounded()), copy @equations)
}

fn Quantity.unrounded(self) -> Quantity {
  claim result.figure == @figure
  claim every x: Ratio {
    if x.denominator > 0 {
      result.limits.has(x) == (@limits.has(x) and @is_as_printed(x))
    }
  }

  figure = @figure else return copy self
  end = End { at: figure.printed.value() }
  Quantity { limits: @limits.intersection(Interval { low: end, high: end }), figure }
}

// Returns the study with `rounding half-up` in place of the assumed rule.
pub fn Study.with_half_up(self) -> Study {
  claim every lines: Set<Int> {
    every point: Point {
      result.is_fit_by(lines, point) == (@is_fit_by(lines, point) and @rounds_half_up(point))
    }
  }

  Study.new(@quantities.map(quantity => quantity.with_half_up()), copy @equations)
}

pub fn Quantity.with_half_up(self) -> Quantity {
  claim result.figure == @figure
  claim every x: Ratio {
    if x.denominator > 0 {
      result.limits.has(x) == (@limits.has(x) and @rounds_half_up(x))
    }
  }

  figure = @figure else return copy self
  if figure.printed.rule is not :assumed { return copy self }
  range = Printed { ..figure.printed, rule: :stated(:half_up) }.interval()
  Quantity { limits: @limits.intersection(range), figure }
}

// Returns the study with the figures on these lines turned into limits, and the rest dropped. That
// saves working out their ranges for each question that's asked of it.
pub fn Study.holding(self, lines: Set<Int>) -> Study {
  claim result.has_no_figures() and result.quantities.size == @quantities.size
  claim every point: Point { result.is_fit_by(lines, point) == @is_fit_by(lines, point) }

  Study.new(
    @quantities.map(quantity => Quantity { limits: quantity.range(lines) }),
    copy @equations,
  )
}

// Returns the study with one quantity's limits narrowed to the range.
pub fn Study.narrowed(self, at: Size, range: Interval) -> Study {
  require at < @quantities.size
  claim every lines: Set<Int> {
    every point: Point {
      result.is_fit_by(lines, point) == (@is_fit_by(lines, point) and range.has(point.at(at)))
    }
  }

  var quantities = copy @quantities
  quantities[at].limits = quantities[at].limits.intersection(range)
  Study.new(quantities, copy @equations)
}

// Returns a study of directions. Values that are within this study's limits and satisfy its
// equations still do when any amount of a direction is added to them.
pub fn Study.directions(self) -> Study {
  claim result.quantities.size == @quantities.size
  claim every lines: Set<Int> {
    every point: Point {
      if result.is_fit_by(lines, point) { @extends_to(lines, Point { ..point, denominator: 0 }) }
    }
  }

  quantities = @quantities.map(quantity => Quantity { limits: quantity.limits.directions() })
  Study.new(quantities, copy @equations)
}
