// Works out what else a figure could have been printed as, for the other statements to agree with
// it. The solver proposes each end of that range, and it only counts once it has been checked.
part proofs/correction

import big { Integer }
import ./interval { End, Interval, Way }
import ./meaning { Steps }
import ./rounding { Printed }
import ./solver { Solver }
import ./study { Figure, Point, Study, figure_is_alone }
import ./verdict { decide }

// Printed values, as numbers of steps. The ends are included.
pub type Span = between(low: Integer, high: Integer) | or_more(Integer) | or_less(Integer)

pub spec fn Span.has(self, steps: Int) -> Bool {
  match self {
    :between(low, high) => low.value() <= steps <= high.value()
    :or_more(low) => low.value() <= steps
    :or_less(high) => steps <= high.value()
  }
}

pub spec fn Span.is_empty(self) -> Bool {
  self is :between(low, high) and low.value() > high.value()
}

// The figure on this line would fit if it were printed as any value in the span.
pub data Correction { line: Int, span: Span }

pub spec fn offers(corrections: [Correction], line: Int, steps: Int) -> Bool {
  any correction in corrections { correction.line == line and correction.span.has(steps) }
}

pub spec fn leaves_out(others: Set<Int>, kept: Set<Int>, line: Int) -> Bool {
  every number: Int { others.has(number) == (kept.has(number) and number != line) }
}

// Whether just those values are offered for this line's figure that make all of `kept` agree.
pub spec fn are_exact(corrections: [Correction], study: Study, kept: Set<Int>, line: Int) -> Bool {
  any others: Set<Int> {
    leaves_out(others, kept, line) and every steps: Steps {
      offers(corrections, line, steps.count) == study.agrees_if_printed(others, line, steps.count)
    }
  }
}

// Returns the corrections to the conflict's figures that make all of `kept` agree, in any order.
pub fn corrections(
  edit solver: Solver,
  study: Study,
  conflict: Set<Int>,
  kept: Set<Int>,
) -> List<Correction> {
  claim every it in result {
    conflict.has(it.line) and study.has_figure_on(it.line) and not it.span.is_empty()
  }

  claim every line in conflict {
    if study.has_figure_on(line) { are_exact(result, study, kept, line) }
  }

  var far = copy solver, found = List<Correction>()
  for at, quantity in study.quantities {
    invariant every it in found {
      conflict.has(it.line)
        and not it.span.is_empty()
        and any done in study.quantities[..at] { done.is_printed_on(it.line) }
    }

    invariant every done in study.quantities[..at] {
      if done.figure is some(figure) and conflict.has(figure.line) {
        are_exact(found, study, kept, figure.line)
      }
    }

    figure = quantity.figure else continue
    if not conflict.has(figure.line) { continue }
    var others = copy kept
    _ = others.swap_remove(figure.line)
    proof figure_is_alone(study, at, figure.line)
    unknown = Unknown.new(study, others, at, figure)
    if span_for(edit solver, edit far, unknown) is some(span) {
      found.push(Correction { line: figure.line, span })
    }

    prove every steps: Steps {
      offers(found, figure.line, steps.count) == unknown.fits(steps.count)
    }

    prove leaves_out(others, kept, figure.line)
  }

  found
}

// A quantity whose figure has been dropped, and the lines that it still has to agree with. The
// study holds their figures as limits.
type Unknown { study: Study, others: Set<Int>, at: Size, printed: Printed }
  claim @study.has_no_figures() and @at < @study.quantities.size

// Whether it could be printed as this many steps.
spec fn Unknown.fits(self, steps: Int) -> Bool {
  any point: Point {
    @study.is_fit_by(@others, point) and @printed.would_print(point.at(@at), steps)
  }
}

fn Unknown.new(whole: Study, others: Set<Int>, at: Size, figure: Figure) -> Unknown {
  proved require at < whole.quantities.size and whole.quantities[at].figure == figure
  claim every steps: Steps {
    result.fits(steps.count) == whole.agrees_if_printed(others, figure.line, steps.count)
  }

  proof figure_is_alone(whole, at, figure.line)

  Unknown { study: whole.holding(others), others, at, printed: figure.printed }
}

// One solver looks for the end that's nearer to what was printed, and one for the other. Those push
// the other figures to opposite ends of their ranges, so a single solver would swing between them.
fn span_for(edit near: Solver, edit far: Solver, unknown: Unknown) -> Span? {
  claim every steps: Steps {
    unknown.fits(steps.count) == (result is some(span) and span.has(steps.count))
  }

  claim if result is some(span) { not span.is_empty() }

  :consistent(values) = decide(edit near, unknown.study, unknown.others) else return none
  value = values.fractions[unknown.at]
  misprint = unknown.printed.value().mul(value.denominator)
  away: Way = if value.numerator.compare(misprint) > 0 { :up } else { :down }
  nearest = unknown.last_to_fit(edit near, away.opposite()) else panic("the figure fits as it is")
  last = unknown.last_to_fit(edit far, away)
  prove every steps: Steps {
    if away.passes(steps.count, nearest.value())
        and (last is none or (last is some(end) and away.passes(end.value(), steps.count))) {
      unknown.fits(steps.count)
    }
  } by {
    if last is some(end) {
      no_gaps(unknown, away, nearest.value(), steps.count, end.value())
    } else {
      no_end(unknown, away, nearest.value(), steps.count)
    }
  }

  match (away, last) {
    (:up, some(furthest)) => :between(nearest, furthest)
    (:down, some(furthest)) => :between(furthest, nearest)
    (:up, none) => :or_more(nearest)
    (:down, none) => :or_less(nearest)
  }
}

spec fn Unknown.goes_on(self, way: Way) -> Bool {
  any direction: Point {
    direction.denominator == 0
      and @study.extends_to(@others, direction)
      and way.passes(direction.numerator(@at), 0)
  }
}

// Returns the furthest number of steps this way that the figure could be printed as, or none if
// there's no end.
fn Unknown.last_to_fit(self, edit solver: Solver, way: Way) -> Integer? {
  claim if result is some(last) {
    @fits(last.value()) and every steps: Steps {
      if way.passes(steps.count, last.value()) { not @fits(steps.count) }
    }
  } else {
    @goes_on(way)
  }

  end = solver.furthest(@study, @others, @at, way) else {
    if not @is_endless(solver, way) { panic("the solver missed an end") }
    return none
  }

  last = @printed.for_value(end, way)
  next = Printed { ..last, steps: last.steps.add_int(way.sign) }
  if not @can_be_in(edit solver, last.interval()) { panic("the solver's end is too far") }
  if @can_be_in(edit solver, next.onward(way)) { panic("the solver's end is too near") }
  last.steps
}

fn Unknown.can_be_in(self, edit solver: Solver, range: Interval) -> Bool {
  claim result == any point: Point {
    @study.is_fit_by(@others, point) and range.has(point.at(@at))
  }

  decide(edit solver, @study.narrowed(@at, range), @others) is :consistent(_)
}

// This takes a solver of its own, since a direction is no place to start the next search from.
fn Unknown.is_endless(self, take solver: Solver, way: Way) -> Bool {
  claim if result { @goes_on(way) }

  step = End { at: Integer.from_int(way.sign) }
  directions = @study.directions().narrowed(@at, Interval { low: step, high: step })
  :consistent(values) = decide(edit solver, directions, @others) else return false
  spec direction = Point { ..values.point(), denominator: 0 }
  prove @study.extends_to(@others, direction) and way.passes(direction.numerator(@at), 0)
  true
}
