// Works out what else a figure could have been printed as, for the other statements to agree with
// it. The solver proposes each end of that range, and it only counts once it has been checked.
import big { Integer }
import ./interval { End, Interval, Way }
import ./rounding { Printed }
import ./simplex { Solver }
import ./study { Figure, Study }
import ./verdict { decide }

// Printed values, as numbers of steps. The ends are included.
pub type Span = between(low: Integer, high: Integer) | or_more(Integer) | or_less(Integer)

// The figure on this line would fit if it were printed as any value in the span.
pub data Correction { line: Int, span: Span }

// Returns the corrections to the conflict's figures that make all of `kept` agree, in any order.
pub fn corrections(
  edit solver: Solver,
  study: Study,
  conflict: Set<Int>,
  kept: Set<Int>,
) -> List<Correction> {
  var far = copy solver, found = List<Correction>()
  for at, quantity in study.quantities {
    figure = quantity.figure else continue
    if not conflict.has(figure.line) { continue }
    var others = copy kept
    _ = others.swap_remove(figure.line)
    if span_for(edit solver, edit far, Unknown {
      study: study.holding(others),
      others,
      at,
      printed: figure.printed,
    }) is some(span) {
      found.push(Correction { line: figure.line, span })
    }
  }

  found
}

// A quantity whose figure has been dropped, and the lines that it still has to agree with. The
// study holds their figures as limits.
data Unknown { study: Study, others: read Set<Int>, at: Size, printed: read Printed }

// One solver looks for the end that's nearer to what was printed, and one for the other. Those push
// the other figures to opposite ends of their ranges, so a single solver would swing between them.
fn span_for(edit near: Solver, edit far: Solver, unknown: Unknown) -> Span? {
  :consistent(values) = decide(edit near, unknown.study, unknown.others) else return none
  misprint = unknown.printed.value().mul(values.denominator)
  away: Way = if values.numerators[unknown.at].compare(misprint) > 0 { :up } else { :down }
  nearest = unknown.last_to_fit(edit near, away.opposite()) else panic("the figure fits as it is")
  match (away, unknown.last_to_fit(edit far, away)) {
    (:up, some(furthest)) => :between(nearest, furthest)
    (:down, some(furthest)) => :between(furthest, nearest)
    (:up, none) => :or_more(nearest)
    (:down, none) => :or_less(nearest)
  }
}

// Returns the furthest number of steps this way that the figure could be printed as, or none if
// there's no end.
fn Unknown.last_to_fit(self, edit solver: Solver, way: Way) -> Integer? {
  end = solver.furthest(@study, @others, @at, way.sign) else {
    if not @is_endless(solver, way) { panic("the solver missed an end") }
    return none
  }

  last = @printed.for_value(end.numerator, end.denominator)
  next = Printed { ..last, steps: last.steps.add_int(way.sign) }
  if not @can_be_in(edit solver, last.interval()) { panic("the solver's end is too far") }
  if @can_be_in(edit solver, next.interval().extended(way)) {
    panic("the solver's end is too near")
  }

  last.steps
}

fn Unknown.can_be_in(self, edit solver: Solver, range: Interval) -> Bool {
  decide(edit solver, @study.narrowed(@at, range), @others) is :consistent(_)
}

// This takes a solver of its own, since a direction is no place to start the next search from.
fn Unknown.is_endless(self, take solver: Solver, way: Way) -> Bool {
  step = End { at: Integer.from_int(way.sign) }
  directions = @study.directions().narrowed(@at, Interval { low: step, high: step })
  decide(edit solver, directions, @others) is :consistent(_)
}
