// Searches for values that fit, by the simplex method for bounded variables (Dutertre and de Moura,
// "A Fast Linear-Arithmetic Solver for DPLL(T)"). Nothing here is trusted: it only proposes
// answers, with evidence that's checked elsewhere.
//
// There's a variable for each quantity, and after those, one for each equation's total. The rows of
// the tableau always hold, and the variables that aren't basic are always within their bounds. So
// the search is over when the basic ones are too.
import big { Integer }
import sorted { SortedSet }
import ./fraction { Fraction }
import ./interval { Interval }
import ./nudged { Bounds, Nudged }
import ./refutation { Refutation }
import ./study { Study, Values }
import ./tableau { Row, Tableau }

// A conflict has the lines that its refutation uses.
pub type Proposal = fit(Values) | conflict(lines: Set<Int>, Refutation)

// Each search starts where the last one ended, so a search of nearly the same lines is quick.
pub type Solver {
  tableau: Tableau,
  bounds: List<Bounds>,
  // Each variable's value. A basic one's is multiplied by its row's scale, to keep it whole.
  values: List<Nudged>,
  // Includes every basic variable that's out of its bounds.
  unchecked: SortedSet<Size> = SortedSet.new(),
}

// Starts from the values as they were printed, which are seldom far from ones that fit.
pub fn Solver.new(study: Study) -> Solver {
  first_total = study.quantities.size
  count = first_total + study.equations.size
  var tableau = Tableau.new(count)
  for at, equation in study.equations {
    tableau.define(first_total + at, equation.terms.map(term => (term.quantity, term.weight)))
  }

  var solver = Solver {
    tableau,
    bounds: List.filled(count, Bounds {}),
    values: List.filled(count, Nudged.zero()),
  }

  for at, quantity in study.quantities {
    if quantity.figure is some(figure) { solver.move(at, Nudged.of(figure.printed.value())) }
  }

  solver
}

// Decides whether the statements on these lines agree. The study has to have the equations of the
// one given to `new`, but its quantities may have other ranges.
pub fn Solver.propose(edit self, study: Study, lines: Set<Int>) -> Proposal {
  ranges = study.quantities.map(quantity => quantity.range(lines))
  if ranges.find_where(range => range.is_empty()) is some(at) {
    return :conflict(lines_behind(study, lines, [Size(at)]), :empty_range(at))
  }

  @set_all_bounds(study, lines, ranges)
  if @search(favorite: none) is some(stuck) { return @conflict(study, lines, stuck) }
  :fit(@exact_values(ranges))
}

// Returns how far the quantity can go in the direction of `sign`, or none if there's no end. If it
// can only come close to a number, the result is short of that by too little to pass a whole tick.
// The statements on these lines have to agree.
pub fn Solver.furthest(
  edit self,
  study: Study,
  lines: Set<Int>,
  quantity: Size,
  sign: Int,
) -> Fraction? {
  @set_all_bounds(study, lines, study.quantities.map(it => it.range(lines)))

  // If the quantity takes up the slack, the others can stay where the last call pushed them.
  if @search(favorite: quantity) is not none { panic("the statements don't agree") }

  var is_stalled = false
  while @mover(quantity, sign, is_stalled) is some((entering, direction)) {
    stop = try @first_stop(entering, direction, none)
    is_stalled = stop.gap == Nudged.zero()
    @advance(entering, stop)
  }

  value = @values[quantity]
  Fraction {
    numerator: value.whole.mul_int(2).add_int(value.nudges.sign()),
    denominator: @scale_of(quantity).mul_int(2),
  }
}

// Returns a variable that isn't basic, and which way it has room to go, to move this one by `sign`.
fn Solver.mover(self, variable: Size, sign: Int, is_stalled: Bool) -> (Size, Int)? {
  if @tableau.row_of[variable] is some(at) {
    row = @tableau.rows[at]
    entering = try @best_helper(row, sign, is_stalled, favorite: none)
    return (entering, sign * row.weight(entering).sign())
  }

  if @has_room(variable, sign) { (variable, sign) } else { none }
}

fn Solver.set_all_bounds(edit self, study: Study, lines: Set<Int>, ranges: [Interval]) {
  for at, range in ranges { @set_bounds(at, Bounds.of(range)) }
  for at, equation in study.equations {
    end: Nudged? = if lines.has(equation.line) { Nudged.zero() } else { none }
    @set_bounds(ranges.size + at, Bounds { low: end, high: end })
  }
}

fn Solver.set_bounds(edit self, variable: Size, take bounds: Bounds) {
  if @tableau.row_of[variable] is not none {
    _ = @unchecked.add(variable)
  } else if bounds.correction(@values[variable], Integer.from_int(1)) is some(correction) {
    @move(variable, correction.target)
  }

  @bounds[variable] = bounds
}

// Gives a new value to a variable that isn't basic. The basic ones follow.
fn Solver.move(edit self, variable: Size, target: Nudged) {
  change = target.sub(@values[variable])
  @values[variable] = target
  for at in @tableau.columns[variable] {
    row = @tableau.rows[at]
    @values[row.basic] = @values[row.basic].add(change.mul(row.weight(variable)))
    _ = @unchecked.add(row.basic)
  }
}

// A row whose basic variable has to move by `sign`, while all its others are at their bounds.
data Stuck { row: Size, sign: Int }

// Brings the basic variables into their bounds one at a time, and never lets one back out. It
// moves the favorite, if there is one, before any other.
fn Solver.search(edit self, favorite: Size?) -> Stuck? {
  while @unchecked.pop_first() is some(variable) {
    if @repair(variable, favorite) is some(stuck) { return stuck }
  }

  none
}

// Moves a variable toward its bounds until it's within them, or can go no further.
fn Solver.repair(edit self, variable: Size, favorite: Size?) -> Stuck? {
  var is_stalled = false
  while @tableau.row_of[variable] is some(at) {
    row = @tableau.rows[at]
    correction = @bounds[variable].correction(@values[variable], row.scale) else break
    choice = @best_helper(row, correction.sign, is_stalled, favorite)
    entering = choice else return Stuck { row: at, sign: correction.sign }

    weight = row.weight(entering)
    goal = @stop_at(variable, correction.target, weight.mul_int(correction.sign * weight.sign()))
    first = @first_stop(entering, correction.sign * weight.sign(), goal)
    stop = first else panic("the goal is a stop")
    is_stalled = stop.gap == Nudged.zero()
    @advance(entering, stop)
  }

  none
}

// The largest weight tends to get there in the fewest steps. But only steps that go nowhere can
// form a circle, so after one of those, Bland's rule takes the lowest variable.
fn Solver.best_helper(self, row: Row, sign: Int, is_stalled: Bool, favorite: Size?) -> Size? {
  helpers = @helpers(row, sign)
  if is_stalled { return helpers.min() }
  if favorite is some(variable) and helpers.has(variable) {
    variable
  } else {
    heaviest(row, helpers)
  }
}

fn Solver.advance(edit self, entering: Size, stop: Stop) {
  if @tableau.row_of[stop.variable] is some(blocking) {
    @pivot(blocking, entering, stop.bound)
  } else {
    @move(entering, stop.bound)
  }
}

fn heaviest(row: Row, variables: [Size]) -> Size? {
  var best = try variables.first()
  for variable in variables {
    if row.weight(variable).magnitude.compare(row.weight(best).magnitude) > 0 { best = variable }
  }

  best
}

// A variable meets a bound once the entering one has moved by `gap / speed`. The speed is positive.
data Stop { variable: Size, bound: Nudged, gap: Nudged, speed: Integer }

// `velocity` is how much the variable's entry in `values` changes as the entering one moves by 1.
fn Solver.stop_at(self, variable: Size, bound: Nudged, velocity: Integer) -> Stop {
  gap = bound.mul(@scale_of(variable)).sub(@values[variable])
  Stop {
    variable,
    bound,
    gap: if velocity.negative { Nudged.zero().sub(gap) } else { gap },
    speed: velocity.abs(),
  }
}

// Ties go to the lowest variable, as Bland's rule asks.
fn Stop.comes_before(self, other: Stop) -> Bool {
  mine = @gap.mul(other.speed)
  theirs = other.gap.mul(@speed)
  mine.is_below(theirs) or (mine == theirs and @variable < other.variable)
}

// Returns the first bound that's met as `entering` moves by `sign`, which is `goal` at the latest.
fn Solver.first_stop(self, entering: Size, sign: Int, take goal: Stop?) -> Stop? {
  var velocities: List<(Size, Integer)> = [(entering, Integer.from_int(sign))]
  for at in @tableau.columns[entering] {
    row = @tableau.rows[at]
    velocities.push((row.basic, row.weight(entering).mul_int(sign)))
  }

  var first = goal
  for (variable, velocity) in velocities {
    bound = @bounds[variable].end_toward(velocity.sign()) else continue
    stop = @stop_at(variable, bound, velocity)
    is_already_past = stop.gap.is_below(Nudged.zero())
    is_first = first.map(other => stop.comes_before(other)) else true
    if not is_already_past and is_first { first = stop }
  }

  first
}

// Returns the variables that have room to move the row's basic variable by `sign`.
fn Solver.helpers(self, row: Row, sign: Int) -> List<Size> {
  row.weights.filter_map((variable, weight) => {
    if @has_room(variable, sign * weight.sign()) { some(variable) } else { none }
  })
}

// The variable mustn't be basic.
fn Solver.has_room(self, variable: Size, sign: Int) -> Bool {
  not (@bounds[variable].end_toward(sign) is some(bound) and bound == @values[variable])
}

// Puts the row's basic variable at `target`, and makes `entering` basic in its place.
fn Solver.pivot(edit self, at: Size, entering: Size, target: Nudged) {
  leaving = @tableau.rows[at].basic
  @tableau.pivot(at, entering)
  @values[leaving] = target
  for changed in @tableau.columns[leaving] {
    row = @tableau.rows[changed]
    var sum = Nudged.zero()
    for variable, weight in row.weights { sum = sum.add(@values[variable].mul(weight)) }
    @values[row.basic] = sum
    _ = @unchecked.add(row.basic)
  }
}

// A row is a sum of multiples of the equations, and its weights for their totals say which.
fn Solver.conflict(self, study: Study, lines: Set<Int>, stuck: Stuck) -> Proposal {
  row = @tableau.rows[stuck.row]
  multipliers = List.filled_by(study.equations.size, at => {
    total = study.quantities.size + at
    weight = if total == row.basic {
      row.scale.neg()
    } else {
      row.weights.get(total) else Integer.from_int(0)
    }

    weight.mul_int(stuck.sign)
  })

  :conflict(lines_behind(study, lines, row.weights.keys() + [row.basic]), :combination(multipliers))
}

// Returns those of the lines that put bounds on these variables.
fn lines_behind(study: Study, lines: Set<Int>, variables: [Size]) -> Set<Int> {
  first_total = study.quantities.size
  Set.of(variables.filter_map(variable => {
    if variable < first_total {
      study.quantities[variable].figure?.line
    } else {
      study.equations[variable - first_total].line
    }
  })).intersection(lines)
}

// Chooses a power of ten for the nudge that keeps every quantity in its range. A smaller one would
// too, so making it smaller for one quantity can't spoil another.
fn Solver.exact_values(self, ranges: [Interval]) -> Values {
  var fineness = Integer.from_int(1)
  for at, range in ranges {
    if @values[at].nudges.is_zero() { continue }
    while not range.contains(@values[at].numerator(fineness), @scale_of(at).mul(fineness)) {
      fineness = fineness.mul_int(10)
    }
  }

  fractions = List.filled_by(ranges.size, at => @values[at].over(@scale_of(at), fineness))
  Values { fractions }
}

fn Solver.scale_of(self, variable: Size) -> Integer {
  if @tableau.row_of[variable] is some(at) { @tableau.rows[at].scale } else { Integer.from_int(1) }
}
