// Searches for values that fit, by the simplex method for bounded variables (Dutertre and de Moura,
// "A Fast Linear-Arithmetic Solver for DPLL(T)"), in exact arithmetic.
//
// The rows of the tableau always hold, and the variables that aren't basic are always within their
// bounds. So the search is over when the basic ones are too.
import big { Integer }
import sorted { SortedSet }
import ./fraction { Fraction }
import ./interval { Interval, Way }
import ./nudged { Bounds, Nudged }
import ./outcome { Obstacle, Outcome }
import ./study { Study }
import ./tableau { Row, Tableau }
import ./variables { Numbering, starting_values }

// The search has used up its allowance. The next one carries on from where it stopped.
pub data TooSlow {}

pub type Simplex {
  numbering: Numbering,
  tableau: Tableau,
  // The ranges that the bounds were made from. Few of them change from one search to the next.
  ranges: List<Interval>,
  bounds: List<Bounds>,
  // Each variable's value. A basic one's is multiplied by its row's scale, to keep it whole.
  values: List<Nudged>,
  // Includes every basic variable that's out of its bounds.
  unchecked: SortedSet<Size> = SortedSet.new(),
  // How much more this search's pivots may cost. If the last one overspends, later searches repay
  // that.
  credit: Int = 0,
}

pub fn Simplex.new(study: Study) -> Simplex {
  numbering = Numbering.of(study)
  count = numbering.count()
  var tableau = Tableau.new(count)
  for at, equation in study.equations {
    terms = equation.terms.map(term => (term.quantity, term.weight))
    tableau.define(numbering.total_of(at), terms)
  }

  var simplex = Simplex {
    numbering,
    tableau,
    ranges: List.filled(count, Interval {}),
    bounds: List.filled(count, Bounds {}),
    values: List.filled(count, Nudged.zero()),
  }

  for (at, value) in starting_values(study) { simplex.move(at, value) }
  simplex
}

pub fn Simplex.solve(edit self, ranges: [Interval], allowance: Int) -> Outcome {
  @credit = min(@credit, 0) + allowance
  @set_ranges(ranges)
  if @search(favorite: none) is some(stuck) {
    :stuck(@obstacle(stuck))
  } else {
    :fit(@exact_values())
  }
}

// Returns what `Solver.furthest` does.
pub fn Simplex.furthest(
  edit self,
  ranges: [Interval],
  quantity: Size,
  way: Way,
  allowance: Int,
) -> Fraction? {
  @credit = min(@credit, 0) + allowance
  @set_ranges(ranges)

  // If the quantity takes up the slack, the others can stay where the last call pushed them.
  if @search(favorite: quantity) is not none { panic("the statements don't agree") }

  var is_stalled = false
  while @mover(quantity, way, is_stalled) is some((entering, its_way)) {
    stop = try @first_stop(entering, its_way, none)
    is_stalled = stop.gap == Nudged.zero()
    @advance(entering, stop)
  }

  @values[quantity].to_the_tick(@scale_of(quantity))
}

// Returns a variable that isn't basic, and which way it has room to go, to move this one this way.
fn Simplex.mover(self, variable: Size, way: Way, is_stalled: Bool) -> (Size, Way)? {
  if @tableau.row_of[variable] is some(at) {
    row = @tableau.rows[at]
    entering = try @best_helper(row, way, is_stalled, favorite: none)
    return (entering, way.for_weight(row.weight(entering)))
  }

  if @has_room(variable, way) { (variable, way) } else { none }
}

fn Simplex.set_ranges(edit self, ranges: [Interval]) {
  for at, range in ranges {
    if range != @ranges[at] {
      @ranges[at] = range
      @set_bounds(at, Bounds.of(range))
    }
  }
}

fn Simplex.set_bounds(edit self, variable: Size, take bounds: Bounds) {
  if @tableau.row_of[variable] is not none {
    _ = @unchecked.add(variable)
  } else if bounds.move_back(@values[variable], Integer.from_int(1)) is some(back) {
    @move(variable, back.target)
  }

  @bounds[variable] = bounds
}

// Gives a new value to a variable that isn't basic. The basic ones follow.
fn Simplex.move(edit self, variable: Size, target: Nudged) {
  change = target.sub(@values[variable])
  @values[variable] = target
  for at in @tableau.columns[variable] {
    row = @tableau.rows[at]
    @values[row.basic] = @values[row.basic].add(change.mul(row.weight(variable)))
    _ = @unchecked.add(row.basic)
  }
}

// A row whose basic variable has to move this way, while all its others are at their bounds.
data Stuck { row: Size, way: Way }

// Brings the basic variables into their bounds one at a time, and never lets one back out. It
// moves the favorite, if there is one, before any other.
fn Simplex.search(edit self, favorite: Size?) -> Stuck? {
  while @unchecked.first() is some(variable) {
    if @repair(variable, favorite) is some(stuck) { return stuck }
    _ = @unchecked.remove(variable)
  }

  none
}

// Moves a variable toward its bounds until it's within them, or can go no further.
fn Simplex.repair(edit self, variable: Size, favorite: Size?) -> Stuck? {
  var is_stalled = false
  while @tableau.row_of[variable] is some(at) {
    row = @tableau.rows[at]
    back = @bounds[variable].move_back(@values[variable], row.scale) else break
    choice = @best_helper(row, back.way, is_stalled, favorite)
    entering = choice else return Stuck { row: at, way: back.way }

    weight = row.weight(entering)
    way = back.way.for_weight(weight)
    goal = @stop_at(variable, back.target, weight.mul_int(way.sign))
    stop = @first_stop(entering, way, goal) else panic("the goal is a stop")
    is_stalled = stop.gap == Nudged.zero()
    @advance(entering, stop)
  }

  none
}

// The largest weight tends to get there in the fewest steps. But only steps that go nowhere can
// form a circle, so after one of those, Bland's rule takes the lowest variable.
fn Simplex.best_helper(self, row: Row, way: Way, is_stalled: Bool, favorite: Size?) -> Size? {
  helpers = @helpers(row, way)
  if is_stalled { return helpers.min() }
  if favorite is some(variable) and helpers.has(variable) {
    variable
  } else {
    heaviest(row, helpers)
  }
}

fn Simplex.advance(edit self, entering: Size, stop: Stop) {
  if @tableau.row_of[stop.variable] is some(blocking) {
    if @credit < 0 { fail TooSlow {} }

    // Even in floating point, a pivot would visit each variable.
    @credit -= max(@tableau.pivot_cost(blocking, entering) - @values.size, 0)
    @pivot(blocking, entering, stop.bound)
  } else {
    @move(entering, stop.bound)
  }
}

fn heaviest(row: Row, variables: [Size]) -> Size? {
  var best = try variables.first()
  for variable in variables {
    if row.weight(variable).magnitude.compare(row.weight(best).magnitude) > 0 { best = variable }
  }

  best
}

// A variable meets a bound once the entering one has moved by `gap / speed`. The speed is positive.
data Stop { variable: Size, bound: Nudged, gap: Nudged, speed: Integer }

// `velocity` is how much the variable's entry in `values` changes as the entering one moves by 1.
fn Simplex.stop_at(self, variable: Size, bound: Nudged, velocity: Integer) -> Stop {
  gap = bound.mul(@scale_of(variable)).sub(@values[variable])
  Stop {
    variable,
    bound,
    gap: if velocity.negative { Nudged.zero().sub(gap) } else { gap },
    speed: velocity.abs(),
  }
}

// Ties go to the lowest variable, as Bland's rule asks.
fn Stop.comes_before(self, other: Stop) -> Bool {
  mine = @gap.mul(other.speed)
  theirs = other.gap.mul(@speed)
  mine.is_below(theirs) or (mine == theirs and @variable < other.variable)
}

// Returns the first bound that's met as `entering` moves this way, which is `goal` at the latest.
fn Simplex.first_stop(self, entering: Size, way: Way, take goal: Stop?) -> Stop? {
  var velocities: List<(Size, Integer)> = [(entering, Integer.from_int(way.sign))]
  for at in @tableau.columns[entering] {
    row = @tableau.rows[at]
    velocities.push((row.basic, row.weight(entering).mul_int(way.sign)))
  }

  var first = goal
  for (variable, velocity) in velocities {
    bound = @bounds[variable].end_toward(if velocity.negative { :down } else { :up }) else continue
    stop = @stop_at(variable, bound, velocity)
    is_already_past = stop.gap.is_below(Nudged.zero())
    is_first = first.map(other => stop.comes_before(other)) else true
    if not is_already_past and is_first { first = stop }
  }

  first
}

// Returns the variables that have room to move the row's basic variable this way.
fn Simplex.helpers(self, row: Row, way: Way) -> List<Size> {
  row.weights.filter_map((variable, weight) => {
    if @has_room(variable, way.for_weight(weight)) { some(variable) } else { none }
  })
}

// The variable mustn't be basic.
fn Simplex.has_room(self, variable: Size, way: Way) -> Bool {
  not (@bounds[variable].end_toward(way) is some(bound) and bound == @values[variable])
}

// Puts the row's basic variable at `target`, and makes `entering` basic in its place.
fn Simplex.pivot(edit self, at: Size, entering: Size, target: Nudged) {
  leaving = @tableau.rows[at].basic

  // `entering` moves by `gap / speed`. Each new value is a fraction until its row has a new scale.
  gap = target.mul(@scale_of(leaving)).sub(@values[leaving])
  speed = copy @tableau.rows[at].weight(entering)
  var moved: List<(Size, Nudged, Integer)> = [
    (entering, @values[entering].mul(speed).add(gap), speed),
  ]
  for other in @tableau.columns[entering] {
    row = @tableau.rows[other]
    numerator = @values[row.basic].mul(speed).add(gap.mul(row.weight(entering)))
    moved.push((row.basic, numerator, row.scale.mul(speed)))
  }

  @tableau.pivot(at, entering)
  for (variable, numerator, denominator) in moved {
    @values[variable] = numerator.mul(@scale_of(variable)).divide_exactly(denominator)
    _ = @unchecked.add(variable)
  }
}

// A row is a sum of multiples of the equations, and its weights for their totals say which.
fn Simplex.obstacle(self, stuck: Stuck) -> Obstacle {
  row = @tableau.rows[stuck.row]
  multipliers = List.filled_by(@numbering.equation_count, at => {
    total = @numbering.total_of(at)
    weight = if total == row.basic {
      row.scale.neg()
    } else {
      row.weights.get(total) else Integer.from_int(0)
    }

    weight.mul_int(stuck.way.sign)
  })

  Obstacle { multipliers, variables: row.weights.keys() + [row.basic] }
}

// Chooses a power of ten for the nudge that keeps every quantity in its range. A smaller one would
// too, so making it smaller for one quantity can't spoil another.
fn Simplex.exact_values(self) -> List<Fraction> {
  var fineness = Integer.from_int(1)
  for at, range in @ranges {
    if @values[at].nudges.is_zero() { continue }
    while not range.contains(@values[at].over(@scale_of(at), fineness)) {
      fineness = fineness.mul_int(10)
    }
  }

  List.filled_by(@numbering.quantity_count, at => @values[at].over(@scale_of(at), fineness))
}

fn Simplex.scale_of(self, variable: Size) -> Integer {
  if @tableau.row_of[variable] is some(at) { @tableau.rows[at].scale } else { Integer.from_int(1) }
}
