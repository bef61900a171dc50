// Searches a part whose tableau would fill up with long numbers. Floating point chooses which
// variables are basic and where the others rest, and only that last choice is worked out exactly.
import big { Integer }
import ./elimination
import ./estimate { Entry, Estimate, Lost, Variable }
import ./fraction { Fraction }
import ./interval { End, Interval, Way }
import ./nudged { Bounds, Nudged }
import ./outcome as search { Obstacle, Outcome }
import ./study { Study }
import ./variables { Numbering, starting_values }

// Says that the variables, each times its weight, add up to zero. No weight is zero.
type Weights = Map<Size, Integer>

pub type Guided {
  numbering: Numbering,
  // Each equation's total is one of its terms, and is counted in units of its largest weight.
  equations: List<Weights>,
  estimate: Estimate,
  // The value of each variable that isn't basic.
  resting: List<Nudged>,
  // Values that satisfy the equations. The floats are distances from these, so a search that starts
  // where the last one ended sees what was too small for that one to see.
  origin: List<Fraction> = [],
  // A nudge is 1 / `fineness`.
  fineness: Integer = Integer.from_int(1000),
}

pub fn Guided.new(study: Study, seed: Int) -> Guided {
  numbering = Numbering.of(study)
  var equations = List<Weights>()
  var columns = List.filled(numbering.count(), List<Entry>())
  for at, equation in study.equations {
    var weights: Weights = Map()
    for term in equation.terms { add_weight(edit weights, term.quantity, term.weight) }
    var largest = Integer.from_int(1)
    for _, weight in weights {
      if weight.magnitude.compare(largest.magnitude) > 0 { largest = weight.abs() }
    }

    weights[numbering.total_of(at)] = largest
    for variable, weight in weights {
      scaled = weight.divide_to_float(largest) else panic("no weight is above the largest")
      columns[variable].push(Entry { equation: at, weight: scaled })
    }

    equations.push(weights)
  }

  var resting = List.filled(numbering.count(), Nudged.zero())
  for (at, value) in take starting_values(study) { resting[at] = value }

  estimate = Estimate.new(columns, numbering.equation_count, seed)
  var guided = Guided { numbering, equations, estimate, resting }
  guided.origin = guided.exact_values() catch _ { panic("each total has its own equation") }
  guided
}

pub fn Guided.solve(edit self, ranges: [Interval]) -> Outcome {
  blocked = @search(ranges) else return :fit(copy @origin[..@numbering.quantity_count])
  :stuck(Obstacle { multipliers: blocked.multipliers, variables: blocked.weights.keys() })
}

// Returns what `Solver.furthest` does. It asks for the quantity to go as far as it possibly could.
// What blocks that gives a nearer end to ask for, until one is reached.
pub fn Guided.furthest(edit self, ranges: [Interval], quantity: Size, way: Way) -> Fraction? {
  var end = try @outer_end(ranges, quantity, way), asked = copy ranges
  loop {
    // To get anywhere within the tick before an open end is to reach it.
    from = End { at: end.at.sub_int(if end.is_open { way.sign } else { 0 }), is_open: end.is_open }
    asked[quantity] = ranges[quantity].intersection(
      if way is :up { Interval { low: from } } else { Interval { high: from } }
    )
    blocked =
      @search(asked) else return Nudged.inside(end, way.opposite()).to_the_tick(Integer.from_int(1))
    end = blocked.end_for(quantity, ranges)
  }
}

// Returns an end that the quantity can't pass, or none if there's a direction that takes it on
// forever.
fn Guided.outer_end(self, ranges: [Interval], quantity: Size, way: Way) -> End? {
  limit = if way is :up { ranges[quantity].high } else { ranges[quantity].low }
  if limit is not none { return limit }

  // A direction is no place to start the next search from.
  var scout = copy self, directions = ranges.map(range => range.directions())
  step = End { at: Integer.from_int(way.sign) }
  directions[quantity] = Interval { low: step, high: step }
  (try scout.search(directions)).end_for(quantity, ranges)
}

// A sum of multiples of the equations, whose total the ranges keep above zero.
data Blocked { multipliers: List<Integer>, weights: Weights }

// Returns how far the other variables let this one go, to the tick. An open end means that it's
// stopped within the tick before that end.
fn Blocked.end_for(self, variable: Size, ranges: [Interval]) -> End {
  var others = copy @weights
  weight = others.swap_remove(variable) else panic("the statements don't agree")
  least = least_total(others, 1, ranges) else panic("what blocks a search has a least total")
  outward: Round = if weight.negative { :floor } else { :ceiling }
  at = least.at.neg().div_rounded(weight, outward) else panic("no weight is zero")
  End { is_open: least.is_open or at.mul(weight) != least.at.neg(), at }
}

// Moves the origin into the ranges, or returns what blocks that.
fn Guided.search(edit self, ranges: [Interval]) -> Blocked? {
  if @is_within(ranges) { return none }
  if @blocked_by_one(ranges) is some(blocked) { return blocked }

  // One round nearly always does it, and each gains several digits on the last.
  bounds = ranges.map(range => Bounds.of(range))
  for _ in 0..6 {
    if @choose_basis(bounds) is some(stuck) {
      if @blocked_by(@multipliers_for(stuck), ranges) is some(blocked) { return blocked }

      // It may only have been the nudges that left no room.
      @fineness = @fineness.mul_int(100)
    }

    @origin = @exact_values()
    if @is_within(ranges) { return none }
  }

  fail Lost {}
}

fn Guided.is_within(self, ranges: [Interval]) -> Bool {
  for at, value in @origin {
    if not ranges[at].contains(value) { return false }
  }

  true
}

// A plain misprint breaks one equation by itself, which makes the shortest conflict to read.
fn Guided.blocked_by_one(self, ranges: [Interval]) -> Blocked? {
  var shortest: Size? = none
  for at, weights in @equations {
    if shortest is some(best) and @equations[best].size <= weights.size { continue }
    if sign_of_total(weights, ranges) is not none { shortest = at }
  }

  broken = try shortest
  @blocked_by(List.filled_by(@equations.size, at => Integer.from_int(Int(at == broken))), ranges)
}

// Returns none unless these multiples of the equations, or their opposites, do block the search.
fn Guided.blocked_by(self, multipliers: [Integer], ranges: [Interval]) -> Blocked? {
  var weights: Weights = Map()
  for at, multiplier in multipliers {
    if multiplier.is_zero() { continue }
    for variable, weight in @equations[at] {
      add_weight(edit weights, variable, weight.mul(multiplier))
    }
  }

  sign = try sign_of_total(weights, ranges)
  for _, edit weight in weights { weight = weight.mul_int(sign) }
  Blocked { multipliers: multipliers.map(it => it.mul_int(sign)), weights }
}

// Returns 1 or -1 if the ranges keep the total on that side of zero.
fn sign_of_total(weights: Weights, ranges: [Interval]) -> Int? {
  for sign in [1, -1] {
    least = least_total(weights, sign, ranges) else continue
    if least.at.sign() > 0 or (least.at.is_zero() and least.is_open) { return sign }
  }

  none
}

// Returns the low end of the total times `sign`.
fn least_total(weights: Weights, sign: Int, ranges: [Interval]) -> End? {
  var sum = Integer.from_int(0), is_open = false
  for variable, weight in weights {
    end = try if weight.sign() == sign { ranges[variable].low } else { ranges[variable].high }
    sum = sum.add(weight.mul(end.at))
    is_open = is_open or end.is_open
  }

  End { at: sum.mul_int(sign), is_open }
}

// Runs the search in floating point. Returns a basic variable if it seems to be stuck out of
// bounds.
fn Guided.choose_basis(edit self, bounds: [Bounds]) -> Size? {
  var variables = List<Variable>()
  for at, own in bounds {
    if own.move_back(@resting[at], Integer.from_int(1)) is some(back) { @resting[at] = back.target }

    variables.push(Variable {
      low: own.low.map(end => @distance(at, end)) else -F64.infinity(),
      high: own.high.map(end => @distance(at, end)) else F64.infinity(),
      value: @distance(at, @resting[at]),
    })
  }

  stuck = @estimate.search(edit variables)
  for at, variable in variables {
    if variable.value == variable.low and bounds[at].low is some(end) { @resting[at] = end }
    if variable.value == variable.high and bounds[at].high is some(end) { @resting[at] = end }
  }

  stuck
}

fn Guided.distance(self, variable: Size, to: Nudged) -> F64 {
  from = @origin[variable]
  numerator = to.numerator(@fineness).mul(from.denominator).sub(from.numerator.mul(@fineness))
  numerator.divide_to_float(from.denominator.mul(@fineness)) else fail Lost {}
}

// Returns each basic variable's number as an unknown.
fn Guided.unknowns(self) -> Set<Size> { Set.of(@estimate.basics) }

fn Guided.exact_values(self) -> List<Fraction> {
  unknowns = @unknowns()
  system = @equations.map(weights => weights.map((variable, weight) => {
    if unknowns.position(variable) is some(at) {
      (Size(at), copy weight)
    } else {
      (Size(unknowns.size), weight.mul(@resting[variable].numerator(@fineness)))
    }
  }))

  solution = elimination.solve(system) else fail Lost {}
  var values = @resting.map(value => value.over(Integer.from_int(1), @fineness))
  for at, basic in @estimate.basics { values[basic] = solution[at].over(@fineness) }
  values
}

// Returns the multiples of the equations that add up to one with no basic variable but this one.
fn Guided.multipliers_for(self, basic: Size) -> List<Integer> {
  unknowns = @unknowns()
  var system = List.filled(unknowns.size, List<(Size, Integer)>())
  for equation, weights in @equations {
    for variable, weight in weights {
      if unknowns.position(variable) is some(at) { system[at].push((equation, weight)) }
    }
  }

  own = unknowns.position(basic) else panic("the variable isn't basic")
  system[own].push((unknowns.size, Integer.from_int(-1)))
  fraction.in_proportion(elimination.solve(system) else fail Lost {})
}

fn add_weight(edit weights: Weights, variable: Size, amount: Integer) {
  sum = if weights.get(variable) is some(weight) { weight.add(amount) } else { amount }
  if sum.is_zero() { _ = weights.swap_remove(variable) } else { weights[variable] = sum }
}
