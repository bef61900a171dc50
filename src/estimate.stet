// Searches for a basis by the dual simplex method, in floating point. That's thousands of times
// quicker than exact arithmetic once a tableau has filled up, but its answer may be wrong.
//
// Every equation says that its terms add up to zero. Each has a *basic* variable, whose value
// follows from the others'. Those *rest* on a bound, or wherever they started.
import math
import random
import ./interval { Way }

// The floats have gone too far wrong to be of use.
pub data Lost {}

// A variable's weight in one equation. The largest in each equation should be about 1.
pub data Entry { equation: Size, weight: F64 }

// A missing bound is infinite.
pub data Variable { low: F64, high: F64, value: F64 }

// Anything this much smaller than the numbers that it came from is taken for a rounding error.
const noise = 1e-9

pub type Estimate {
  columns: List<List<Entry>>,
  pub readonly basics: List<Size>,
  pub readonly is_basic: List<Bool>,
  // For each basic variable, the multiples of the equations that add up to one with no other.
  inverse: List<List<F64>>,
  // The squared length of each of those rows.
  lengths: List<F64>,
  rng: random.Rng,
}

// The last variables are basic at first. Each has a weight of 1 in its own equation, and no other.
pub fn Estimate.new(take columns: List<List<Entry>>, equation_count: Size, seed: Int) -> Estimate {
  first_basic = columns.size - equation_count
  var inverse = List.filled(equation_count, List.filled(equation_count, 0.0))
  for at, edit row in inverse { row[at] = 1.0 }
  Estimate {
    basics: List.filled_by(equation_count, at => Size(first_basic + at)),
    is_basic: List.filled_by(columns.size, at => at >= first_basic),
    columns,
    inverse,
    lengths: List.filled(equation_count, 1.0),
    rng: random.new(seed),
  }
}

// Moves the variables until all are within their bounds, or else returns a basic one that can't be.
// The resting ones have to start within theirs.
pub fn Estimate.search(edit self, edit variables: [Variable]) -> Size? {
  for basic in @basics { variables[basic].value = 0.0 }
  var imbalance = List.filled(@basics.size, 0.0)
  for at, variable in variables { @add_column(edit imbalance, at, variable.value) }
  @follow(edit variables, @in_basics(imbalance), 1.0)

  var prices = variables.map(_ => Price { up: 1.0 + @rng.float(), down: 1.0 + @rng.float() })
  var largest = 0.0
  for _ in 0..20 * variables.size {
    for variable in variables {
      largest = max(largest, variable.value.abs() + variable.nearest_allowed().abs())
    }

    row = @worst_row(variables, noise * largest) else return none
    if not @repair(edit variables, edit prices, row, noise * largest) { return @basics[row] }
  }

  // A search seldom takes more steps than it has variables, so this one is going round in circles.
  fail Lost {}
}

// What it costs to move a resting variable by 1. Any values that fit will do, but looking for the
// cheapest keeps the search from wandering, and random prices leave it no ties to circle among.
data Price { up: F64, down: F64 }

fn Variable.nearest_allowed(self) -> F64 { max(@low, min(@high, @value)) }

// Picks the basic variable that's furthest out of its bounds, by the "steepest edge" measure.
fn Estimate.worst_row(self, variables: [Variable], tolerance: F64) -> Size? {
  var worst: Size? = none, worst_score = 0.0
  for row, basic in @basics {
    gap = (variables[basic].nearest_allowed() - variables[basic].value).abs()
    score = gap * gap / @lengths[row]
    if gap > tolerance and score > worst_score { (worst, worst_score) = (row, score) }
  }

  worst
}

// A resting variable that can close `reach` of a gap by going to `bound`, at `cost` for each unit.
data Helper { variable: Size, bound: F64, reach: F64, cost: F64 }

// Brings a row's basic variable to rest on its bound, or returns false if that's out of reach. The
// cheapest helpers go as far as they can, and the one that only has to go partway becomes basic.
fn Estimate.repair(
  edit self,
  edit variables: [Variable],
  edit prices: [Price],
  row: Size,
  tolerance: F64,
) -> Bool {
  leaving = @basics[row]
  target = variables[leaving].nearest_allowed()
  gap = target - variables[leaving].value
  slopes = @slopes(row, if gap > 0.0 { :up } else { :down })
  var used = cheapest_helpers(variables, prices, slopes, gap.abs() - tolerance)
  last = used.pop() else return false

  var imbalance = List.filled(@basics.size, 0.0)
  for helper in used {
    edit variable = variables[helper.variable]
    @add_column(edit imbalance, helper.variable, helper.bound - variable.value)

    // Going back would refund what this move costs.
    edit price = prices[helper.variable]
    if helper.bound > variable.value { price.down = -price.up } else { price.up = -price.down }
    variable.value = helper.bound
  }

  @follow(edit variables, @in_basics(imbalance), 1.0)
  for at, edit price in prices {
    price.up -= last.cost * slopes[at]
    price.down += last.cost * slopes[at]
  }

  prices[leaving] = Price { up: last.cost, down: last.cost }
  @pivot(edit variables, row, last.variable, target)
  true
}

// Returns how fast each resting variable moves the row's basic one this way.
fn Estimate.slopes(self, row: Size, way: Way) -> List<F64> {
  sign = F64(way.sign)
  multiples = @inverse[row]
  least = noise * @lengths[row].sqrt()
  List.filled_by(@columns.size, at => {
    if @is_basic[at] { return 0.0 }
    weight = combined(multiples, @columns[at])
    if weight.abs() > least { -sign * weight } else { 0.0 }
  })
}

// Returns just enough helpers to close the gap, cheapest first, or none of them if all fall short.
fn cheapest_helpers(
  variables: [Variable],
  prices: [Price],
  slopes: [F64],
  gap: F64,
) -> List<Helper> {
  var helpers = List<Helper>()
  for at, slope in slopes {
    if slope == 0.0 { continue }
    variable = variables[at]
    (bound, price) = if slope > 0.0 {
      (variable.high, prices[at].up)
    } else {
      (variable.low, prices[at].down)
    }

    reach = (bound - variable.value) * slope
    if reach > 0.0 {
      helpers.push(Helper { variable: at, bound, reach, cost: price / slope.abs() })
    }
  }

  var waiting = Heap.of(helpers, is_cheaper), used = List<Helper>(), left = gap
  while waiting.pop(is_cheaper) is some(helper) {
    used.push(helper)
    left -= helper.reach
    if left <= 0.0 { return used }
  }

  []
}

fn is_cheaper(a: Helper, b: Helper) -> Bool { a.cost < b.cost }

// Puts the row's basic variable at `target`, and makes `entering` basic in its place.
fn Estimate.pivot(edit self, edit variables: [Variable], row: Size, entering: Size, target: F64) {
  leaving = @basics[row]
  weights = @inverse.map(multiples => combined(multiples, @columns[entering]))
  change = (variables[leaving].value - target) / weights[row]
  @follow(edit variables, weights, change)
  variables[entering].value += change
  variables[leaving].value = target

  solved = @inverse[row].map(multiple => multiple / weights[row])
  for at, edit multiples in @inverse {
    if at == row {
      multiples = copy solved
    } else if weights[at].abs() > 100.0 * F64.epsilon() {
      subtract(edit multiples, solved, weights[at])
    } else {
      continue
    }

    @lengths[at] = math.dot(multiples, multiples)
  }

  @basics[row] = entering
  @is_basic[leaving] = false
  @is_basic[entering] = true
}

fn Estimate.add_column(self, edit imbalance: [F64], variable: Size, amount: F64) {
  for entry in @columns[variable] { imbalance[entry.equation] += entry.weight * amount }
}

// Returns how much of each basic variable it would take to put the equations out by this much.
fn Estimate.in_basics(self, imbalance: [F64]) -> List<F64> {
  var entries = List<Entry>()
  for equation, weight in imbalance {
    if weight != 0.0 { entries.push(Entry { equation, weight }) }
  }

  @inverse.map(multiples => combined(multiples, entries))
}

fn Estimate.follow(self, edit variables: [Variable], weights: [F64], change: F64) {
  for row, basic in @basics { variables[basic].value -= weights[row] * change }
}

fn combined(multiples: [F64], column: [Entry]) -> F64 {
  var sum = 0.0
  for entry in column { sum += multiples[entry.equation] * entry.weight }
  sum
}

simd fn subtract(edit from: [F64], row: [F64], factor: F64) {
  require from.size == row.size

  for at in 0..from.size { from[at] -= factor * row[at] }
}
