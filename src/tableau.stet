// A system of linear equations, each solved for one *basic* variable in terms of the others. The
// rows are sparse and hold whole numbers, so a pivot is exact and only visits the rows it changes.
import big { Integer }
import ./divisors { divide_exactly, gcd }

// Says that `scale` times the basic variable is the weighted sum of the others. The scale is
// positive, and no weight is zero.
pub data Row { basic: Size, scale: Integer, weights: Map<Size, Integer> }

pub fn Row.weight(self, variable: Size) -> read Integer {
  @weights.get(variable) else panic("the variable isn't in this row")
}

pub type Tableau {
  pub readonly rows: List<Row> = [],
  // For each variable, the row that's solved for it, if any.
  pub readonly row_of: List<Size?>,
  // For each variable, the rows that give it a weight.
  pub readonly columns: List<Set<Size>>,
}

pub fn Tableau.new(variable_count: Size) -> Tableau {
  Tableau {
    row_of: List<Size?>.filled(variable_count, none),
    columns: List.filled(variable_count, Set<Size>()),
  }
}

// Defines an unused variable as a weighted sum of variables that aren't basic.
pub fn Tableau.define(edit self, basic: Size, terms: [(Size, Integer)]) {
  at = @rows.size
  @rows.push(Row { basic, scale: Integer.from_int(1), weights: Map() })
  @row_of[basic] = at
  for (variable, weight) in terms { @add_weight(at, variable, weight) }
}

// Solves a row for one of its other variables, and substitutes that into the rest.
pub fn Tableau.pivot(edit self, at: Size, entering: Size) {
  leaving = @rows[at].basic
  @rows[at].solve_for(entering)
  @row_of[leaving] = none
  @row_of[entering] = at
  @columns[leaving].add(at)

  solved = copy @rows[at]
  for other in replace(edit @columns[entering], Set()) {
    if other != at { @substitute(other, solved) }
  }
}

// Returns roughly how many bits that pivot would write to the other rows.
pub fn Tableau.pivot_cost(self, at: Size, entering: Size) -> Int {
  row = @rows[at]
  (@columns[entering].size - 1) * row.weights.size * row.weight(entering).magnitude.bit_length()
}

// Takes a row's basic variable to be zero, solves the row for `unknown`, and substitutes that into
// the rest. Returns the solved row, and leaves an empty one in its place.
pub fn Tableau.eliminate(edit self, at: Size, unknown: Size) -> Row {
  zero = @rows[at].basic
  var solved =
    replace(edit @rows[at], Row { basic: zero, scale: Integer.from_int(1), weights: Map() })
  for variable, _ in solved.weights { _ = @columns[variable].swap_remove(at) }
  solved.solve_for(unknown)
  _ = solved.remove(zero)
  solved.reduce()
  for other in replace(edit @columns[unknown], Set()) { @substitute(other, solved) }
  solved
}

fn Tableau.substitute(edit self, at: Size, solved: Row) {
  // What cancels needn't be multiplied into the whole of a long row, only to be divided out again.
  old_weight = @rows[at].remove(solved.basic)
  common = gcd(old_weight, solved.scale)
  factor = divide_exactly(old_weight, common)
  if common != solved.scale {
    rest = divide_exactly(solved.scale, common)
    @rows[at].update_all(number => number.mul(rest))
  }

  for variable, weight in solved.weights { @add_weight(at, variable, weight.mul(factor)) }
  @rows[at].reduce()
}

fn Tableau.add_weight(edit self, at: Size, variable: Size, amount: Integer) {
  edit weights = @rows[at].weights
  sum = if weights.get(variable) is some(weight) { weight.add(amount) } else { amount }
  if sum.is_zero() {
    _ = weights.swap_remove(variable)
    _ = @columns[variable].swap_remove(at)
  } else {
    weights[variable] = sum
    @columns[variable].add(at)
  }
}

fn Row.solve_for(edit self, entering: Size) {
  weight = @remove(entering)
  @weights[@basic] = @scale.neg()
  @basic = entering
  @scale = weight.neg()
  if @scale.negative { @update_all(number => number.neg()) }
}

fn Row.remove(edit self, variable: Size) -> Integer {
  @weights.swap_remove(variable) else panic("the variable isn't in this row")
}

// Without this, the numbers' lengths would double with each pivot.
fn Row.reduce(edit self) {
  var common = @scale
  for _, weight in @weights {
    if common.to_int() == 1 { return }
    common = gcd(common, weight)
  }

  @update_all(number => divide_exactly(number, common))
}

fn Row.update_all(edit self, change: fn(Integer) -> Integer) {
  @scale = change(@scale)
  for _, edit weight in @weights { weight = change(weight) }
}
