// Shows that many of a conflict's statements are needed, with no search for each.
//
// Take values that fit all of the statements but one, and a quantity that only it and one other are
// about. If a new value for that quantity mends the first, then the values fit all but the second,
// so that's needed too. The fault can be passed on like this along a chain, or to each term of a
// long average.
part proofs/needed

import big { Integer }
import ./fit { Values }
import ./fraction { Fraction }
import ./parts { lists_users }
import ./ratio
import ./study { Point, Study, Term }

// Each step along a chain takes a level of the stack. A longer chain just takes another search.
const max_depth = 1000

// A figure is known by its quantity's position, and an equation by its own.
type Statement = figure(Size) | equation(Size)

fn Statement.line_in(self, study: Study) -> Int? {
  match self {
    :figure(at) => study.quantities.get(at)?.figure?.line
    :equation(row) => study.equations.get(row)?.line
  }
}

// Whether the values are within the limits, and fit all of these lines' statements but the one
// that's spared.
spec fn fit_all_but(study: Study, lines: Set<Int>, spared: Statement, values: Values) -> Bool {
  values.fractions.size == study.quantities.size
    and (every at, quantity in study.quantities {
      quantity.limits.has(values.fractions[at].value())
        and ((spared is :figure(own) and own == at)
          or quantity.allows(lines, values.fractions[at].value()))
    })
    and every row, equation in study.equations {
      (spared is :equation(own) and own == row)
        or not lines.has(equation.line)
        or equation.total(values.point()) == 0
    }
}

// `users` lists the equations that have each quantity as a term.
pub data Conflict { study: read Study, users: [List<Size>], lines: read Set<Int> }

pub spec fn Conflict.needs(self, needed: Set<Int>) -> Bool {
  every line in needed { @study.agrees_without(@lines, line) }
}

// Takes values that fit `others`, which are all of its lines but `dropped`. Adds that line, and
// any more that those values show to be needed.
pub fn Conflict.add_needed(
  self,
  edit needed: Set<Int>,
  dropped: Int,
  others: ProofOnly<Set<Int>>,
  take values: Values,
) {
  proved require lists_users(@users, @study, @study.equations.size) and @needs(needed)
  proved require @study.is_fit_by(others, values.point())
  proved require every line in @lines { line == dropped or others.has(line) }
  claim @needs(needed) and needed.has_all(old needed) and needed.has(dropped)

  spared = statement_on(dropped, @study) else panic("the line has no statement")
  proof dropping_spares_one(@study, @lines, others, spared, values)
  proof spared_is_needed(@study, @lines, spared, values)
  needed.add(dropped)
  var changing = values
  @pass_on(edit needed, edit changing, Fault { spared })
}

fn statement_on(line: Int, study: Study) -> Statement? {
  claim if result is some(statement) { statement.line_in(study) == line }

  if study.equations.find_where(it => it.line == line) is some(row) { return :equation(row) }
  :figure(try study.quantities.find_where(it => it.figure?.line == line))
}

data Fault {
  spared: Statement,
  // The quantity that brought it here.
  came_by: Size? = none,
  // Whether its statement has only now been shown to be needed.
  is_news: Bool = true,
  depth: Int = 0,
}

fn Conflict.pass_on(self, edit needed: Set<Int>, edit values: Values, fault: Fault) {
  proved require lists_users(@users, @study, @study.equations.size) and @needs(needed)
  proved require fit_all_but(@study, @lines, fault.spared, values)
  claim @needs(needed) and needed.has_all(old needed) and values == old values

  if fault.depth == max_depth { return }
  for (at, remedy) in take remedies(@study, fault.spared, values) {
    invariant @needs(needed) and needed.has_all(old needed) and values == old values

    if at == fault.came_by { continue }
    next = @only_other(fault.spared, at) else continue
    line = next.line_in(@study) else panic("there's no such statement")

    // It may go through one statement that it knows of, but not two, or it could go round forever.
    is_news = not needed.has(line)
    if not (is_news or fault.is_news) { continue }

    before = replace(edit values.fractions[at], remedy)
    if @is_mended(fault.spared, at, values) {
      proof fault_moves_on(self, fault.spared, next, at, old values, values)
      proof spared_is_needed(@study, @lines, next, values)
      needed.add(line)
      @pass_on(edit needed, edit values, Fault {
        spared: next,
        came_by: at,
        is_news,
        depth: fault.depth + 1,
      })
    }

    values.fractions[at] = before
  }
}

// Proposes a value for each of the statement's quantities, which would make it true if the others
// stay as they are.
fn remedies(study: Study, statement: Statement, values: Values) -> List<(Size, Fraction)> {
  match statement {
    :figure(at) => {
      figure = study.quantities[at].figure else panic("there's no such statement")
      [(at, Fraction.whole(figure.printed.value()))]
    }
    :equation(row) => {
      excess = values.total_for(study.equations[row])
      study.equations[row].terms.filter_map(term => {
        if term.weight.is_zero() { return none }
        change = excess.times(Integer.from_int(-term.weight.sign())).over(term.weight.abs())
        some((term.quantity, change.plus(values.fractions[term.quantity])))
      })
    }
  }
}

// Whether no statement but these two is about the quantity.
spec fn Conflict.only_links(self, at: Size, first: Statement, second: Statement) -> Bool {
  at < @study.quantities.size
    and (first == :figure(at)
      or second == :figure(at)
      or not (@study.quantities[at].figure is some(figure) and @lines.has(figure.line)))
    and at < @users.size
    and every row in @users[at] {
      first == :equation(row)
        or second == :equation(row)
        or (row < @study.equations.size and not @lines.has(@study.equations[row].line))
    }
}

fn Conflict.only_other(self, spared: Statement, at: Size) -> Statement? {
  claim if result is some(found) { @only_links(at, spared, found) }

  var other: Statement? = none
  is_printed = @study.quantities[at].figure is some(figure) and @lines.has(figure.line)
  if is_printed and spared != :figure(at) { other = :figure(at) }
  for done, row in @users[at] {
    invariant not is_printed or spared == :figure(at) or other == :figure(at)
    invariant every earlier in @users[at][..done] {
      spared == :equation(earlier)
        or other == :equation(earlier)
        or (earlier < @study.equations.size and not @lines.has(@study.equations[earlier].line))
    }

    if spared == :equation(row) or not @lines.has(@study.equations[row].line) { continue }
    if other is not none { return none }
    other = :equation(row)
  }

  other
}

// Whether the statement is true, and this quantity is within its limits.
spec fn Conflict.mends(self, spared: Statement, at: Size, values: Values) -> Bool {
  quantity = @study.quantities.get(at) else return false
  value = values.fractions.get(at) else return false
  quantity.limits.has(value.value()) and match spared {
    :figure(own) => own == at and quantity.allows(@lines, value.value())
    :equation(row) =>
      @study.equations.get(row) is some(equation) and equation.total(values.point()) == 0
  }
}

fn Conflict.is_mended(self, spared: Statement, at: Size, values: Values) -> Bool {
  claim if result { @mends(spared, at, values) }

  value = values.fractions[at]
  quantity = @study.quantities[at]
  match spared {
    :figure(own) => own == at and quantity.range(@lines).contains(value)
    :equation(row) => quantity.limits.contains(value) and values.satisfy(@study.equations[row])
  }
}
