// Splits a study into parts that have no bearing on each other, such as a survey's questions. Each
// check of the solver's evidence reads a whole study, so it's far quicker to ask about one part.
//
// Parts may share sizes and numbers, since those have the same value in each.
import ./study { Equation, Quantity, Study, Term }

pub type Part {
  pub readonly study: Study,
  // The lines of its statements.
  pub readonly lines: Set<Int>,
}

// Each statement is in one of the parts.
pub fn split(whole: Study) -> List<Part> {
  users = users_of_quantities(whole)
  var parts = List<Part>(), placed = Set<Int>()
  for (line, seed) in take seeds(whole) {
    if placed.has(line) { continue }
    part = Part.cut(whole, seed.grown(whole, users))
    placed.add_all(part.lines)
    parts.push(part)
  }

  parts
}

// Positions in the whole study.
data Members { quantities: Set<Size>, equations: Set<Size> = Set() }

// Returns each statement's line, and what a part needs in order to state it.
fn seeds(whole: Study) -> List<(Int, Members)> {
  var found = List<(Int, Members)>()
  for at, quantity in whole.quantities {
    if quantity.figure is some(figure) {
      found.push((figure.line, Members { quantities: Set.of([Size(at)]) }))
    }
  }

  for at, equation in whole.equations {
    quantities = Set.of(equation.terms.map(term => term.quantity))
    found.push((equation.line, Members { quantities, equations: Set.of([Size(at)]) }))
  }

  found
}

// For each quantity, the equations that have it as a term.
fn users_of_quantities(whole: Study) -> List<List<Size>> {
  var users = List.filled(whole.quantities.size, List<Size>())
  for at, equation in whole.equations {
    for term in equation.terms { users[term.quantity].push(at) }
  }

  users
}

fn is_fixed(quantity: Quantity) -> Bool {
  quantity.figure is none and quantity.limits.low is some(end) and quantity.limits.high == end
}

// Adds all that the members are tied to, by equations and by quantities that can vary.
fn Members.grown(take self, whole: Study, users: [List<Size>]) -> Members {
  var members = self, done = 0
  while done < members.quantities.size {
    at = members.quantities.key_at(done)
    done += 1
    if is_fixed(whole.quantities[at]) { continue }
    for user in users[at] {
      if members.equations.add(user) {
        members.quantities.extend(whole.equations[user].terms.map(term => term.quantity))
      }
    }
  }

  members
}

fn Part.cut(whole: Study, members: Members) -> Part {
  quantities = members.quantities.keys().map(at => whole.quantities[at])
  equations =
    members.equations.keys().map(at => renumbered(whole.equations[at], members.quantities))
  prove every line: Int {
    study.figures_on(line, quantities) + study.equations_on(line, equations) <= 1
  } by {
    study.count_statements(line, whole.quantities, whole.equations)
    study.count_statements(line, quantities, equations)
  }

  piece = Study.new(quantities, equations)
  Part { lines: piece.lines(), study: piece }
}

fn renumbered(equation: Equation, places: Set<Size>) -> Equation {
  terms = equation.terms.map(term => Term {
    weight: term.weight,
    quantity: places.position(term.quantity) else panic("the part lacks one of its terms"),
  })

  Equation { line: equation.line, terms }
}
