// Splits a study into parts that have no bearing on each other, such as a survey's questions. Each
// check of the solver's evidence reads a whole study, so it's far quicker to ask about one part.
//
// Parts may share sizes and numbers, since those have the same value in each.
part proofs/parts

import ./ratio { Ratio }
import ./study { Equation, Point, Quantity, Study, Term }

pub type Part {
  pub readonly study: Study,
  // The lines of its statements.
  pub readonly lines: Set<Int>,
  // Where each of its quantities and equations is in the whole study.
  pub readonly places: List<Size>,
  pub readonly rows: List<Size>,
}
  claim every line: Int { @lines.has(line) == @study.has_statement_on(line) }

// Whether it's a copy of some of the whole, and no other equation uses its quantities that can
// vary.
pub spec fn Part.is_cut_from(self, whole: Study) -> Bool {
  @places.size == @study.quantities.size
    and @rows.size == @study.equations.size
    and (every at, place in @places {
      place < whole.quantities.size
        and @study.quantities[at] == whole.quantities[place]
        and @places.find(place) == at
    })
    and (every at, row in @rows {
      row < whole.equations.size
        and is_renumbered(@study.equations[at], whole.equations[row], @places)
    })
    and every row, equation in whole.equations {
      @rows.has(row) or every term in equation.terms {
        not @places.has(term.quantity) or is_fixed(whole.quantities[term.quantity])
      }
    }
}

spec fn is_renumbered(inner: Equation, outer: Equation, places: [Size]) -> Bool {
  inner.line == outer.line
    and inner.terms.size == outer.terms.size
    and every at, term in inner.terms {
      term.weight == outer.terms[at].weight
        and places.get(term.quantity) == outer.terms[at].quantity
    }
}

// Each statement is in one of the parts.
pub fn split(whole: Study) -> List<Part> {
  claim every part in result { part.is_cut_from(whole) }

  users = users_of_quantities(whole)
  var parts = List<Part>(), placed = Set<Int>()
  for (line, seed) in take seeds(whole) {
    if placed.has(line) { continue }
    part = Part.cut(whole, users, seed.grown(whole, users))
    placed.add_all(part.lines)
    parts.push(part)
  }

  parts
}

// Positions in the whole study.
data Members { quantities: Set<Size>, equations: Set<Size> = Set() }

// Returns each statement's line, and what a part needs in order to state it.
fn seeds(whole: Study) -> List<(Int, Members)> {
  var found = List<(Int, Members)>()
  for at, quantity in whole.quantities {
    if quantity.figure is some(figure) {
      found.push((figure.line, Members { quantities: Set.of([Size(at)]) }))
    }
  }

  for at, equation in whole.equations {
    quantities = Set.of(equation.terms.map(term => term.quantity))
    found.push((equation.line, Members { quantities, equations: Set.of([Size(at)]) }))
  }

  found
}

pub spec fn lists_users(users: [List<Size>], whole: Study, count: Int) -> Bool {
  users.size == whole.quantities.size and every row, equation in whole.equations {
    row >= count or every term in equation.terms { users[term.quantity].has(row) }
  }
}

// For each quantity, the equations that have it as a term.
pub fn users_of_quantities(whole: Study) -> List<List<Size>> {
  claim lists_users(result, whole, whole.equations.size)

  var users = List.filled(whole.quantities.size, List<Size>())
  for at, equation in whole.equations {
    for done, term in equation.terms {
      invariant every earlier in equation.terms[..done] { users[earlier.quantity].has(at) }

      users[term.quantity].push(at)
    }
  }

  users
}

fn is_fixed(quantity: Quantity) -> Bool {
  quantity.figure is none and quantity.limits.low is some(end) and quantity.limits.high == end
}

// Adds all that the members are tied to, by equations and by quantities that can vary, and puts
// them in the study's order.
fn Members.grown(take self, whole: Study, users: [List<Size>]) -> Members {
  var members = self, done = 0
  while done < members.quantities.size {
    at = members.quantities.key_at(done)
    done += 1
    if is_fixed(whole.quantities[at]) { continue }
    for user in users[at] {
      if members.equations.add(user) {
        members.quantities.extend(whole.equations[user].terms.map(term => term.quantity))
      }
    }
  }

  Members {
    quantities: Set.of(members.quantities.keys().sorted()),
    equations: Set.of(members.equations.keys().sorted()),
  }
}

fn Part.cut(whole: Study, users: [List<Size>], members: Members) -> Part {
  proved require lists_users(users, whole, whole.equations.size)
  claim result.is_cut_from(whole)

  for at in members.quantities {
    if not is_fixed(whole.quantities[at])
        and not users[at].all(user => members.equations.has(user)) {
      panic("the part is tied to another")
    }
  }

  quantities = members.quantities.keys().map(at => whole.quantities[at])
  equations =
    members.equations.keys().map(at => renumbered(whole.equations[at], members.quantities))
  prove every line: Int {
    study.figures_on(line, quantities) + study.equations_on(line, equations) <= 1
  } by {
    study.count_statements(line, whole.quantities, whole.equations)
    study.count_statements(line, quantities, equations)
  }

  own = Study.new(quantities, equations)
  Part {
    lines: own.lines(),
    study: own,
    places: members.quantities.keys(),
    rows: members.equations.keys(),
  }
}

fn renumbered(equation: Equation, places: Set<Size>) -> Equation {
  claim is_renumbered(result, equation, places.keys())

  terms = equation.terms.map(term => Term {
    weight: term.weight,
    quantity: places.position(term.quantity) else panic("the part lacks one of its terms"),
  })

  Equation { line: equation.line, terms }
}
