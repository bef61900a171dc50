// Proves that a fault can be passed from one statement to the next.
part of needed

proof fn dropping_spares_one(
  whole: Study,
  lines: Set<Int>,
  others: Set<Int>,
  spared: Statement,
  values: Values,
) {
  require whole.is_fit_by(others, values.point())
  require every line in lines { spared.line_in(whole) == line or others.has(line) }
  claim fit_all_but(whole, lines, spared, values)

  if spared.line_in(whole) is some(line) {
    study.count_statements(line, whole.quantities, whole.equations)
  }

  point_is_allowed_alike(whole, others, values)
}

proof fn spared_is_needed(whole: Study, lines: Set<Int>, spared: Statement, values: Values) {
  require fit_all_but(whole, lines, spared, values)
  claim if spared.line_in(whole) is some(line) { whole.agrees_without(lines, line) }

  prove every rest: Set<Int> {
    if lines.has_all(rest) and spared.line_in(whole) is some(line) and not rest.has(line) {
      whole.is_fit_by(rest, values.point())
    }
  } by {
    point_is_allowed_alike(whole, rest, values)
  }
}

proof fn point_is_allowed_alike(whole: Study, lines: Set<Int>, values: Values) {
  require values.fractions.size == whole.quantities.size
  claim every at, quantity in whole.quantities {
    quantity.allows(lines, values.fractions[at].value())
      == quantity.allows(lines, values.point().at(at))
  } by {
    study.equals_are_allowed_alike(
      quantity,
      lines,
      values.fractions[at].value(),
      values.point().at(at),
    )
  }
}

proof fn fault_moves_on(
  conflict: Conflict,
  spared: Statement,
  next: Statement,
  at: Size,
  before: Values,
  after: Values,
) {
  require lists_users(conflict.users, conflict.study, conflict.study.equations.size)
  require fit_all_but(conflict.study, conflict.lines, spared, before)
  require conflict.only_links(at, spared, next), conflict.mends(spared, at, after)
  require only_differ_at(at, before, after)
  claim fit_all_but(conflict.study, conflict.lines, next, after)

  prove every row, equation in conflict.study.equations {
    if not conflict.users[at].has(row) and equation.total(before.point()) == 0 {
      equation.total(after.point()) == 0
    }
  } by {
    others_are_equal(at, before, after)
    totals_are_equal(equation.terms, before.point(), after.point())
  }
}

spec fn only_differ_at(at: Size, before: Values, after: Values) -> Bool {
  before.fractions.size == after.fractions.size
    and every other, value in before.fractions { other == at or after.fractions[other] == value }
}

proof fn others_are_equal(at: Size, before: Values, after: Values) {
  require only_differ_at(at, before, after)
  claim every other, value in before.fractions {
    if other != at { before.point().at(other).equals(after.point().at(other)) }
  } by {
    ratio.equality_is_transitive(before.point().at(other), value.value(), after.point().at(other))
  }
}

proof fn totals_are_equal(terms: [Term], a: Point, b: Point) {
  require every term in terms { a.at(term.quantity).equals(b.at(term.quantity)) }
  claim terms.sum(term => term.weight.value() * a.numerator(term.quantity)) * b.denominator
    == terms.sum(term => term.weight.value() * b.numerator(term.quantity)) * a.denominator
}
