// The equation for each kind of relationship. Quantities are given by their places in the study.
part proofs/relationships

import big { Integer }
import ./meaning { World }
import ./ratio { Ratio }
import ./study { Equation, Point, Term }
import ./symbols { Symbols }
import ./syntax { Addend, Mistake, Operand, Relationship, Subgroup, Unit }

// Whether the equation holds for just those values that satisfy the relationship.
pub spec fn says(equation: Equation, relationship: Relationship, symbols: Symbols) -> Bool {
  every world: World {
    every point: Point {
      if symbols.pairs(world, point) and symbols.has_sizes_of(world) {
        (equation.total(point) == 0) == world.satisfies(relationship)
      }
    }
  }
}

pub fn equation_for(relationship: Relationship, line: Int, symbols: Symbols) -> Equation {
  claim if succeeds { result.line == line and says(result, relationship, symbols) }

  match relationship {
    :sum(left, right) => {
      unit = symbols.unit_of(line, left[0].operand)
      added = terms_for(left, 1, unit, line, symbols)
      taken = terms_for(right, -1, unit, line, symbols)
      Equation { line, terms: added + taken }
    }
    :average(overall, subgroups) => {
      unit = symbols.unit_of(line, overall)
      groups = groups_for(subgroups, unit, line, symbols)
      if groups.all(group => group.size.is_zero()) {
        fail Mistake { line, message: "these subgroups are all empty, so they have no average" }
      }

      at = symbols.quantity(line, overall, unit)
      equation = average(line, at, groups)
      proof says_the_average(equation, overall, at, subgroups, groups, symbols)
      equation
    }
    :portion(part, rate, size) => {
      part_at = symbols.quantity(line, part, :plain)
      rate_at = symbols.quantity(line, rate, :percentage)
      count = symbols.size(line, size)
      equation = portion(line, part_at, rate_at, count)
      proof says_the_portion(equation, part, part_at, rate, rate_at, size, count, symbols)
      equation
    }
  }
}

spec fn total_of(terms: [Term], point: Point) -> Int {
  terms.sum(term => term.weight.value() * point.numerator(term.quantity))
}

// Whether the terms have the value of the first `count` addends, apart from the side's sign.
spec fn terms_match(
  terms: [Term],
  addends: [Addend],
  count: Int,
  side: Int,
  symbols: Symbols,
) -> Bool {
  every world: World {
    every point: Point {
      if symbols.pairs(world, point) {
        world.total(addends, count).is_quotient(side * total_of(terms, point), symbols.scale(point))
      }
    }
  }
}

// `side` is 1 for the left of a sum's `=`, and -1 for the right.
fn terms_for(addends: [Addend], side: Int, unit: Unit, line: Int, symbols: Symbols) -> List<Term> {
  require side == 1 or side == -1
  claim if succeeds { terms_match(result, addends, addends.size, side, symbols) }

  var terms = List<Term>()
  for at, addend in addends {
    // The terms so far have the value of the addends so far.
    invariant terms_match(terms, addends, at, side, symbols)

    quantity = symbols.quantity(line, addend.operand, unit)
    weight = Integer.from_int(if addend.is_subtracted { -side } else { side })
    term = Term { weight, quantity }
    proof one_more_term(terms, term, addends, at, side, symbols)
    terms.push(term)
  }

  terms
}

data Group { rate: Size, size: Integer }

// Whether the groups have the same sums as the first `count` subgroups.
spec fn sums_match(
  groups: [Group],
  subgroups: [Subgroup],
  count: Int,
  world: World,
  point: Point,
  scale: Int,
) -> Bool {
  world.everyone(subgroups, count).equals(Ratio.whole(groups.sum(group => group.size.value())))
    and world.weighted(subgroups, count)
      .is_quotient(groups.sum(group => group.size.value() * point.numerator(group.rate)), scale)
}

fn groups_for(subgroups: [Subgroup], unit: Unit, line: Int, symbols: Symbols) -> List<Group> {
  claim if succeeds {
    every world: World {
      every point: Point {
        if symbols.pairs(world, point) and symbols.has_sizes_of(world) {
          sums_match(result, subgroups, subgroups.size, world, point, symbols.scale(point))
        }
      }
    }
  }

  var groups = List<Group>()
  for at, subgroup in subgroups {
    invariant every world: World {
      every point: Point {
        if symbols.pairs(world, point) and symbols.has_sizes_of(world) {
          sums_match(groups, subgroups, at, world, point, symbols.scale(point))
        }
      }
    }

    group = Group {
      rate: symbols.quantity(line, subgroup.rate, unit),
      size: symbols.size(line, subgroup.size),
    }

    prove every world: World {
      every point: Point {
        if symbols.pairs(world, point) and symbols.has_sizes_of(world) {
          sums_match(groups + [group], subgroups, at + 1, world, point, symbols.scale(point))
        }
      }
    } by {
      one_more_group(groups, group, subgroups, at, world, point, symbols.scale(point))
    }

    groups.push(group)
  }

  groups
}

// Says that `overall` is the average of the groups' rates, weighted by their sizes.
fn average(line: Int, overall: Size, groups: [Group]) -> Equation {
  claim result.line == line
  claim every point: Point {
    (result.total(point) == 0)
      == (point.numerator(overall) * groups.sum(group => group.size.value())
        == groups.sum(group => group.size.value() * point.numerator(group.rate)))
  }

  var terms = List<Term>(), everyone = Integer.from_int(0)
  for at, group in groups {
    invariant everyone.value() == groups[..at].sum(done => done.size.value())
    invariant every point: Point {
      terms.sum(term => term.weight.value() * point.numerator(term.quantity))
        == groups[..at].sum(done => done.size.value() * point.numerator(done.rate))
    }

    terms.push(Term { weight: group.size, quantity: group.rate })
    everyone = everyone.add(group.size)
  }

  terms.push(Term { weight: everyone.neg(), quantity: overall })
  Equation { line, terms }
}

// Says that `part` is `rate` percent of `size`.
fn portion(line: Int, part: Size, rate: Size, size: Integer) -> Equation {
  claim result.line == line
  claim every point: Point {
    (result.total(point) == 0)
      == (100 * point.numerator(part) == point.numerator(rate) * size.value())
  }

  terms = [
    Term { weight: size, quantity: rate },
    Term { weight: Integer.from_int(-100), quantity: part },
  ]
  Equation { line, terms }
}
