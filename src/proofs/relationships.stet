// Proves that a relationship and its equation are true of the same values.
part of relationships

proof fn says_the_average(
  equation: Equation,
  overall: Operand,
  at: Size,
  subgroups: List<Subgroup>,
  groups: [Group],
  symbols: Symbols,
) {
  require symbols.operands.get(at) == overall
  require every world: World {
    every point: Point {
      if symbols.pairs(world, point) and symbols.has_sizes_of(world) {
        sums_match(groups, subgroups, subgroups.size, world, point, symbols.scale(point))
      }
    }
  }

  require every point: Point {
    (equation.total(point) == 0)
      == (point.numerator(at) * groups.sum(group => group.size.value())
        == groups.sum(group => group.size.value() * point.numerator(group.rate)))
  }

  claim says(equation, :average(overall, subgroups), symbols)

  prove every world: World {
    every point: Point {
      if symbols.pairs(world, point) and symbols.has_sizes_of(world) {
        (equation.total(point) == 0) == world.satisfies(:average(overall, subgroups))
      }
    }
  } by {
    products_compare(
      world.of(overall),
      point.numerator(at),
      world.everyone(subgroups, subgroups.size),
      groups.sum(group => group.size.value()),
      world.weighted(subgroups, subgroups.size),
      groups.sum(group => group.size.value() * point.numerator(group.rate)),
      symbols.scale(point),
    )
  }
}

proof fn says_the_portion(
  equation: Equation,
  part: Operand,
  part_at: Size,
  rate: Operand,
  rate_at: Size,
  size: Operand,
  count: Integer,
  symbols: Symbols,
) {
  require symbols.operands.get(part_at) == part, symbols.operands.get(rate_at) == rate
  require every world: World {
    if symbols.has_sizes_of(world) { world.of(size).equals(Ratio.whole(count.value())) }
  }

  require every point: Point {
    (equation.total(point) == 0)
      == (100 * point.numerator(part_at) == point.numerator(rate_at) * count.value())
  }

  claim says(equation, :portion(part, rate, size), symbols)

  prove every world: World {
    every point: Point {
      if symbols.pairs(world, point) and symbols.has_sizes_of(world) {
        (equation.total(point) == 0) == world.satisfies(:portion(part, rate, size))
      }
    }
  } by {
    spec scale = symbols.scale(point)
    ratio.numerator_scales(
      world.of(rate),
      point.numerator(rate_at),
      world.of(size),
      count.value(),
      scale,
    )
    products_compare(
      world.of(part),
      point.numerator(part_at),
      Ratio.whole(100),
      100,
      world.of(rate).times(world.of(size)),
      count.value() * point.numerator(rate_at),
      scale,
    )
  }
}

proof fn one_more_term(
  terms: [Term],
  term: Term,
  addends: [Addend],
  at: Int,
  side: Int,
  symbols: Symbols,
) {
  require side == 1 or side == -1
  require 0 <= at < addends.size, terms_match(terms, addends, at, side, symbols)
  require symbols.operands.get(term.quantity) == addends[at].operand
  require term.weight.value() == if addends[at].is_subtracted { -side } else { side }
  claim terms_match(terms + [term], addends, at + 1, side, symbols)

  prove every world: World {
    every point: Point {
      if symbols.pairs(world, point) {
        world.total(addends, at + 1)
          .is_quotient(side * total_of(terms + [term], point), symbols.scale(point))
      }
    }
  } by {
    spec value = world.of(addends[at].operand)
    spec signed = if addends[at].is_subtracted { value.negated() } else { value }
    spec change = if addends[at].is_subtracted {
      -point.numerator(term.quantity)
    } else {
      point.numerator(term.quantity)
    }

    ratio.numerators_add(
      world.total(addends, at),
      side * total_of(terms, point),
      signed,
      change,
      symbols.scale(point),
    )
  }
}

proof fn one_more_group(
  groups: [Group],
  group: Group,
  subgroups: [Subgroup],
  at: Int,
  world: World,
  point: Point,
  scale: Int,
) {
  require 0 <= at < subgroups.size, sums_match(groups, subgroups, at, world, point, scale)
  require world.of(subgroups[at].rate).is_quotient(point.numerator(group.rate), scale)
  require world.of(subgroups[at].size).equals(Ratio.whole(group.size.value()))
  claim sums_match(groups + [group], subgroups, at + 1, world, point, scale)

  spec rate = world.of(subgroups[at].rate)
  spec size = world.of(subgroups[at].size)
  ratio.numerator_scales(rate, point.numerator(group.rate), size, group.size.value(), scale)
}

proof fn products_compare(a: Ratio, m: Int, factor: Ratio, k: Int, b: Ratio, n: Int, scale: Int) {
  require a.is_quotient(m, scale), factor.equals(Ratio.whole(k)), b.is_quotient(n, scale)
  claim a.times(factor).equals(b) == (k * m == n)

  ratio.numerators_compare(a.times(factor), k * m, b, n, scale)
}
