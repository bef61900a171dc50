// Proves that values in the file's units and values in ticks can stand for each other.
part of symbols

pub proof fn world_has_a_point(symbols: Symbols, world: World) {
  require world.denominator > 0
  claim symbols.pairs(world, symbols.point_for(world))

  spec point = symbols.point_for(world)
  prove every at, operand in symbols.operands {
    world.of(operand).is_quotient(point.numerator(at), symbols.scale(point))
  } by {
    prove point.numerator(at) == symbols.numerator_for(world, at)
  }
}

pub proof fn point_has_a_world(symbols: Symbols, kept: Set<Int>, point: Point) {
  require point.denominator > 0, point.numerators.size == symbols.quantities.size
  require every at, quantity in symbols.quantities { quantity.allows(kept, point.at(at)) }
  claim symbols.pairs(world_at(point, symbols.labels, symbols.ticks), point)

  spec world = world_at(point, symbols.labels, symbols.ticks)
  prove every at, operand in symbols.operands {
    world.of(operand).is_quotient(point.numerator(at), symbols.scale(point))
  } by {
    if at < symbols.labels.size { prove world.names.find(symbols.labels[at].name) == at }
  }
}

pub proof fn pairs_are_allowed_alike(symbols: Symbols, kept: Set<Int>, world: World, point: Point) {
  require symbols.pairs(world, point)
  claim symbols.allows(kept, world)
    == every at, quantity in symbols.quantities { quantity.allows(kept, point.at(at)) }
  claim if symbols.allows(kept, world) { symbols.has_sizes_of(world) }

  prove every at, quantity in symbols.quantities {
    quantity.allows(kept, point.at(at))
      == quantity.allows(kept, symbols.ticks.count(world.of(symbols.operands[at])))
  } by {
    study.equals_are_allowed_alike(
      quantity,
      kept,
      point.at(at),
      symbols.ticks.count(world.of(symbols.operands[at])),
    )
  }

  prove every at in symbols.labels.size..symbols.quantities.size {
    symbols.quantities[at].allows(kept, point.at(at))
  } by {
    spec value = world.of(symbols.operands[at])
    ticks.fixed_has_one_value(symbols.ticks, symbols.quantities[at], value, kept, value)
  }
}

pub proof fn pairs_print_alike(
  symbols: Symbols,
  world: World,
  point: Point,
  line: Int,
  steps: Int,
) {
  require symbols.pairs(world, point)
  claim symbols.would_print(world, line, steps)
    == every at, quantity in symbols.quantities { quantity.would_print(point.at(at), line, steps) }

  prove every at, quantity in symbols.quantities {
    quantity.would_print(point.at(at), line, steps)
      == quantity.would_print(symbols.ticks.count(world.of(symbols.operands[at])), line, steps)
  } by {
    study.equals_print_alike(
      quantity,
      point.at(at),
      symbols.ticks.count(world.of(symbols.operands[at])),
      line,
      steps,
    )
  }
}
