// Proves that the study that's made from a file says just what the file does.
part of paper

proof fn statements_on_a_line(number: Int, lines: [Line]) {
  spec count = figures_on(number, lines) + relationships_on(number, lines)
  claim count <= lines.count(line => line.number == number)
  claim (count > 0) == meaning.has_statement_on(number, lines)
}

// Whether each line has as many figures and equations as the file has statements there.
spec fn counts_match(quantities: [Quantity], equations: [Equation], lines: [Line]) -> Bool {
  every number: Int {
    study.figures_on(number, quantities) == figures_on(number, lines)
      and study.equations_on(number, equations) == relationships_on(number, lines)
  }
}

proof fn no_line_is_shared(lines: [Line], known: Symbols, equations: [Equation]) {
  require counts_match(known.quantities, equations, lines)
  require every number: Int { lines.count(line => line.number == number) <= 1 }
  claim every number: Int {
    study.figures_on(number, known.quantities) + study.equations_on(number, equations) <= 1
  } by {
    statements_on_a_line(number, lines)
  }
}

proof fn has_the_same_statements(built: Study, lines: [Line]) {
  require counts_match(built.quantities, built.equations, lines)
  claim every number: Int {
    built.has_statement_on(number) == meaning.has_statement_on(number, lines)
  }

  claim every number: Int {
    built.has_figure_on(number) == meaning.has_figure_on(number, lines)
  }
}

proof fn fits_the_same_values(built: Study, lines: [Line], known: Symbols) {
  require built.quantities == known.quantities, declares_first(lines.size, lines, known)
  require relates_first(lines.size, lines, known, built.equations)

  // Values in the file's units can be counted in ticks, and then they fit the study.
  claim every kept: Set<Int> {
    every world: World {
      if world.fits(lines, kept) { built.is_fit_by(kept, known.point_for(world)) }
    }
  } by {
    symbols.world_has_a_point(known, world)

    // The point has the world's values, so each is within its range.
    symbols.pairs_are_allowed_alike(known, kept, world, known.point_for(world))
  }

  // The same holds the other way round.
  claim every kept: Set<Int> {
    every point: Point {
      if built.is_fit_by(kept, point) {
        symbols.world_at(point, known.labels, known.ticks).fits(lines, kept)
      }
    }
  } by {
    symbols.point_has_a_world(known, kept, point)
    symbols.pairs_are_allowed_alike(
      known,
      kept,
      symbols.world_at(point, known.labels, known.ticks),
      point,
    )
  }
}

proof fn figures_reprint_alike(built: Study, lines: [Line], known: Symbols) {
  require built.quantities == known.quantities, prints_first(lines.size, lines, known)
  require every kept: Set<Int> {
    every world: World {
      if world.fits(lines, kept) { built.is_fit_by(kept, known.point_for(world)) }
    }
  }

  require every kept: Set<Int> {
    every point: Point {
      if built.is_fit_by(kept, point) {
        symbols.world_at(point, known.labels, known.ticks).fits(lines, kept)
      }
    }
  }

  claim reprints_alike(built, lines)

  prove every others: Set<Int> {
    every number: Int {
      every steps: Steps {
        every world: World {
          if world.fits(lines, others)
              and world.would_print_first(lines.size, lines, number, steps.count) {
            built.agrees_if_printed(others, number, steps.count)
          }
        }
      }
    }
  } by {
    symbols.world_has_a_point(known, world)
    symbols.pairs_print_alike(known, world, known.point_for(world), number, steps.count)
  }

  prove every others: Set<Int> {
    every number: Int {
      every steps: Steps {
        every point: Point {
          if built.is_fit_by(others, point) and built.would_print(point, number, steps.count) {
            meaning.can_be_true_if_printed(lines, others, number, steps.count)
          }
        }
      }
    }
  } by {
    symbols.point_has_a_world(known, others, point)
    symbols.pairs_print_alike(
      known,
      symbols.world_at(point, known.labels, known.ticks),
      point,
      number,
      steps.count,
    )
  }
}
