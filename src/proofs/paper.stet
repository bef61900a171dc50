// Proves that the study that's made from a file says just what the file does.
part of paper

proof fn statements_on_a_line(number: Int, lines: [Line]) {
  spec count = figures_on(number, lines) + relationships_on(number, lines)
  claim count <= lines.count(line => line.number == number)
  claim (count > 0) == meaning.has_statement_on(number, lines)
}

proof fn figures_reprint_alike(built: Study, lines: [Line], known: Symbols) {
  require built.quantities == known.quantities, prints_first(lines.size, lines, known)
  require every kept: Set<Int> {
    every world: World {
      if world.fits(lines, kept) { built.is_fit_by(kept, known.point_for(world)) }
    }
  }

  require every kept: Set<Int> {
    every point: Point {
      if built.is_fit_by(kept, point) {
        symbols.world_at(point, known.labels, known.ticks).fits(lines, kept)
      }
    }
  }

  claim reprints_alike(built, lines)

  prove every others: Set<Int> {
    every number: Int {
      every steps: Steps {
        every world: World {
          if world.fits(lines, others)
              and world.would_print_first(lines.size, lines, number, steps.count) {
            built.agrees_if_printed(others, number, steps.count)
          }
        }
      }
    }
  } by {
    symbols.world_has_a_point(known, world)
    symbols.pairs_print_alike(known, world, known.point_for(world), number, steps.count)
  }

  prove every others: Set<Int> {
    every number: Int {
      every steps: Steps {
        every point: Point {
          if built.is_fit_by(others, point) and built.would_print(point, number, steps.count) {
            meaning.can_be_true_if_printed(lines, others, number, steps.count)
          }
        }
      }
    }
  } by {
    symbols.point_has_a_world(known, others, point)
    symbols.pairs_print_alike(
      known,
      symbols.world_at(point, known.labels, known.ticks),
      point,
      number,
      steps.count,
    )
  }
}
