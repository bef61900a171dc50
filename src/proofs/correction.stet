// Proves that a figure fits as any value between a correction's ends.
part of correction

import ./mixing

proof fn no_gaps(unknown: Unknown, way: Way, first: Int, steps: Int, last: Int) {
  require unknown.fits(first), unknown.fits(last), way.passes(steps, first), way.passes(last, steps)
  claim unknown.fits(steps)

  prove every to: Point {
    if unknown.study.is_fit_by(unknown.others, to)
        and unknown.printed.would_print(to.at(unknown.at), last) {
      unknown.fits(steps)
    }
  } by {
    fits_on_the_way(unknown, way, first, steps, to)
  }
}

proof fn no_end(unknown: Unknown, way: Way, first: Int, steps: Int) {
  require unknown.fits(first), unknown.goes_on(way), way.passes(steps, first)
  claim unknown.fits(steps)

  prove every to: Point {
    if to.denominator == 0
        and unknown.study.extends_to(unknown.others, to)
        and way.passes(to.numerator(unknown.at), 0) {
      unknown.fits(steps)
    }
  } by {
    fits_on_the_way(unknown, way, first, steps, to)
  }
}

proof fn fits_on_the_way(unknown: Unknown, way: Way, first: Int, steps: Int, to: Point) {
  spec ticks = unknown.printed.ticks_in(steps)

  require unknown.fits(first),
    way.passes(steps, first),
    unknown.study.extends_to(unknown.others, to)
  require way.passes(to.numerator(unknown.at), ticks * to.denominator)

  claim unknown.fits(steps)

  prove every from: Point {
    if unknown.study.is_fit_by(unknown.others, from)
        and unknown.printed.would_print(from.at(unknown.at), first) {
      mixing.reaches(unknown.study, unknown.others, unknown.at, ticks)
    }
  } by {
    // The figure is short of `steps` at `from` and past it at `to`, so it's exactly that on the
    // way.
    rounding.rounding_keeps_order(unknown.printed, from.at(unknown.at), first, steps)
    mixing.reaches_what_is_between(unknown.study, unknown.others, unknown.at, ticks, way, from, to)
  }
}
