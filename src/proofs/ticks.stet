// Proves that counting in ticks doesn't change what a figure or a number allows.
part of ticks

proof fn stands_for_the_figure(ticks: Ticks, rounded: Rounded, printed: Printed) {
  spec step = 2 * printed.half_step.value()

  require ticks.count(meaning.step_size(rounded)).equals(Ratio.whole(step))
  require ticks.count(rounded.value.value()).equals(Ratio.whole(printed.steps.value() * step))

  claim every x: Ratio {
    if x.denominator > 0 {
      printed.is_rounding_of(ticks.count(x)) == meaning.rounds_to(x, rounded, printed.rule)
    }
  } by {
    ticks_round_alike(ticks, x, rounded, printed)
  }

  claim every steps: Steps {
    every x: Ratio {
      if x.denominator > 0 {
        printed.would_print(ticks.count(x), steps.count)
          == meaning.rounds_to_steps(x, rounded, printed.rule, steps.count)
      }
    }
  } by {
    ticks_print_alike(ticks, x, rounded, printed, steps.count)
  }
}

proof fn ticks_round_alike(ticks: Ticks, x: Ratio, rounded: Rounded, printed: Printed) {
  spec step = 2 * printed.half_step.value()
  spec size = meaning.step_size(rounded)

  require x.denominator > 0
  require ticks.count(size).equals(Ratio.whole(step))
  require ticks.count(rounded.value.value()).equals(Ratio.whole(printed.steps.value() * step))

  claim printed.is_rounding_of(ticks.count(x)) == meaning.rounds_to(x, rounded, printed.rule)

  prove every steps: Steps {
    Ratio.whole(steps.count).times(size).equals(rounded.value.value())
      == (steps.count == printed.steps.value())
  } by {
    count_is_unique(
      ticks.per_unit(),
      size,
      rounded.value.value(),
      step,
      printed.steps.value(),
      steps.count,
    )
  }

  ticks_print_alike(ticks, x, rounded, printed, printed.steps.value())
}

proof fn ticks_print_alike(ticks: Ticks, x: Ratio, rounded: Rounded, printed: Printed, steps: Int) {
  spec step = 2 * printed.half_step.value()
  spec size = meaning.step_size(rounded)

  require x.denominator > 0, ticks.count(size).equals(Ratio.whole(step))

  claim printed.would_print(ticks.count(x), steps)
    == meaning.rounds_to_steps(x, rounded, printed.rule, steps)

  spec in_ticks = Ratio {
    numerator: x.numerator * ticks.per_unit(),
    denominator: x.denominator * step,
  }

  rounding.equals_round_alike(x.over(size), in_ticks, steps, printed.rule)
}

proof fn count_is_unique(
  per_unit: Int,
  size: Ratio,
  value: Ratio,
  step: Int,
  steps: Int,
  count: Int,
) {
  require per_unit > 0, step > 0, size.denominator > 0, value.denominator > 0
  require size.numerator * per_unit == step * size.denominator
  require value.numerator * per_unit == steps * step * value.denominator
  claim Ratio.whole(count).times(size).equals(value) == (count == steps)

  // Each side is multiplied by `per_unit`, to make it a number of ticks.
  spec scale = step * size.denominator * value.denominator
  prove count * size.numerator * value.denominator * per_unit == count * scale
}

pub proof fn fixed_has_one_value(
  ticks: Ticks,
  quantity: Quantity,
  value: Ratio,
  kept: Set<Int>,
  x: Ratio,
) {
  require ticks.is_fixed(quantity, value), x.denominator > 0
  claim quantity.allows(kept, ticks.count(x)) == x.equals(value)

  if quantity.limits.low is some(end) {
    spec exact = Ratio { numerator: end.at.value(), denominator: ticks.per_unit() }
    prove value.equals(exact)
    prove quantity.allows(kept, ticks.count(x)) == x.equals(exact)
    if x.equals(value) { ratio.equality_is_transitive(x, value, exact) }
    if x.equals(exact) { ratio.equality_is_transitive(x, exact, value) }
  }
}
