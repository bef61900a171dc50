// Proves that the table of reaches follows each rule, and that rounding goes by a number's value.
part of rounding

spec fn Reach.covers(self, distance: Int, half_step: Int) -> Bool {
  distance < @half_steps * half_step or (distance == @half_steps * half_step and not @is_open)
}

proof fn reach_follows_rule(steps: Int, half: Int, x: Int, rule: Rule, below: Reach, above: Reach) {
  require half > 0
  require below == reach(rule, :below, steps <= 0, steps % 2 != 0)
  require above == reach(rule, :above, steps >= 0, steps % 2 != 0)
  claim meaning.is_rounded(steps, x, 2 * half, rule)
    == (below.covers(steps * 2 * half - x, half) and above.covers(x - steps * 2 * half, half))
}

pub proof fn equals_round_alike(a: Ratio, b: Ratio, steps: Int, rule: Rule) {
  require a.equals(b)
  claim meaning.is_rounded(steps, a.numerator, a.denominator, rule)
    == meaning.is_rounded(steps, b.numerator, b.denominator, rule)

  ratio.equals_compare_alike(a, b, steps - 1)
  ratio.equals_compare_alike(a, b, steps)
  ratio.equals_compare_alike(a, b, steps + 1)
  ratio.equals_compare_alike(a.times(Ratio.whole(2)), b.times(Ratio.whole(2)), 2 * steps - 1)
  ratio.equals_compare_alike(a.times(Ratio.whole(2)), b.times(Ratio.whole(2)), 2 * steps + 1)
}

// Rounding never passes over a whole number of steps.
pub proof fn rounding_keeps_order(printed: Printed, x: Ratio, steps: Int, other: Int) {
  require x.denominator > 0, printed.would_print(x, steps)
  claim if steps < other { x.numerator < printed.ticks_in(other) * x.denominator }
  claim if steps > other { x.numerator > printed.ticks_in(other) * x.denominator }
}
