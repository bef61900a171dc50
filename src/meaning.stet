// What the lines of a file say, as README.md describes them. This is only for claims. It knows
// nothing of ticks, intervals or equations, and shares no arithmetic with the code that it judges.
import big
import ./ratio { Ratio }
import ./syntax { Declaration, Kind, Rounded }

pub spec fn is_within_limits(x: Ratio, kind: Kind) -> Bool {
  match kind {
    :percent => 0 <= x.numerator <= 100 * x.denominator
    :total => 0 <= x.numerator
    :change | :number => true
  }
}

// With no step of its own, a figure is rounded to its last digit.
pub spec fn step_size(rounded: Rounded) -> Ratio {
  if rounded.step is some(step) { return step.value() }
  Ratio { numerator: 1, denominator: big.power(10, rounded.value.places) }
}

pub spec data Steps { count: Int }

// Whether rounding `x` to a whole number of steps gives what was printed. The meaning of each rule
// is the big library's.
pub spec fn rounds_to(x: Ratio, rounded: Rounded, rule: Round) -> Bool {
  step = step_size(rounded)
  exact = x.over(step)
  any steps: Steps {
    Ratio.whole(steps.count).times(step).equals(rounded.value.value())
      and big.is_rounded_quotient(steps.count, exact.numerator, exact.denominator, rule)
  }
}

// Whether a figure could be `x`. If its printed value isn't kept, only its limits apply.
pub spec fn could_be(declaration: Declaration, x: Ratio, rule: Round?, is_kept: Bool) -> Bool {
  is_within_limits(x, declaration.kind)
    and if is_kept and declaration.rounded is some(rounded) {
      rule is some(stated) and rounds_to(x, rounded, stated)
    } else {
      true
    }
}
