// Turns the numbers and figures in a file into quantities, which are counted in ticks.
part proofs/ticks

import big { Integer }
import ./divisors { divide_exactly }
import ./fraction { Fraction }
import ./interval { End, Interval }
import ./meaning { Steps }
import ./numeral { Numeral, power_of_ten }
import ./ratio { Ratio }
import ./rounding { Printed }
import ./study { Figure, Quantity }
import ./syntax { Declaration, Kind, Mistake, Rounded, Rule }

// A tick is one in this decimal place.
pub data Ticks { places: Size }

pub spec fn Ticks.per_unit(self) -> Int { big.power(10, @places) }

// How many ticks there are in `x`.
pub spec fn Ticks.count(self, x: Ratio) -> Ratio {
  Ratio { numerator: x.numerator * @per_unit(), denominator: x.denominator }
}

fn Ticks.of(self, numeral: Numeral) -> Integer {
  claim @count(numeral.value()).equals(Ratio.whole(result.value()))

  digits = numeral.padded(@places)
  proof big.exponents_add(10, @places - numeral.places, numeral.places)
  digits
}

// Returns what this many ticks come to in the file's own units.
pub fn Ticks.in_units(self, count: Fraction) -> Fraction {
  Fraction { numerator: count.numerator, denominator: count.denominator.mul(power_of_ten(@places)) }
}

// Whether `x` is the quantity's only value.
pub spec fn Ticks.is_fixed(self, quantity: Quantity, x: Ratio) -> Bool {
  quantity.figure is none
    and quantity.limits.low is some(end)
    and quantity.limits.high == end
    and not end.is_open
    and @count(x).equals(Ratio.whole(end.at.value()))
}

pub fn Ticks.exactly(self, numeral: Numeral) -> Quantity {
  claim @is_fixed(result, numeral.value())

  end = End { at: @of(numeral) }
  Quantity { limits: Interval { low: end, high: end } }
}

// Returns the quantity for a figure that's declared on this line, and has this rule.
pub fn Ticks.figure(self, line: Int, declaration: Declaration, rule: Rule?) -> Quantity {
  // It allows all the values that the figure could have, and no others.
  claim if succeeds {
    every kept: Set<Int> {
      every x: Ratio {
        if x.denominator > 0 {
          result.allows(kept, @count(x)) == meaning.could_be(declaration, x, rule, kept.has(line))
        }
      }
    }
  }

  claim if succeeds {
    every other: Int {
      result.is_printed_on(other) == (other == line and declaration.rounded is not none)
    }
  }

  // It has the figure's step and rule, whatever value is printed.
  claim if succeeds {
    every steps: Steps {
      every x: Ratio {
        if x.denominator > 0 {
          result.would_print(@count(x), line, steps.count)
            == meaning.would_print(declaration, x, rule, steps.count)
        }
      }
    }
  }

  claim if succeeds { result.has_rule(is_assumed: rule == :assumed) }

  limits = @limits(declaration.kind)
  rounded = declaration.rounded else return Quantity { limits }
  known = rule else fail Mistake {
    line,
    message: "state the rule above this figure, as in \"rounding half-up\"",
  }

  Quantity { limits, figure: Figure { line, printed: @printed(line, rounded, known) } }
}

fn Ticks.limits(self, kind: Kind) -> Interval {
  claim every x: Ratio {
    if x.denominator > 0 { result.has(@count(x)) == meaning.is_within_limits(x, kind) }
  }

  Interval { low: @limit(kind.low), high: @limit(kind.high) }
}

fn Ticks.limit(self, limit: Int?) -> End? { End { at: power_of_ten(@places).mul_int(try limit) } }

fn Ticks.printed(self, line: Int, rounded: Rounded, rule: Rule) -> Printed {
  claim if succeeds {
    result.rule == rule and every x: Ratio {
      if x.denominator > 0 {
        result.is_rounding_of(@count(x)) == meaning.rounds_to(x, rounded, rule)
      }
    }
  }

  claim if succeeds {
    every steps: Steps {
      every x: Ratio {
        if x.denominator > 0 {
          result.would_print(@count(x), steps.count)
            == meaning.rounds_to_steps(x, rounded, rule, steps.count)
        }
      }
    }
  }

  written = rounded.written_step()
  step = @of(written)
  if step.sign() <= 0 {
    fail Mistake { line, message: "a step has to be above zero" }
  }

  value = @of(rounded.value)
  if value.div_rem_floor(step) is some(steps) and steps.remainder.is_zero() {
    printed = Printed {
      steps: steps.quotient,
      half_step: divide_exactly(step, Integer.from_int(2)),
      rule,
    }

    proof stands_for_the_figure(self, rounded, printed)
    return printed
  }

  fail Mistake {
    line,
    message: "{rounded.value.text()} isn't a multiple of its step, {written.text()}",
  }
}
