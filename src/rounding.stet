// What a rounded figure says about the value behind it.
part proofs/rounding

import big { Integer }
import ./fraction { Fraction }
import ./interval { End, Interval, Way }
import ./meaning { Steps }
import ./ratio { Ratio }
import ./syntax { Rule }

// A figure that was printed as a whole number of steps: 45.2 is 452 steps of 0.1. It keeps half of
// its step, so that every rounding boundary is a whole number.
pub data Printed { steps: Integer, half_step: Integer, rule: Rule } where half_step.sign() > 0

// Whether `x` is printed like this.
pub spec fn Printed.is_rounding_of(self, x: Ratio) -> Bool {
  meaning.is_rounded(@steps.value(), x.numerator, x.denominator * 2 * @half_step.value(), @rule)
}

// Whether `x` would be printed as this many steps, with the same step and rule.
pub spec fn Printed.would_print(self, x: Ratio, steps: Int) -> Bool {
  meaning.is_rounded(steps, x.numerator, x.denominator * 2 * @half_step.value(), @rule)
}

// What this many steps come to.
pub spec fn Printed.ticks_in(self, steps: Int) -> Int { steps * 2 * @half_step.value() }

pub fn Printed.value(self) -> Integer { @steps.mul_int(2).mul(@half_step) }

// Returns how the fraction would be printed, with the same step and rule. If the rule leaves a tie
// open, it goes this way.
pub fn Printed.for_value(self, x: Fraction, way: Way) -> Printed {
  claim result.half_step == @half_step and result.rule == @rule

  round: Round = match @rule {
    :stated(stated) => stated
    :assumed => if x.numerator.sign() == way.sign { :half_up } else { :half_down }
  }

  steps = x.numerator.div_rounded(x.denominator.mul(@half_step).mul_int(2), round)
  Printed { ..self, steps: steps else panic("the denominator is zero") }
}

// Returns all the values that are printed like this, and no others.
pub fn Printed.interval(self) -> Interval {
  claim every x: Ratio {
    if x.denominator > 0 { result.has(x) == @is_rounding_of(x) }
  }

  is_odd = @steps.magnitude.is_odd()
  below = reach(@rule, :below, @steps.sign() <= 0, is_odd)
  above = reach(@rule, :above, @steps.sign() >= 0, is_odd)
  halves = @steps.mul_int(2)
  low = End { at: halves.sub_int(below.half_steps).mul(@half_step), is_open: below.is_open }
  high = End { at: halves.add_int(above.half_steps).mul(@half_step), is_open: above.is_open }

  prove every x: Ratio {
    if x.denominator > 0 { (low.is_below(x) and high.is_above(x)) == @is_rounding_of(x) }
  } by {
    spec half = x.denominator * @half_step.value()
    reach_follows_rule(@steps.value(), half, x.numerator, @rule, below, above)
  }

  Interval { low, high }
}

// Returns a range with all the values that are printed like this, or as any number further this
// way.
pub fn Printed.onward(self, way: Way) -> Interval {
  claim every x: Ratio {
    every steps: Steps {
      if x.denominator > 0
          and @would_print(x, steps.count)
          and not way.passes(@steps.value(), steps.count) {
        result.has(x)
      }
    }
  }

  range = @interval()
  prove range.has(Ratio.whole(@ticks_in(@steps.value())))

  onward = range.extended(way)
  prove every x: Ratio {
    every steps: Steps {
      if x.denominator > 0
          and @would_print(x, steps.count)
          and way.passes(steps.count, @steps.value()) {
        onward.has(x)
      }
    }
  } by {
    rounding_keeps_order(self, x, steps.count, @steps.value())
  }

  onward
}

type Side = below | above

// How far from a printed figure the value behind it can be, on one side.
table Reach          | half_steps: Int | is_open: Bool {
  nowhere            | 0               | false
  short_of_the_tie   | 1               | true
  through_the_tie    | 1               | false
  short_of_next_step | 2               | true
}

// `is_outward` says whether this side leads away from zero, as both sides of a printed 0 do.
table reach(rule: Rule, side: Side, is_outward: Bool, is_odd: Bool) -> Reach {
  :stated(:half_up)   | _      | true  | _     => :short_of_the_tie
  :stated(:half_up)   | _      | false | _     => :through_the_tie
  :stated(:half_down) | _      | true  | _     => :through_the_tie
  :stated(:half_down) | _      | false | _     => :short_of_the_tie
  :stated(:half_even) | _      | _     | true  => :short_of_the_tie
  :stated(:half_even) | _      | _     | false => :through_the_tie
  :stated(:up)        | _      | true  | _     => :nowhere
  :stated(:up)        | _      | false | _     => :short_of_next_step
  :stated(:down)      | _      | true  | _     => :short_of_next_step
  :stated(:down)      | _      | false | _     => :nowhere
  :stated(:ceiling)   | :below | _     | _     => :short_of_next_step
  :stated(:ceiling)   | :above | _     | _     => :nowhere
  :stated(:floor)     | :below | _     | _     => :nowhere
  :stated(:floor)     | :above | _     | _     => :short_of_next_step
  :assumed            | _      | _     | _     => :through_the_tie
}
