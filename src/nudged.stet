// Numbers that can be just inside an open end. The simplex method needs closed ranges, so it reads
// "below 5" as "at most 5 less one nudge", where a nudge is positive but smaller than any amount
// that matters. A real size is only chosen for it once there's a solution.
import big { Integer }
import ./divisors { divide_exactly }
import ./fraction { Fraction }
import ./interval { End, Interval, Way }

pub data Nudged { whole: Integer, nudges: Integer }

pub fn Nudged.of(whole: Integer, nudges: Int = 0) -> Nudged {
  Nudged { whole, nudges: Integer.from_int(nudges) }
}

pub fn Nudged.zero() -> Nudged { Nudged.of(Integer.from_int(0)) }

// Returns the last number that an end allows. Its range is on the `inward` side of it.
pub fn Nudged.inside(end: End, inward: Way) -> Nudged {
  Nudged.of(end.at, if end.is_open { inward.sign } else { 0 })
}

pub fn Nudged.add(self, other: Nudged) -> Nudged {
  Nudged { whole: @whole.add(other.whole), nudges: @nudges.add(other.nudges) }
}

pub fn Nudged.sub(self, other: Nudged) -> Nudged {
  Nudged { whole: @whole.sub(other.whole), nudges: @nudges.sub(other.nudges) }
}

pub fn Nudged.mul(self, factor: Integer) -> Nudged {
  Nudged { whole: @whole.mul(factor), nudges: @nudges.mul(factor) }
}

pub fn Nudged.divide_exactly(self, divisor: Integer) -> Nudged {
  Nudged { whole: divide_exactly(@whole, divisor), nudges: divide_exactly(@nudges, divisor) }
}

pub fn Nudged.is_below(self, other: Nudged) -> Bool {
  order = @whole.compare(other.whole)
  order < 0 or (order == 0 and @nudges.compare(other.nudges) < 0)
}

// Returns this number times `fineness`, when a nudge is 1 / `fineness`.
pub fn Nudged.numerator(self, fineness: Integer) -> Integer { @whole.mul(fineness).add(@nudges) }

// Returns this number divided by `scale`, when a nudge is 1 / `fineness`.
pub fn Nudged.over(self, take scale: Integer, fineness: Integer) -> Fraction {
  if @nudges.is_zero() { return Fraction { numerator: @whole, denominator: scale } }
  Fraction { numerator: @numerator(fineness), denominator: scale.mul(fineness) }
}

// Returns this number divided by `scale`, as a fraction that's on the same side of every whole
// tick. Any multiple of 1 / `scale` may be a whole tick, so the nudges, however many, become half
// of that.
pub fn Nudged.to_the_tick(self, scale: Integer) -> Fraction {
  Fraction { numerator: @whole.mul_int(2).add_int(@nudges.sign()), denominator: scale.mul_int(2) }
}

// A closed range.
pub data Bounds { low: Nudged? = none, high: Nudged? = none }

pub fn Bounds.of(interval: Interval) -> Bounds {
  Bounds {
    low: interval.low.map(end => Nudged.inside(end, :up)),
    high: interval.high.map(end => Nudged.inside(end, :down)),
  }
}

// What would bring a value back into its bounds.
pub data MoveBack { way: Way, target: Nudged }

// Returns none if `numerator / denominator` is within the bounds already.
pub fn Bounds.move_back(self, numerator: Nudged, denominator: Integer) -> MoveBack? {
  if @low is some(low) and numerator.is_below(low.mul(denominator)) {
    return MoveBack { way: :up, target: low }
  }

  if @high is some(high) and high.mul(denominator).is_below(numerator) {
    return MoveBack { way: :down, target: high }
  }

  none
}

// Returns the bound that stops a move this way.
pub fn Bounds.end_toward(self, way: Way) -> read Nudged? {
  if way is :up { @high } else { @low }
}

test "a value on an open end moves back to one nudge inside it" {
  five = Integer.from_int(5)
  one = Integer.from_int(1)
  bounds = Bounds.of(Interval { low: End { at: one }, high: End { at: five, is_open: true } })
  expect bounds.move_back(Nudged.of(five), one)
    == MoveBack { way: :down, target: Nudged.of(five, -1) }
  expect bounds.move_back(Nudged.of(five, -1), one) is none
  expect bounds.move_back(Nudged.of(five), five) is none
  expect bounds.move_back(Nudged.of(five, -1), five)
    == MoveBack { way: :up, target: Nudged.of(one) }
}

test "any number of nudges stops short of the next whole tick" {
  nudges = each(1, 1000)
  three = Integer.from_int(3)
  expect Nudged.of(Integer.from_int(5), nudges).to_the_tick(three)
    == Fraction { numerator: Integer.from_int(11), denominator: Integer.from_int(6) }
}
