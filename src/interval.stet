// Ranges of exact numbers. Each end is a whole number, and may be open, closed or absent.
import big { Integer }
import ./fraction { Fraction }
import ./ratio { Ratio }

// An open end leaves out the number that it's at.
pub data End { at: Integer, is_open: Bool = false }

pub data Interval { low: End? = none, high: End? = none }

pub table Way | sign: Int {
  down        | -1
  up          | 1
}

pub fn Way.opposite(self) -> Way {
  if self is :up { :down } else { :up }
}

// Returns the way that a number has to go, for its product with this weight to go this way. The
// weight mustn't be zero.
pub fn Way.for_weight(self, weight: Integer) -> Way {
  if weight.negative { @opposite() } else { self }
}

// Whether `a` is further this way than `b`.
pub spec fn Way.passes(self, a: Int, b: Int) -> Bool {
  if self is :up { a > b } else { a < b }
}

pub spec fn End.is_below(self, x: Ratio) -> Bool {
  at = @at.value() * x.denominator
  at < x.numerator or (at == x.numerator and not @is_open)
}

pub spec fn End.is_above(self, x: Ratio) -> Bool {
  at = @at.value() * x.denominator
  at > x.numerator or (at == x.numerator and not @is_open)
}

pub spec fn Interval.has(self, x: Ratio) -> Bool {
  (if @low is some(low) { low.is_below(x) } else { true })
    and (if @high is some(high) { high.is_above(x) } else { true })
}

// Whether `x` is in the interval or on one of its ends.
pub spec fn Interval.touches(self, x: Ratio) -> Bool {
  (if @low is some(low) { low.at.value() * x.denominator <= x.numerator } else { true })
    and (if @high is some(high) { x.numerator <= high.at.value() * x.denominator } else { true })
}

pub fn Interval.contains(self, x: Fraction) -> Bool {
  claim result == @has(x.value())

  if @low is some(low) {
    order = low.compare(x)
    if order > 0 or (order == 0 and low.is_open) { return false }
  }

  if @high is some(high) {
    order = high.compare(x)
    if order < 0 or (order == 0 and high.is_open) { return false }
  }

  true
}

fn End.compare(self, x: Fraction) -> Int {
  if x.denominator.to_int() == 1 {
    @at.compare(x.numerator)
  } else {
    @at.mul(x.denominator).compare(x.numerator)
  }
}

pub fn Interval.is_empty(self) -> Bool {
  claim if result {
    every x: Ratio {
      if x.denominator > 0 { not @has(x) }
    }
  }

  low = @low else return false
  high = @high else return false
  order = low.at.compare(high.at)
  order > 0 or (order == 0 and (low.is_open or high.is_open))
}

pub fn Interval.intersection(self, other: Interval) -> Interval {
  claim every x: Ratio {
    if x.denominator > 0 { result.has(x) == (@has(x) and other.has(x)) }
  }

  Interval { low: tighter(@low, other.low, :up), high: tighter(@high, other.high, :down) }
}

// Returns the interval with no end on this side.
pub fn Interval.extended(self, way: Way) -> Interval {
  match way {
    :down => Interval { high: @high }
    :up => Interval { low: @low }
  }
}

// Returns the amounts that can be added again and again without leaving the interval.
pub fn Interval.directions(self) -> Interval {
  zero = End { at: Integer.from_int(0) }
  Interval { low: @low.map(_ => zero), high: @high.map(_ => zero) }
}

// Returns the end that leaves less room. `inward` is up for low ends, and down for high ones.
fn tighter(first: End?, second: End?, inward: Way) -> End? {
  a = first else return second
  b = second else return first
  order = a.at.compare(b.at)
  if order == inward.sign or (order == 0 and a.is_open) { first } else { second }
}
