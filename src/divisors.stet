// Exact division, for the numbers that have a divisor in common.
import big { Integer }

pub fn gcd(a: Integer, b: Integer) -> Integer { a.magnitude.gcd(b.magnitude).to_integer() }

pub fn divide_exactly(number: Integer, divisor: Integer) -> Integer {
  claim result.value() * divisor.value() == number.value()

  division = number.div_rem_floor(divisor) else panic("the divisor is zero")
  if not division.remainder.is_zero() { panic("the division isn't exact") }
  division.quotient
}
