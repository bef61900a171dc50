// Reads and writes numbers as text, exactly and at any length.
part proofs/numeral

import big { Integer }
import system
import ./divisors { divide_exactly, gcd }
import ./fraction { Fraction }
import ./ratio { Ratio }

// A decimal as it was written, so 45.20 is 4520 with 2 places.
pub data Numeral { digits: Integer, places: Size }

pub spec fn Numeral.value(self) -> Ratio {
  Ratio { numerator: @digits.value(), denominator: big.power(10, @places) }
}

// What a reader takes a decimal for: its digits, over a ten for each one that's after the point.
pub spec fn decimal_in(text: [u8]) -> Ratio? {
  (whole, after_point) = text.cut('.')
  fraction = after_point else []
  if after_point is not none and fraction.size == 0 { return none }
  if not every byte in fraction { '0' <= byte <= '9' } { return none }
  Ratio { numerator: try parsed_int(whole + fraction), denominator: big.power(10, fraction.size) }
}

// The same for a decimal or a fraction, such as 100/3.
pub spec fn number_in(text: [u8]) -> Ratio? {
  (above, some(below)) = text.cut('/') else return decimal_in(text)
  Ratio { numerator: try parsed_int(above), denominator: try parsed_int(below) }
}

// Whether a reader would take the text for exactly this number.
pub spec fn spells(text: [u8], x: Ratio) -> Bool {
  number_in(text) is some(read) and read.equals(x)
}

// Reads a decimal such as 12, -0.50 or .5.
pub fn Numeral.parse(text: Str) -> Numeral? {
  claim if result is some(numeral) {
    decimal_in(text) == numeral.value()
  } else {
    decimal_in(text) is none
  }

  (whole, after_point) = text.cut('.')
  fraction = after_point else ""
  if after_point == "" or not fraction.bytes.all(byte => byte.is_digit()) { return none }
  digits = try Integer.parse_decimal("{whole}{fraction}", system.no_limit)
  Numeral { digits, places: fraction.size }
}

// Returns the digits that the number would have if it were padded with zeros to this many places.
pub fn Numeral.padded(self, places: Size) -> Integer {
  require places >= @places

  @digits.mul(power_of_ten(places - @places))
}

pub fn Numeral.text(self) -> Text {
  claim number_in(result) == @value()

  digits = @digits.magnitude.decimal().pad_start(@places + 1, '0')
  point = digits.size - @places
  sign = if @digits.negative { "-" } else { "" }
  spec magnitude = @digits.magnitude.value()
  prove value_of_digits(digits, 10) == magnitude by {
    decimal_back(magnitude)
    leading_zeros_add_nothing(@places + 1 - decimal(magnitude).char_count(), decimal(magnitude))
  }

  prove parsed_int(sign.bytes + digits.bytes) == @digits.value()
  prove sign.bytes + digits.bytes[..point] + digits.bytes[point..] == sign.bytes + digits.bytes

  if @places == 0 { "{sign}{digits}" } else { "{sign}{digits[..point]}.{digits[point..]}" }
}

pub fn power_of_ten(exponent: Size) -> Integer {
  claim result.value() == big.power(10, exponent)

  Integer.from_int(10).pow(exponent)
}

// Writes the fraction as a decimal if that ends, and otherwise in lowest terms, as in 100/3.
pub fn exact_text(x: Fraction) -> Text {
  claim spells(result, x.value())

  common = gcd(x.numerator, x.denominator)
  top = divide_exactly(x.numerator, common)
  bottom = divide_exactly(x.denominator, common)
  if places_needed(bottom) is some(places) {
    Numeral { digits: divide_exactly(top.mul(power_of_ten(places)), bottom), places }.text()
  } else {
    "{top}/{bottom}"
  }
}

// Returns how many places a fraction in lowest terms has, or none if they never end.
fn places_needed(denominator: Integer) -> Size? {
  ten = Integer.from_int(10)
  var rest = copy denominator, places: Size = 0
  while rest.to_int() != 1 {
    factor = gcd(rest, ten)
    if factor.to_int() == 1 { return none }
    rest = divide_exactly(rest, factor)
    places += 1
  }

  places
}

// Returns the decimal with this many places that's nearest to the fraction.
pub fn rounded(x: Fraction, places: Size) -> Numeral {
  digits = x.numerator.mul(power_of_ten(places)).div_rounded(x.denominator, :half_even)
  Numeral { digits: digits else panic("the denominator is zero"), places }
}
