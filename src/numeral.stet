// Reads and writes numbers as text, exactly and at any length.
import big { Integer }
import system
import ./divisors { divide_exactly, gcd }

// A decimal as it was written, so 45.20 is 4520 with 2 places.
pub data Numeral { digits: Integer, places: Size }

// Reads a decimal such as 12, -0.50 or .5.
pub fn Numeral.parse(text: Str) -> Numeral? {
  (whole, after_point) = text.cut('.')
  fraction = after_point else ""
  if after_point == "" or not fraction.bytes.all(byte => byte.is_digit()) { return none }
  digits = try Integer.parse_decimal("{whole}{fraction}", system.no_limit)
  Numeral { digits, places: fraction.size }
}

// Returns the digits that the number would have if it were padded with zeros to this many places.
pub fn Numeral.padded(self, places: Size) -> Integer {
  require places >= @places

  @digits.mul(power_of_ten(places - @places))
}

pub fn Numeral.text(self) -> Text {
  digits = @digits.magnitude.decimal().pad_start(@places + 1, '0')
  point = digits.size - @places
  sign = if @digits.negative { "-" } else { "" }
  if @places == 0 { "{sign}{digits}" } else { "{sign}{digits[..point]}.{digits[point..]}" }
}

pub fn power_of_ten(exponent: Size) -> Integer { Integer.from_int(10).pow(exponent) }

// Writes the fraction as a decimal if that ends, and otherwise in lowest terms, as in 100/3.
pub fn exact_text(numerator: Integer, denominator: Integer) -> Text {
  require denominator.sign() > 0

  common = gcd(numerator, denominator)
  top = divide_exactly(numerator, common)
  bottom = divide_exactly(denominator, common)
  if places_needed(bottom) is some(places) {
    rounded(top, bottom, places).text()
  } else {
    "{top}/{bottom}"
  }
}

// Returns how many places a fraction in lowest terms has, or none if they never end.
fn places_needed(denominator: Integer) -> Size? {
  ten = Integer.from_int(10)
  var rest = copy denominator, places: Size = 0
  while rest.to_int() != 1 {
    factor = gcd(rest, ten)
    if factor.to_int() == 1 { return none }
    rest = divide_exactly(rest, factor)
    places += 1
  }

  places
}

// Returns the decimal with this many places that's nearest to the fraction.
pub fn rounded(numerator: Integer, denominator: Integer, places: Size) -> Numeral {
  digits = numerator.mul(power_of_ten(places)).div_rounded(denominator, :half_even)
  Numeral { digits: digits else panic("the denominator is zero"), places }
}
