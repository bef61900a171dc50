import ./samples { quotient }

fn fraction_text(numerator: Int, denominator: Int) -> Text {
  exact_text(quotient(numerator, denominator))
}

test "a decimal keeps the places that it was written with" {
  expect Numeral.parse("45.20") == Numeral { digits: Integer.from_int(4520), places: 2 }
  expect Numeral.parse("-.5") == Numeral { digits: Integer.from_int(-5), places: 1 }
  expect Numeral.parse("+007") == Numeral { digits: Integer.from_int(7), places: 0 }
  expect Numeral.parse("-0.0") == Numeral { digits: Integer.from_int(0), places: 1 }
}

test "anything else isn't a decimal" {
  expect Numeral.parse(each("", "-", ".", "5.", ".-5", "1.2.3", "1,000", "1e3", "--1", " 1"))
    is none
}

test "a decimal reads back as it was written" (digits: Int, places: u8) {
  numeral = Numeral { digits: Integer.from_int(digits), places }
  expect Numeral.parse(numeral.text()) == numeral
}

test "a fraction is a decimal only if that's exact" {
  expect fraction_text(4520, 100) == "45.2"
  expect fraction_text(-3, 48) == "-0.0625"
  expect fraction_text(3000, 3) == "1000"
  expect fraction_text(0, 7) == "0"
  expect fraction_text(-1000, 30) == "-100/3"
}

test "a long fraction is written in full" {
  one = Integer.from_int(1)
  tiny = power_of_ten(60)
  expect exact_text(Fraction { numerator: tiny.sub(one).neg(), denominator: tiny })
    == "-0.{"9".repeat(60)}"
  expect exact_text(Fraction { numerator: one, denominator: one.shl(100) }).size == 102
  expect exact_text(Fraction { numerator: one, denominator: tiny.mul_int(3) })
    == "1/3{"0".repeat(60)}"
}

type Denominator = Int where 1 <= it <= 2000

test "a fraction's text has exactly its value" (numerator: Int, denominator: Denominator) {
  text = fraction_text(numerator, denominator)
  (above, below) = text.cut('/')
  top = Numeral.parse(above) else panic("{text} isn't a number")
  bottom = Numeral.parse(below else "1") else panic("{text} isn't a number")
  expect top.digits.mul_int(denominator)
    == bottom.digits.mul(power_of_ten(top.places)).mul_int(numerator)
}
