// Proves that padding with zeros doesn't change a number.
part of numeral

proof fn leading_zeros_add_nothing(count: Int, digits: [u8]) {
  claim value_of_digits(repeated_byte('0', count) + digits, 10) == value_of_digits(digits, 10)
}
