// Why a number's zeros can be counted in place of being multiplied or divided out.
part of numerals

proof fn zeros_move_to_exponent(digits: [u8], kept: Int, exponent: Int) {
  require 0 <= kept <= digits.size, every n in kept..digits.size { digits[n] == '0' }
  claim scaled(value_of_digits(digits, 10), exponent)
    == scaled(value_of_digits(digits[..kept], 10), exponent + digits.size - kept)
  decreases digits.size

  if kept < digits.size {
    shorter = digits[..digits.size - 1]
    ten_moves_to_exponent(value_of_digits(shorter, 10), exponent)
    zeros_move_to_exponent(shorter, kept, exponent + 1)
  }
}

proof fn ten_moves_to_exponent(number: Int, exponent: Int) {
  require number >= 0
  claim scaled(10 * number, exponent) == scaled(number, exponent + 1)
}

// A number that doesn't end in 0 has a fraction if it's scaled down, and only grows if it's scaled
// up.
proof fn scaling_significant_digits(number: Int, exponent: Int) {
  require number >= 1, number % 10 != 0
  claim if exponent < 0 { scaled(number, exponent) is none }
  claim if exponent >= 0 {
    scaled(number, exponent) is some(value) and value >= number and value >= Int(10).power(exponent)
  }

  claim if exponent >= 19 { Int(10).power(exponent) >= 10_000_000_000_000_000_000 }
}
