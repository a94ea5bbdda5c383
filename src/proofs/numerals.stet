// Why a number's zeros can be counted in place of being multiplied or divided out.
part of numerals

proof fn plain_number_keeps_its_value(word: [u8]) {
  require parsed_int(word) is not none
  claim whole_value(word) == parsed_int(word)

  unsigned = word[Int(word.starts_with("-") or word.starts_with("+"))..]
  prove every digit in unsigned { '0' <= digit <= '9' }
  prove unsigned.find_in_or_end(ascii_set("EeDd")) == unsigned.size
  prove unsigned[..unsigned.size] == unsigned
  prove unsigned.find('.') is none
  prove unsigned + [] == unsigned
}

proof fn zeros_move_to_exponent(digits: [u8], kept: Int, exponent: Int) {
  require 0 <= kept <= digits.size, every n in kept..digits.size { digits[n] == '0' }
  claim scaled(value_of_digits(digits, 10), exponent)
    == scaled(value_of_digits(digits[..kept], 10), exponent + digits.size - kept)
  decreases digits.size

  if kept < digits.size {
    shorter = digits[..digits.size - 1]
    prove value_of_digits(digits, 10) == 10 * value_of_digits(shorter, 10)
    ten_moves_to_exponent(value_of_digits(shorter, 10), exponent)
    zeros_move_to_exponent(shorter, kept, exponent + 1)
    prove shorter[..kept] == digits[..kept]
  } else {
    prove digits[..kept] == digits
  }
}

proof fn ten_moves_to_exponent(number: Int, exponent: Int) {
  require number >= 0
  claim scaled(10 * number, exponent) == scaled(number, exponent + 1)

  if exponent >= 0 {
    prove Int(10).power(exponent + 1) == 10 * Int(10).power(exponent)
  } else {
    divisor = Int(10).power(-exponent - 1)
    prove Int(10).power(-exponent) == 10 * divisor
    ten_cancels(number, divisor)
  }
}

proof fn ten_cancels(number: Int, divisor: Int) {
  require number >= 0, divisor >= 1
  claim (10 * number) / (10 * divisor) == number / divisor
  claim (10 * number) % (10 * divisor) == 10 * (number % divisor)
}

// A number that doesn't end in 0 has a fraction if it's scaled down, and only grows if it's scaled
// up.
proof fn scaling_significant_digits(number: Int, exponent: Int) {
  require number >= 1, number % 10 != 0
  claim if exponent < 0 { scaled(number, exponent) is none }
  claim if exponent >= 0 {
    scaled(number, exponent) is some(value) and value >= number and value >= Int(10).power(exponent)
  }

  claim if exponent >= 19 { Int(10).power(exponent) >= 10_000_000_000_000_000_000 }

  power_grows_with_exponent(10, 19, exponent)
  if exponent < 0 {
    rest = Int(10).power(-exponent - 1)
    prove Int(10).power(-exponent) == 10 * rest
    prove number == 10 * (rest * (number / (10 * rest))) + number % (10 * rest)
  }
}
