// Reads a whole number that may be written with a decimal point or an exponent, as in 10.0, 1.0E+01
// or 0.1D+02. It works on the digits, since a float would round them.
part proofs/numerals

// The number that a word spells, however large. It's none if the word is malformed or has a
// fraction.
pub spec fn whole_value(word: [u8]) -> Int? {
  opaque

  unsigned = word[Int(word.starts_with("-") or word.starts_with("+"))..]
  mark = unsigned.find_in_or_end(ascii_set("EeDd"))
  exponent = if mark == unsigned.size { 0 } else { try parsed_int(unsigned[mark + 1..]) }
  (before_point, after_point) = unsigned[..mark].cut('.')
  digits = before_point + (after_point else [])
  if digits.size == 0 or not every digit in digits { '0' <= digit <= '9' } { return none }

  magnitude = try scaled(value_of_digits(digits, 10), exponent - (after_point else []).size)
  if word.starts_with("-") { -magnitude } else { magnitude }
}

// A number times ten to a power, if that's whole.
spec fn scaled(number: Int, exponent: Int) -> Int? {
  if exponent >= 0 { return number * Int(10).power(exponent) }
  divisor = Int(10).power(-exponent)
  if number % divisor == 0 { number / divisor } else { none }
}

// A plain whole number means what it would if there were no other forms.
pub proof fn plain_number_keeps_its_value(word: [u8]) {
  require parsed_int(word) is not none
  claim whole_value(word) == parsed_int(word)
}

const exponent_marks = ascii_set("EeDd")

pub fn parse(word: [u8]) -> Int? {
  // A word is read just if it spells a whole number that fits in 64 bits, and as that number.
  claim if result is some(number) { whole_value(word) == number }
  claim if whole_value(word) is some(number) and Int.min_value() <= number <= Int.max_value() {
    result is not none
  }

  // A plain whole number is much quicker to read.
  word.to_int() else parse_any_form(word)
}

fn parse_any_form(word: [u8]) -> Int? {
  claim if result is some(number) { whole_value(word) == number }
  claim if whole_value(word) is some(number) and Int.min_value() <= number <= Int.max_value() {
    result is not none
  }

  unsigned = without_sign(word)
  mark = unsigned.find_in_or_end(exponent_marks)
  exponent = if mark == unsigned.size { "0".bytes } else { unsigned[mark + 1..] }
  (before_point, after_point) = unsigned[..mark].cut('.')
  digits = before_point + (after_point else [])
  if not is_digits(digits) or not is_digits(without_sign(exponent)) { return none }

  magnitude = try magnitude_of(digits, before_point.size, exponent)
  Int.of(if word.starts_with("-") { -magnitude } else { magnitude })
}

// The value of digits that have a point after the first `point` of them, and then an exponent.
fn magnitude_of(digits: [u8], point: Size, exponent: [u8]) -> i128? {
  proved require point <= digits.size, parsed_int(exponent) is not none
  proved require every digit in digits { '0' <= digit <= '9' }

  spec power = (parsed_int(exponent) else 0) + point - digits.size
  spec exact = scaled(value_of_digits(digits, 10), power)
  claim if result is some(magnitude) { exact == magnitude }
  claim if exact is some(magnitude) and magnitude <= 1 << 63 { result is not none }

  significant = digits.trim_end_chars("0")
  proof zeros_move_to_exponent(digits, significant.size, power)
  if significant.is_empty() { return 0 }

  proof scaling_significant_digits(
    value_of_digits(significant, 10),
    power + digits.size - significant.size,
  )

  // No word has digits enough to make up for an exponent that's beyond 64 bits.
  zeros = try (try exponent.to_int()).checked_add(point - significant.size)

  // The last significant digit isn't 0, so it's a fraction if it comes after the point.
  if zeros < 0 { return none }
  i128(try significant.parse_digits_u64(10)) * (try Int(10).checked_pow(zeros))
}

fn without_sign(word: [u8]) -> [u8] {
  if word.first() is some('+' | '-') { word[1..] } else { word }
}

fn is_digits(text: [u8]) -> Bool { not text.is_empty() and text.all(byte => byte.is_digit()) }
