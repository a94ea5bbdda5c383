test "a number may be written in many ways" {
  expect parse(each("10", "10.", "+10.00", ".1E2", "1d1", "100e-1", "0.1000000D+02", "1E+001"))
    == 10
  expect parse(each("-120", "-120.0", "-.12d3", "-12E1", "-1.200000E+02", "-0120.e-0")) == -120
  expect parse(each("0", "-0.0", "0.", ".0", "0e5", "+0e-5", "0.000000E+00")) == 0
}

test "any other word is refused" {
  expect parse(each("NaN", "Inf", "1.0E+", "1.0+01", "1,0", "4*0.0", "1.0E+01-1.0E+01")) is none
  expect parse(each("", "-.e1", "1.0.0", "1e1.0", "0e+-1", "1Q1", "0x10", "1_0", "\u{ff11}"))
    is none
}

test "a fraction is refused, however small" {
  expect parse(each("0.5", "-1.5", "1.25E+01", "15e-1", "1e-400", "9007199254740993.5")) is none
  expect parse(each("1." + "0".repeat(400) + "1", "0." + "9".repeat(400))) is none
}

test "digits that a float would lose are kept, up to the ends of the 64-bit range" {
  expect parse("9007199254740993.0") == 9007199254740993
  expect parse(each("9.223372036854775807E+18", "92233720368547758070e-1")) == Int.max_value()
  expect parse(each("-9.223372036854775808E+18", "-9223372036854775808.0")) == Int.min_value()
  expect parse(each("9.223372036854775808E+18", "-9223372036854775809.", "9.3e18")) is none
  expect parse(each("1.0E+19", "-1e19", "18446744073709551617.0", "18446744073709551615e18"))
    is none
}

test "digits and exponents may be of any length" {
  zeros = "0".repeat(5000)
  expect parse(each("{zeros}7.{zeros}", "7{zeros}e-5000", ".{zeros}7e5001", ".7e{zeros}1")) == 7

  huge = each("9223372036854775807", "9223372036854775808", "18446744073709551616", "1{zeros}")
  exponent = each("e", "e-") + huge
  expect parse("0.0{exponent}") == 0
  expect parse(each("1", "10", ".01") + exponent) is none
}

// Every word of these characters that's no longer than `size`.
fn words_of(characters: Str, size: Int) -> List<Text> {
  if size == 0 { return [""] }
  shorter = words_of(characters, size - 1)
  shorter.flat_map(word => characters.char_list().map(last => "{word}{last}")) + [""]
}

// Moves a number's point a place at a time.
fn shifted(number: Int, places: Int) -> Int? {
  if places == 0 or number == 0 { return number }
  if places > 0 { return shifted(try number.checked_mul(10), places - 1) }
  if number % 10 == 0 { shifted(number / 10, places + 1) } else { none }
}

// A slow model, which takes no word apart. It puts together each word of an accepted form.
fn allowed_words(digit_characters: Str, size: Int) -> Map<Text, Int?> {
  runs = words_of(digit_characters, size).filter(run => not run.is_empty())
  var mantissas = List<(Text, Int, Int)>(), exponents: List<(Text, Int)> = [("", 0)]
  for (sign, factor) in [("", 1), ("+", 1), ("-", -1)] {
    for run in runs {
      number = factor * (run.to_int() else panic("a short run of digits is a number"))
      exponents.push(("e{sign}{run}", number))
      mantissas.push(("{sign}{run}", number, 0))
      for at in 0..=run.size {
        mantissas.push(("{sign}{run[..at]}.{run[at..]}", number, run.size - at))
      }
    }
  }

  var allowed = Map<Text, Int?>()
  for (mantissa, number, places) in mantissas {
    for (exponent, power) in exponents {
      if mantissa.size + exponent.size <= size {
        allowed[mantissa + exponent] = shifted(number, power - places)
      }
    }
  }

  allowed
}

test "every short word is read as the slow model reads it" {
  allowed = allowed_words("01", 6)
  for word in words_of("01.+-e", 6) {
    expect (word, parse(word)) == (word, allowed.get(word) else none)
  }
}
