// The arithmetic behind the proof that an angle is read exactly.
part of angle

// Returns number × 10^exponent, rounded down.
spec fn scaled_down(number: Int, exponent: Int) -> Int {
  (number * Int(10).power(exponent)).floor_div(Int(10).power(-exponent))
}

proof fn ten_zeros_are_enough(number: Int, zeros: Int) {
  require number >= 0
  decreases zeros
  claim number * Int(10).power(zeros) % ticks_per_turn
    == number * Int(10).power(zeros.clamp(0, 10)) % ticks_per_turn

  if zeros > 10 {
    ten_zeros_are_enough(number, zeros - 1)
    prove Int(10).power(10) == 10_000_000_000
  }
}

proof fn digits_split(digits: [u8], at: Int) {
  require 0 <= at <= digits.size
  decreases digits.size
  claim value_of_digits(digits, 10)
    == value_of_digits(digits[..at], 10) * Int(10).power(digits.size - at)
      + value_of_digits(digits[at..], 10)

  if at < digits.size { digits_split(digits[..digits.size - 1], at) }
}

proof fn digits_are_bounded(digits: [u8]) {
  require are_digits(digits)
  claim value_of_digits(digits, 10) < Int(10).power(digits.size)
  claim (value_of_digits(digits, 10) == 0) == every digit in digits { digit == '0' }

  if digits.size > 0 { digits_are_bounded(digits[..digits.size - 1]) }
}

// Leaving off digits rounds toward zero, so a negative number loses one more unless they're zeros.
proof fn cutting_digits_rounds_down(digits: [u8], shift: Int, kept: Int) {
  require are_digits(digits), kept == (digits.size + shift).clamp(0, digits.size)

  spec whole = value_of_digits(digits, 10)
  spec cut = value_of_digits(digits[..kept], 10) * Int(10).power(shift)
  claim scaled_down(whole, shift) == cut
  claim scaled_down(-whole, shift)
    == if (every digit in digits[kept..] { digit == '0' }) { -cut } else { -cut - 1 }

  digits_split(digits, kept)
  digits_are_bounded(digits[kept..])
  if shift < 0 { power_grows_with_exponent(10, digits.size - kept, -shift) }
}

proof fn equal_fractions_round_alike(a: Int, b: Int, c: Int, d: Int) {
  require b > 0, d > 0, a * d == c * b
  claim a.floor_div(b) == c.floor_div(d)

  quotient = a.floor_div(b)
  prove quotient * b * d <= a * d < (quotient + 1) * b * d
}

proof fn adding_whole_numbers(numerator: Int, denominator: Int, whole: Int) {
  require denominator > 0
  claim (numerator + whole * denominator).floor_div(denominator)
    == numerator.floor_div(denominator) + whole
}

proof fn dividing_twice(numerator: Int, denominator: Int) {
  require denominator > 0
  claim numerator.floor_div(denominator).floor_div(10) == numerator.floor_div(10 * denominator)
}

proof fn seven_more_places(exponent: Int) {
  claim Int(10).power(exponent + tick_places) * Int(10).power(-exponent)
    == 10 * degree * Int(10).power(exponent) * Int(10).power(-(exponent + tick_places))
}

// Rounding down to a tick first doesn't change which microdegree is nearest.
proof fn ticks_round_to_nearest(number: Int, exponent: Int) {
  claim (scaled_down(number, exponent + tick_places) + 5).floor_div(10)
    == times_power_of_ten(number, exponent).nearest_microdegree()

  degrees = times_power_of_ten(number, exponent)
  ticks = times_power_of_ten(number, exponent + tick_places)
  seven_more_places(exponent)
  adding_whole_numbers(ticks.numerator, ticks.denominator, 5)
  dividing_twice(ticks.numerator + 5 * ticks.denominator, ticks.denominator)
  equal_fractions_round_alike(
    ticks.numerator + 5 * ticks.denominator,
    10 * ticks.denominator,
    2 * degree * degrees.numerator + degrees.denominator,
    2 * degrees.denominator,
  )
}

proof fn turns_survive_rounding(a: Fraction, b: Fraction, turns: Int) {
  require a.denominator > 0, b.denominator > 0
  require b.numerator * a.denominator == (a.numerator + 360 * turns * a.denominator) * b.denominator
  claim b.nearest_microdegree() == a.nearest_microdegree() + turns * full_turn

  equal_fractions_round_alike(
    2 * degree * a.numerator + a.denominator + turns * full_turn * (2 * a.denominator),
    2 * a.denominator,
    2 * degree * b.numerator + b.denominator,
    2 * b.denominator,
  )
}

proof fn integers_are_numbers(text: Str, number: Int) {
  require parsed_int(text) == number
  claim number_in(text) == Fraction { numerator: number, denominator: 1 }

  prove every byte in text.bytes { byte is '0'..='9' | '-' | '+' }
  prove text.lower_ascii() == text
}
