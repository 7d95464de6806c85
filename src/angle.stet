// Angles on a circle. They're whole numbers of microdegrees and not floats, so that a full turn
// can be taken off exactly.
part proofs/angle

pub const degree = 1_000_000
pub const full_turn = 360 * degree

pub type Angle = Int where 0 <= it < full_turn

// Returns the direction of a flight as seen from the pattern.
pub fn heading(exit: Angle, pattern: Angle) -> Angle {
  claim (pattern + result).floor_mod(full_turn) == exit

  wrap(exit - pattern)
}

pub fn wrap(microdegrees: Int) -> Angle {
  claim (microdegrees - result).floor_mod(full_turn) == 0

  microdegrees.floor_mod(full_turn)
}

pub fn opposite(direction: Angle) -> Angle { wrap(direction + full_turn / 2) }

// Angles and shifts are reported in tenths of a degree. A half rounds up, so this may be a full
// turn.
pub fn to_tenths(size: Angle) -> Int {
  tenth = degree / 10
  (size + tenth / 2) / tenth
}

pub fn from_radians(radians: F64) -> Angle {
  wrap((radians.to_degrees() * F64(degree)).round().to_int() else panic("an angle is finite"))
}

pub proof fn full_turns_change_nothing(microdegrees: Int, turns: Int) {
  require Int.min_value() <= microdegrees + turns * full_turn <= Int.max_value()

  claim wrap(microdegrees + turns * full_turn) == wrap(microdegrees)
}

pub proof fn turning_both_changes_nothing(exit: Angle, pattern: Angle, turn: Angle) {
  claim heading(wrap(exit + turn), wrap(pattern + turn)) == heading(exit, pattern)
}

// An exact number of degrees, of any size.
pub spec data Fraction { numerator: Int, denominator: Int }

// Returns the number that a text spells, or none if it isn't a number.
pub spec fn number_in(text: Str) -> Fraction? {
  (mantissa, exponent_text) = text.lower_ascii().cut('e')
  (whole, after_point) = mantissa.cut('.')
  decimals = after_point else ""
  exponent = try parsed_int(exponent_text else "0")
  if not are_digits(decimals) or not Int.min_value() <= exponent <= Int.max_value() { return none }

  times_power_of_ten(try parsed_int(whole + decimals), exponent - decimals.size)
}

spec fn are_digits(text: [u8]) -> Bool {
  every byte in text { '0' <= byte <= '9' }
}

spec fn times_power_of_ten(number: Int, exponent: Int) -> Fraction {
  Fraction { numerator: number * Int(10).power(exponent), denominator: Int(10).power(-exponent) }
}

// Adds half a microdegree and rounds down. The result still has its full turns.
pub spec fn Fraction.nearest_microdegree(self) -> Int {
  if @denominator <= 0 { return 0 }
  (2 * degree * @numerator + @denominator).floor_div(2 * @denominator)
}

// A number as it was written: its digits without the point, times ten to the exponent.
type Numeral { is_negative: Bool, digits: List<u8>, exponent: i128 }
  claim are_digits(@digits)

spec fn Numeral.significand(self) -> Int {
  if @is_negative { -value_of_digits(@digits, 10) } else { value_of_digits(@digits, 10) }
}

spec fn Numeral.value(self) -> Fraction { times_power_of_ten(@significand(), @exponent) }

fn parse_numeral(text: Str) -> Numeral? {
  claim (result is none) == (number_in(text) is none)
  claim if result is some(numeral) { number_in(text) == numeral.value() }

  lowered = text.lower_ascii()
  (signed, exponent_text) = lowered.cut('e')
  exponent = try (exponent_text else "0").to_int()
  (signed_whole, after_point) = signed.cut('.')
  whole = signed_whole.strip_prefix("-") else signed_whole.trim_prefix("+")
  fraction = after_point else ""

  digits = concat([whole, fraction])
  if digits.is_empty() or not digits.all(byte => byte.is_digit()) { return none }

  Numeral { is_negative: signed.starts_with("-"), digits, exponent: i128(exponent) - fraction.size }
}

// Parsing works in ticks, which have one more decimal place than an Angle, to round by.
const tick_places = 7
const ticks_per_turn = 10 * full_turn

// Returns the number of ticks, rounded down, without its full turns.
fn Numeral.ticks(self) -> Int {
  claim result == scaled_down(@significand(), @exponent + tick_places).floor_mod(ticks_per_turn)

  shift = @exponent + tick_places
  kept = Int((@digits.size + shift).clamp(0, @digits.size))

  var ticks = 0
  for at, digit in @digits[..kept] {
    invariant ticks == value_of_digits(@digits[..at], 10) % ticks_per_turn

    ticks = (ticks * 10 + (digit - '0')) % ticks_per_turn
  }

  // Every power of ten from 10^10 up leaves the same remainder, so further zeros change nothing.
  spec leading = value_of_digits(@digits[..kept], 10)
  for zeros in 0..Int(shift.clamp(0, 10)) {
    invariant ticks == leading * Int(10).power(zeros) % ticks_per_turn

    ticks = ticks * 10 % ticks_per_turn
  }

  proof ten_zeros_are_enough(leading, shift)
  proof cutting_digits_rounds_down(@digits, shift, kept)
  if not @is_negative { return ticks }

  is_inexact = @digits[kept..].any(digit => digit != '0')
  (if is_inexact { -ticks - 1 } else { -ticks }).floor_mod(ticks_per_turn)
}

// Reads a number of degrees, such as "-12.5" or "1e-05", of any size, to the nearest microdegree.
// A half rounds up even in a negative number, or it would differ from that number plus 360.
pub fn parse(text: Str) -> Angle? {
  claim result == angle_in(text)

  numeral = try parse_numeral(text)
  proof ticks_round_to_nearest(numeral.significand(), numeral.exponent)
  wrap((numeral.ticks() + 5) / 10)
}

pub spec fn angle_in(text: Str) -> Int? {
  (try number_in(text)).nearest_microdegree().floor_mod(full_turn)
}

// This holds however each number is written, and however many decimals it has.
pub proof fn full_turns_in_text_change_nothing(text: Str, turned: Str, turns: Int) {
  require number_in(text) is some(a)
    and number_in(turned) is some(b)
    and b.numerator * a.denominator == (a.numerator + 360 * turns * a.denominator) * b.denominator

  claim parse(turned) == parse(text) and parse(text) is not none

  if number_in(text) is some(a) and number_in(turned) is some(b) {
    turns_survive_rounding(a, b, turns)
  }
}

// This checks `number_in` against the way that Stet itself writes a number.
pub proof fn whole_degrees_read_back(degrees: Int) {
  claim parse("{degrees}") == degrees.floor_mod(360) * degree

  int_reads_back(degrees, 0)
  integers_are_numbers("{degrees}", degrees)
}
