// Angles on a circle. They're whole numbers of microdegrees and not floats, so that a full turn
// can be taken off exactly.

pub const degree = 1_000_000
pub const full_turn = 360 * degree

pub type Angle = Int where 0 <= it < full_turn

// Returns the direction of a flight as seen from the pattern.
pub fn heading(exit: Angle, pattern: Angle) -> Angle {
  claim (pattern + result).floor_mod(full_turn) == exit

  wrap(exit - pattern)
}

pub fn wrap(microdegrees: Int) -> Angle {
  claim (microdegrees - result).floor_mod(full_turn) == 0

  microdegrees.floor_mod(full_turn)
}

pub fn opposite(direction: Angle) -> Angle { wrap(direction + full_turn / 2) }

pub fn from_radians(radians: F64) -> Angle {
  wrap((radians.to_degrees() * F64(degree)).round().to_int() else panic("an angle is finite"))
}

pub proof fn full_turns_change_nothing(microdegrees: Int, turns: Int) {
  require Int.min_value() <= microdegrees + turns * full_turn <= Int.max_value()

  claim wrap(microdegrees + turns * full_turn) == wrap(microdegrees)
}

pub proof fn turning_both_changes_nothing(exit: Angle, pattern: Angle, turn: Angle) {
  claim heading(wrap(exit + turn), wrap(pattern + turn)) == heading(exit, pattern)
}

// A number as it was written: its digits without the point, times ten to the exponent.
type Numeral { is_negative: Bool, digits: List<u8>, exponent: i128 }

fn parse_numeral(text: Str) -> Numeral? {
  lowered = text.lower_ascii()
  (signed, exponent_text) = lowered.cut('e')
  exponent = try (exponent_text else "0").to_int()
  unsigned = signed.strip_prefix("-") else signed.trim_prefix("+")
  (whole, after_point) = unsigned.cut('.')
  fraction = after_point else ""

  var digits = List<u8>()
  for byte in concat([whole, fraction]) { digits.push(u8(try byte.to_digit(10))) }
  if digits.is_empty() { return none }

  Numeral { is_negative: signed.starts_with("-"), digits, exponent: i128(exponent) - fraction.size }
}

// Parsing works in ticks, which have one more decimal place than an Angle, to round by.
const tick_places = 7
const ticks_per_turn = 10 * full_turn

// Returns the number of ticks, rounded down, without its full turns.
fn Numeral.ticks(self) -> Int {
  shift = @exponent + tick_places
  kept = Int((@digits.size + shift).clamp(0, @digits.size))

  var ticks = 0
  for digit in @digits[..kept] { ticks = (ticks * 10 + digit) % ticks_per_turn }

  // Every power of ten from 10^10 up leaves the same remainder, so further zeros change nothing.
  for _ in 0..Int(shift.clamp(0, 10)) { ticks = ticks * 10 % ticks_per_turn }
  if not @is_negative { return ticks }

  is_inexact = @digits[kept..].any(digit => digit != 0)
  (if is_inexact { -ticks - 1 } else { -ticks }).floor_mod(ticks_per_turn)
}

// Reads a number of degrees, such as "-12.5" or "1e-05", of any size, to the nearest microdegree.
// A half rounds up even in a negative number, or it would differ from that number plus 360.
pub fn parse(text: Str) -> Angle? {
  numeral = try parse_numeral(text)
  wrap((numeral.ticks() + 5) / 10)
}
