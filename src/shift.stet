// Measures how far the preferred heading turns from one treatment to another.
import ./angle { degree, full_turn }
import ./summary { Preference }

const tenth = degree / 10

// `tenths` of a degree are positive the way that angles grow. For lines, half turns are ignored.
pub data Shift { tenths: Int, is_as_lines: Bool }

pub fn between(first: Preference, second: Preference) -> Shift {
  claim result.is_as_lines
    == (first.model != :single_direction or second.model != :single_direction)

  // It's never more than 180° either way, or 90° for lines, and at that limit it's positive.
  spec limit = if result.is_as_lines { 900 } else { 1800 }
  claim -limit < result.tenths <= limit

  // Turning the first mean by it reaches the second, or its other end, to within 0.05°.
  spec miss = (first.mean + result.tenths * 100_000 - second.mean).floor_mod(limit * 200_000)
  claim min(miss, limit * 200_000 - miss) <= 50_000

  is_as_lines = first.model == :two_ended or second.model == :two_ended
  period = if is_as_lines { full_turn / 2 } else { full_turn }
  forward = (second.mean - first.mean).floor_mod(period)
  backward = period - forward

  // It's the size that's rounded, so a half goes away from zero. At the limit, both ways are the
  // same, and the shift is given as forward.
  size = to_tenths(min(forward, backward))
  is_backward = backward < forward and size < to_tenths(period / 2)
  Shift { tenths: if is_backward { -size } else { size }, is_as_lines }
}

fn to_tenths(microdegrees: Int) -> Int { (microdegrees + tenth / 2) / tenth }
