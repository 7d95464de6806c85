// Measures how far the preferred heading turns from one treatment to another.
import ./angle { Angle, full_turn, to_tenths }
import ./findings { Findings }

// What a shift is measured from or to. For a line, `mean` is either of its ends.
pub data Bearing { mean: Angle, is_line: Bool }

// A few stray bees are enough to make a line, which would hide that all the others had reversed. So
// an end that most bees favor counts as a single direction.
pub fn bearing(found: Findings) -> Bearing? {
  claim (result is not none) == found.summary.is_significant(found.alpha)
  claim if found.summary.preference is some(given) {
    result == match (given.model, found.balance?.finding) {
      (:single_direction, _) => Bearing { mean: given.mean, is_line: false }
      (:two_ended, some(:most_bees(end))) => Bearing { mean: end, is_line: false }
      (:two_ended, _) => Bearing { mean: given.mean, is_line: true }
    }
  }

  preference = try found.summary.preference
  if found.balance?.finding is some(:most_bees(end)) {
    return Bearing { mean: end, is_line: false }
  }

  Bearing { mean: preference.mean, is_line: preference.model == :two_ended }
}

// `tenths` of a degree are positive the way that angles grow. For lines, half turns are ignored.
pub data Shift { tenths: Int, is_as_lines: Bool }

pub fn between(first: Bearing, second: Bearing) -> Shift {
  claim result.is_as_lines == (first.is_line or second.is_line)

  // It's never more than 180° either way, or 90° for lines, and at that limit it's positive.
  spec limit = if result.is_as_lines { 900 } else { 1800 }
  claim -limit < result.tenths <= limit

  // Turning the first mean by it reaches the second, or its other end, to within 0.05°.
  spec miss = (first.mean + result.tenths * 100_000 - second.mean).floor_mod(limit * 200_000)
  claim min(miss, limit * 200_000 - miss) <= 50_000

  is_as_lines = first.is_line or second.is_line
  period = if is_as_lines { full_turn / 2 } else { full_turn }
  forward = (second.mean - first.mean).floor_mod(period)
  backward = period - forward

  // It's the size that's rounded, so a half goes away from zero. At the limit, both ways are the
  // same, and the shift is given as forward.
  size = to_tenths(min(forward, backward))
  is_backward = backward < forward and size < to_tenths(period / 2)
  Shift { tenths: if is_backward { -size } else { size }, is_as_lines }
}
