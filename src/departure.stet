// How a flight left the arena.
import ./angle { Angle }

// `heading` is measured from the pattern, and `pattern` from the room.
pub data Departure { heading: Angle, pattern: Angle }

pub fn Departure.new(exit: Angle, pattern: Angle) -> Departure {
  claim result.exit() == exit and result.pattern == pattern

  Departure { heading: angle.heading(exit, pattern), pattern }
}

pub fn Departure.exit(self) -> Angle { angle.wrap(@pattern + @heading) }
