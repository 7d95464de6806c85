// Counts the bees at the ends of a line, and tests whether most of them favor one.
import ./angle { Angle }
import ./bees { Bee }

// In `weight`, a bee is shared equally among its flights. `favoring` counts the bees that have more
// than half of their weight here.
pub data End { direction: Angle, weight: F64, favoring: Size }

pub fn count(bees: [Bee], direction: Angle) -> End {
  claim result.direction == direction
  claim result.favoring == bees.count(bee => favors(bee, direction))

  var weight = 0.0
  for bee in bees {
    weight += F64(bee_halves(bee, direction)) / F64(2 * bee.headings.size)
  }

  End { direction, weight, favoring: bees.count(bee => favors(bee, direction)) }
}

fn favors(bee: Bee, end: Angle) -> Bool { bee_halves(bee, end) > bee.headings.size }

// Flights are counted in halves, so that no rounding can tip a bee that's evenly split.
fn bee_halves(bee: Bee, end: Angle) -> Int { bee.headings.sum(heading => halves(heading, end)) }

// A flight belongs to the nearer end, and one at right angles counts half to each.
fn halves(heading: Angle, end: Angle) -> Int {
  distance = min(angle.wrap(heading - end), angle.wrap(end - heading))
  right_angle = 90 * angle.degree
  if distance < right_angle { 2 } else if distance == right_angle { 1 } else { 0 }
}

// The exact two-sided sign test: twice the chance that a fair coin gives one end so few bees.
pub fn sign_test(first: Size, second: Size) -> F64 {
  // A tail that reaches the middle is half of all the outcomes, or more.
  if (first - second).abs() <= 1 { return 1.0 }

  // Both `ways` and `tail` are in units of 2^scale, since about a thousand bees would overflow a
  // float. Unlike logarithms, that rounds nothing for up to fifty bees, where p may equal the
  // level.
  total = first + second
  var ways = 1.0, tail = 1.0, scale = 0
  for chosen in 1..=min(first, second) {
    ways = ways * F64(total - chosen + 1) / F64(chosen)
    tail += ways
    while tail > 2.0 {
      ways /= 2.0
      tail /= 2.0
      scale += 1
    }
  }

  (2.0 * tail).ldexp(scale - total)
}
