// Counts the bees at the ends of a line, and tests whether most of them favor one.
part proofs/ends

import ./angle { Angle }
import ./bees { Bee }
import ./significance { Alpha }

// In `weight`, a bee is shared equally among its flights. `favoring` counts the bees that have more
// than half of their weight here.
pub data End { direction: Angle, weight: F64, favoring: Size }

// The sign test leaves out the bees that are evenly split, so the end that it finds may be favored
// by half of all the bees, or fewer.
pub type Finding = neither | most_bees(end: Angle) | most_that_favor_one(end: Angle)

pub data Balance { first: End, second: End, p_value: F64, finding: Finding }

// `direction` is the line's first end.
pub fn balance(bees: [Bee], direction: Angle, alpha: Alpha) -> Balance {
  claim (result.finding is not :neither) == (result.p_value <= alpha)

  // Most bees are said to favor an end just if p is significant and more than half of all of them
  // do.
  claim every end in [direction, angle.opposite(direction)] {
    (result.finding == :most_bees(end))
      == (result.p_value <= alpha and 2 * bees.count(bee => favors(bee, end)) > bees.size)
  }

  claim if result.finding is :most_bees(end) {
    end == direction or end == angle.opposite(direction)
  }

  proof at_most_one_majority(bees, direction)
  first = count(bees, direction)
  second = count(bees, angle.opposite(direction))
  p_value = sign_test(first.favoring, second.favoring)
  favored = if first.favoring > second.favoring { first } else { second }
  finding: Finding = match (p_value <= alpha, 2 * favored.favoring > bees.size) {
    (false, _) => :neither
    (true, true) => :most_bees(favored.direction)
    (true, false) => :most_that_favor_one(favored.direction)
  }

  Balance { first, second, p_value, finding }
}

fn count(bees: [Bee], direction: Angle) -> End {
  claim result.direction == direction
  claim result.favoring == bees.count(bee => favors(bee, direction))

  var weight = 0.0
  for bee in bees {
    weight += F64(bee_halves(bee, direction)) / F64(2 * bee.departures.size)
  }

  End { direction, weight, favoring: bees.count(bee => favors(bee, direction)) }
}

fn favors(bee: Bee, end: Angle) -> Bool { bee_halves(bee, end) > bee.departures.size }

// Flights are counted in halves, so that no rounding can tip a bee that's evenly split.
fn bee_halves(bee: Bee, end: Angle) -> Int {
  bee.departures.sum(departure => halves(departure.heading, end))
}

fn halves(heading: Angle, end: Angle) -> Int {
  // A flight belongs to the nearer end, and one that's as near to both counts half to each.
  claim result == 1 + (apart(heading, angle.opposite(end)) - apart(heading, end)).sign()

  distance = min(angle.wrap(heading - end), angle.wrap(end - heading))
  right_angle = 90 * angle.degree
  if distance < right_angle { 2 } else if distance == right_angle { 1 } else { 0 }
}

spec fn apart(a: Int, b: Int) -> Int { min((a - b).abs(), angle.full_turn - (a - b).abs()) }

// The exact two-sided sign test: twice the chance that a fair coin gives one end so few bees.
fn sign_test(first: Size, second: Size) -> F64 {
  claim if first == second { result == 1.0 }

  // A tail that reaches the middle is half of all the outcomes, or more.
  if (first - second).abs() <= 1 { return 1.0 }

  // Both `ways` and `tail` are in units of 2^scale, since about a thousand bees would overflow a
  // float. Unlike logarithms, that rounds nothing for up to fifty bees, where p may equal the
  // level.
  total = first + second
  var ways = 1.0, tail = 1.0, scale = 0
  for chosen in 1..=min(first, second) {
    ways = ways * F64(total - chosen + 1) / F64(chosen)
    tail += ways
    while tail > 2.0 {
      ways /= 2.0
      tail /= 2.0
      scale += 1
    }
  }

  (2.0 * tail).ldexp(scale - total)
}
