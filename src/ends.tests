import ./angle { degree }
import ./samples { bee, plain_sign_test }

test "a flight is at right angles only to the millionth of a degree" (end: Angle) {
  side = each(-1, 1)
  expect [-1, 0, 1].map(off => halves(angle.wrap(end + side * (90 * degree + off)), end))
    == [2, 1, 0]
}

test "an evenly split bee favors neither end, however its shares would round" {
  even = bee(List.filled(each(1..=50), [10, 190, 100]).flat_map(flights => copy flights[..]))
  direction = each(10, 190) * degree
  expect count([even], direction) == End { direction, weight: 0.5, favoring: 0 }
}

test "the two ends add up to the number of bees" (bees: List<Bee>, direction: Angle) {
  total = count(bees, direction).weight + count(bees, angle.opposite(direction)).weight
  expect total.is_near(F64(bees.size), 1e-9)
}

test "a bee that repeats all its flights changes no count" (
  one: Bee,
  others: List<Bee>,
  repeats: u8,
  direction: Angle,
) {
  departures = List.filled(Int(repeats) + 1, one.departures)
    .flat_map(flights => flights)
    .sorted_by(departure => departure.heading)
  expect count([Bee { ..one, departures }] + others, direction) == count([one] + others, direction)
}

test "with no bees that favor an end, p is 1" { expect sign_test(0, 0) == 1.0 }

test "p is exact to the last bit for up to fifty bees" {
  for total in 0..=50 {
    for first in 0..=total {
      expect sign_test(first, total - first) == plain_sign_test(first, total - first)
    }
  }
}

test "p stays accurate when the number of outcomes is too large for a float" {
  first = each(30, 400, 520, 549)
  expect (sign_test(first, 1100 - first) / plain_sign_test(first, 1100 - first)).is_near(1.0, 1e-12)
}

// By the normal approximation, this is two standard deviations from the middle.
test "a million bees have a p too" {
  expect sign_test(499_000, 501_000).is_near(0.0456, 0.0001)
  expect sign_test(100_000, 900_000) == 0.0
}
