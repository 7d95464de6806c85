import random
import ./samples { bee_from, bees_in_a_room, plain_link }

fn exit_with_pattern(bees: [Bee], model: Model) -> List<Vector> {
  vectors(bees, model, departure => departure.exit(), departure => departure.pattern)
}

fn is_near(found: Vector, x: F64, y: F64) -> Bool { found.minus(Vector { x, y }).length() < 1e-12 }

// The exits are i and −i, and the patterns are 1 and −1, so both means are zero.
test "the angles are multiplied as complex numbers, and every bee weighs the same in their means" {
  bees = [bee_from(List.filled(each(1, 9), (0, 90))), bee_from([(180, 270)])]
  expect exit_with_pattern(bees, :single_direction).all(found => is_near(found, 0.0, 1.0))
}

test "the two-ended model doubles both angles" {
  bees = [bee_from([(0, 45), (90, 315)])]
  expect is_near(exit_with_pattern(bees, :two_ended)[0], 0.0, 1.0)
  expect exit_with_pattern([bee_from([(10, 45), (190, 90)])], :two_ended) == [vector.zero]
}

// Two angles that are d radians apart have a link of about d² / 4.
test "a vector shorter than a billionth is zero" {
  for (apart, is_zero) in [(3600, true), (3650, false)] {
    departures = [Departure(0, 0), Departure(apart, apart)]
    found = exit_with_pattern([Bee { key: "", departures }], :single_direction)
    expect (found[0] == vector.zero) == is_zero
  }
}

// Both of the stray bee's angles are opposite their means, which all the others make.
test "the longest links are just under 4, and have a mean" {
  model = each(Model.all)
  (exit, opposite) = (each(0, 45, 90, 180, 270), 180 / model.ends)
  stray = bee_from([(opposite, exit + opposite)])
  found = exit_with_pattern([stray] + List.filled(9999, bee_from([(0, exit)])), model)
  expect 3.999 < found[0].length() < 4.0
  expect vector.mean(found).length().is_near(4.0 * 0.0001 * 0.9999, 1e-12)
}

test "a link matches the plain version" (seed: u32, model: Model) {
  var rng = random.new(seed)
  bees = bees_in_a_room(edit rng)
  expected = plain_link(bees, model.ends, one => one.heading + one.pattern, one => one.pattern)
  found = exit_with_pattern(bees, model)
  expect found.size == expected.size
  for i, plain in expected { expect is_near(found[i], plain.x, plain.y) }
}
