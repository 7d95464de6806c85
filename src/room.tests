import random
import ./samples { bee_from, bees_in_a_room, plain_link }

fn Turning.p_value(self) -> F64? {
  match self {
    :cannot_tell => none
    :not_shown(p_value) | :shown(p_value, _) => p_value
  }
}

test "a link that points away from the preference has a p of 1" {
  bees = [
    bee_from([(0, 219), (45, 222), (90, 201)]),
    bee_from([(135, 189), (0, 184)]),
    bee_from([(45, 200), (90, 185), (135, 178)]),
    bee_from([(0, 203), (45, 202), (90, 208), (135, 186)]),
    bee_from([(0, 200), (45, 199)]),
    bee_from([(90, 177), (135, 208), (0, 205)]),
    bee_from([(45, 236), (90, 203), (135, 198)]),
    bee_from([(0, 218), (45, 203)]),
  ]
  expect turning(bees, :single_direction, 0.999) == :not_shown(1.0)
}

test "a link at right angles to the usual mean is no support, whichever way they point" (
  direction: angle.Angle,
) {
  for side in [-1, 1] {
    for (apart, is_support) in [(90 * angle.degree - 1, true), (90 * angle.degree, false)] {
      expect supports(vector.unit(angle.wrap(direction + side * apart)), vector.unit(direction))
        == is_support
    }
  }
}

test "a link whose mean is shorter than a billionth is no support" {
  expect not supports(Vector { x: 0.9e-9, y: 0.0 }, vector.unit(0))
  expect supports(Vector { x: 1.1e-9, y: 0.0 }, vector.unit(0))
}

test "whether a preference turns matches the plain version" (seed: u32, model: Model) {
  var rng = random.new(seed)
  bees = bees_in_a_room(edit rng)
  usual = vector.mean(summary.bee_vectors(bees, model))

  // Headings that cancel have no preference to check.
  if usual.length() < 1e-9 { return }

  found = turning(bees, model, 0.05)
  patterns = bees.flat_map(one => one.departures.map(departure => departure.pattern))
  is_one_pattern =
    Set.of(patterns.map(pattern => pattern % (angle.full_turn / model.ends))).size == 1
  expect (found == :cannot_tell) == is_one_pattern
  p_value = found.p_value() else return

  linked = plain_link(bees, model.ends, one => one.heading + one.pattern, one => -one.pattern)
  mean = vector.mean(linked)
  cosine = (mean.y.atan2(mean.x) - usual.y.atan2(usual.x)).cos()
  expected = if mean.length() < 1e-9 or cosine < 1e-9 {
    1.0
  } else {
    summary.doubled_p_value(linked)
  }

  expect p_value.is_near(expected, 1e-9)

  for level in [0.05, 0.999, p_value, p_value.nextafter(0.0)] {
    alpha = Alpha.of(level) else continue
    expect turning(bees, model, alpha)
      == if p_value <= alpha {
        :shown(p_value, summary.describe(linked, model, alpha))
      } else {
        :not_shown(p_value)
      }
  }
}
