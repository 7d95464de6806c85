import random
import ./samples { Colony, Room, arc_holds, bee_from, bees_in_a_room, is_about, plain_link }

fn Turning.p_value(self) -> F64? {
  match self {
    :cannot_tell => none
    :not_shown(p_value) | :shown(p_value, _) => p_value
  }
}

test "a link that points away from the preference has a p of 1" {
  bees = [
    bee_from([(0, 219), (45, 222), (90, 201)]),
    bee_from([(135, 189), (0, 184)]),
    bee_from([(45, 200), (90, 185), (135, 178)]),
    bee_from([(0, 203), (45, 202), (90, 208), (135, 186)]),
    bee_from([(0, 200), (45, 199)]),
    bee_from([(90, 177), (135, 208), (0, 205)]),
    bee_from([(45, 236), (90, 203), (135, 198)]),
    bee_from([(0, 218), (45, 203)]),
  ]
  expect turning(bees, :single_direction, 0.999) == :not_shown(1.0)
}

test "a link at right angles to the usual mean is no support, whichever way they point" (
  direction: angle.Angle,
) {
  for side in [-1, 1] {
    for (apart, is_support) in [(90 * angle.degree - 1, true), (90 * angle.degree, false)] {
      expect supports(vector.unit(angle.wrap(direction + side * apart)), vector.unit(direction))
        == is_support
    }
  }
}

test "a link whose mean is shorter than a billionth is no support" {
  expect not supports(Vector { x: 0.9e-9, y: 0.0 }, vector.unit(0))
  expect supports(Vector { x: 1.1e-9, y: 0.0 }, vector.unit(0))
}

test "whether a preference turns matches the plain version" (seed: u32, model: Model) {
  var rng = random.new(seed)
  bees = bees_in_a_room(edit rng)
  usual = vector.mean(summary.bee_vectors(bees, model))

  // Headings that cancel have no preference to check.
  if usual.length() < 1e-9 { return }

  found = turning(bees, model, 0.05)
  patterns = bees.flat_map(one => one.departures.map(departure => departure.pattern))
  is_one_pattern =
    Set.of(patterns.map(pattern => pattern % (angle.full_turn / model.ends))).size == 1
  expect (found == :cannot_tell) == is_one_pattern
  p_value = found.p_value() else return

  linked = plain_link(bees, model.ends, one => one.heading + one.pattern, one => -one.pattern)
  mean = vector.mean(linked)
  cosine = (mean.y.atan2(mean.x) - usual.y.atan2(usual.x)).cos()
  expected = if mean.length() < 1e-9 or cosine < 1e-9 {
    1.0
  } else {
    summary.doubled_p_value(linked)
  }

  expect p_value.is_near(expected, 1e-9)

  for level in [0.05, 0.999, p_value, p_value.nextafter(0.0)] {
    alpha = Alpha.of(level) else continue
    expect turning(bees, model, alpha)
      == if p_value <= alpha {
        :shown(p_value, summary.describe(linked, model, alpha))
      } else {
        :not_shown(p_value)
      }
  }
}

// These are the bees of the simulations in README.md.
fn bees_in(room: Room, is_two_ended: Bool = false) -> Colony {
  Colony {
    bees: 12,
    flights: 4,
    mean: 90.0,
    between_bees: 10.0,
    within_bee: 15.0,
    is_two_ended,
    room,
  }
}

const half_circle: List<Int> = [0, 45, 90, 135]
const full_circle: List<Int> = [0, 45, 90, 135, 180, 225, 270, 315]
const right_angle: List<Int> = [0, 90]

data Outcome { preference: Preference?, allowance: Preference?, has_caution: Bool }

// README.md gives the shares that are expected of these, from 10,000 trials with another seed.
fn trials(colony: Colony) -> List<Outcome> {
  var rng = random.new(1)
  List.filled_by(2000, _ => {
    bees = colony.draw(edit rng)
    preference = summary.summarize(bees, 0.05).preference
    allowance = if preference is some(found)
        and turning(bees, found.model, 0.05) is :shown(_, given) {
      some(given)
    } else {
      none
    }

    Outcome { preference, allowance, has_caution: significant_pull(bees, 0.05) is not none }
  })
}

fn holds_true_heading(preference: Preference?) -> Bool {
  found = preference else return false
  around = found.arc else return true
  arc_holds(around, 90 * angle.degree, is_line: found.model == :two_ended)
}

test "bees that only fly to a spot always draw a caution, and rarely seem to turn with the pattern" {
  set_time_limit(120s)
  (patterns, turns) = each((half_circle, 0.018), (full_circle, 0.004), (right_angle, 0.026))
  outcomes = trials(bees_in(Room { patterns, to_spot: 1.0 }))
  expect outcomes.all(outcome => outcome.has_caution)
  expect is_about(outcomes, turns, outcome => outcome.allowance is not none)
}

test "bees that only follow the pattern always turn with it, and seldom draw a caution" {
  set_time_limit(120s)
  (patterns, is_two_ended, cautions) = each(
    (half_circle, false, 0.048),
    (full_circle, false, 0.041),
    (right_angle, false, 0.048),
    (half_circle, true, 0.062),
    (full_circle, true, 0.042),
    (right_angle, true, 0.082),
  )
  outcomes = trials(bees_in(Room { patterns }, is_two_ended))
  expect outcomes.all(outcome => outcome.allowance is not none)
  expect is_about(outcomes, cautions, outcome => outcome.has_caution)
  expect is_about(outcomes, 0.95, outcome => holds_true_heading(outcome.allowance))
}

test "with two patterns and one flight each, a line draws a false caution twice as often as the level" {
  set_time_limit(120s)
  outcomes =
    trials(Colony { ..bees_in(Room { patterns: right_angle }, is_two_ended: true), flights: 1 })
  expect is_about(outcomes, 0.106, outcome => outcome.has_caution)
}

test "bees that fly at random seldom get either finding" {
  set_time_limit(120s)
  (patterns, turns, cautions) =
    each((half_circle, 0.024, 0.048), (full_circle, 0.035, 0.05), (right_angle, 0.024, 0.047))
  outcomes =
    trials(Colony { ..bees_in(Room { patterns }), between_bees: 1000.0, within_bee: 1000.0 })
  expect is_about(outcomes, turns, outcome => outcome.allowance is not none)
  expect is_about(outcomes, cautions, outcome => outcome.has_caution)
}

test "six bees with one flight each often can't show that they turn with the pattern" {
  set_time_limit(120s)
  outcomes = trials(Colony { ..bees_in(Room { patterns: half_circle }), bees: 6, flights: 1 })
  expect is_about(outcomes, 0.557, outcome => outcome.allowance is not none)
}

test "the allowance corrects for flights to the room, but only patterns all round do for steering" {
  set_time_limit(120s)
  (room, usual, allowed) = each(
    (Room { patterns: half_circle, to_spot: 0.3 }, 0.647, 0.947),
    (Room { patterns: half_circle, steering: 0.3 }, 0.21, 0.156),
    (Room { patterns: full_circle, steering: 0.3 }, 0.948, 0.945),
  )
  outcomes = trials(bees_in(room))
  expect is_about(outcomes, usual, outcome => holds_true_heading(outcome.preference))
  expect is_about(outcomes, allowed, outcome => holds_true_heading(outcome.allowance))
}
