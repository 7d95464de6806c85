// Tells what the pattern does to the bees from what the room does.
import ./angle
import ./bees { Bee }
import ./departure { Departure }
import ./link
import ./significance { Alpha }
import ./summary { Preference }
import ./vector { Vector, without_noise }
import ./von_mises { Model }

// Whether a preference turns with the pattern. `allowance` is what's left of it without the room.
pub type Turning =
  | cannot_tell
  | not_shown(p_value: F64)
  | shown(p_value: F64, allowance: Preference)

// Flights to a spot in the room have exits that don't depend on the pattern, so they add nothing to
// this link on average.
pub fn turning(bees: [Bee], model: Model, alpha: Alpha) -> Turning {
  require bees.size > 0

  // Patterns tell nothing just if they're all the same, apart from half turns for a line.
  claim (result is :cannot_tell) == has_one_pattern(bees, model)
  claim if result is :not_shown(p_value) { not p_value <= alpha }
  claim if result is :shown(p_value, allowance) { p_value <= alpha and allowance.model == model }

  // Bees that always leave by one exit aren't following the pattern, and one bee is no sample.
  claim if has_one_exit(bees) or bees.size == 1 { result is not :shown(_, _) }

  if link.is_constant(bees, model, departure => departure.pattern) { return :cannot_tell }

  prove if has_one_exit(bees) {
    every bee in bees {
      every departure in bee.departures { departure.exit() == bees[0].departures[0].exit() }
    }
  }

  linked = link.vectors(
    bees,
    model,
    departure => departure.exit(),
    departure => angle.wrap(-departure.pattern),
  )
  agrees = supports(vector.mean(linked), vector.mean(summary.bee_vectors(bees, model)))
  p_value = if agrees { summary.doubled_p_value(linked) } else { 1.0 }
  if p_value <= alpha {
    :shown(p_value, summary.describe(linked, model, alpha))
  } else {
    :not_shown(p_value)
  }
}

// A link that points elsewhere is no evidence for the preference that was found.
fn supports(link_mean: Vector, usual_mean: Vector) -> Bool {
  without_noise(link_mean) != vector.zero and link_mean.angle_to(usual_mean) < 90 * angle.degree
}

// Returns the p of the room's pull, but only if the bees are found to favor part of the room.
pub fn significant_pull(bees: [Bee], alpha: Alpha) -> F64? {
  require bees.size > 0

  claim if has_one_heading(bees) or bees.size == 1 { result is none }

  p_value = pull_p_value(bees)
  if p_value <= alpha { p_value } else { none }
}

// Returns the p of the room's pull on the bees. If they ignore the room, their headings from the
// pattern don't depend on how it was set.
pub fn pull_p_value(bees: [Bee]) -> F64 {
  require bees.size > 0

  // Bees that always keep one heading aren't drawn by the room, and one bee is no sample.
  claim if has_one_heading(bees) or bees.size == 1 { result == 1.0 }

  min(pull_in(bees, :single_direction), pull_in(bees, :two_ended))
}

fn pull_in(bees: [Bee], model: Model) -> F64 {
  summary.doubled_p_value(
    link.vectors(bees, model, departure => departure.heading, departure => departure.pattern)
  )
}

spec fn every_flight(bees: [Bee], is_like_first: fn(Departure, Departure) -> Bool) -> Bool {
  bees.size > 0 and every bee in bees {
    every departure in bee.departures { is_like_first(departure, bees[0].departures[0]) }
  }
}

pub spec fn has_one_exit(bees: [Bee]) -> Bool {
  every_flight(
    bees,
    (a, b) => (a.pattern + a.heading - b.pattern - b.heading) % angle.full_turn == 0,
  )
}

pub spec fn has_one_heading(bees: [Bee]) -> Bool {
  every_flight(bees, (a, b) => a.heading == b.heading)
}

spec fn has_one_pattern(bees: [Bee], model: Model) -> Bool {
  every_flight(
    bees,
    (a, b) => a.pattern == b.pattern
      or (model == :two_ended and (a.pattern - b.pattern).abs() == 180 * angle.degree),
  )
}
