// Tells what the pattern does to the bees from what the room does.
import ./angle
import ./bees { Bee }
import ./link
import ./summary { Alpha, Preference }
import ./vector { Vector }
import ./von_mises { Model, without_noise }

// Whether a preference turns with the pattern. `allowance` is what's left of it without the room.
pub type Turning =
  | cannot_tell
  | not_shown(p_value: F64)
  | shown(p_value: F64, allowance: Preference)

// Flights to a spot in the room have exits that don't depend on the pattern, so they add nothing to
// this link on average.
pub fn turning(bees: [Bee], model: Model, alpha: Alpha) -> Turning {
  require bees.size > 0

  if link.is_constant(bees, model, departure => departure.pattern) { return :cannot_tell }

  linked = link.vectors(
    bees,
    model,
    departure => departure.exit(),
    departure => angle.wrap(-departure.pattern),
  )
  agrees = supports(vector.mean(linked), vector.mean(summary.bee_vectors(bees, model)))
  p_value = if agrees { summary.doubled_p_value(linked) } else { 1.0 }
  if p_value > alpha { return :not_shown(p_value) }
  :shown(p_value, summary.describe(linked, model, alpha))
}

// A link that points elsewhere is no evidence for the preference that was found.
fn supports(link_mean: Vector, usual_mean: Vector) -> Bool {
  without_noise(link_mean) != vector.zero and link_mean.angle_to(usual_mean) < 90 * angle.degree
}

// Returns the p of the room's pull on the bees. If they ignore the room, their headings from the
// pattern don't depend on how it was set.
pub fn pull_p_value(bees: [Bee]) -> F64 {
  require bees.size > 0

  min(pull_in(bees, :single_direction), pull_in(bees, :two_ended))
}

fn pull_in(bees: [Bee], model: Model) -> F64 {
  summary.doubled_p_value(
    link.vectors(bees, model, departure => departure.heading, departure => departure.pattern)
  )
}
