// Tells what the pattern does to the bees from what the room does.
import ./bees { Bee }
import ./link
import ./summary
import ./von_mises { Model }

// Returns the p of the room's pull on the bees. If they ignore the room, their headings from the
// pattern don't depend on how it was set.
pub fn pull_p_value(bees: [Bee]) -> F64 {
  require bees.size > 0

  min(pull_in(bees, :single_direction), pull_in(bees, :two_ended))
}

fn pull_in(bees: [Bee], model: Model) -> F64 {
  summary.doubled_p_value(
    link.vectors(bees, model, departure => departure.heading, departure => departure.pattern)
  )
}
