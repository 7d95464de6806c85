// Puts the results into words.
import printf
import ./bees { Treatment }

pub fn write(treatments: [Treatment]) -> Text {
  treatments.map(treatment => treatment_section(treatment)).join("\n")
}

fn treatment_section(treatment: Treatment) -> Text {
  name = printf.replace_control_chars(treatment.name)
  bee_count = treatment.bees.size.with_noun("bee", "bees")
  flight_count = treatment.flight_count().with_noun("flight", "flights")
  "{name}: n = {bee_count} ({flight_count})\n"
}
