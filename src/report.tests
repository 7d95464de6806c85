// The report's numbers, labels and names. The tests of its rules are in rules/, and use the helpers
// here.
import ./bees { Bee }
import ./samples { bee, named, one_flight_each }

pub const usual = Shuffling { count: 9999, seed: 1 }

pub fn report_on(
  treatments: [Treatment],
  alpha: Alpha = 0.05,
  shuffling: Shuffling = usual,
) -> Text {
  found = treatments.map(treatment => Findings(treatment, alpha, :pattern))
  write(found, compare.all_pairs(treatments, shuffling), alpha, shuffling, :pattern)
}

pub fn section_of(bees: [Bee], alpha: Alpha = 0.05, origin: Origin = :pattern) -> Text {
  treatment_section(Findings(named("uv", bees), alpha, origin))
}

// Each heading is the only flight of a bee.
pub fn section_with(headings: [Int]) -> Text { section_of(one_flight_each(headings)) }

pub fn comparison_table(pairs: [Comparison], alpha: Alpha, shuffling: Shuffling) -> Text {
  comparison_section(pairs, alpha, shuffling)
}

pub fn two_treatments(first_name: Str) -> List<Treatment> {
  [
    named(first_name, one_flight_each([350, 0, 5, 10])),
    named("uv", one_flight_each([80, 90, 95, 100])),
  ]
}

test "an angle is rounded to a tenth, and never reaches 360" {
  expect degrees(12_349_999) == "12.3°" and degrees(12_350_000) == "12.4°"
  expect degrees(359_960_000) == "0.0°"
}

test "a tiny p-value isn't shown as zero" {
  expect probability(0.00004) == "<0.0001" and probability(0.0001) == "0.0001"
}

test "an arc that can't be determined is said to be so" {
  preference = Preference { model: :single_direction, mean: 0, arc: none }
  expect preference_lines(preference, 0.001)
    .ends_with("\n99.9% confidence arc: too wide to determine.\n")
}

test "an arc is labeled with its own confidence" {
  (alpha, label) = each((0.01, "99%"), (0.05, "95%"), (0.1, "90%"), (0.7, "30%"))
  expect preference_lines(Preference { model: :single_direction, mean: 0, arc: none }, alpha)
    .contains("\n{label} confidence arc")
}

test "no arc is labeled as certain" {
  expect preference_lines(Preference { model: :single_direction, mean: 0, arc: none }, 1e-20)
    .contains("\n1 − 1e-20 confidence arc")
}

test "an allowance whose arc can't be found says so" {
  (model, means) = each((Model.single_direction, "0.0°"), (Model.two_ended, "0.0° and 180.0°"))
  expect turning_lines(:shown(0.00001, Preference { model, mean: 0, arc: none }))
    == "The preference turns with the pattern (p < 0.0001).\n"
      + "Allowing for the room: {means} (arc too wide to determine).\n"
}

test "a treatment's name can't control the terminal" {
  expect not report_on(two_treatments("a\u{1b}[2Jb")).contains("\u{1b}")
}

test "a treatment's name can't control the terminal or break the line in a shift" {
  treatments = two_treatments("a\u{1b}[2J\nb")
  expect shift_lines(treatments.map(treatment => Findings(treatment, 0.05, :pattern)))
    == "  Shift from a\u{fffd}[2J\u{fffd}b to uv: +90.0°.\n"
}

test "a name in a caution can't control the terminal, or start a line" {
  dim = named("a\u{1b}[2J\nb", one_flight_each([150, 170]))
  expect report_on([dim, named("uv", List.filled_by(8, i => bee([10 + 5 * i, 30 + 5 * i])))])
    .contains("Caution: a\u{fffd}[2J\u{fffd}b vs uv may")
}
