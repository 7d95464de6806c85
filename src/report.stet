// Puts the results into words. They're decided in findings, compare and shift.
import printf
import unicode
import ./angle { Angle }
import ./bees { Treatment }
import ./compare { Comparison, Shuffling }
import ./ends { Balance }
import ./findings { Findings }
import ./origin { Origin }
import ./room { Turning }
import ./rose
import ./shift { Shift }
import ./significance { Alpha }
import ./summary { Arc, Preference, Summary }
import ./von_mises { Model }

pub fn write(
  treatments: [Findings],
  comparisons: [Comparison],
  alpha: Alpha,
  shuffling: Shuffling,
  origin: Origin,
) -> Text {
  // Only a treatment's section writes or marks an angle.
  claim never uses degrees except [treatment_section]
  claim never uses rose.draw except [treatment_section]

  // Each treatment has its section.
  claim every found in treatments { result.contains(treatment_section(found)) }

  heading = "Headings are measured from the {origin.name}. Significance level: {alpha}.\n"
    + "In a rose, a petal's area shows its share of the bees, and M marks a mean heading.\n"
  var sections = treatments.map(found => treatment_section(found))
  if not comparisons.is_empty() {
    sections.push(comparison_section(comparisons, alpha, shuffling))
  }

  ([heading] + sections).join("\n")
}

fn treatment_section(found: Findings) -> Text {
  // An angle is written or marked only for a significant preference.
  spec is_significant = found.summary.is_significant(found.alpha)
  claim before degrees(_) { is_significant }
  claim before rose.draw(drawn, marks) {
    drawn == found.treatment.bees and marks.is_empty() != is_significant
  }

  claim if not is_significant {
    result
      == title(found.treatment)
        + indent("No significant preference.\n")
        + indent(pull_line(found.room_pull))
        + "\n"
        + indent(model_table(found.summary, found.treatment.bees.size))
        + "\n"
        + indent(rose.draw(found.treatment.bees, []))
  }

  title(found.treatment)
    + indent(preference_lines(found.summary.preference, found.alpha) + ends_line(found.balance))
    + indent(turning_lines(found.turning) + pull_line(found.room_pull))
    + "\n"
    + indent(model_table(found.summary, found.treatment.bees.size))
    + "\n"
    + indent(rose.draw(found.treatment.bees, mean_headings(found.summary.preference)))
}

fn title(treatment: Treatment) -> Text {
  name = printf.replace_control_chars(treatment.name.text)
  bee_count = treatment.bees.size.with_noun("bee", "bees")
  flight_count = treatment.flight_count().with_noun("flight", "flights")
  "{name}: n = {bee_count} ({flight_count})\n"
}

fn mean_headings(preference: Preference?) -> List<Angle> {
  claim result.is_empty() == (preference is none)

  found = preference else return []
  match found.model {
    :single_direction => [found.mean]
    :two_ended => [found.mean, angle.opposite(found.mean)]
  }
}

fn preference_lines(preference: Preference?, alpha: Alpha) -> Text {
  claim (result == "No significant preference.\n") == (preference is none)
  claim if preference is some(given) { result.contains(degrees(given.mean)) }

  found = preference else return "No significant preference.\n"
  label = match found.model {
    :single_direction => "Single-direction preference. Mean heading"
    :two_ended => "Two-ended preference. Mean headings"
  }

  "{label}: {means_in_words(found)}.\n{confidence(alpha)} confidence arc: {confidence_arcs(found)}.\n"
}

fn means_in_words(preference: Preference) -> Text {
  mean_headings(preference).map(mean => degrees(mean)).join(" and ")
}

fn confidence(alpha: Alpha) -> Text {
  percent = (100.0 * (1.0 - alpha)).round_to(12)
  if percent < 100.0 { "{percent}%" } else { "1 − {alpha}" }
}

fn confidence_arcs(preference: Preference) -> Text {
  arc = preference.arc else return "too wide to determine"
  match preference.model {
    :single_direction => span(arc)
    :two_ended => "{span(arc)}, and {span(arc.opposite())}"
  }
}

fn span(arc: Arc) -> Text { "{degrees(arc.from)} to {degrees(arc.to)}" }

fn ends_line(balance: Balance?) -> Text {
  claim result.is_empty() == (balance is none)

  some(Balance { first, second, p_value, finding }) = balance else return ""
  words = match finding {
    :neither => "Neither end is significantly favored"
    :most_bees(end) => "Most bees favor {degrees(end)}"
    :most_that_favor_one(end) => {
      favoring = (first.favoring + second.favoring).with_noun("bee", "bees")
      "Of the {favoring} that favor an end, most favor {degrees(end)}"
    }
  }

  counts = "{first.weight.to_fixed(2)} and {second.weight.to_fixed(2)}"
  "Bees at each end: {counts}. {words} ({p_in_words(p_value)}).\n"
}

fn turning_lines(turning: Turning?) -> Text {
  claim if turning is none { result == "" }

  checked = turning else return ""
  match checked {
    :cannot_tell => "Caution: these pattern angles can't tell the pattern from the room.\n"
    :not_shown(p_value) =>
      "Caution: the preference isn't shown to turn with the pattern ({p_in_words(p_value)}).\n"
    :shown(p_value, allowance) => "The preference turns with the pattern ({p_in_words(p_value)}).\n"
      + "Allowing for the room: {means_in_words(allowance)} (arc {confidence_arcs(allowance)}).\n"
  }
}

fn pull_line(room_pull: F64?) -> Text {
  claim result.is_empty() == (room_pull is none)

  p_value = room_pull else return ""
  "Caution: the bees favor part of the room ({p_in_words(p_value)}). See --from room.\n"
}

fn model_table(found: Summary, bee_count: Int) -> Text {
  var rows: List<List<Text>> = [
    ["model", "mean length", "concentration", "log-likelihood", "p"],
    ["uniform", "", "", decimal(von_mises.uniform_log_likelihood(bee_count))],
  ]
  for model in Model.all {
    evidence = found.evidence(model)
    rows.push([
      model.title,
      evidence.fit.mean_length.to_fixed(3),
      decimal(evidence.fit.concentration),
      decimal(evidence.fit.log_likelihood),
      probability(evidence.p_value),
    ])
  }

  unicode.format_table(rows, [:left, :right, :right, :right, :right])
}

fn comparison_section(comparisons: [Comparison], alpha: Alpha, shuffling: Shuffling) -> Text {
  var rows: List<List<Text>> = [["treatments", "splits", "p", "adjusted p", "result"]]
  for pair in comparisons {
    rows.push([
      pair_name(pair),
      if pair.tally.is_exact { "all {pair.tally.tried}" } else { "{pair.tally.tried}" },
      probability(pair.tally.p_value()),
      probability(pair.adjusted_p_value),
      pair.verdict(alpha).title,
    ])
  }

  var body = unicode.format_table(rows, [:left, :right, :right, :right])
  for pair in comparisons {
    if pair.may_differ_only_in_flights(alpha) { body.add(flights_per_bee_caution(pair)) }
  }

  if compare.has_too_few_shuffles(comparisons, shuffling, alpha) {
    body.add("With so few shuffles, no pair could be significant. Raise --shuffles.\n")
  }

  "Comparisons, by shuffling whole bees (seed {shuffling.seed})\n" + indent(body)
}

fn pair_name(pair: Comparison) -> Text { "{pair.first.name} vs {pair.second.name}" }

fn flights_per_bee_caution(pair: Comparison) -> Text {
  name = printf.replace_control_chars(pair_name(pair))
  means = [pair.first, pair.second].map(side => side.flights_per_bee().round_to(1).to_fixed(1))
  "Caution: {name} may differ only in flights per bee ({means.join(" and ")}).\n"
}

// These follow the comparisons, in the same order.
pub fn shift_lines(treatments: [Findings]) -> Text {
  // Each pair's line is made from its own findings.
  claim result
    == compare.pairs_below(treatments.size)
      .map(((a, b)) => shift_line(treatments[a], treatments[b]))
      .join("")
  claim if treatments.size < 2 { result == "" }

  compare.pairs_below(treatments.size)
    .map(((a, b)) => shift_line(treatments[a], treatments[b]))
    .join("")
}

// Without a preference there's no mean to subtract, and any shift would give a direction away.
fn shift_line(from: Findings, to: Findings) -> Text {
  claim result.is_empty() == (shift.bearing(from) is none or shift.bearing(to) is none)
  claim if shift.bearing(from) is some(start) and shift.bearing(to) is some(end) {
    result.contains(shift_in_words(shift.between(start, end)))
  }

  (some(start), some(end)) = (shift.bearing(from), shift.bearing(to)) else return ""
  names = printf.replace_control_chars("{from.treatment.name.text} to {to.treatment.name.text}")
  "  Shift from {names}: {shift_in_words(shift.between(start, end))}.\n"
}

fn shift_in_words(turn: Shift) -> Text {
  sign = if turn.tenths > 0 { "+" } else if turn.tenths < 0 { "-" } else { "" }
  "{sign}{tenths_in_words(turn.tenths.abs())}" + if turn.is_as_lines { " (as lines)" } else { "" }
}

// It's wrapped after it's rounded, so that 359.96° doesn't print as 360.0°.
fn degrees(direction: Angle) -> Text { tenths_in_words(angle.to_tenths(direction) % 3600) }

fn tenths_in_words(tenths: Size) -> Text { "{tenths / 10}.{tenths % 10}°" }

fn decimal(number: F64) -> Text {
  if number == F64.infinity() { "infinite" } else { number.round_to(2).to_fixed(2) }
}

const smallest_printed_p = 0.0001

fn probability(p_value: F64) -> Text {
  if p_value < smallest_printed_p { "<{smallest_printed_p}" } else { p_value.to_fixed(4) }
}

fn p_in_words(p_value: F64) -> Text {
  if p_value < smallest_printed_p {
    "p < {smallest_printed_p}"
  } else {
    "p = {probability(p_value)}"
  }
}

fn indent(text: Str) -> Text {
  text.lines().map(line => "  {line}".trim_end() + "\n").join("")
}
