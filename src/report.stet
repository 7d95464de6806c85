// Puts the results into words.
import printf
import unicode
import ./angle { Angle }
import ./bees { Bee, Treatment }
import ./compare { Comparison, Shuffling }
import ./ends
import ./flights { Name, Origin }
import ./room
import ./rose
import ./shift { Bearing, Shift }
import ./summary { Alpha, Arc, Preference, Summary }
import ./von_mises { Model }

pub fn write(
  treatments: [Treatment],
  alpha: Alpha,
  shuffling: Shuffling,
  origin: Origin = :pattern,
) -> Text {
  // Wherever it is in the report, an angle is written or marked only for a significant preference.
  claim before degrees(_) {
    last summary.summarize(_, _) returned found and found.is_significant(alpha)
  }

  claim before rose.draw(drawn, marks) {
    last summary.summarize(summarized, _) returned found
      and summarized == drawn
      and marks.is_empty() != found.is_significant(alpha)
  }

  // Bees are counted at the ends of a line only if it's their own two-ended preference.
  claim before ends.balance(counted, _, _) {
    last summary.summarize(summarized, _) returned found
      and summarized == counted
      and found.preference?.model == Model.two_ended
  }

  // It's the treatment's own preference that's checked against the room, in its own model.
  claim before room.turning(checked, model, level) {
    level == alpha
      and last summary.summarize(summarized, _) returned found
      and summarized == checked
      and found.preference?.model == model
  }

  // Each treatment has its section, at the level that was asked for.
  claim every treatment in treatments {
    result.contains(treatment_section(treatment, alpha, origin))
  }

  heading = "Headings are measured from the {origin.name}. Significance level: {alpha}.\n"
    + "In a rose, a petal's area shows its share of the bees, and M marks a mean heading.\n"
  var sections = treatments.map(treatment => treatment_section(treatment, alpha, origin))
  if treatments.size > 1 {
    sections.push(comparison_section(compare.all_pairs(treatments, shuffling), alpha, shuffling))
  }

  ([heading] + sections).join("\n")
}

fn treatment_section(treatment: Treatment, alpha: Alpha, origin: Origin) -> Text {
  spec summarized = summary.summarize(treatment.bees, alpha)
  claim if not summarized.is_significant(alpha) {
    result
      == title(treatment)
        + indent("No significant preference.\n")
        + indent(if origin == :pattern { pull_line(treatment.bees, alpha) } else { "" })
        + "\n"
        + indent(model_table(summarized, treatment.bees.size))
        + "\n"
        + indent(rose.draw(treatment.bees, []))
  }

  found = summary.summarize(treatment.bees, alpha)
  title(treatment)
    + indent(
      preference_lines(found.preference, alpha) + ends_line(treatment.bees, found.preference, alpha)
    )
    + indent(room_lines(treatment.bees, found.preference, alpha, origin))
    + "\n"
    + indent(model_table(found, treatment.bees.size))
    + "\n"
    + indent(rose.draw(treatment.bees, mean_headings(found.preference)))
}

fn title(treatment: Treatment) -> Text {
  name = printf.replace_control_chars(treatment.name.text)
  bee_count = treatment.bees.size.with_noun("bee", "bees")
  flight_count = treatment.flight_count().with_noun("flight", "flights")
  "{name}: n = {bee_count} ({flight_count})\n"
}

fn mean_headings(preference: Preference?) -> List<Angle> {
  claim result.is_empty() == (preference is none)

  found = preference else return []
  match found.model {
    :single_direction => [found.mean]
    :two_ended => [found.mean, angle.opposite(found.mean)]
  }
}

fn preference_lines(preference: Preference?, alpha: Alpha) -> Text {
  claim (result == "No significant preference.\n") == (preference is none)
  claim if preference is some(given) { result.contains(degrees(given.mean)) }

  found = preference else return "No significant preference.\n"
  label = match found.model {
    :single_direction => "Single-direction preference. Mean heading"
    :two_ended => "Two-ended preference. Mean headings"
  }

  "{label}: {means_in_words(found)}.\n{confidence(alpha)} confidence arc: {confidence_arcs(found)}.\n"
}

fn means_in_words(preference: Preference) -> Text {
  mean_headings(preference).map(mean => degrees(mean)).join(" and ")
}

fn confidence(alpha: Alpha) -> Text {
  percent = (100.0 * (1.0 - alpha)).round_to(12)
  if percent < 100.0 { "{percent}%" } else { "1 − {alpha}" }
}

fn confidence_arcs(preference: Preference) -> Text {
  arc = preference.arc else return "too wide to determine"
  match preference.model {
    :single_direction => span(arc)
    :two_ended => "{span(arc)}, and {span(arc.opposite())}"
  }
}

fn span(arc: Arc) -> Text { "{degrees(arc.from)} to {degrees(arc.to)}" }

// A few stray bees are enough to make a line, so this says how evenly its ends are used.
fn ends_line(bees: [Bee], preference: Preference?, alpha: Alpha) -> Text {
  claim result.is_empty() == (preference?.model != Model.two_ended)

  some(Preference { model: :two_ended, mean, .. }) = preference else return ""
  ends.Balance { first, second, p_value, finding } = ends.balance(bees, mean, alpha)
  words = match finding {
    :neither => "Neither end is significantly favored"
    :most_bees(end) => "Most bees favor {degrees(end)}"
    :most_that_favor_one(end) => {
      favoring = (first.favoring + second.favoring).with_noun("bee", "bees")
      "Of the {favoring} that favor an end, most favor {degrees(end)}"
    }
  }

  counts = "{first.weight.to_fixed(2)} and {second.weight.to_fixed(2)}"
  "Bees at each end: {counts}. {words} ({p_in_words(p_value)}).\n"
}

fn room_lines(bees: [Bee], preference: Preference?, alpha: Alpha, origin: Origin) -> Text {
  // The report from the room has none of these, and without a preference there's no direction.
  claim if origin == :room { result == "" }
  claim if origin == :pattern and preference is none { result == pull_line(bees, alpha) }

  if origin == :room { return "" }

  found = preference else return pull_line(bees, alpha)
  turning_lines(room.turning(bees, found.model, alpha)) + pull_line(bees, alpha)
}

fn turning_lines(turning: room.Turning) -> Text {
  match turning {
    :cannot_tell => "Caution: these pattern angles can't tell the pattern from the room.\n"
    :not_shown(p_value) =>
      "Caution: the preference isn't shown to turn with the pattern ({p_in_words(p_value)}).\n"
    :shown(p_value, allowance) => "The preference turns with the pattern ({p_in_words(p_value)}).\n"
      + "Allowing for the room: {means_in_words(allowance)} (arc {confidence_arcs(allowance)}).\n"
  }
}

fn pull_line(bees: [Bee], alpha: Alpha) -> Text {
  claim if room.has_one_heading(bees) { result == "" }

  p_value = room.significant_pull(bees, alpha) else return ""
  "Caution: the bees favor part of the room ({p_in_words(p_value)}). See --from room.\n"
}

fn model_table(found: Summary, bee_count: Int) -> Text {
  var rows: List<List<Text>> = [
    ["model", "mean length", "concentration", "log-likelihood", "p"],
    ["uniform", "", "", decimal(von_mises.uniform_log_likelihood(bee_count))],
  ]
  for model in Model.all {
    evidence = found.evidence(model)
    rows.push([
      model.title,
      evidence.fit.mean_length.to_fixed(3),
      decimal(evidence.fit.concentration),
      decimal(evidence.fit.log_likelihood),
      probability(evidence.p_value),
    ])
  }

  unicode.format_table(rows, [:left, :right, :right, :right, :right])
}

fn comparison_section(comparisons: [Comparison], alpha: Alpha, shuffling: Shuffling) -> Text {
  var rows: List<List<Text>> = [["treatments", "splits", "p", "adjusted p", "result"]]
  for pair in comparisons {
    rows.push([
      pair_name(pair),
      if pair.tally.is_exact { "all {pair.tally.tried}" } else { "{pair.tally.tried}" },
      probability(pair.tally.p_value()),
      probability(pair.adjusted_p_value),
      pair.verdict(alpha).title,
    ])
  }

  var body = unicode.format_table(rows, [:left, :right, :right, :right])
  for pair in comparisons {
    if pair.may_differ_only_in_flights(alpha) { body.add(flights_per_bee_caution(pair)) }
  }

  if compare.has_too_few_shuffles(comparisons, shuffling, alpha) {
    body.add("With so few shuffles, no pair could be significant. Raise --shuffles.\n")
  }

  "Comparisons, by shuffling whole bees (seed {shuffling.seed})\n" + indent(body)
}

fn pair_name(pair: Comparison) -> Text { "{pair.first.name} vs {pair.second.name}" }

fn flights_per_bee_caution(pair: Comparison) -> Text {
  name = printf.replace_control_chars(pair_name(pair))
  means = [pair.first, pair.second].map(side => side.flights_per_bee().round_to(1).to_fixed(1))
  "Caution: {name} may differ only in flights per bee ({means.join(" and ")}).\n"
}

// These follow the comparisons, in the same order.
pub fn shift_lines(treatments: [Treatment], alpha: Alpha) -> Text {
  // Each pair's line is made from its own names, and its own bearings at this level.
  claim result
    == compare.pairs_below(treatments.size)
      .map(
        ((a, b)) => shift_line(
          treatments[a].name,
          shift.bearing(treatments[a].bees, alpha),
          treatments[b].name,
          shift.bearing(treatments[b].bees, alpha),
        )
      )
      .join("")
  claim if treatments.size < 2 { result == "" }

  bearings = treatments.map(treatment => shift.bearing(treatment.bees, alpha))
  compare.pairs_below(treatments.size)
    .map(((a, b)) => shift_line(treatments[a].name, bearings[a], treatments[b].name, bearings[b]))
    .join("")
}

// Without a preference there's no mean to subtract, and any shift would give a direction away.
fn shift_line(from: Name, first: Bearing?, to: Name, second: Bearing?) -> Text {
  claim result.is_empty() == (first is none or second is none)
  claim if first is some(start) and second is some(end) {
    result.contains(shift_in_words(shift.between(start, end)))
  }

  (some(start), some(end)) = (first, second) else return ""
  names = printf.replace_control_chars("{from.text} to {to.text}")
  "  Shift from {names}: {shift_in_words(shift.between(start, end))}.\n"
}

fn shift_in_words(turn: Shift) -> Text {
  sign = if turn.tenths > 0 { "+" } else if turn.tenths < 0 { "-" } else { "" }
  size = turn.tenths.abs()
  "{sign}{size / 10}.{size % 10}°" + if turn.is_as_lines { " (as lines)" } else { "" }
}

// It's wrapped after it's rounded, so that 359.96° doesn't print as 360.0°.
fn degrees(direction: Angle) -> Text {
  tenth = angle.degree / 10
  tenths = angle.wrap(direction + tenth / 2) / tenth
  "{tenths / 10}.{tenths % 10}°"
}

fn decimal(number: F64) -> Text {
  if number == F64.infinity() { "infinite" } else { number.round_to(2).to_fixed(2) }
}

const smallest_printed_p = 0.0001

fn probability(p_value: F64) -> Text {
  if p_value < smallest_printed_p { "<{smallest_printed_p}" } else { p_value.to_fixed(4) }
}

fn p_in_words(p_value: F64) -> Text {
  if p_value < smallest_printed_p {
    "p < {smallest_printed_p}"
  } else {
    "p = {probability(p_value)}"
  }
}

fn indent(text: Str) -> Text {
  text.lines().map(line => "  {line}".trim_end() + "\n").join("")
}
