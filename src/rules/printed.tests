// Picks lines and results out of a report's text, for the tests in this folder.

fn is_about_the_room(line: Str) -> Bool {
  line.starts_with("  ") and (line.contains(" the room") or line.contains(" with the pattern "))
}

pub fn room_lines(text: Str) -> Text { text.lines().filter(is_about_the_room).join("\n") }

pub fn without_room_lines(text: Str) -> Text {
  text.lines().filter(line => not is_about_the_room(line)).join("\n") + "\n"
}

pub fn without_flight_cautions(text: Str) -> List<Str> {
  text.lines().filter(line => not line.contains(" may differ only in flights per bee "))
}

// Flights are counted in the titles, and in the cautions about flights per bee.
pub fn without_flight_counts(text: Str) -> List<Str> {
  without_flight_cautions(text)
    .map(line => if line.contains(": n = ") { line.cut('(').0 } else { line })
}

pub data PrintedPair { first: Text, second: Text, p_value: F64, adjusted: F64, is_different: Bool }

// A row's words are: first, "vs", second, perhaps "all", splits, p, adjusted p and the result.
pub fn printed_pairs(output: Str) -> List<PrintedPair> {
  without_flight_cautions(output).filter(line => line.contains(" vs ")).map(line => {
    words = line.words().filter(word => word != "all")
    numbers = words[3..6].map(word => word.to_float() else panic("these are numbers"))
    PrintedPair {
      first: words[0],
      second: words[2],
      // There are few splits, so the count of those as extreme undoes the rounding of p.
      p_value: (numbers[1] * numbers[0]).round() / numbers[0],
      adjusted: numbers[2],
      is_different: words[6] == "different",
    }
  })
}

// `is_line` is true if `degrees` is no more than one end of a line.
pub data PrintedMean { degrees: F64, is_line: Bool }

// Returns the end that most of a treatment's bees are said to favor, or else its first mean
// heading.
pub fn printed_mean(output: Str, name: Str) -> PrintedMean? {
  section = (output.cut_text("\n{name}: n = ").1 else panic("it has a section")).lines()
  favored = section[3].cut_text("Most bees favor ").1
  mean = (favored else try section[1].cut_text(": ").1).cut_text("°").0
  is_line = section[1].contains("Two-ended") and favored is none
  PrintedMean { degrees: mean.to_float() else panic("a mean is a number"), is_line }
}

// The plain version of a p in a sentence.
pub fn plain_p(p_value: F64) -> Text {
  if p_value < 0.0001 { "p < 0.0001" } else { "p = {p_value.to_fixed(4)}" }
}
