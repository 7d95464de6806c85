// Reads the lab's table, which has a row for each flight.
import csv
import unicode
import ./angle { Angle }

pub data Flight {
  bee: Name,
  treatment: Name,
  heading: Angle,  // This is relative to the pattern.
  line: Int,
}

// Names are typed by hand, so they're compared by a key that ignores their case.
pub data Name { text: Text, key: Text }

pub fn Name.new(text: Str) -> Name { Name { text, key: unicode.name_key(text) } }

pub type Problem =
  | not_utf8
  | not_csv(csv.ParseError)
  | missing_column(Text)
  | empty_cell(line: Int, column: Text)
  | not_an_angle(line: Int, column: Text, cell: Text)
  | no_flights

pub fn Problem.message(self) -> Text {
  match self {
    :not_utf8 => "the file isn't UTF-8 text"
    :not_csv(reason) => "{reason}"
    :missing_column(column) => "the header has no column named {column}"
    :empty_cell(line, column) => "line {line}: {column} is empty"
    :not_an_angle(line, column, cell) =>
      "line {line}: {column} should be a number of degrees, but is \"{cell}\""
    :no_flights => "the file has no flights"
  }
}

const columns: List<Text> = ["bee", "treatment", "pattern", "exit"]

pub fn parse(input: [u8]) -> List<Flight> {
  text = input.utf8() else fail Problem.not_utf8
  if text.is_blank() { fail Problem.no_flights }

  flights = read_rows(text) catch csv.ParseError(reason) { fail Problem.not_csv(reason) }
  if flights.is_empty() { fail Problem.no_flights }
  flights
}

fn read_rows(text: Str) -> List<Flight> {
  var reader = csv.named_reader(text, csv.guess_separator(text))
  reader.rename_columns(name => unicode.name_key(name))
  for column in columns {
    if not reader.names.has(column) { fail Problem.missing_column(column) }
  }

  var flights = List<Flight>()
  while reader.next() {
    // Spreadsheets save an empty row as a line of separators.
    if reader.row.all(cell => cell.is_blank()) { continue }
    flights.push(Flight {
      bee: Name(read_cell(reader, "bee")),
      treatment: Name(read_cell(reader, "treatment")),
      heading: angle.heading(
        exit: read_angle(reader, "exit"),
        pattern: read_angle(reader, "pattern"),
      ),
      line: reader.line,
    })
  }

  flights
}

fn read_cell(reader: csv.Reader, column: Str) -> Text {
  cell = unicode.trim(reader.get(column) else panic("the header has every column"))
  if cell.is_empty() { fail Problem.empty_cell(reader.line, column) }
  cell
}

fn read_angle(reader: csv.Reader, column: Str) -> Angle {
  cell = read_cell(reader, column)
  angle.parse(cell) else fail Problem.not_an_angle(reader.line, column, cell)
}
