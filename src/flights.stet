// Reads the lab's table, which has a row for each flight.
import csv
import unicode
import ./angle { Angle }

pub data Flight {
  bee: Name,
  treatment: Name,
  heading: Angle,  // This is relative to the pattern.
  line: Int,
}

// Names are typed by hand, so they're compared by a key that ignores their case.
pub data Name { text: Text, key: Text }

pub fn Name.new(text: Str) -> Name { Name { text, key: unicode.name_key(text) } }

pub type Problem =
  | not_utf8
  | not_csv(csv.ParseError)
  | missing_column(Text)
  | empty_cell(line: Int, column: Text)
  | not_an_angle(line: Int, column: Text, cell: Text)
  | no_flights

pub fn Problem.message(self) -> Text {
  match self {
    :not_utf8 => "the file isn't UTF-8 text"
    :not_csv(reason) => "{reason}"
    :missing_column(column) => "the header has no column named {column}"
    :empty_cell(line, column) => "line {line}: {column} is empty"
    :not_an_angle(line, column, cell) =>
      "line {line}: {column} should be a number of degrees, but is \"{cell}\""
    :no_flights => "the file has no flights"
  }
}

const columns: List<Text> = ["bee", "treatment", "pattern", "exit"]

pub fn parse(input: [u8]) -> List<Flight> {
  // The whole input is read, and its flights are passed on as they are.
  claim before read_table(text) { text.bytes == input }
  claim if succeeds { last read_rows(_) returned rows and result == rows }

  text = input.utf8() else fail Problem.not_utf8
  if text.is_blank() { fail Problem.no_flights }

  flights = read_table(text) catch csv.ParseError(reason) { fail Problem.not_csv(reason) }
  if flights.is_empty() { fail Problem.no_flights }
  flights
}

fn read_table(text: Str) -> List<Flight> {
  // No row is lost between the header and the first flight.
  spec lines = csv.table_of(text.trim_prefix("\u{feff}"), csv.guess_separator(text))
  claim if succeeds {
    result.size == lines[min(1, lines.size)..].count(row => not is_blank_row(row))
  }

  var reader = csv.named_reader(text, csv.guess_separator(text))
  reader.rename_columns(name => unicode.name_key(name))
  for column in columns {
    if not reader.names.has(column) { fail Problem.missing_column(column) }
  }

  read_rows(edit reader)
}

fn read_rows(edit reader: csv.Reader) -> List<Flight> {
  proved require not reader.is_exact()

  // Each row becomes one flight, with that row's names and angles, or else the run stops.
  spec rows = rows_left(old reader)
  claim if succeeds {
    result.size == rows.size
      and every i in 0..rows.size { result[i].is_read_from(rows[i], (old reader).names) }
  }

  var flights = List<Flight>()
  loop {
    invariant not reader.is_exact() and reader.names == (old reader).names
    invariant flights.size <= rows.size and rows[flights.size..] == rows_left(reader)
    invariant every i in 0..flights.size { flights[i].is_read_from(rows[i], reader.names) }

    spec before = reader
    if not reader.next() { return flights }
    spec row = reader.row.map(cell => cell.bytes)
    prove csv.table_of(before.remaining(), before.separator_byte())
      == [row] + csv.table_of(reader.remaining(), reader.separator_byte())
    prove is_blank_row(row) == reader.row.all(cell => cell.is_blank())
    prove rows_left(before)
      == if is_blank_row(row) { rows_left(reader) } else { [row] + rows_left(reader) }

    // Spreadsheets save an empty row as a line of separators.
    if reader.row.all(cell => cell.is_blank()) { continue }
    prove rows[flights.size] == row
    flights.push(read_flight(reader))
  }
}

fn read_flight(reader: csv.Reader) -> Flight {
  spec row = reader.row.map(cell => cell.bytes)
  claim succeeds == is_readable(row, reader.names)
  claim if succeeds {
    result.is_read_from(row, reader.names) and result.line == reader.line
  }

  claim if succeeds {
    result.bee == Name(result.bee.text) and result.treatment == Name(result.treatment.text)
  }

  claim if fails Problem.empty_cell(line, _) | Problem.not_an_angle(line, _, _) {
    line == reader.line
  }

  Flight {
    bee: Name(read_cell(reader, "bee")),
    treatment: Name(read_cell(reader, "treatment")),
    heading: angle.heading(
      exit: read_angle(reader, "exit"),
      pattern: read_angle(reader, "pattern"),
    ),
    line: reader.line,
  }
}

fn read_cell(reader: csv.Reader, column: Str) -> Text {
  cell = unicode.trim(reader.get(column) else panic("the header has every column"))
  if cell.is_empty() { fail Problem.empty_cell(reader.line, column) }
  cell
}

fn read_angle(reader: csv.Reader, column: Str) -> Angle {
  cell = read_cell(reader, column)
  angle.parse(cell) else fail Problem.not_an_angle(reader.line, column, cell)
}

// The rows that the reader has yet to read, without those whose cells are all blank.
spec fn rows_left(reader: csv.Reader) -> List<List<List<u8>>> {
  csv.table_of(reader.remaining(), reader.separator_byte()).filter(row => not is_blank_row(row))
}

// The table's cells are bytes of any length, and the functions on text have a limit.
spec fn text_of(cell: [u8]) -> Str? {
  if cell.size <= Size.max_items() { cell.utf8() } else { none }
}

spec fn is_blank_row(row: [List<u8>]) -> Bool {
  every cell in row { text_of(cell) is some(text) and text.is_blank() }
}

spec fn cell_of(row: [List<u8>], names: [Text], column: Str) -> Str? {
  cell = try row.get(try names.find_where(name => name == column))
  unicode.trim(try text_of(cell))
}

spec fn angle_of(row: [List<u8>], names: [Text], column: Str) -> Int? {
  angle.angle_in(try cell_of(row, names, column))
}

spec fn is_readable(row: [List<u8>], names: [Text]) -> Bool {
  cell_of(row, names, "bee") is some(bee)
    and bee != ""
    and cell_of(row, names, "treatment") is some(treatment)
    and treatment != ""
    and angle_of(row, names, "exit") is not none
    and angle_of(row, names, "pattern") is not none
}

spec fn Flight.is_read_from(self, row: [List<u8>], names: [Text]) -> Bool {
  cell_of(row, names, "bee") == @bee.text
    and cell_of(row, names, "treatment") == @treatment.text
    and angle_of(row, names, "exit") is some(exit)
    and angle_of(row, names, "pattern") is some(pattern)
    and @heading == (exit - pattern).floor_mod(angle.full_turn)
}
