// Reads the lab's table, which has a row for each flight.
import csv
import unicode
import ./angle { Angle }

pub data Flight { bee: Name, treatment: Name, departure: Departure, line: Int }

// How a flight left the arena. `heading` is measured from the pattern, and `pattern` from the room.
pub data Departure { heading: Angle, pattern: Angle }

pub fn Departure.new(exit: Angle, pattern: Angle) -> Departure {
  claim result.exit() == exit and result.pattern == pattern

  Departure { heading: angle.heading(exit, pattern), pattern }
}

pub fn Departure.exit(self) -> Angle { angle.wrap(@pattern + @heading) }

// What headings are measured from.
pub type Origin = pattern | room

// From the room, the flights are those that the table would have if every pattern were 0.
pub fn measured_from(origin: Origin, take flights: List<Flight>) -> List<Flight> {
  claim if origin == :pattern { result == flights }
  claim if origin == :room {
    result.size == flights.size and every i, flight in flights {
      result[i] == Flight {
        ..flight,
        departure: Departure { heading: flight.departure.exit(), pattern: 0 },
      }
    }
  }

  if origin == :room {
    for edit flight in flights {
      flight.departure = Departure(flight.departure.exit(), pattern: 0)
    }
  }

  flights
}

// Names are typed by hand, so they're compared by a key that ignores their case.
pub data Name { text: Text, key: Text }

pub fn Name.new(text: Str) -> Name { Name { text, key: unicode.name_key(text) } }

pub type Problem =
  | not_utf8
  | not_csv(csv.ParseError)
  | missing_column(Text)
  | empty_cell(line: Int, column: Text)
  | not_an_angle(line: Int, column: Text, cell: Text)
  | joined_rows(line: Int)
  | no_flights

pub fn Problem.message(self) -> Text {
  match self {
    :not_utf8 => "the file isn't UTF-8 text"
    :not_csv(reason) => "{reason}"
    :missing_column(column) => "the header has no column named {column}"
    :empty_cell(line, column) => "line {line}: {column} is empty"
    :not_an_angle(line, column, cell) =>
      "line {line}: {column} should be a number of degrees, but is \"{cell}\""
    :joined_rows(line) => "line {line}: "
      + `a quote (") joins the rows from here into one. Remove it, or write it as """"`
    :no_flights => "the file has no flights"
  }
}

const columns: List<Text> = ["bee", "treatment", "pattern", "exit"]
const separators: List<csv.Separator> = [',', ';', '\t', '|']

pub fn parse(input: [u8]) -> List<Flight> {
  // The whole input is read, and its flights are passed on as they are.
  claim before read_table(text) { text.bytes == input }
  claim if succeeds { last read_rows(_, _, _) returned rows and result == rows }

  text = input.utf8() else fail Problem.not_utf8
  flights = read_table(text) catch csv.ParseError(reason) { fail Problem.not_csv(reason) }
  if flights.is_empty() { fail Problem.no_flights }
  flights
}

fn read_table(text: Str) -> List<Flight> {
  // The header is the only line with something in it that doesn't become a flight.
  claim if succeeds {
    result.size == text.lines().count(line => not is_blank_line(line, separator_of(text))) - 1
  }

  spec lines = csv.table_of(text.trim_prefix("\u{feff}"), separator_of(text))
  claim if succeeds { result.size == lines.count(row => not is_blank_row(row)) - 1 }

  separator = separator_of(text)
  var reader = csv.reader(text, separator)
  if not next_row(edit reader) { fail Problem.no_flights }

  names = column_names(reader.row)
  for column in columns {
    if not names.has(column) { fail Problem.missing_column(column) }
    if names.count(name => name == column) > 1 {
      fail csv.ParseError { line: reader.line, kind: :duplicate_column }
    }
  }

  if flights_on_lines(reader.row, names, separator) > 0 { fail Problem.joined_rows(reader.line) }
  read_rows(edit reader, names, separator)
}

fn column_names(header: [Text]) -> List<Text> { header.map(name => unicode.name_key(name)) }

// Returns the separator that finds the most of the four columns in the header, so that what's in
// the other columns has no say.
fn separator_of(text: Str) -> csv.Separator {
  best = separators.max_by(separator => {
    var reader = csv.reader(text, separator)
    has_header = next_row(edit reader) catch csv.ParseError(_) { false }
    if has_header { column_names(reader.row).count(name => columns.has(name)) } else { 0 }
  })

  best else panic("there are separators")
}

// Goes to the next row that isn't blank. Spreadsheets save an empty row as a line of separators.
fn next_row(edit reader: csv.Reader) -> Bool {
  proved require not reader.is_exact()

  spec rows = rows_left(old reader)
  claim not reader.is_exact()
  claim if succeeds and result {
    rows == [reader.row.map(cell => cell.bytes)] + rows_left(reader)
  }

  claim if succeeds and not result { rows.is_empty() }

  loop {
    invariant not reader.is_exact() and rows == rows_left(reader)

    spec before = reader
    if not reader.next() { return false }
    spec row = reader.row.map(cell => cell.bytes)
    prove csv.table_of(before.remaining(), before.separator_byte())
      == [row] + csv.table_of(reader.remaining(), reader.separator_byte())
    prove is_blank_row(row) == reader.row.all(cell => cell.is_blank())
    prove rows_left(before)
      == if is_blank_row(row) { rows_left(reader) } else { [row] + rows_left(reader) }

    if not reader.row.all(cell => cell.is_blank()) { return true }
  }
}

fn read_rows(edit reader: csv.Reader, names: [Text], separator: csv.Separator) -> List<Flight> {
  proved require not reader.is_exact()

  // Each row becomes one flight, with that row's names and angles, or else the run stops.
  spec rows = rows_left(old reader)
  claim if succeeds {
    result.size == rows.size and every i in 0..rows.size {
      rows[i].size == names.size and result[i].is_read_from(rows[i], names)
    }
  }

  var flights = List<Flight>()
  loop {
    if not next_row(edit reader) { return flights }
    if reader.row.size != names.size {
      fail csv.ParseError { line: reader.line, kind: :wrong_cell_count }
    }

    if flights_on_lines(reader.row, names, separator) > 1 { fail Problem.joined_rows(reader.line) }
    flights.push(read_flight(reader, names))
  }
}

// To CSV, two stray quotes, such as ditto marks, make one cell of all the rows between them. If a
// row has several lines, this counts those that would pass for flights without its quotes.
fn flights_on_lines(row: [Text], names: [Text], separator: csv.Separator) -> Int {
  if not row.any(cell => cell.has('\n')) { return 0 }

  row.join("{Char(separator)}").lines().count(line => {
    cells = line.split(separator).list()
    cells.size == names.size and ["pattern", "exit"].any(column => {
      angle.parse(unicode.trim(cells[position_of(column, names)])) is not none
    })
  })
}

fn position_of(column: Str, names: [Text]) -> Int {
  names.find_where(name => name == column) else panic("the header has every column")
}

fn read_flight(reader: csv.Reader, names: [Text]) -> Flight {
  spec row = reader.row.map(cell => cell.bytes)
  claim succeeds == is_readable(row, names)
  claim if succeeds {
    result.is_read_from(row, names) and result.line == reader.line
  }

  claim if succeeds {
    result.bee == Name(result.bee.text) and result.treatment == Name(result.treatment.text)
  }

  claim if fails Problem.empty_cell(line, _) | Problem.not_an_angle(line, _, _) {
    line == reader.line
  }

  Flight {
    bee: Name(read_cell(reader, names, "bee")),
    treatment: Name(read_cell(reader, names, "treatment")),
    departure: Departure(
      exit: read_angle(reader, names, "exit"),
      pattern: read_angle(reader, names, "pattern"),
    ),
    line: reader.line,
  }
}

fn read_cell(reader: csv.Reader, names: [Text], column: Str) -> Text {
  cell = unicode.trim(reader.row[position_of(column, names)])
  if cell.is_empty() { fail Problem.empty_cell(reader.line, column) }
  cell
}

fn read_angle(reader: csv.Reader, names: [Text], column: Str) -> Angle {
  cell = read_cell(reader, names, column)
  angle.parse(cell) else fail Problem.not_an_angle(reader.line, column, cell)
}

// The rows that the reader has yet to read, without those whose cells are all blank.
spec fn rows_left(reader: csv.Reader) -> List<List<List<u8>>> {
  csv.table_of(reader.remaining(), reader.separator_byte()).filter(row => not is_blank_row(row))
}

// The table's cells are bytes of any length, and the functions on text have a limit.
spec fn text_of(cell: [u8]) -> Str? {
  if cell.size <= Size.max_items() { cell.utf8() } else { none }
}

spec fn is_blank_row(row: [List<u8>]) -> Bool {
  every cell in row { text_of(cell) is some(text) and text.is_blank() }
}

spec fn is_blank_line(line: Str, separator: u8) -> Bool {
  every cell in csv.cells_of(line.bytes, separator) {
    text_of(cell) is some(text) and text.is_blank() and not cell.has(separator)
  }
}

spec fn cell_of(row: [List<u8>], names: [Text], column: Str) -> Str? {
  cell = try row.get(try names.find_where(name => name == column))
  unicode.trim(try text_of(cell))
}

spec fn angle_of(row: [List<u8>], names: [Text], column: Str) -> Int? {
  angle.angle_in(try cell_of(row, names, column))
}

spec fn is_readable(row: [List<u8>], names: [Text]) -> Bool {
  cell_of(row, names, "bee") is some(bee)
    and bee != ""
    and cell_of(row, names, "treatment") is some(treatment)
    and treatment != ""
    and angle_of(row, names, "exit") is not none
    and angle_of(row, names, "pattern") is not none
}

spec fn Flight.is_read_from(self, row: [List<u8>], names: [Text]) -> Bool {
  cell_of(row, names, "bee") == @bee.text
    and cell_of(row, names, "treatment") == @treatment.text
    and angle_of(row, names, "exit") is some(exit)
    and angle_of(row, names, "pattern") is some(pattern)
    and @departure.pattern == pattern
    and @departure.heading == (exit - pattern).floor_mod(angle.full_turn)
}
