// Reads the lab's table, which has a row for each flight.
import csv
import unicode
import ./angle { Angle }
import ./departure { Departure }

pub data Flight { bee: Name, treatment: Name, departure: Departure, line: Int }

// Names are typed by hand, so they're compared by a key that ignores their case.
pub data Name { text: Text, key: Text }

pub fn Name.new(text: Str) -> Name { Name { text, key: unicode.name_key(text) } }

pub type Problem =
  | not_utf8
  | not_csv(csv.ParseError)
  | missing_column(Text)
  | empty_cell(line: Int, column: Text)
  | only_dittos(line: Int, column: Text)
  | not_an_angle(line: Int, column: Text, cell: Text)
  | line_break_in_quotes(line: Int)
  | no_flights

pub fn Problem.message(self) -> Text {
  match self {
    :not_utf8 => "the file isn't UTF-8 text"
    // The reader's own advice is to double the quote, which would only save a ditto mark.
    :not_csv(reason) if reason.kind is :bare_quote | :text_after_quote =>
      "{reason}. If it's a ditto mark, write the value out instead"
    :not_csv(reason) => "{reason}"
    :missing_column(column) => "the header has no column named {column}"
    :empty_cell(line, column) => "line {line}: {column} is empty"
    :only_dittos(line, column) => "line {line}: {column} has only ditto marks. Write the name out"
    :not_an_angle(line, column, cell) =>
      "line {line}: {column} should be a number of degrees, but is \"{cell}\""
    :line_break_in_quotes(line) =>
      "line {line}: a quote (\") isn't closed on its line. Each row has to be one line"
    :no_flights => "the file has no flights"
  }
}

const columns: List<Text> = ["bee", "treatment", "pattern", "exit"]
const separators: List<csv.Separator> = [',', ';', '\t', '|']

// A row is one line. To CSV, two ditto marks would make one cell of all the lines between them.
data Row { line: Int, cells: List<Text> }

pub fn parse(input: [u8]) -> List<Flight> {
  // The whole input is read, and its flights are passed on as they are.
  claim before read_table(lines, _) { input.utf8() is some(whole) and lines == whole.lines() }
  claim if succeeds { last read_rows(_, _, _, _) returned rows and result == rows }

  text = input.utf8() else fail Problem.not_utf8
  all_lines = text.lines()
  flights = read_table(all_lines, separator_of(all_lines))
  if flights.is_empty() { fail Problem.no_flights }
  flights
}

fn read_table(lines: [Str], separator: csv.Separator) -> List<Flight> {
  // The header is the only line with something in it that doesn't become a flight.
  claim if succeeds {
    result.size == lines.count(line => not is_blank_line(line, separator)) - 1
  }

  header = first_row(lines, separator) else fail Problem.no_flights
  names = column_names(header)
  for column in columns {
    if not names.has(column) { fail Problem.missing_column(column) }
    if names.count(name => name == column) > 1 { fail csv_problem(header.line, :duplicate_column) }
  }

  read_rows(lines, header.line, names, separator)
}

fn csv_problem(line: Int, kind: csv.ErrorKind) -> Problem {
  :not_csv(csv.ParseError { line, kind })
}

fn column_names(header: Row) -> List<Text> { header.cells.map(name => unicode.name_key(name)) }

// Returns the separator that finds the most of the four columns in the header, so that what's in
// the other columns has no say. A line break in quotes is refused here, since no separator mends
// it.
fn separator_of(lines: [Str]) -> csv.Separator {
  best = separators.max_by(separator => {
    header = first_row(lines, separator) catch Problem.not_csv(_) { none }
    if header is some(row) { column_names(row).count(name => columns.has(name)) } else { 0 }
  })

  best else panic("there are separators")
}

fn first_row(lines: [Str], separator: csv.Separator) -> Row? {
  claim if succeeds and result is some(row) {
    1 <= row.line <= lines.size
      and lines[..row.line].count(line => not is_blank_line(line, separator)) == 1
  }

  for at, line in lines {
    if read_row(line, at + 1, separator) is some(row) { return row }
  }

  none
}

// Returns none for a blank row. Spreadsheets save an empty row as a line of separators.
fn read_row(text: Str, line: Int, separator: csv.Separator) -> Row? {
  claim if succeeds { (result is none) == is_blank_line(text, separator) }
  claim if succeeds and result is some(row) {
    row.line == line and row.cells.map(cell => cell.bytes) == cells_in(text, separator)
  }

  // The usual reader would drop a byte-order mark from every line.
  var reader = csv.reader_with_blank_lines(text, separator)
  _ = reader.next() catch e {
    if e.kind == :unclosed_quote { fail Problem.line_break_in_quotes(line) }
    fail csv_problem(line, e.kind)
  }

  // A lone CR is a line break too, and the reader only lets it through inside quotes.
  if text.has('\r') { fail Problem.line_break_in_quotes(line) }

  // A quoted tab is white space, but it's also how two ditto marks read between tabs.
  if reader.row.all(cell => cell.is_blank() and not cell.has(separator)) { return none }
  Row { line, cells: reader.row }
}

fn read_rows(
  lines: [Str],
  header_line: Int,
  names: [Text],
  separator: csv.Separator,
) -> List<Flight> {
  require 0 <= header_line <= lines.size

  // Each line becomes one flight, with that line's number, names and angles, or else the run stops.
  spec filled = filled_lines(lines, header_line, lines.size, separator)
  claim if succeeds {
    result.size == filled.size and every i, at in filled {
      result[i].line == at + 1 and result[i].is_read_from(cells_in(lines[at], separator), names)
    }
  }

  var flights = List<Flight>()
  for at in header_line..lines.size {
    row = read_row(lines[at], at + 1, separator) else continue
    if row.cells.size != names.size { fail csv_problem(row.line, :wrong_cell_count) }
    flights.push(read_flight(row, names))
  }

  flights
}

fn position_of(column: Str, names: [Text]) -> Int {
  names.find_where(name => name == column) else panic("the header has every column")
}

fn read_flight(row: Row, names: [Text]) -> Flight {
  proved require row.cells.size == names.size

  spec cells = row.cells.map(cell => cell.bytes)
  claim succeeds == is_readable(cells, names)
  claim if succeeds {
    result.is_read_from(cells, names) and result.line == row.line
  }

  claim if succeeds {
    result.bee == Name(result.bee.text) and result.treatment == Name(result.treatment.text)
  }

  claim if fails Problem.empty_cell(line, _)
      | Problem.only_dittos(line, _)
      | Problem.not_an_angle(line, _, _) {
    line == row.line
  }

  Flight {
    bee: read_name(row, names, "bee"),
    treatment: read_name(row, names, "treatment"),
    departure: Departure(
      exit: read_angle(row, names, "exit"),
      pattern: read_angle(row, names, "pattern"),
    ),
    line: row.line,
  }
}

fn read_cell(row: Row, names: [Text], column: Str) -> Text {
  cell = unicode.trim(row.cells[position_of(column, names)])
  if cell.is_empty() { fail Problem.empty_cell(row.line, column) }
  cell
}

// Taken as a name, a ditto mark would gather the rows that have it into one more bee or treatment.
fn read_name(row: Row, names: [Text], column: Str) -> Name {
  cell = read_cell(row, names, column)
  if cell.chars.all(char => char.is_space() or is_ditto_mark(char)) {
    fail Problem.only_dittos(row.line, column)
  }

  Name(cell)
}

fn is_ditto_mark(char: Char) -> Bool { char is '"' | '\'' | '“' | '”' | '‘' | '’' | '\u{3003}' }

fn read_angle(row: Row, names: [Text], column: Str) -> Angle {
  cell = read_cell(row, names, column)
  angle.parse(cell) else fail Problem.not_an_angle(row.line, column, cell)
}

// The table's cells are bytes of any length, and the functions on text have a limit.
spec fn text_of(cell: [u8]) -> Str? {
  if cell.size <= Size.max_items() { cell.utf8() } else { none }
}

spec fn cells_in(line: Str, separator: u8) -> List<List<u8>> { csv.cells_of(line.bytes, separator) }

// The positions, from `start` up to `end`, of the lines that aren't blank.
spec fn filled_lines(lines: [Str], start: Int, end: Int, separator: u8) -> List<Int> {
  range_list(start, end)
    .filter(at => lines.get(at) is some(line) and not is_blank_line(line, separator))
}

spec fn is_blank_line(line: Str, separator: u8) -> Bool {
  every cell in cells_in(line, separator) {
    text_of(cell) is some(text) and text.is_blank() and not cell.has(separator)
  }
}

spec fn cell_of(row: [List<u8>], names: [Text], column: Str) -> Str? {
  cell = try row.get(try names.find_where(name => name == column))
  unicode.trim(try text_of(cell))
}

spec fn angle_of(row: [List<u8>], names: [Text], column: Str) -> Int? {
  angle.angle_in(try cell_of(row, names, column))
}

spec fn is_name(text: Str) -> Bool {
  any char in text.char_list() {
    not char.is_space() and char is not '"' | '\'' | '“' | '”' | '‘' | '’' | '\u{3003}'
  }
}

spec fn is_readable(row: [List<u8>], names: [Text]) -> Bool {
  cell_of(row, names, "bee") is some(bee)
    and is_name(bee)
    and cell_of(row, names, "treatment") is some(treatment)
    and is_name(treatment)
    and angle_of(row, names, "exit") is not none
    and angle_of(row, names, "pattern") is not none
}

spec fn Flight.is_read_from(self, row: [List<u8>], names: [Text]) -> Bool {
  row.size == names.size
    and cell_of(row, names, "bee") == @bee.text
    and cell_of(row, names, "treatment") == @treatment.text
    and angle_of(row, names, "exit") is some(exit)
    and angle_of(row, names, "pattern") is some(pattern)
    and @departure.pattern == pattern
    and @departure.heading == (exit - pattern).floor_mod(angle.full_turn)
}
