// Reads the lab's table, which has a row for each flight.
import csv
import unicode
import ./angle { Angle }
import ./departure { Departure }

pub data Flight { bee: Name, treatment: Name, departure: Departure, line: Int }

// Names are typed by hand, so they're compared by a key that ignores their case.
pub data Name { text: Text, key: Text }

pub fn Name.new(text: Str) -> Name { Name { text, key: unicode.name_key(text) } }

// The columns that the header has to name.
pub type Column = bee | treatment | pattern | exit

// `not_csv` is the CSV reader's own complaint about a line.
pub type Problem =
  | not_utf8
  | not_csv(csv.ParseError)
  | missing_column(Column)
  | duplicate_column(line: Int)
  | wrong_cell_count(line: Int)
  | empty_cell(line: Int, column: Column)
  | only_dittos(line: Int, column: Column)
  | not_an_angle(line: Int, column: Column, cell: Text)
  | line_break_in_quotes(line: Int)
  | no_flights

pub fn Problem.message(self) -> Text {
  match self {
    :not_utf8 => "the file isn't UTF-8 text"
    // The reader's own advice is to double the quote, which would only save a ditto mark.
    :not_csv(reason) if reason.kind is :bare_quote | :text_after_quote =>
      "{reason}. If it's a ditto mark, write the value out instead"
    :not_csv(reason) => "{reason}"
    :missing_column(column) => "the header has no column named {column.name}"
    :duplicate_column(line) => "two columns have the same name, on line {line}"
    :wrong_cell_count(line) =>
      "a row has a different number of cells than the header, on line {line}"
    :empty_cell(line, column) => "line {line}: {column.name} is empty"
    :only_dittos(line, column) =>
      "line {line}: {column.name} has only ditto marks. Write the name out"
    :not_an_angle(line, column, cell) =>
      "line {line}: {column.name} should be a number of degrees, but is \"{cell}\""
    :line_break_in_quotes(line) =>
      "line {line}: a quote (\") isn't closed on its line. Each row has to be one line"
    :no_flights => "the file has no flights"
  }
}

const separators: List<csv.Separator> = [',', ';', '\t', '|']

// A row is one line. To CSV, two ditto marks would make one cell of all the lines between them.
data Row { line: Int, cells: List<Text> }

// `titles` has a key for each of the header's cells, and `positions` says where each Column is.
type Header { line: Int, titles: List<Text>, positions: List<Int> }
  claim @positions.size == Column.all.size and every column: Column {
    @titles.find_where(title => title == column.name) == @positions[Int(column)]
  }

pub fn parse(input: [u8]) -> List<Flight> {
  // The whole input is read, and its flights are passed on as they are.
  claim before read_table(lines, _) { input.utf8() is some(whole) and lines == whole.lines() }
  claim if succeeds { last read_rows(_, _, _) returned rows and result == rows }

  text = input.utf8() else fail Problem.not_utf8

  // `lines` removes the byte-order mark that a spreadsheet may put at the start of the file.
  all_lines = text.lines()
  flights = read_table(all_lines, separator_of(all_lines))
  if flights.is_empty() { fail Problem.no_flights }
  flights
}

fn read_table(lines: [Str], separator: csv.Separator) -> List<Flight> {
  // The header is the only line with something in it that doesn't become a flight.
  claim if succeeds {
    result.size == lines.count(line => not is_blank_line(line, separator)) - 1
  }

  row = first_row(lines, separator) else fail Problem.no_flights
  read_rows(lines, read_header(row), separator)
}

fn read_header(row: Row) -> Header {
  titles = titles_in(row)
  var positions = List<Int>()
  for column in Column.all {
    at = titles.find_where(title => title == column.name) else fail Problem.missing_column(column)
    if titles[at + 1..].has(titles[at]) { fail Problem.duplicate_column(row.line) }
    positions.push(at)
  }

  Header { line: row.line, titles, positions }
}

fn titles_in(row: Row) -> List<Text> { row.cells.map(cell => unicode.name_key(cell)) }

// Returns the separator that finds the most of the four columns in the header, so that what's in
// the other columns has no say. A line break in quotes is refused here, since no separator mends
// it.
fn separator_of(lines: [Str]) -> csv.Separator {
  best = separators.max_by(separator => {
    header = first_row(lines, separator) catch Problem.not_csv(_) { none }
    if header is some(row) {
      titles_in(row).count(title => Column.from_name(title) is not none)
    } else {
      0
    }
  })

  best else panic("there are separators")
}

fn first_row(lines: [Str], separator: csv.Separator) -> Row? {
  claim if succeeds and result is some(row) {
    1 <= row.line <= lines.size
      and lines[..row.line].count(line => not is_blank_line(line, separator)) == 1
  }

  for at, line in lines {
    if read_row(line, at + 1, separator) is some(row) { return row }
  }

  none
}

// Returns none for a blank row. Spreadsheets save an empty row as a line of separators.
fn read_row(text: Str, line: Int, separator: csv.Separator) -> Row? {
  claim if succeeds { (result is none) == is_blank_line(text, separator) }
  claim if succeeds and result is some(row) {
    row.line == line and row.cells.map(cell => cell.bytes) == cells_in(text, separator)
  }

  // `parse` has removed the file's first byte-order mark, and any other is part of its cell. The
  // usual reader would drop one from the start of every line.
  var reader = csv.reader_with_blank_lines(text, separator)
  _ = reader.next() catch e {
    if e.kind == :unclosed_quote { fail Problem.line_break_in_quotes(line) }
    fail Problem.not_csv(csv.ParseError { line, kind: e.kind })
  }

  // A lone CR is a line break too, and the reader only lets it through inside quotes.
  if text.has('\r') { fail Problem.line_break_in_quotes(line) }

  // A quoted tab is white space, but it's also how two ditto marks read between tabs.
  if reader.row.all(cell => cell.is_blank() and not cell.has(separator)) { return none }
  Row { line, cells: reader.row }
}

fn read_rows(lines: [Str], header: Header, separator: csv.Separator) -> List<Flight> {
  require 0 <= header.line <= lines.size

  // Each line becomes one flight, with that line's number, names and angles, or else the run stops.
  spec filled = filled_lines(lines, header.line, lines.size, separator)
  claim if succeeds {
    result.size == filled.size and every i, at in filled {
      result[i].line == at + 1
        and result[i].is_read_from(cells_in(lines[at], separator), header.titles)
    }
  }

  var flights = List<Flight>()
  for at in header.line..lines.size {
    row = read_row(lines[at], at + 1, separator) else continue
    if row.cells.size != header.titles.size { fail Problem.wrong_cell_count(row.line) }
    flights.push(read_flight(row, header))
  }

  flights
}

fn read_flight(row: Row, header: Header) -> Flight {
  proved require row.cells.size == header.titles.size

  spec cells = row.cells.map(cell => cell.bytes)
  claim succeeds == is_readable(cells, header.titles)
  claim if succeeds {
    result.is_read_from(cells, header.titles) and result.line == row.line
  }

  claim if succeeds {
    result.bee == Name(result.bee.text) and result.treatment == Name(result.treatment.text)
  }

  claim if fails Problem.empty_cell(line, _)
      | Problem.only_dittos(line, _)
      | Problem.not_an_angle(line, _, _) {
    line == row.line
  }

  Flight {
    bee: read_name(row, header, :bee),
    treatment: read_name(row, header, :treatment),
    departure: Departure(
      exit: read_angle(row, header, :exit),
      pattern: read_angle(row, header, :pattern),
    ),
    line: row.line,
  }
}

fn read_cell(row: Row, header: Header, column: Column) -> Text {
  cell = unicode.trim(row.cells[header.positions[Int(column)]])
  if cell.is_empty() { fail Problem.empty_cell(row.line, column) }
  cell
}

// Taken as a name, a ditto mark would gather the rows that have it into one more bee or treatment.
fn read_name(row: Row, header: Header, column: Column) -> Name {
  cell = read_cell(row, header, column)
  if cell.chars.all(char => char.is_space() or is_ditto_mark(char)) {
    fail Problem.only_dittos(row.line, column)
  }

  Name(cell)
}

fn is_ditto_mark(char: Char) -> Bool { char is '"' | '\'' | '“' | '”' | '‘' | '’' | '\u{3003}' }

fn read_angle(row: Row, header: Header, column: Column) -> Angle {
  cell = read_cell(row, header, column)
  angle.parse(cell) else fail Problem.not_an_angle(row.line, column, cell)
}

// The table's cells are bytes of any length, and the functions on text have a limit.
spec fn text_of(cell: [u8]) -> Str? {
  if cell.size <= Size.max_items() { cell.utf8() } else { none }
}

spec fn cells_in(line: Str, separator: u8) -> List<List<u8>> { csv.cells_of(line.bytes, separator) }

// The positions, from `start` up to `end`, of the lines that aren't blank.
spec fn filled_lines(lines: [Str], start: Int, end: Int, separator: u8) -> List<Int> {
  range_list(start, end)
    .filter(at => lines.get(at) is some(line) and not is_blank_line(line, separator))
}

spec fn is_blank_line(line: Str, separator: u8) -> Bool {
  every cell in cells_in(line, separator) {
    text_of(cell) is some(text) and text.is_blank() and not cell.has(separator)
  }
}

spec fn cell_of(row: [List<u8>], titles: [Text], column: Str) -> Str? {
  cell = try row.get(try titles.find_where(title => title == column))
  unicode.trim(try text_of(cell))
}

spec fn angle_of(row: [List<u8>], titles: [Text], column: Str) -> Int? {
  angle.angle_in(try cell_of(row, titles, column))
}

spec fn is_name(text: Str) -> Bool {
  any char in text.char_list() {
    not char.is_space() and char is not '"' | '\'' | '“' | '”' | '‘' | '’' | '\u{3003}'
  }
}

spec fn is_readable(row: [List<u8>], titles: [Text]) -> Bool {
  cell_of(row, titles, "bee") is some(bee)
    and is_name(bee)
    and cell_of(row, titles, "treatment") is some(treatment)
    and is_name(treatment)
    and angle_of(row, titles, "exit") is not none
    and angle_of(row, titles, "pattern") is not none
}

spec fn Flight.is_read_from(self, row: [List<u8>], titles: [Text]) -> Bool {
  row.size == titles.size
    and cell_of(row, titles, "bee") == @bee.text
    and cell_of(row, titles, "treatment") == @treatment.text
    and angle_of(row, titles, "exit") is some(exit)
    and angle_of(row, titles, "pattern") is some(pattern)
    and @departure.pattern == pattern
    and @departure.heading == (exit - pattern).floor_mod(angle.full_turn)
}
