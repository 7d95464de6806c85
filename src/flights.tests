import random
import tasks

const header = "bee,treatment,pattern,exit\n"

fn refusal(input: [u8]) -> Text {
  _ = parse(input) catch problem { return problem.message() }
  "accepted"
}

test "a table is read however a spreadsheet saved it" {
  input = each(
    "bee,treatment,pattern,exit\nB1,UV,350,20\n",
    "bee;treatment;pattern;exit\nB1;UV;350;20.0",
    "bee\ttreatment\tpattern\texit\nB1\tUV\t-10\t380\n",
    "\u{feff}Exit, Pattern ,note,BEE,treatment\r\n 20 ,350,\"slow, tired\", B1 ,UV\r\n,,,,\r\n\r\n",
  )
  expect parse(input) == [
    Flight {
      bee: Name("B1"),
      treatment: Name("UV"),
      departure: Departure { heading: 30 * angle.degree, pattern: 350 * angle.degree },
      line: 2,
    },
  ]
}

test "only the file's first byte-order mark is removed" {
  expect parse("\u{feff}" + header + "\u{feff}a,uv,0,1\n")[0].bee.text == "\u{feff}a"
}

test "other columns are ignored, whatever their names" {
  names = each("note,note", "Temp,temp", " , ", "note,a;b;c;d;e;f;g")
  expect refusal("bee,treatment,pattern,exit,{names}\na,uv,0,1,x,1;2;3;4;5;6;7\n") == "accepted"
}

test "a blank row is passed over, however many cells it has, and above the header too" {
  blank = each("  \n", ",,\n", ",,,\n", ",,,,,,\n", `"","","",""` + "\n", "\"\t\",\" \"\n")
  expect refusal(header + "a,uv,0,1\n" + blank) == "accepted"
  expect refusal(blank + header + "a,uv,0,1\n") == "accepted"
}

test "a row that can't be read is named" {
  expect refusal(header + "a,uv,0,1\n\n,uv,0,1\n") == "line 4: bee is empty"
  expect refusal(header + "a, ,0,1\n") == "line 2: treatment is empty"
  expect refusal(header + "a,uv,,1\n") == "line 2: pattern is empty"
  expect refusal(header + "a,uv,0,NA\n")
    == `line 2: exit should be a number of degrees, but is "NA"`
  expect refusal(header + "a,uv,0,1\na,uv,0,12,5\n")
    == "a row has a different number of cells than the header, on line 3"
}

test "two ditto marks don't swallow the flights between them" {
  rows = "a,uv,0,1,windy\nb,uv,0,2,\"\nc,uv,0,3,\nd,uv,0,4,\"\ne,uv,0,5,\n"
  expect refusal("bee,treatment,pattern,exit,note\n" + rows)
    == `line 3: a quote (") isn't closed on its line. Each row has to be one line`
}

test "a note may be full of commas and numbers" {
  note = "\"wind, sun, cloud, rain, fog. stops at 1, 2, 3, 4. wet, slow, cold, old, lost\""
  expect refusal("bee,treatment,pattern,exit,note\na,uv,0,1,{note}\n") == "accepted"
  expect refusal("note,bee,treatment,pattern,exit\n{note},a,uv,0,1\n") == "accepted"
}

test "a file that isn't a table of flights is refused" {
  expect refusal(each("", "\n", header)) == "the file has no flights"
  expect refusal("bee,treatment,exit\na,uv,1\n") == "the header has no column named pattern"
  expect refusal([0xff, 0xfe]) == "the file isn't UTF-8 text"
  expect refusal("bee,treatment,pattern,exit,Exit\na,uv,0,1,2\n")
    == "two columns have the same name, on line 1"
}

test "damaged input doesn't crash or hang the reader" (position: u16, new_byte: u8?) {
  var input = concat([header, "a,\"u,v\",-1.5e2,370\r\nb,uv,0,.5\n"])
  index = Int(position) % input.size
  if new_byte is some(byte) { input[index] = byte } else { input.truncate(index) }
  _ = tasks.isolated(
    limits: tasks.Limits { cpu: :total(1s), memory: 1 << 28 },
    () => refusal(input).size,
  )
}

fn blank_rows(edit rng: random.Rng, separator: Str, ending: Str) -> Text {
  var text = ""
  while rng.chance(0.2) {
    text.add(List.filled_by(rng.between(1, 9), _ => " ".repeat(rng.below(2))).join(separator))
    text.add(ending)
  }

  text
}

// A table with its columns in any order, and with blank rows in it, so that a row's line can't be
// told from its position. Its other columns may share a name, or be full of separators. If
// `bad_flight` is given, its exit is a word.
fn untidy_table(seed: u32, count: Int, bad_flight: Int?) -> (Text, List<Flight>) {
  var rng = random.new(seed)
  separator = [",", ";", "\t", "|"][rng.below(4)]
  ending = ["\n", "\r\n"][rng.below(2)]
  list = (if separator == "," { "x;" } else { "x," }).repeat(9)
  var names: List<Text> = ["Bee", "TREATMENT", "pattern", " exit"]
  for _ in 0..rng.below(4) { names.push(["note", "Note", "", " ", list][rng.below(5)]) }
  var order = List.filled_by(names.size, i => i)
  rng.shuffle(edit order)

  var text = blank_rows(edit rng, separator, ending), flights = List<Flight>()
  text.add(order.map(i => names[i]).join(separator) + ending)
  for number in 0..count {
    text.add(blank_rows(edit rng, separator, ending))

    // With so few values, many rows are the same, and each still has to count.
    bee = "b{rng.below(2)}"
    treatment = "t{rng.below(2)}"
    pattern = 350 * rng.between(-1, 1)
    exit = 200 * rng.between(0, 2)
    flights.push(Flight {
      bee: Name(bee),
      treatment: Name(treatment),
      departure: Departure {
        heading: (exit - pattern).floor_mod(360) * angle.degree,
        pattern: pattern.floor_mod(360) * angle.degree,
      },
      line: text.count("\n") + 1,
    })

    var cells: List<Text> = [
      bee,
      " {treatment} ",
      "{pattern}",
      if bad_flight == number { "lost" } else { "{exit}" },
    ]
    for _ in 4..names.size {
      cells.push(["", "#", "\"slow;\t tired| wet, cold\"", list][rng.below(4)])
    }

    text.add(order.map(i => cells[i]).join(separator) + ending)
  }

  (text + blank_rows(edit rng, separator, ending), flights)
}

type FlightCount = Int where 1 <= it <= 40

test "every row of an untidy table becomes its own flight" (seed: u32, count: FlightCount) {
  (text, flights) = untidy_table(seed, count, none)
  expect parse(text) == flights
}

test "a bad row is named by its line, wherever it is" (seed: u32, count: FlightCount, at: u8) {
  bad_flight = Int(at) % count
  (text, flights) = untidy_table(seed, count, bad_flight)
  expect refusal(text)
    == "line {flights[bad_flight].line}: exit should be a number of degrees, but is \"lost\""
}

test "wherever quotes stray into a table, it's refused or keeps all of its flights" (seed: u32) {
  var rng = random.new(seed)
  separator = [",", ";", "\t", "|"][rng.below(4)]
  var order: List<Int> = [0, 1, 2, 3, 4]
  rng.shuffle(edit order)
  count = rng.between(2, 6)
  var rows: List<List<Text>> = [["bee", "treatment", "pattern", "exit", "note"]]
  for bee in 0..count { rows.push(["b{bee}", "uv", "0", "{bee}", "calm"]) }

  // One quote opens a cell and a later one closes one, most often in the same column.
  opening = rng.between(0, count - 1)
  column = rng.below(5)
  edit opened = rows[opening][column]
  opened = "\"" + if rng.chance(0.5) { opened } else { "" }
  edit closed =
    rows[rng.between(opening + 1, count)][if rng.chance(0.8) { column } else { rng.below(5) }]
  closed = (if rng.chance(0.5) { closed } else { "" }) + "\""

  text = rows.map(row => order.map(i => row[i]).join(separator)).join(["\n", "\r\n"][rng.below(2)])
  expect refusal(text) != "accepted" or parse(text).size == count
}

// Returns the lines of a table. After its first flight, a cell may be a ditto mark or have quotes
// of its own, and a row may be blank or have too few or too many cells.
fn careless_lines(edit rng: random.Rng, separator: Str) -> List<Text> {
  names: List<Text> = ["bee", "treatment", "pattern", "exit", "note"]
  flight: List<Text> = ["b", "uv", "0", "10", "calm"]
  quoted: List<Text> = [`"`, `"`, `"`, `""`, `"a`, `a"`, "\"{separator}\"", "\"a{separator} b\""]
  var order: List<Int> = [0, 1, 2, 3, 4]
  rng.shuffle(edit order)

  var lines = [names, flight].map(row => order.map(i => row[i]).join(separator))
  for _ in 0..rng.between(1, 4) {
    is_blank = rng.chance(0.2)
    share_quoted = [0.0, 0.0, 0.2, 1.0][rng.below(4)]
    cells = List.filled_by([5, 5, 5, 5, 4, 6][rng.below(6)], i => {
      usual = if is_blank { "" } else { flight[order[i % 5]] }
      if rng.chance(share_quoted) { quoted[rng.below(quoted.size)] } else { usual }
    })

    lines.push(cells.join(separator))
  }

  lines
}

test "every line that isn't blank becomes one flight, or the table is refused" (seed: u32) {
  var rng = random.new(seed)
  for _ in 0..100 {
    separator = [",", ";", "\t", "|"][rng.below(4)]
    lines = careless_lines(edit rng, separator)
    var filled = List<Int>()
    for at in 1..lines.size {
      if lines[at].split(separator[0]).any(cell => cell != "" and cell != `""`) {
        filled.push(at + 1)
      }
    }

    text = lines.join(["\n", "\r\n"][rng.below(2)])
    expect refusal(text) != "accepted" or parse(text).map(flight => flight.line) == filled
  }
}

test "a table is refused just as its first bad line would be without the others" (seed: u32) {
  var rng = random.new(seed)
  for _ in 0..100 {
    lines = careless_lines(edit rng, [",", ";", "\t", "|"][rng.below(4)])
    alone = List.filled_by(lines.size - 2, skipped => {
      refusal(lines[..2].join("\n") + "\n".repeat(skipped + 1) + lines[skipped + 2])
    })

    expect refusal(lines.join("\n"))
      == (alone.first_where(one => one != "accepted") else "accepted")
  }
}

test "a line break inside quotes is refused in any row, by the line where it starts" (seed: u32) {
  var rng = random.new(seed)
  separator = [",", ";", "\t", "|"][rng.below(4)]
  blank: List<Text> = List.filled(5, "\"\"")
  var rows: List<List<Text>> = [
    blank,
    blank,
    ["bee", "treatment", "pattern", "exit", "note"],
    ["a", "uv", "0", "10", "\"slow{separator} tired\""],
    blank,
    ["b", "uv", "0", "20", ""],
  ]
  expect refusal(rows.map(row => row.join(separator)).join("\n")) == "accepted"

  at = rng.below(rows.size)
  edit cell = rows[at][rng.below(5)]
  cell = "\"" + cell.trim_chars("\"") + ["\n", "\r\n", "\r", "\n\n"][rng.below(4)] + "\""
  expect refusal(rows.map(row => row.join(separator)).join("\n")).starts_with("line {at + 1}: ")
}

test "a name needs something besides spaces and ditto marks" (seed: u32) {
  var rng = random.new(seed)
  marks = "\"'“”‘’\u{3003}".char_list()
  spaces = " \t\u{a0}\u{3000}".char_list()
  others = "5a+/-.`é".char_list()
  var chars = List.filled_by(rng.between(1, 3), _ => marks[rng.below(marks.size)])
  for _ in 0..rng.below(3) { chars.push(spaces[rng.below(spaces.size)]) }
  is_name = rng.chance(0.5)
  if is_name { chars.push(others[rng.below(others.size)]) }
  rng.shuffle(edit chars)

  cell = "\"" + chars.map(char => "{char}").join("").replace(`"`, `""`) + "\""
  for (column, row) in [("bee", "{cell},uv,0,1"), ("treatment", "b,{cell},0,1")] {
    expect refusal(header + "a,uv,0,1\n" + row)
      == if is_name {
        "accepted"
      } else {
        "line 3: {column} has only ditto marks. Write the name out"
      }
  }
}

test "names that are mostly marks stay valid" {
  name = each("+/-", "5'", "-", `"5"""`, "“a”")
  expect refusal(header + "{name},{name},0,1\n") == "accepted"
}

test "a ditto mark that isn't a quoted cell is never just told to become one" {
  row = each(`a, ",0,1`, `a,uv,0, "`, `",uv,0,"1"`)
  expect refusal(header + row).ends_with("). If it's a ditto mark, write the value out instead")
}
