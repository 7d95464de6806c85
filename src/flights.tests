import tasks

const header = "bee,treatment,pattern,exit\n"

fn refusal(input: [u8]) -> Text {
  _ = parse(input) catch problem { return problem.message() }
  "accepted"
}

test "a table is read however a spreadsheet saved it" {
  input = each(
    "bee,treatment,pattern,exit\nB1,UV,350,20\n",
    "bee;treatment;pattern;exit\nB1;UV;350;20.0",
    "bee\ttreatment\tpattern\texit\nB1\tUV\t-10\t380\n",
    "\u{feff}Exit, Pattern ,note,BEE,treatment\r\n 20 ,350,\"slow, tired\", B1 ,UV\r\n,,,,\r\n\r\n",
  )
  expect parse(input)
    == [Flight { bee: Name("B1"), treatment: Name("UV"), heading: 30 * angle.degree, line: 2 }]
}

test "a row that can't be read is named" {
  expect refusal(header + "a,uv,0,1\n\n,uv,0,1\n") == "line 4: bee is empty"
  expect refusal(header + "a, ,0,1\n") == "line 2: treatment is empty"
  expect refusal(header + "a,uv,,1\n") == "line 2: pattern is empty"
  expect refusal(header + "a,uv,0,NA\n")
    == `line 2: exit should be a number of degrees, but is "NA"`
  expect parse(header + "a,uv,0,1\na,uv,0,12,5\n") fails Problem.not_csv(csv.ParseError {
    line: 3,
    kind: :wrong_cell_count,
  })
}

test "a file that isn't a table of flights is refused" {
  expect refusal(each("", "\n", header)) == "the file has no flights"
  expect refusal("bee,treatment,exit\na,uv,1\n") == "the header has no column named pattern"
  expect refusal([0xff, 0xfe]) == "the file isn't UTF-8 text"
  expect parse("bee,treatment,pattern,exit,Exit\na,uv,0,1,2\n") fails Problem.not_csv(
    csv.ParseError { line: 1, kind: :duplicate_column }
  )
}

test "damaged input doesn't crash or hang the reader" (position: u16, new_byte: u8?) {
  var input = concat([header, "a,\"u,v\",-1.5e2,370\r\nb,uv,0,.5\n"])
  index = Int(position) % input.size
  if new_byte is some(byte) { input[index] = byte } else { input.truncate(index) }
  _ = tasks.isolated(
    limits: tasks.Limits { cpu: :total(1s), memory: 1 << 28 },
    () => refusal(input).size,
  )
}
