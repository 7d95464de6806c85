// The options, input and exit codes, tried by running the real main on a simulated machine. The
// tests of the report's rules are in rules/, and use the helpers here.
import server/scenarios { CommandResult, run_command, start_command }
import ./experiments { Row, header, table_for }
import ./summary

pub const noted_header = "bee,treatment,pattern,exit,note\n"

pub fn with_tool(scene: fn()) {
  scenarios.run(main, autostart: false, files: [("in", header + "a,uv,0,10\na,uv,90,110\n")], scene)
}

pub fn report_for(
  rows: [Row],
  alpha: Alpha = 0.05,
  from: Origin = :pattern,
  shuffles: compare.ShuffleCount = 199,
  shifts: Bool = false,
) -> Text {
  analyze(table_for(rows), Options { file: none, from, alpha, shuffles, shifts })
}

// Returns the report on a table of one treatment, from just after the name in its title.
pub fn section_for(rows: [Row], alpha: Alpha) -> Text {
  report_for(rows, alpha).cut_text("t0: ").1 else panic("there's one treatment")
}

// Returns the lines that --shifts adds.
pub fn shifts_for(rows: [Row], alpha: Alpha = 0.05, from: Origin = :pattern) -> Text {
  report_for(rows, alpha, from, shuffles: 1, shifts: true)
      .strip_prefix(report_for(rows, alpha, from, shuffles: 1))
    else panic("the option only adds lines")
}

// The printed p-values are rounded, so these come from the summary.
pub fn p_values_for(rows: [Row]) -> List<F64> {
  found = summary.summarize(bees.into_treatments(flights.parse(table_for(rows)))[0].bees, 0.5)
  [found.single_direction.p_value, found.two_ended.p_value]
}

test "it reads a file or standard input" with scenarios {
  with_tool(() => {
    from_file = run_command("in")
    expect from_file == CommandResult { stdout: from_file.stdout }
    expect from_file.stdout.contains("\nuv: n = 1 bee (2 flights)\n  No significant preference.\n")
    expect run_command("", input: header + "a,uv,0,10\na,uv,90,110\n") == from_file
    expect run_command("-", input: header + "a,uv,0,10\na,uv,90,110\n") == from_file
  })
}

test "it reads a file as a spreadsheet saved it" with scenarios {
  saved = "\u{feff}"
    + """
      Exit; Pattern ;note;BEE;Treatment;note
      62;0;; B1 ;uv;
      160;90;; b1 ;uv;
      235;180;"slow; tired"; B2 ;uv;
      341;270;; b2 ;uv;
      ;;;;;
      48;0;; B3 ;uv;
      246;180;calm, dry; B3 ;uv;
      171;90;; B4 ;uv;
      325;270;; B4 ;uv;
      144;90;; B5 ;uv;
      77;0;; B5 ;uv;

      """.replace("\n", "\r\n")
  with_tool(() => {
    scenarios.write_file("flights.csv", saved)
    expect run_command("flights.csv").stdout.contains("""
      uv: n = 5 bees (10 flights)
        Single-direction preference. Mean heading: 63.9°.
        95% confidence arc: 58.6° to 69.2°.
        The preference turns with the pattern (p = 0.0042).
        Allowing for the room: 63.7° (arc 59.5° to 68.2°).
      """)
  })
}

test "any number is an angle, even a code such as -999" with scenarios {
  input = """
    bee|treatment|pattern|exit
    a|uv|0|-999
    b|uv|1e3|+11.5
    c|uv|-.5|360000000000000000000000000000075.
    d|uv|720|8.8E1
    e|uv|-90|-4

    """
  with_tool(() => {
    expect run_command("-", input: input).stdout.contains("""
      uv: n = 5 bees (5 flights)
        Single-direction preference. Mean heading: 84.4°.
        95% confidence arc: 76.6° to 92.1°.
        The preference turns with the pattern (p = 0.0179).
        Allowing for the room: 85.1° (arc 78.5° to 93.0°).
      """)
  })
}

test "--alpha sets what's significant" with scenarios {
  input = header + "a,uv,0,10\nb,uv,90,100\nc,uv,355,5\n"
  with_tool(() => {
    expect run_command("", input: input).stdout.contains("No significant preference.")
    expect run_command("--alpha 0.1", input: input).stdout.contains("Mean heading: 10.0°")
    for level in ["0", "1", "5", "nan"] { expect run_command("in --alpha {level}").exit_code == 2 }
  })
}

test "--shuffles and --seed reach the comparison" with scenarios {
  input = header + List.filled_by(20, bee => "{bee},t{bee % 2},0,{bee * 10}\n").join("")
  with_tool(() => {
    output = run_command("--shuffles 99 --seed -7", input: input).stdout
    expect output.contains("(seed -7)") and output.contains("t0 vs t1       100  ")
    expect run_command("in --shuffles 0").exit_code == 2
  })
}

test "--from chooses the pattern or the room, and nothing else" with scenarios {
  input = header + "a,uv,0,190\nb,uv,90,200\nc,uv,180,210\nd,uv,270,200\n"
  with_tool(() => {
    usual = run_command("", input: input)
    expect usual.stdout.starts_with("Headings are measured from the pattern. Significance")
    expect usual.stdout.contains("No significant preference.")
    expect run_command("--from pattern", input: input) == usual

    from_room = run_command("--from room", input: input).stdout
    expect from_room.starts_with("Headings are measured from the room. Significance")
    expect from_room.contains("Mean heading: 200.0°.")

    wrong = run_command("--from sky", input: input)
    expect wrong.exit_code == 2 and wrong.stdout == "" and wrong.stderr.contains("--from")
  })
}

test "from the room, the pattern's cells still have to be angles" with scenarios {
  with_tool(() => {
    expect run_command("--from room", input: header + "a,uv,,10\n")
      == CommandResult { exit_code: 1, stderr: "headings: line 2: pattern is empty\n" }
    expect run_command("--from room", input: header + "a,uv,up,10\n").exit_code == 1
    expect run_command("--from room", input: header + "a,uv,0,10\n\nb,uv,NA,20\n")
      == CommandResult {
        exit_code: 1,
        stderr: "headings: line 4: pattern should be a number of degrees, but is \"NA\"\n",
      }
  })
}

test "a mistake in the table exits with 1, and prints no results" with scenarios {
  with_tool(() => {
    expect run_command("", input: header + "a,uv,0,10\nb,uv,0,\n")
      == CommandResult { exit_code: 1, stderr: "headings: line 3: exit is empty\n" }
    expect run_command("", input: header + "a,uv,0,10\na,green,0,20\n") == CommandResult {
      exit_code: 1,
      stderr: `headings: line 3: bee "a" is in treatment "green", but on line 2 it's in "uv". `
        + "Each bee needs its own name and one treatment\n",
    }
  })
}

fn expect_refusal(input: Str, line: Int) {
  with_tool(() => {
    refused = run_command("", input: input)
    expect refused.exit_code == 1 and refused.stdout == ""
    expect refused.stderr.contains("line {line}")
  })
}

test "a bee is in two treatments even if its name's case differs" with scenarios {
  expect_refusal(header + "a,uv,0,10\nb,green,0,20\nA,green,90,120\n", line: 4)
}

test "two ditto marks don't join their rows, whatever else is in them" with scenarios {
  dittos = each("\",uv,0,200,\n\",uv,0,20,\"slow, tired\"\n", "\",uv,0,200\n\",uv,0,20,tired\n")
  expect_refusal(noted_header + "a,uv,0,10,\n" + dittos + "b,uv,0,15,\nc,uv,0,5,\n", line: 3)
}

test "a line of ditto marks between tabs isn't passed over" with scenarios {
  rows = header + "a,uv,0,10\na,uv,0,100\n\",\",\",\"\n"
  expect_refusal(rows.replace(",", "\t"), line: 4)
}

test "a note of several lines is refused" with scenarios {
  expect_refusal(noted_header + "a,uv,0,10,\"slow\nand tired\"\nb,uv,0,15,\n", line: 2)
}

test "a ditto mark that a spreadsheet saved isn't a bee" with scenarios {
  rows = `a,uv,0,10 """",uv,0,20 b,uv,0,15 """",uv,0,12 c,uv,0,5 """",uv,0,8 `
  expect_refusal(header + rows.replace(" ", "\n"), line: 3)
}

test "a missing file exits with 2" with scenarios {
  with_tool(() => {
    expect run_command("missing.csv") == CommandResult {
      exit_code: 2,
      stderr: "headings: \"missing.csv\": no such file or folder\n",
    }
  })
}

test "a reader that goes away ends the tool with 141" with scenarios {
  with_tool(() => {
    process = start_command("in")
    process.close_output()
    expect process.wait_for_exit(1m) == 141
  })
}

// This file was simulated with an axis of 90°, a direction of 355° and no preference.
const arena: [u8] = embed "../examples/arena.csv"

test "the example in the README" {
  output = analyze(arena, Options { file: none })
  expect output.contains(
    each(
      "depolarized: n = 10 bees (40 flights)\n  No significant preference.\n",
      "Mean headings: 88.3° and 268.3°.\n  95% confidence arc: 80.0° to 96.2°, and 260.0° to 276.2°.\n",
      "276.2°.\n  Bees at each end: 6.37 and 5.63. Neither end is significantly favored (p = 1.0000).\n",
      "  The preference turns with the pattern (p < 0.0001).\n",
      "  Allowing for the room: 88.4° and 268.4° (arc 80.1° to 96.1°, and 260.1° to 276.1°).\n",
      "preference.\n  Caution: the bees favor part of the room (p = 0.0231). See --from room.\n",
      "Mean heading: 340.2°.\n  95% confidence arc: 324.1° to 357.5°.\n",
      "depolarized vs polarized            10000  0.0001      0.0003  different\n",
    )
  )
}

test "the example's shift in the README" {
  expect analyze(arena, Options { file: none, shifts: true })
    .ends_with("different\n  Shift from polarized to polarized with sun: +71.9° (as lines).\n")
}
