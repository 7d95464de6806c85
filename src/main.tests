// These tests run the real main on a simulated machine.
import random
import server/scenarios { CommandResult, run_command, start_command }
import ./experiments {
  Row, experiment, experiment_with_strays, header, one_treatment, room_experiment, table_for,
  with_arena_turned,
}
import ./rules/printed { room_lines, printed_mean, printed_pairs, without_room_lines }
import ./samples

pub fn with_tool(scene: fn()) {
  scenarios.run(main, autostart: false, files: [("in", header + "a,uv,0,10\na,uv,90,110\n")], scene)
}

pub fn report_for(
  rows: [Row],
  alpha: summary.Alpha = 0.05,
  from: flights.Origin = :pattern,
  shuffles: compare.ShuffleCount = 199,
  shifts: Bool = false,
) -> Text {
  analyze(table_for(rows), Options { file: none, from, alpha, shuffles, shifts })
}

// Returns the report on a table of one treatment, from just after the name in its title.
pub fn section_for(rows: [Row], alpha: summary.Alpha) -> Text {
  report_for(rows, alpha).cut_text("t0: ").1 else panic("there's one treatment")
}

// Returns the lines that --shifts adds.
pub fn shifts_for(
  rows: [Row],
  alpha: summary.Alpha = 0.05,
  from: flights.Origin = :pattern,
) -> Text {
  report_for(rows, alpha, from, shuffles: 1, shifts: true)
      .strip_prefix(report_for(rows, alpha, from, shuffles: 1))
    else panic("the option only adds lines")
}

// The printed p-values are rounded, so these come from the summary.
pub fn p_values_for(rows: [Row]) -> List<F64> {
  found = summary.summarize(bees.into_treatments(flights.parse(table_for(rows)))[0].bees, 0.5)
  [found.single_direction.p_value, found.two_ended.p_value]
}

test "it reads a file or standard input" with scenarios {
  with_tool(() => {
    from_file = run_command("in")
    expect from_file == CommandResult { stdout: from_file.stdout }
    expect from_file.stdout.contains("\nuv: n = 1 bee (2 flights)\n  No significant preference.\n")
    expect run_command("", input: header + "a,uv,0,10\na,uv,90,110\n") == from_file
    expect run_command("-", input: header + "a,uv,0,10\na,uv,90,110\n") == from_file
  })
}

test "--alpha sets what's significant" with scenarios {
  input = header + "a,uv,0,10\nb,uv,90,100\nc,uv,355,5\n"
  with_tool(() => {
    expect run_command("", input: input).stdout.contains("No significant preference.")
    expect run_command("--alpha 0.1", input: input).stdout.contains("Mean heading: 10.0°")
    for level in ["0", "1", "5", "nan"] { expect run_command("in --alpha {level}").exit_code == 2 }
  })
}

test "--shuffles and --seed reach the comparison" with scenarios {
  input = header + List.filled_by(20, bee => "{bee},t{bee % 2},0,{bee * 10}\n").join("")
  with_tool(() => {
    output = run_command("--shuffles 99 --seed -7", input: input).stdout
    expect output.contains("(seed -7)") and output.contains("t0 vs t1       100  ")
    expect run_command("in --shuffles 0").exit_code == 2
  })
}

test "--from chooses the pattern or the room, and nothing else" with scenarios {
  input = header + "a,uv,0,190\nb,uv,90,200\nc,uv,180,210\nd,uv,270,200\n"
  with_tool(() => {
    usual = run_command("", input: input)
    expect usual.stdout.starts_with("Headings are measured from the pattern. Significance")
    expect usual.stdout.contains("No significant preference.")
    expect run_command("--from pattern", input: input) == usual

    from_room = run_command("--from room", input: input).stdout
    expect from_room.starts_with("Headings are measured from the room. Significance")
    expect from_room.contains("Mean heading: 200.0°.")

    wrong = run_command("--from sky", input: input)
    expect wrong.exit_code == 2 and wrong.stdout == "" and wrong.stderr.contains("--from")
  })
}

test "from the room, the pattern's cells still have to be angles" with scenarios {
  with_tool(() => {
    expect run_command("--from room", input: header + "a,uv,,10\n")
      == CommandResult { exit_code: 1, stderr: "headings: line 2: pattern is empty\n" }
    expect run_command("--from room", input: header + "a,uv,up,10\n").exit_code == 1
  })
}

test "a mistake in the table exits with 1, and prints no results" with scenarios {
  with_tool(() => {
    expect run_command("", input: header + "a,uv,0,10\nb,uv,0,\n")
      == CommandResult { exit_code: 1, stderr: "headings: line 3: exit is empty\n" }
    expect run_command("", input: header + "a,uv,0,10\na,green,0,20\n") == CommandResult {
      exit_code: 1,
      stderr: `headings: line 3: bee "a" is in treatment "green", but on line 2 it's in "uv". `
        + "Each bee needs its own name and one treatment\n",
    }
  })
}

fn expect_refusal(input: Str, line: Int) {
  with_tool(() => {
    refused = run_command("", input: input)
    expect refused.exit_code == 1 and refused.stdout == ""
    expect refused.stderr.contains("line {line}")
  })
}

const noted_header = "bee,treatment,pattern,exit,note\n"

test "two ditto marks don't join their rows, whatever else is in them" with scenarios {
  dittos = each("\",uv,0,200,\n\",uv,0,20,\"slow, tired\"\n", "\",uv,0,200\n\",uv,0,20,tired\n")
  expect_refusal(noted_header + "a,uv,0,10,\n" + dittos + "b,uv,0,15,\nc,uv,0,5,\n", line: 3)
}

test "a line of ditto marks between tabs isn't passed over" with scenarios {
  rows = header + "a,uv,0,10\na,uv,0,100\n\",\",\",\"\n"
  expect_refusal(rows.replace(",", "\t"), line: 4)
}

test "a note of several lines is refused" with scenarios {
  expect_refusal(noted_header + "a,uv,0,10,\"slow\nand tired\"\nb,uv,0,15,\n", line: 2)
}

test "a ditto mark that a spreadsheet saved isn't a bee" with scenarios {
  rows = `a,uv,0,10 """",uv,0,20 b,uv,0,15 """",uv,0,12 c,uv,0,5 """",uv,0,8 `
  expect_refusal(header + rows.replace(" ", "\n"), line: 3)
}

test "a missing file exits with 2" with scenarios {
  with_tool(() => {
    expect run_command("x")
      == CommandResult { exit_code: 2, stderr: "headings: \"x\": no such file or folder\n" }
  })
}

test "a reader that goes away ends the tool with 141" with scenarios {
  with_tool(() => {
    process = start_command("in")
    process.close_output()
    expect process.wait_for_exit(1m) == 141
  })
}

// Checks that --shifts adds just these lines to the report. The rows are separated by spaces.
fn expect_shifts(options: Str, rows: Str, lines: [Str]) {
  input = header + rows.replace(" ", "\n")
  with_tool(() => {
    usual = run_command(options, input: input).stdout
    expect not usual.contains("Shift")
    expect run_command("--shifts {options}", input: input)
      == CommandResult { stdout: usual + lines.map(line => "  {line}\n").join("") }
  })
}

test "--shifts ends the report with the shift, which may pass through zero" with scenarios {
  rows = """
    g1,green,0,13 g2,green,90,110 g3,green,180,205 g4,green,270,300 g5,green,0,37 w1,white,0,336
    w2,white,90,72 w3,white,180,167 w4,white,270,263 w5,white,0,358 w6,white,90,94
    """
  expect_shifts("", rows, ["Shift from green to white: -35.0°."])
}

test "shifts to or from a line ignore half turns, and follow the cautions" with scenarios {
  rows = """
    b1,blue,0,159.8 b2,blue,90,75.8 b3,blue,180,350.8 b4,blue,270,266.8 b5,blue,0,181.8
    b6,blue,90,97.8 s1,sun,0,278 s2,sun,90,15 s3,sun,180,110 s4,sun,270,205 s5,sun,0,302
    u1,uv,0,354.2 u1,uv,135,309.2 u2,uv,90,270.2 u2,uv,225,225.2 u3,uv,180,185.2 u3,uv,315,140.2
    u4,uv,270,101.2 u4,uv,45,56.2 u5,uv,0,16.2 u5,uv,135,331.2 u6,uv,90,292.2 u6,uv,225,247.2
    """
  expect_shifts("", rows, [
    "Shift from blue to sun: -63.8° (as lines).",
    "Shift from blue to uv: +14.4° (as lines).",
    "Shift from sun to uv: +78.2° (as lines).",
  ])
}

test "a shift of zero has no sign, and one at the limit has a plus" with scenarios {
  rows = """
    a1,amber,0,188 a2,amber,90,285 a3,amber,180,20 a4,amber,270,115 a5,amber,0,212 b1,blue,0,8
    b2,blue,90,105 b3,blue,180,200 b4,blue,270,295 b5,blue,0,32 c1,cyan,0,187.96 c2,cyan,90,284.96
    c3,cyan,180,19.96 c4,cyan,270,114.96 c5,cyan,0,211.96 d1,dusk,0,96.03 d2,dusk,90,12.03
    d3,dusk,180,287.03 d4,dusk,270,203.03 d5,dusk,0,118.03 d6,dusk,90,34.03
    """
  expect_shifts("", rows, [
    "Shift from amber to blue: +180.0°.",
    "Shift from amber to cyan: 0.0°.",
    "Shift from amber to dusk: +90.0° (as lines).",
    "Shift from blue to cyan: +180.0°.",
    "Shift from blue to dusk: +90.0° (as lines).",
    "Shift from cyan to dusk: -89.9° (as lines).",
  ])
}

test "shifts don't go by the printed means, and follow the advice" with scenarios {
  rows = """
    a1,amber,0,358.04 a2,amber,90,95.04 a3,amber,180,190.04 a4,amber,270,285.04 a5,amber,0,22.04
    b1,blue,0,8.06 b2,blue,90,105.06 b3,blue,180,200.06 b4,blue,270,295.06 b5,blue,0,32.06
    c1,cyan,0,357.99 c2,cyan,90,94.99 c3,cyan,180,189.99 c4,cyan,270,284.99 c5,cyan,0,21.99
    """
  expect_shifts("--shuffles 19", rows, [
    "Shift from amber to blue: +10.0°.",
    "Shift from amber to cyan: -0.1°.",
    "Shift from blue to cyan: -10.1°.",
  ])
}

test "a shift uses the usual mean, and not the one that allows for the room" with scenarios {
  rows = """
    d1,dim,0,288 d2,dim,90,25 d3,dim,180,120 d4,dim,270,215 d5,dim,0,312 uv1,uv,0,240
    uv1,uv,45,237 uv1,uv,90,208 uv1,uv,135,241 uv2,uv,0,93 uv2,uv,45,245 uv2,uv,90,237
    uv2,uv,135,230 uv2,uv,0,98 uv3,uv,45,210 uv3,uv,90,166 uv3,uv,135,211 uv4,uv,0,104
    uv4,uv,45,143 uv4,uv,90,186 uv4,uv,135,242 uv5,uv,0,100 uv5,uv,45,124 uv5,uv,90,158
    uv5,uv,135,214 uv5,uv,0,76 uv5,uv,45,143 uv6,uv,90,223 uv6,uv,135,251 uv6,uv,0,223
    uv6,uv,45,128 uv7,uv,90,157 uv7,uv,135,264 uv7,uv,0,95 uv8,uv,45,246 uv8,uv,90,180
    uv8,uv,135,214 uv8,uv,0,93 uv9,uv,45,233 uv9,uv,90,173 uv9,uv,135,219 uv9,uv,0,227
    uv9,uv,45,136 uv10,uv,90,199 uv10,uv,135,220 uv10,uv,0,222 uv10,uv,45,165
    """
  expect_shifts("", rows, ["Shift from dim to uv: +171.9°."])
}

test "a shift is measured from the pattern or the room, as the means are" with scenarios {
  rows = """
    uv1,uv,0,219 uv1,uv,45,222 uv1,uv,90,201 uv2,uv,135,189 uv2,uv,0,184 uv3,uv,45,200
    uv3,uv,90,185 uv3,uv,135,178 uv4,uv,0,203 uv4,uv,45,202 uv4,uv,90,208 uv4,uv,135,186
    uv5,uv,0,200 uv5,uv,45,199 uv6,uv,90,177 uv6,uv,135,208 uv6,uv,0,205 uv7,uv,45,236
    uv7,uv,90,203 uv7,uv,135,198 uv8,uv,0,218 uv8,uv,45,203 white1,white,0,182 white1,white,45,206
    white1,white,90,215 white2,white,135,192 white2,white,0,180 white3,white,45,199
    white3,white,90,207 white3,white,135,216 white4,white,0,182 white4,white,45,181
    white5,white,90,211 white5,white,135,207 white5,white,0,223 white6,white,45,215
    white6,white,90,198 white6,white,135,196
    """
  expect_shifts("", rows, ["Shift from uv to white: -10.3°."])
  expect_shifts("--from room", rows, ["Shift from uv to white: -2.1°."])
}

test "with one treatment, --shifts changes nothing" with scenarios {
  rows = """
    u1,uv,0,26 u2,uv,90,302 u3,uv,180,217 u4,uv,270,133 u5,uv,0,48 u6,uv,90,324
    """
  expect_shifts("", rows, [])
}

test "a treatment with no preference at the level has no shift, and the others keep theirs"
    with scenarios {
  rows = """
    b1,blue,0,10 b2,blue,0,10 b3,blue,0,10 b4,blue,0,10
    d1,dim,0,50 d2,dim,0,50 d3,dim,0,50
    l1,lone,0,70 l1,lone,0,70 l1,lone,0,70 l1,lone,0,70
    u1,uv,0,30 u2,uv,0,30 u3,uv,0,30 u4,uv,0,30
    """
  expect_shifts("--alpha 0.001", rows, [])
  expect_shifts("", rows, ["Shift from blue to uv: +20.0°."])
  expect_shifts("--alpha 0.1", rows, [
    "Shift from blue to dim: +40.0°.",
    "Shift from blue to uv: +20.0°.",
    "Shift from dim to uv: -20.0°.",
  ])
}

test "with three exits the models tie, and the single direction is chosen" with scenarios {
  last_bee = each("f,uv,0,210", "f,uv,0,210 f,uv,0,210 f,uv,0,210", "1,uv,0,210")
  rows = """
    a,uv,0,90 b,uv,0,90 c,uv,0,90 d,uv,0,90 e,uv,0,90 {last_bee}
    b1,blue,0,330 b2,blue,0,330 b3,blue,0,330 b4,blue,0,330 b5,blue,0,330 b6,blue,0,330
    """
  expect analyze(header + rows.replace(" ", "\n"), Options { file: none })
    .contains("Single-direction preference. Mean heading: 100.9°.\n")
  expect_shifts("", rows, ["Shift from blue to uv: +130.9°."])
}

test "half of the bees aren't called most, and leave the shift as lines" with scenarios {
  rows = """
    b1,blue,0,35, b1,blue,0,45, b2,blue,0,37, b2,blue,0,43, b3,blue,0,39, b3,blue,0,41,
    b4,blue,0,41, b4,blue,0,39, b5,blue,0,43, b5,blue,0,37, b6,blue,0,45, b6,blue,0,35,
    "","","","","" b7,blue,0,37, b7,blue,0,223, b8,blue,0,38, b8,blue,0,222, b9,blue,0,39,
    b9,blue,0,221, b10,blue,0,40, b10,blue,0,220, b11,blue,0,41, b11,blue,0,219, b12,blue,0,42,
    b12,blue,0,218, u1,uv,0,225,"slow,tired" u1,uv,0,227, u2,uv,0,228,"slow,tired" u2,uv,0,230,
    u3,uv,0,230,"slow,tired" u3,uv,0,232, u4,uv,0,233,"slow,tired" u4,uv,0,235,
    """
  with_tool(() => {
    output = run_command("--shifts", input: noted_header + rows.replace(" ", "\n")).stdout
    expect output.contains(
      "9.00 and 3.00. Of the 6 bees that favor an end, most favor 40.0° (p = 0.0313).\n"
    )
    expect output.ends_with("  Shift from blue to uv: +10.0° (as lines).\n")
  })
}

test "one stray bee doesn't hide a reversal, and an even line still shifts as one" with scenarios {
  rows = """
    b1,blue,0,202 b2,blue,0,205 b3,blue,0,208 b4,blue,0,210 b5,blue,0,210 b6,blue,0,212
    b7,blue,0,215 b8,blue,0,218 b9,blue,0,30 u1,uv,0,22 u2,uv,0,26 u3,uv,0,29 u4,uv,0,31 u5,uv,0,34
    u6,uv,0,38 w1,white,0,45 w2,white,0,50 w3,white,0,55 w4,white,0,226 w5,white,0,230
    w6,white,0,234
    """
  expect_shifts("", rows, [
    "Shift from blue to uv: +180.0°.",
    "Shift from blue to white: +20.0° (as lines).",
    "Shift from uv to white: +20.0° (as lines).",
  ])
}

test "the report from the room is that of a table whose patterns are all 0" (seed: u32) {
  var rng = random.new(seed)
  rows = experiment(edit rng).map(row => Row { ..row, exit: row.exit - row.pattern })
  expect report_for(rows, from: :room)
    == without_room_lines(report_for(rows.map(row => Row { ..row, pattern: 0 })))
      .replace("measured from the pattern", "measured from the room")
}

// With the last exit at 0°, the link's mean is exactly 90° from the usual one. A tenth of a degree
// either way puts it on one side or the other.
test "a link at right angles to the preference has a p of 1, however the arena is turned" (
  turn: u16,
) {
  for (last_exit, words) in [(1, "turns with"), (0, "(p = 1.0000)"), (-1, "(p = 1.0000)")] {
    rows = List.filled_by(3 * 12, i => {
      Row { bee: i / 3, treatment: 0, pattern: 600 * (i % 3), exit: [0, 300, last_exit][i % 3] }
    })

    expect room_lines(report_for(with_arena_turned(rows, turn), 0.05)).contains(words)
  }
}

test "bees with one exit never turn with the pattern, and with one heading never favor the room" (
  seed: u32,
) {
  var rng = random.new(seed)
  rows = room_experiment(edit rng)
  direction = rng.below(3600)
  one_exit = rows.map(row => Row { ..row, exit: direction })
  one_heading = rows.map(row => Row { ..row, exit: row.pattern + direction })
  expect not report_for(one_exit, 0.999).contains("turns with the pattern")
  expect not report_for(one_heading, 0.999).contains("favor part of the room")
}

test "only a significant preference is checked for turning, or given a direction" (seed: u32) {
  var rng = random.new(seed)
  rows = room_experiment(edit rng)
  alpha = [0.001, 0.05, 0.5][rng.below(3)]
  verdict = section_for(rows, alpha).cut_text("\n\n").0
  has_preference = not verdict.contains("No significant preference.")
  expect verdict.contains("°") == has_preference
  expect verdict.count("the pattern") == if has_preference { 1 } else { 0 }
}

test "at any level, a mean is shown in words and on the rose just if a model is significant" (
  seed: u32,
) {
  var rng = random.new(seed)
  rows = one_treatment(edit rng)
  p_values = p_values_for(rows)
  lowest = min(p_values[0], p_values[1])

  for level in [0.05, 1e-6, 0.001, 0.01, 0.3, 0.999, lowest, lowest.nextafter(0.0)] {
    // A p of 1 isn't a level that can be asked for.
    alpha = summary.Alpha.of(level) else continue
    section = section_for(rows, alpha)
    is_significant = lowest <= alpha
    expect section.contains("No significant preference.") != is_significant
    expect section.contains("Mean heading") == is_significant
    expect section.contains("arc") == is_significant
    expect section.replace("Mean", "").replace("Most", "").contains("M") == is_significant

    printed = section.lines()
      .filter(line => line.starts_with("  single-direction") or line.starts_with("  two-ended"))
      .map(line => line.words().last() else panic("a row ends with p"))
    expect printed.join(" ")
      == p_values.map(p => if p < 0.0001 { "<0.0001" } else { p.to_fixed(4) }).join(" ")
  }
}

// By Zar's formula, worked out separately, p is 0.049998 in one table and 0.050002 in the other.
test "a p that's printed as 0.0500 is judged before it's rounded" with scenarios {
  with_tool(() => {
    for (spread, verdict) in [("24.738", "Mean heading: 0.0°."), ("24.739", "No significant")] {
      input = header + "a,uv,0,{spread}\nb,uv,0,{spread}\nc,uv,{spread},0\nd,uv,{spread},0\n"
      output = run_command("", input: input).stdout
      expect output.contains("  0.0500\n") and output.contains(verdict)
      expect output.contains("Mean") != output.contains("No significant")
    }
  })
}

fn above_rose(section: Str) -> Str { section.cut_text("  0°\n").0 }

test "with no preference, nothing but the rose tells which way the bees flew" (seed: u32) {
  var rng = random.new(seed)
  rows = one_treatment(edit rng)
  turn = rng.between(1, 3599)
  turned = rows.map(row => Row { ..row, exit: row.exit + turn })

  // Forty bees can't reach this level.
  section = section_for(rows, 1e-100)
  expect above_rose(section).contains("two-ended") and above_rose(section).size < section.size
  expect above_rose(section_for(turned, 1e-100)) == above_rose(section)
}

fn treatments_in(rows: [Row]) -> List<Int> {
  Set.of(rows.map(row => row.treatment)).keys().sorted()
}

test "each pair's row has the p of that pair alone, and its own adjusted p" (seed: u32) {
  var rng = random.new(seed)
  rows = experiment(edit rng)
  alpha = [0.03, 0.05, 0.3][rng.below(3)]
  pairs = printed_pairs(report_for(rows, alpha))

  var expected = List<(Text, Text, F64)>()
  present = treatments_in(rows)
  for at, first in present {
    for second in present[at + 1..] {
      alone = printed_pairs(report_for(rows.filter(row => [first, second].has(row.treatment))))
      expected.push(("t{first}", "t{second}", alone[0].p_value))
    }
  }

  expect pairs.map(pair => (pair.first, pair.second, pair.p_value)) == expected
  for i, pair in pairs {
    adjusted = samples.closed_test_p_value(expected.map(entry => entry.2), i)
    expect pair.adjusted.is_near(adjusted, 0.00005 + 1e-12)
    expect pair.is_different == (adjusted <= alpha + 1e-12)
  }
}

test "each treatment's section counts its own bees, and ignores the other treatments" (seed: u32) {
  var rng = random.new(seed)
  rows = experiment(edit rng)
  output = report_for(rows)
  expect output.count(": n = ") == treatments_in(rows).size

  for treatment in treatments_in(rows) {
    own = rows.filter(row => row.treatment == treatment)
    bee_count = Set.of(own.map(row => row.bee)).size.with_noun("bee", "bees")
    title = "t{treatment}: n = {bee_count} ({own.size.with_noun("flight", "flights")})\n"
    (_, some(section)) = report_for(own).cut_text(title) else panic("the title is wrong")
    expect output.contains(title + section)
  }
}

test "just the pairs with two printed means have a shift, which leads from one to the other" (
  seed: u32,
) {
  var rng = random.new(seed)
  rows = each(experiment(edit rng), experiment_with_strays(edit rng))
  alpha = [0.001, 0.05, 0.999][rng.below(3)]
  output = report_for(rows, alpha)
  shifts = shifts_for(rows, alpha).lines()

  var next = 0
  for pair in printed_pairs(output) {
    first = printed_mean(output, pair.first) else continue
    second = printed_mean(output, pair.second) else continue
    (number, ending) =
      shifts[next].trim_prefix("  Shift from {pair.first} to {pair.second}: ").cut_text("°")
    shift = number.to_float() else panic("the pairs are in the table's order")
    period = if first.is_line or second.is_line { 180.0 } else { 360.0 }
    expect ending == if period == 180.0 { " (as lines)." } else { "." }
    expect -period / 2.0 < shift <= period / 2.0

    // Each of the three numbers was rounded by up to 0.05°.
    miss = first.degrees + shift - second.degrees
    expect miss.is_near(period * (miss / period).round(), 0.15)
    next += 1
  }

  expect next == shifts.size
}

test "bees that mostly fly one way shift by just as much as they're turned, strays and all" (
  seed: u32,
) {
  var rng = random.new(seed)
  rows = experiment_with_strays(edit rng).filter(row => row.treatment == 0)
  report = report_for(rows)
  if not report.contains("Most bees favor") and not report.contains("Single-direction") { return }

  for turn in [1800, rng.between(1, 1799)] {
    turned = rows.map(row => Row { ..row, bee: row.bee + 100, treatment: 1, exit: row.exit + turn })
    expect shifts_for(rows + turned) == "  Shift from t0 to t1: +{turn / 10}.{turn % 10}°.\n"
  }
}

test "the shifts from the room are those of a table whose patterns are all 0" (seed: u32) {
  var rng = random.new(seed)
  rows = experiment(edit rng).map(row => Row { ..row, exit: row.exit - row.pattern })
  expect shifts_for(rows, from: :room) == shifts_for(rows.map(row => Row { ..row, pattern: 0 }))
}

// This file was simulated with an axis of 90°, a direction of 355° and no preference.
const arena: [u8] = embed "../examples/arena.csv"

test "the example in the README" {
  output = analyze(arena, Options { file: none })
  expect output.contains(
    each(
      "depolarized: n = 10 bees (40 flights)\n  No significant preference.\n",
      "Mean headings: 88.3° and 268.3°.\n  95% confidence arc: 80.0° to 96.2°, and 260.0° to 276.2°.\n",
      "276.2°.\n  Bees at each end: 6.37 and 5.63. Neither end is significantly favored (p = 1.0000).\n",
      "  The preference turns with the pattern (p < 0.0001).\n",
      "  Allowing for the room: 88.4° and 268.4° (arc 80.1° to 96.1°, and 260.1° to 276.1°).\n",
      "preference.\n  Caution: the bees favor part of the room (p = 0.0231). See --from room.\n",
      "Mean heading: 340.2°.\n  95% confidence arc: 324.1° to 357.5°.\n",
      "depolarized vs polarized            10000  0.0001      0.0003  different\n",
    )
  )
}

test "the example's shift in the README" {
  expect analyze(arena, Options { file: none, shifts: true })
    .ends_with("different\n  Shift from polarized to polarized with sun: +71.9° (as lines).\n")
}
