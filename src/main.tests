// These tests run the real main on a simulated machine.
import random
import server/scenarios { CommandResult, run_command, start_command }

const header = "bee,treatment,pattern,exit\n"

fn with_tool(scene: fn()) {
  scenarios.run(main, autostart: false, files: [("in", header + "a,uv,0,10\na,uv,90,110\n")], scene)
}

test "it reads a file or standard input" with scenarios {
  with_tool(() => {
    from_file = run_command("in")
    expect from_file == CommandResult { stdout: from_file.stdout }
    expect from_file.stdout.contains("\nuv: n = 1 bee (2 flights)\n  No significant preference.\n")
    expect run_command("", input: header + "a,uv,0,10\na,uv,90,110\n") == from_file
    expect run_command("-", input: header + "a,uv,0,10\na,uv,90,110\n") == from_file
  })
}

test "--alpha sets what's significant" with scenarios {
  input = header + "a,uv,0,10\nb,uv,90,100\nc,uv,355,5\n"
  with_tool(() => {
    expect run_command("", input: input).stdout.contains("No significant preference.")
    expect run_command("--alpha 0.1", input: input).stdout.contains("Mean heading: 10.0°")
    for level in ["0", "1", "5", "nan"] { expect run_command("in --alpha {level}").exit_code == 2 }
  })
}

test "--shuffles and --seed reach the comparison" with scenarios {
  input = header + List.filled_by(20, bee => "{bee},t{bee % 2},0,{bee * 10}\n").join("")
  with_tool(() => {
    output = run_command("--shuffles 99 --seed -7", input: input).stdout
    expect output.contains("(seed -7)") and output.contains("t0 vs t1       100  ")
    expect run_command("in --shuffles 0").exit_code == 2
  })
}

test "a mistake in the table exits with 1, and prints no results" with scenarios {
  with_tool(() => {
    expect run_command("", input: header + "a,uv,0,10\nb,uv,0,\n")
      == CommandResult { exit_code: 1, stderr: "headings: line 3: exit is empty\n" }
    expect run_command("", input: header + "a,uv,0,10\na,green,0,20\n") == CommandResult {
      exit_code: 1,
      stderr: `headings: line 3: bee "a" is in treatment "green", but on line 2 it's in "uv". `
        + "Each bee needs its own name and one treatment\n",
    }
  })
}

test "a missing file exits with 2" with scenarios {
  with_tool(() => {
    expect run_command("x")
      == CommandResult { exit_code: 2, stderr: "headings: \"x\": no such file or folder\n" }
  })
}

test "a reader that goes away ends the tool with 141" with scenarios {
  with_tool(() => {
    process = start_command("in")
    process.close_output()
    expect process.wait_for_exit(1m) == 141
  })
}

// The rules in NOTES.md, tried on the whole report. Angles are in tenths of a degree.
data Row { bee: Int, pattern: Int, exit: Int }

// The seed also chooses the scatter and the number of ends, so that every verdict comes up.
fn experiment(edit rng: random.Rng) -> List<Row> {
  scatter = rng.between(1, 1800)
  ends = rng.between(1, 2)
  List.filled_by(rng.between(1, 50), _ => {
    pattern = rng.below(3600)
    Row {
      bee: rng.below(20),
      pattern,
      exit: pattern + rng.below(ends) * 1800 + rng.between(-scatter, scatter),
    }
  })
}

fn report_for(rows: [Row]) -> Text {
  lines = rows.map(row => {
    "{row.bee},t{row.bee % 2},{F64(row.pattern) / 10.0},{F64(row.exit) / 10.0}\n"
  })

  analyze(header + lines.join(""), Options { file: none, shuffles: 49 })
}

test "adding full turns to any angles changes nothing" (seed: u32) {
  var rng = random.new(seed)
  rows = experiment(edit rng)
  turned = rows.map(row => Row {
    bee: row.bee,
    pattern: row.pattern + 3600 * rng.between(-1000, 1000),
    exit: row.exit + 3600 * rng.between(-2, 2),
  })

  expect report_for(turned) == report_for(rows)
}

test "turning the pattern and the exit together changes nothing" (seed: u32) {
  var rng = random.new(seed)
  rows = experiment(edit rng)
  turned = rows.map(row => {
    turn = rng.below(3600)
    Row { bee: row.bee, pattern: row.pattern + turn, exit: row.exit + turn }
  })

  expect report_for(turned) == report_for(rows)
}

test "the order of the rows changes nothing" (seed: u32) {
  var rng = random.new(seed)
  var rows = experiment(edit rng)
  before = report_for(rows)
  rng.shuffle(edit rows)
  expect report_for(rows) == before
}

fn without_flight_counts(text: Str) -> List<Str> { text.lines().map(line => line.cut('(').0) }

test "a bee that flies everything three times changes only the count of flights" (seed: u32) {
  var rng = random.new(seed)
  rows = experiment(edit rng)
  repeats = rows.filter(row => row.bee == rows[0].bee)
  expect without_flight_counts(report_for(rows + repeats + repeats))
    == without_flight_counts(report_for(rows))
}

test "a treatment with no significant model shows no mean, in words or on its rose" (seed: u32) {
  var rng = random.new(seed)
  rows = experiment(edit rng).map(row => Row { ..row, bee: 2 * row.bee })
  (_, some(section)) = report_for(rows).cut_text("t0: ") else panic("there's one treatment")
  p_values = section.lines()
    .filter(line => line.starts_with("  single-direction") or line.starts_with("  two-ended"))
    .map(line => line.words().last()?.trim_prefix("<").to_float() else panic("a row ends with p"))

  // A printed 0.0500 may be on either side of the level.
  if p_values.all(p_value => p_value > 0.05) {
    expect not section.contains("M") and not section.contains("arc")
  } else if p_values.any(p_value => p_value < 0.05) {
    expect section.contains("Mean heading") and section.contains("confidence arc")
  }
}

// This file was simulated with an axis of 90°, a direction of 355° and no preference.
const arena: [u8] = embed "../examples/arena.csv"

test "the example in the README" {
  output = analyze(arena, Options { file: none })
  expect output.contains(
    each(
      "depolarized: n = 10 bees (40 flights)\n  No significant preference.\n",
      "Mean headings: 88.3° and 268.3°.\n  95% confidence arc: 80.0° to 96.2°, and 260.0° to 276.2°.\n",
      "Mean heading: 340.2°.\n  95% confidence arc: 324.1° to 357.5°.\n",
      "depolarized vs polarized            10000  0.0001      0.0003  different\n",
    )
  )
}
