// The lines that --shifts adds: which pairs get one, and what it says.
import random
import server/scenarios { CommandResult, run_command }
import ../experiments { Row, experiment, experiment_with_strays, header }
import ../main { noted_header, report_for, shifts_for, with_tool }
import ./printed { printed_mean, printed_pairs }

// Checks that --shifts adds just these lines to the report. The rows are separated by spaces.
pub fn expect_shifts(options: Str, rows: Str, lines: [Str]) {
  input = header + rows.replace(" ", "\n")
  with_tool(() => {
    usual = run_command(options, input: input).stdout
    expect not usual.contains("Shift")
    expect run_command("--shifts {options}", input: input)
      == CommandResult { stdout: usual + lines.map(line => "  {line}\n").join("") }
  })
}

test "--shifts ends the report with the shift, which may pass through zero" with scenarios {
  rows = """
    g1,green,0,13 g2,green,90,110 g3,green,180,205 g4,green,270,300 g5,green,0,37 w1,white,0,336
    w2,white,90,72 w3,white,180,167 w4,white,270,263 w5,white,0,358 w6,white,90,94
    """
  expect_shifts("", rows, ["Shift from green to white: -35.0°."])
}

test "with one treatment, --shifts changes nothing" with scenarios {
  rows = """
    u1,uv,0,26 u2,uv,90,302 u3,uv,180,217 u4,uv,270,133 u5,uv,0,48 u6,uv,90,324
    """
  expect_shifts("", rows, [])
}

test "a treatment with no preference at the level has no shift, and the others keep theirs"
    with scenarios {
  rows = """
    b1,blue,0,10 b2,blue,0,10 b3,blue,0,10 b4,blue,0,10
    d1,dim,0,50 d2,dim,0,50 d3,dim,0,50
    l1,lone,0,70 l1,lone,0,70 l1,lone,0,70 l1,lone,0,70
    u1,uv,0,30 u2,uv,0,30 u3,uv,0,30 u4,uv,0,30
    """
  expect_shifts("--alpha 0.001", rows, [])
  expect_shifts("", rows, ["Shift from blue to uv: +20.0°."])
  expect_shifts("--alpha 0.1", rows, [
    "Shift from blue to dim: +40.0°.",
    "Shift from blue to uv: +20.0°.",
    "Shift from dim to uv: -20.0°.",
  ])
}

test "shifts to or from a line ignore half turns, and follow the cautions" with scenarios {
  rows = """
    b1,blue,0,159.8 b2,blue,90,75.8 b3,blue,180,350.8 b4,blue,270,266.8 b5,blue,0,181.8
    b6,blue,90,97.8 s1,sun,0,278 s2,sun,90,15 s3,sun,180,110 s4,sun,270,205 s5,sun,0,302
    u1,uv,0,354.2 u1,uv,135,309.2 u2,uv,90,270.2 u2,uv,225,225.2 u3,uv,180,185.2 u3,uv,315,140.2
    u4,uv,270,101.2 u4,uv,45,56.2 u5,uv,0,16.2 u5,uv,135,331.2 u6,uv,90,292.2 u6,uv,225,247.2
    """
  expect_shifts("", rows, [
    "Shift from blue to sun: -63.8° (as lines).",
    "Shift from blue to uv: +14.4° (as lines).",
    "Shift from sun to uv: +78.2° (as lines).",
  ])
}

test "one stray bee doesn't hide a reversal, and an even line still shifts as one" with scenarios {
  rows = """
    b1,blue,0,202 b2,blue,0,205 b3,blue,0,208 b4,blue,0,210 b5,blue,0,210 b6,blue,0,212
    b7,blue,0,215 b8,blue,0,218 b9,blue,0,30 u1,uv,0,22 u2,uv,0,26 u3,uv,0,29 u4,uv,0,31 u5,uv,0,34
    u6,uv,0,38 w1,white,0,45 w2,white,0,50 w3,white,0,55 w4,white,0,226 w5,white,0,230
    w6,white,0,234
    """
  expect_shifts("", rows, [
    "Shift from blue to uv: +180.0°.",
    "Shift from blue to white: +20.0° (as lines).",
    "Shift from uv to white: +20.0° (as lines).",
  ])
}

test "half of the bees aren't called most, and leave the shift as lines" with scenarios {
  rows = """
    b1,blue,0,35, b1,blue,0,45, b2,blue,0,37, b2,blue,0,43, b3,blue,0,39, b3,blue,0,41,
    b4,blue,0,41, b4,blue,0,39, b5,blue,0,43, b5,blue,0,37, b6,blue,0,45, b6,blue,0,35,
    "","","","","" b7,blue,0,37, b7,blue,0,223, b8,blue,0,38, b8,blue,0,222, b9,blue,0,39,
    b9,blue,0,221, b10,blue,0,40, b10,blue,0,220, b11,blue,0,41, b11,blue,0,219, b12,blue,0,42,
    b12,blue,0,218, u1,uv,0,225,"slow,tired" u1,uv,0,227, u2,uv,0,228,"slow,tired" u2,uv,0,230,
    u3,uv,0,230,"slow,tired" u3,uv,0,232, u4,uv,0,233,"slow,tired" u4,uv,0,235,
    """
  with_tool(() => {
    output = run_command("--shifts", input: noted_header + rows.replace(" ", "\n")).stdout
    expect output.contains(
      "9.00 and 3.00. Of the 6 bees that favor an end, most favor 40.0° (p = 0.0313).\n"
    )
    expect output.ends_with("  Shift from blue to uv: +10.0° (as lines).\n")
  })
}

test "a shift of zero has no sign, and one at the limit has a plus" with scenarios {
  rows = """
    a1,amber,0,188 a2,amber,90,285 a3,amber,180,20 a4,amber,270,115 a5,amber,0,212 b1,blue,0,8
    b2,blue,90,105 b3,blue,180,200 b4,blue,270,295 b5,blue,0,32 c1,cyan,0,187.96 c2,cyan,90,284.96
    c3,cyan,180,19.96 c4,cyan,270,114.96 c5,cyan,0,211.96 d1,dusk,0,96.03 d2,dusk,90,12.03
    d3,dusk,180,287.03 d4,dusk,270,203.03 d5,dusk,0,118.03 d6,dusk,90,34.03
    """
  expect_shifts("", rows, [
    "Shift from amber to blue: +180.0°.",
    "Shift from amber to cyan: 0.0°.",
    "Shift from amber to dusk: +90.0° (as lines).",
    "Shift from blue to cyan: +180.0°.",
    "Shift from blue to dusk: +90.0° (as lines).",
    "Shift from cyan to dusk: -89.9° (as lines).",
  ])
}

test "shifts don't go by the printed means, and follow the advice" with scenarios {
  rows = """
    a1,amber,0,358.04 a2,amber,90,95.04 a3,amber,180,190.04 a4,amber,270,285.04 a5,amber,0,22.04
    b1,blue,0,8.06 b2,blue,90,105.06 b3,blue,180,200.06 b4,blue,270,295.06 b5,blue,0,32.06
    c1,cyan,0,357.99 c2,cyan,90,94.99 c3,cyan,180,189.99 c4,cyan,270,284.99 c5,cyan,0,21.99
    """
  expect_shifts("--shuffles 19", rows, [
    "Shift from amber to blue: +10.0°.",
    "Shift from amber to cyan: -0.1°.",
    "Shift from blue to cyan: -10.1°.",
  ])
}

test "a shift uses the usual mean, and not the one that allows for the room" with scenarios {
  rows = """
    d1,dim,0,288 d2,dim,90,25 d3,dim,180,120 d4,dim,270,215 d5,dim,0,312 uv1,uv,0,240
    uv1,uv,45,237 uv1,uv,90,208 uv1,uv,135,241 uv2,uv,0,93 uv2,uv,45,245 uv2,uv,90,237
    uv2,uv,135,230 uv2,uv,0,98 uv3,uv,45,210 uv3,uv,90,166 uv3,uv,135,211 uv4,uv,0,104
    uv4,uv,45,143 uv4,uv,90,186 uv4,uv,135,242 uv5,uv,0,100 uv5,uv,45,124 uv5,uv,90,158
    uv5,uv,135,214 uv5,uv,0,76 uv5,uv,45,143 uv6,uv,90,223 uv6,uv,135,251 uv6,uv,0,223
    uv6,uv,45,128 uv7,uv,90,157 uv7,uv,135,264 uv7,uv,0,95 uv8,uv,45,246 uv8,uv,90,180
    uv8,uv,135,214 uv8,uv,0,93 uv9,uv,45,233 uv9,uv,90,173 uv9,uv,135,219 uv9,uv,0,227
    uv9,uv,45,136 uv10,uv,90,199 uv10,uv,135,220 uv10,uv,0,222 uv10,uv,45,165
    """
  expect_shifts("", rows, ["Shift from dim to uv: +171.9°."])
}

test "a shift is measured from the pattern or the room, as the means are" with scenarios {
  rows = """
    uv1,uv,0,219 uv1,uv,45,222 uv1,uv,90,201 uv2,uv,135,189 uv2,uv,0,184 uv3,uv,45,200
    uv3,uv,90,185 uv3,uv,135,178 uv4,uv,0,203 uv4,uv,45,202 uv4,uv,90,208 uv4,uv,135,186
    uv5,uv,0,200 uv5,uv,45,199 uv6,uv,90,177 uv6,uv,135,208 uv6,uv,0,205 uv7,uv,45,236
    uv7,uv,90,203 uv7,uv,135,198 uv8,uv,0,218 uv8,uv,45,203 white1,white,0,182 white1,white,45,206
    white1,white,90,215 white2,white,135,192 white2,white,0,180 white3,white,45,199
    white3,white,90,207 white3,white,135,216 white4,white,0,182 white4,white,45,181
    white5,white,90,211 white5,white,135,207 white5,white,0,223 white6,white,45,215
    white6,white,90,198 white6,white,135,196
    """
  expect_shifts("", rows, ["Shift from uv to white: -10.3°."])
  expect_shifts("--from room", rows, ["Shift from uv to white: -2.1°."])
}

test "the shifts from the room are those of a table whose patterns are all 0" (seed: u32) {
  var rng = random.new(seed)
  rows = experiment(edit rng).map(row => Row { ..row, exit: row.exit - row.pattern })
  expect shifts_for(rows, from: :room) == shifts_for(rows.map(row => Row { ..row, pattern: 0 }))
}

test "just the pairs with two printed means have a shift, which leads from one to the other" (
  seed: u32,
) {
  var rng = random.new(seed)
  rows = each(experiment(edit rng), experiment_with_strays(edit rng))
  alpha = [0.001, 0.05, 0.999][rng.below(3)]
  output = report_for(rows, alpha)
  shifts = shifts_for(rows, alpha).lines()

  var next = 0
  for pair in printed_pairs(output) {
    first = printed_mean(output, pair.first) else continue
    second = printed_mean(output, pair.second) else continue
    (number, ending) =
      shifts[next].trim_prefix("  Shift from {pair.first} to {pair.second}: ").cut_text("°")
    shift = number.to_float() else panic("the pairs are in the table's order")
    period = if first.is_line or second.is_line { 180.0 } else { 360.0 }
    expect ending == if period == 180.0 { " (as lines)." } else { "." }
    expect -period / 2.0 < shift <= period / 2.0

    // Each of the three numbers was rounded by up to 0.05°.
    miss = first.degrees + shift - second.degrees
    expect miss.is_near(period * (miss / period).round(), 0.15)
    next += 1
  }

  expect next == shifts.size
}

test "bees that mostly fly one way shift by just as much as they're turned, strays and all" (
  seed: u32,
) {
  var rng = random.new(seed)
  rows = experiment_with_strays(edit rng).filter(row => row.treatment == 0)
  report = report_for(rows)
  if not report.contains("Most bees favor") and not report.contains("Single-direction") { return }

  for turn in [1800, rng.between(1, 1799)] {
    turned = rows.map(row => Row { ..row, bee: row.bee + 100, treatment: 1, exit: row.exit + turn })
    expect shifts_for(rows + turned) == "  Shift from t0 to t1: +{turn / 10}.{turn % 10}°.\n"
  }
}
