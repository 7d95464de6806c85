// A treatment's section: which preference it gives, and that there's no mean without one.
import random
import server/scenarios { run_command }
import ../experiments { Row, experiment, header, one_treatment, treatments_in }
import ../main { p_values_for, report_for, section_for, with_tool }
import ../report { section_with }
import ../significance { Alpha }
import ./shifts { expect_shifts }

// The numbers come from a separate program, which searched a grid for the likelihood and the arc.
test "a single direction is reported with every model's fit" {
  expect section_with([45, 55, 81, 96, 110, 117, 132, 154]).starts_with("""
    uv: n = 8 bees (8 flights)
      Single-direction preference. Mean heading: 99.0°.
      95% confidence arc: 67.7° to 129.2°.
      Caution: these pattern angles can't tell the pattern from the room.

      model             mean length  concentration  log-likelihood       p
      uniform                                               -14.70
      single-direction        0.825           3.22           -7.57  0.0037
      two-ended               0.417           0.92          -13.25  0.5118
    """)
}

test "both ends of a line are reported" {
  text = section_with([20, 20, 20, 200, 200, 200])
  expect text.contains("Two-ended preference. Mean headings: 20.0° and 200.0°.\n")
  expect text.replace("Mean", "").count("M") == 2
  expect text.contains("two-ended               1.000       infinite        infinite")
}

test "a line has an arc at each end, which may pass through zero" {
  expect section_with([170, 175, 5, 180, 190, 355, 10, 200])
    .contains("95% confidence arc: 354.9° to 11.5°, and 174.9° to 191.5°.\n")
}

test "no heading is reported without a significant preference" {
  text = section_with([10, 50, 100, 220])
  expect text.contains("No significant preference.\n")
    and not text.contains("Mean")
    and not text.contains("arc")
}

test "at any level, a mean is shown in words and on the rose just if a model is significant" (
  seed: u32,
) {
  var rng = random.new(seed)
  rows = one_treatment(edit rng)
  p_values = p_values_for(rows)
  lowest = min(p_values[0], p_values[1])

  for level in [0.05, 1e-6, 0.001, 0.01, 0.3, 0.999, lowest, lowest.nextafter(0.0)] {
    // A p of 1 isn't a level that can be asked for.
    alpha = Alpha.of(level) else continue
    section = section_for(rows, alpha)
    is_significant = lowest <= alpha
    expect section.contains("No significant preference.") != is_significant
    expect section.contains("Mean heading") == is_significant
    expect section.contains("arc") == is_significant
    expect section.replace("Mean", "").replace("Most", "").contains("M") == is_significant

    printed = section.lines()
      .filter(line => line.starts_with("  single-direction") or line.starts_with("  two-ended"))
      .map(line => line.words().last() else panic("a row ends with p"))
    expect printed.join(" ")
      == p_values.map(p => if p < 0.0001 { "<0.0001" } else { p.to_fixed(4) }).join(" ")
  }
}

fn above_rose(section: Str) -> Str { section.cut_text("  0°\n").0 }

test "with no preference, nothing but the rose tells which way the bees flew" (seed: u32) {
  var rng = random.new(seed)
  rows = one_treatment(edit rng)
  turn = rng.between(1, 3599)
  turned = rows.map(row => Row { ..row, exit: row.exit + turn })

  // Forty bees can't reach this level.
  section = section_for(rows, 1e-100)
  expect above_rose(section).contains("two-ended") and above_rose(section).size < section.size
  expect above_rose(section_for(turned, 1e-100)) == above_rose(section)
}

// By Zar's formula, worked out separately, p is 0.049998 in one table and 0.050002 in the other.
test "a p that's printed as 0.0500 is judged before it's rounded" with scenarios {
  with_tool(() => {
    for (spread, verdict) in [("24.738", "Mean heading: 0.0°."), ("24.739", "No significant")] {
      input = header + "a,uv,0,{spread}\nb,uv,0,{spread}\nc,uv,{spread},0\nd,uv,{spread},0\n"
      output = run_command("", input: input).stdout
      expect output.contains("  0.0500\n") and output.contains(verdict)
      expect output.contains("Mean") != output.contains("No significant")
    }
  })
}

test "with three exits the models tie, and the single direction is chosen" with scenarios {
  last_bee = each("f,uv,0,210", "f,uv,0,210 f,uv,0,210 f,uv,0,210", "1,uv,0,210")
  rows = """
    a,uv,0,90 b,uv,0,90 c,uv,0,90 d,uv,0,90 e,uv,0,90 {last_bee}
    b1,blue,0,330 b2,blue,0,330 b3,blue,0,330 b4,blue,0,330 b5,blue,0,330 b6,blue,0,330
    """
  with_tool(() => {
    expect run_command("", input: header + rows.replace(" ", "\n")).stdout
      .contains("Single-direction preference. Mean heading: 100.9°.\n")
  })

  expect_shifts("", rows, ["Shift from blue to uv: +130.9°."])
}

test "each treatment's section counts its own bees, and ignores the other treatments" (seed: u32) {
  var rng = random.new(seed)
  rows = experiment(edit rng)
  output = report_for(rows)
  expect output.count(": n = ") == treatments_in(rows).size

  for treatment in treatments_in(rows) {
    own = rows.filter(row => row.treatment == treatment)
    bee_count = Set.of(own.map(row => row.bee)).size.with_noun("bee", "bees")
    title = "t{treatment}: n = {bee_count} ({own.size.with_noun("flight", "flights")})\n"
    (_, some(section)) = report_for(own).cut_text(title) else panic("the title is wrong")
    expect output.contains(title + section)
  }
}
