// The line under a two-ended preference, which counts the bees at each end and may name one.
import math
import random
import ../angle { Angle }
import ../bees { Bee }
import ../report { section_of, section_with }
import ../samples { Colony, bee, headings_of, one_flight_each, plain_sign_test, with_headings }
import ../summary
import ./printed { plain_p }

test "a line that one stray bee makes says which end the others favor" {
  expect section_with(List.filled_by(19, i => i - 9) + [180]).starts_with("""
    uv: n = 20 bees (20 flights)
      Two-ended preference. Mean headings: 0.0° and 180.0°.
      95% confidence arc: 357.4° to 2.6°, and 177.4° to 182.6°.
      Bees at each end: 19.00 and 1.00. Most bees favor 0.0° (p < 0.0001).
      Caution: these pattern angles can't tell the pattern from the room.

      model
    """)
}

test "a line whose arc is too wide to determine still has its bees counted" {
  headings = List.filled(13, 30) + List.filled(12, 210) + List.filled(7, 120) + List.filled(6, 300)
  expect section_with(headings).starts_with("""
    uv: n = 38 bees (38 flights)
      Two-ended preference. Mean headings: 30.0° and 210.0°.
      95% confidence arc: too wide to determine.
      Bees at each end: 19.50 and 18.50. Neither end is significantly favored (p = 1.0000).
    """)
}

test "a bee is shared between the ends, and a flight at right angles counts half to each" {
  bees = [
    bee([40, 45, 220, 35]),
    bee([37, 217]),
    bee([43, 223, 223]),
    bee([30, 50, 130, 220]),
    bee([215, 225, 40]),
    bee([40, 40, 220]),
  ]
  expect section_of(bees).contains(
    "  Bees at each end: 3.21 and 2.79. Neither end is significantly favored (p = 1.0000).\n"
  )
}

test "an end is named if p is at most the level, and an evenly split bee has no say" {
  bees = List.filled_by(7, i => bee([244, 248, 240, 64].map(heading => heading + 2 * i)))
    + [bee([70, 250])]
  expect section_of(bees, each(0.05, 0.015625))
    .contains("  Bees at each end: 2.25 and 5.75. Most bees favor 250.0° (p = 0.0156).\n")
  expect section_of(bees, each(0.01, 0.0156)).contains(
    "  Bees at each end: 2.25 and 5.75. Neither end is significantly favored (p = 0.0156).\n"
  )
}

test "the end that's named is the one that more bees favor, even if it has less weight" {
  bees = List.filled(17, bee(List.filled(6, 20) + List.filled(5, 200)))
    + one_flight_each([200, 200, 200])
  expect section_of(bees).contains("9.27 and 10.73. Most bees favor 20.0° (p = 0.0026).\n")
}

test "a large number of bees that favor an end is written as it is in the title" {
  bees = List.filled(1000, bee([40])) + List.filled(1000, bee([40, 220]))
  expect section_of(bees).contains("Of the 1,000 bees that favor an end, most favor 40.0°")
}

type BeeCount = Int where 0 <= it <= 30

test "most bees are said to favor an end only if they outnumber all the others" (
  near: BeeCount,
  far: BeeCount,
  split: BeeCount,
) {
  bees = List.filled(near, bee([40]))
    + List.filled(far, bee([220]))
    + List.filled(split + 1, bee([40, 220]))
  text = section_of(bees, 0.5)
  is_significant = plain_sign_test(near, far) <= 0.5
  for (count, other, end) in [(near, far, "40.0°"), (far, near, "220.0°")] {
    is_most = count > other + split + 1
    expect text.contains("Most bees favor {end}") == (is_significant and is_most)
    expect text.contains("Of the {near + far} bees that favor an end, most favor {end}")
      == (is_significant and count > other and not is_most)
  }
}

// The flights are balanced around a whole degree, so that some are at right angles to their line.
fn bees_around_a_line(edit rng: random.Rng) -> List<Bee> {
  axis = rng.below(360)
  reversed = [0.0, 0.1, 0.5][rng.below(3)]
  scatter = [10, 45, 90][rng.below(3)]
  List.filled_by(rng.between(1, 40), _ => {
    var headings = List<Int>()
    for _ in 0..rng.between(1, 4) {
      end = if rng.chance(reversed) { axis + 180 } else { axis }
      offset = rng.below(scatter)
      match rng.below(10) {
        0 => headings.push(end + 90)
        1..=4 => headings.extend([end - offset, end + offset])
        else => headings.push(end)
      }
    }

    bee(headings)
  })
}

// The plain version: the share of a bee that's at this end, going by each flight's cosine.
fn plain_share(one: Bee, end: Angle) -> F64 {
  cosines = headings_of(one).map(heading => (F64(heading - end) / 1e6).to_radians().cos())
  math.sum_of(cosines, cosine => if cosine.abs() < 1e-12 {
    0.5
  } else if cosine > 0.0 {
    1.0
  } else {
    0.0
  }) / F64(cosines.size)
}

fn plain_degrees(direction: Angle) -> Text {
  "{((F64(direction) / 100_000.0).round() / 10.0).to_fixed(1)}°".replace("360.0", "0.0")
}

test "just a two-ended preference has a line about ends, which matches the plain version" (
  seed: u32,
) {
  var rng = random.new(seed)
  bees = bees_around_a_line(edit rng)
  for alpha in [0.001, 0.05, 0.125, 0.9] {
    text = section_of(bees, alpha)
    expect text.count("each end") == text.count("Two-ended preference")
    found = summary.summarize(bees, alpha).preference else continue
    if found.model != :two_ended { continue }

    means = [found.mean, angle.opposite(found.mean)]
    counts = means.map(end => math.sum_of(bees, one => plain_share(one, end)))
    favoring = means.map(end => bees.count(one => plain_share(one, end) > 0.5))
    p_value = plain_sign_test(favoring[0], favoring[1])
    favored = if favoring[0] > favoring[1] { 0 } else { 1 }
    finding = if p_value > alpha {
      "Neither end is significantly favored"
    } else if F64(favoring[favored]) / F64(bees.size) > 0.5 {
      "Most bees favor {plain_degrees(means[favored])}"
    } else {
      "Of the {favoring.sum()} bees that favor an end, most favor {plain_degrees(means[favored])}"
    }

    line = text.lines()[3]
    (first, some(rest)) = line.trim_prefix("  Bees at each end: ").cut_text(" and ")
      else panic("the line under the arc has two counts")
    (second, ending) = rest.cut_text(". ")
    for i, printed in [first, second] {
      expect printed.to_float() is some(count) and count.is_near(counts[i], 0.005 + 1e-9)
    }

    expect ending == "{finding} ({plain_p(p_value)})."
  }
}

// Returns, for each of 300 experiments that's called two-ended, whether an end is named as well.
fn ends_named(reversed: F64) -> List<Bool> {
  var rng = random.new(1)
  colony = Colony { bees: 20, flights: 1, between_bees: 10.0, within_bee: 0.0 }
  sections = List.filled_by(300, _ => {
    var bees = colony.draw(edit rng)
    for edit one in bees {
      if rng.chance(reversed) { one = with_headings(headings_of(one).map(angle.opposite)) }
    }

    section_of(bees)
  })

  sections.filter(text => text.contains("Two-ended")).map(text => text.contains("Most bees favor"))
}

// 26 of 300 is three standard errors above 5%.
test "a few stray bees rarely read like an even line, or an even line like a favored end" {
  set_time_limit(120s)
  strays = ends_named(0.1)
  even = ends_named(0.5)
  expect strays.size > 150 and strays.count(is_named => not is_named) <= 26
  expect even.size > 290 and even.count(is_named => is_named) <= 26
}
