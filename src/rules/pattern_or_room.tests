// Whether a preference turns with the pattern, whether the room draws the bees, and --from room.
import random
import ../experiments { Row, experiment, room_experiment, with_arena_turned }
import ../main { report_for, section_for }
import ../report { section_of }
import ../room
import ../samples { bee_from, bees_in_a_room, plain_link }
import ../significance { Alpha }
import ../summary
import ./printed { plain_p, room_lines, without_room_lines }

test "a preference that comes from the room isn't shown to turn with the pattern" {
  bees = [
    bee_from([(0, 182), (45, 206), (90, 215)]),
    bee_from([(135, 192), (0, 180)]),
    bee_from([(45, 199), (90, 207), (135, 216)]),
    bee_from([(0, 182), (45, 181)]),
    bee_from([(90, 211), (135, 207), (0, 223)]),
    bee_from([(45, 215), (90, 198), (135, 196)]),
  ]
  expect section_of(bees).starts_with("""
    uv: n = 6 bees (16 flights)
      Single-direction preference. Mean heading: 134.7°.
      95% confidence arc: 107.0° to 156.7°.
      Caution: the preference isn't shown to turn with the pattern (p = 0.2425).
      Caution: the bees favor part of the room (p = 0.0031). See --from room.

      model
    """)
  expect section_of(bees, origin: :room).count("room") == 0
}

test "a preference that the room bends is given again, allowing for the room" {
  bees = [
    bee_from([(0, 240), (45, 237), (90, 208), (135, 241)]),
    bee_from([(0, 93), (45, 245), (90, 237), (135, 230), (0, 98)]),
    bee_from([(45, 210), (90, 166), (135, 211)]),
    bee_from([(0, 104), (45, 143), (90, 186), (135, 242)]),
    bee_from([(0, 100), (45, 124), (90, 158), (135, 214), (0, 76), (45, 143)]),
    bee_from([(90, 223), (135, 251), (0, 223), (45, 128)]),
    bee_from([(90, 157), (135, 264), (0, 95)]),
    bee_from([(45, 246), (90, 180), (135, 214), (0, 93)]),
    bee_from([(45, 233), (90, 173), (135, 219), (0, 227), (45, 136)]),
    bee_from([(90, 199), (135, 220), (0, 222), (45, 165)]),
  ]
  expect section_of(bees).starts_with("""
    uv: n = 10 bees (42 flights)
      Single-direction preference. Mean heading: 111.9°.
      95% confidence arc: 98.7° to 129.6°.
      The preference turns with the pattern (p = 0.0023).
      Allowing for the room: 93.4° (arc 68.6° to 103.2°).
      Caution: the bees favor part of the room (p = 0.0255). See --from room.

      model
    """)
}

test "the allowance for a line has both ends, and comes under the bees at each end" {
  bees = [
    bee_from([(0, 183), (45, 242), (450, 89)]),
    bee_from([(-225, 314), (0, 181)]),
    bee_from([(45, 236), (450, 73), (-225, 151), (0, 12)]),
    bee_from([(45, 36), (450, 108), (-225, 342)]),
    bee_from([(0, 186), (45, 205)]),
    bee_from([(450, 250), (-225, 302), (0, 165)]),
    bee_from([(45, 60), (450, 96), (-225, 313)]),
    bee_from([(0, 188), (45, 257)]),
  ]
  expect section_of(bees).contains("""
      Bees at each end: 2.42 and 5.58. Neither end is significantly favored (p = 0.7266).
      The preference turns with the pattern (p = 0.0003).
      Allowing for the room: 3.3° and 183.3° (arc 354.0° to 12.7°, and 174.0° to 192.7°).

      model
    """)
}

test "patterns half a turn apart can tell a single direction from the room, but not a line" {
  line = [
    bee_from([(10, 61), (190, 61)]),
    bee_from([(370, 71), (10, 64)]),
    bee_from([(190, 257), (370, 256)]),
    bee_from([(10, 60), (190, 247)]),
    bee_from([(370, 246), (10, 73)]),
    bee_from([(190, 70), (370, 67)]),
  ]
  single = [
    bee_from([(10, 74), (190, 236)]),
    bee_from([(370, 64), (10, 71)]),
    bee_from([(190, 262), (370, 70)]),
    bee_from([(10, 57), (190, 253)]),
    bee_from([(370, 60), (10, 80)]),
    bee_from([(190, 248), (370, 84)]),
  ]
  one_pattern = [
    bee_from([(30, 328), (390, 334)]),
    bee_from([(-330, 328), (30, 327)]),
    bee_from([(390, 323), (-330, 328)]),
    bee_from([(30, 339), (390, 333)]),
    bee_from([(-330, 338), (30, 332)]),
  ]
  caution = "  Caution: these pattern angles can't tell the pattern from the room.\n\n"
  expect section_of(line).contains("favored (p = 0.5000).\n" + caution)
  expect section_of(one_pattern).contains("295.3° to 306.7°.\n" + caution)
  expect section_of(single)
    .contains("(p = 0.0029).\n  Allowing for the room: 59.9° (arc 52.5° to 66.5°).\n\n")
}

test "whether a preference turns is judged at the level that was asked for" {
  bees = [
    (0, 78),
    (90, 104),
    (0, 47),
    (90, 65),
    (0, 37),
    (90, 173),
    (0, 90),
    (90, 96),
    (0, 24),
    (90, 122),
  ].map(flight => bee_from([flight]))
  expect section_of(bees, 0.01).contains("isn't shown to turn with the pattern (p = 0.0307).\n\n")
  expect section_of(bees, 0.05).contains("The preference turns with the pattern (p = 0.0307).\n")
}

test "bees with one exit have a p of 1 for turning" {
  bees = List.filled_by(6, i => bee_from([(i * 60 % 90, 200), ((i * 60 + 30) % 90, 200)]))
  expect section_of(bees, 0.01).contains("""
      99% confidence arc: 148.0° to 192.0°.
      Caution: the preference isn't shown to turn with the pattern (p = 1.0000).
      Caution: the bees favor part of the room (p = 0.0018). See --from room.
    """)
}

// With the last exit at 0°, the link's mean is exactly 90° from the usual one. A tenth of a degree
// either way puts it on one side or the other.
test "a link at right angles to the preference has a p of 1, however the arena is turned" (
  turn: u16,
) {
  for (last_exit, words) in [(1, "turns with"), (0, "(p = 1.0000)"), (-1, "(p = 1.0000)")] {
    rows = List.filled_by(3 * 12, i => {
      Row { bee: i / 3, treatment: 0, pattern: 600 * (i % 3), exit: [0, 300, last_exit][i % 3] }
    })

    expect room_lines(report_for(with_arena_turned(rows, turn), 0.05)).contains(words)
  }
}

test "only a significant preference is checked for turning, or given a direction" (seed: u32) {
  var rng = random.new(seed)
  rows = room_experiment(edit rng)
  alpha = [0.001, 0.05, 0.5][rng.below(3)]
  verdict = section_for(rows, alpha).cut_text("\n\n").0
  has_preference = not verdict.contains("No significant preference.")
  expect verdict.contains("°") == has_preference
  expect verdict.count("the pattern") == if has_preference { 1 } else { 0 }
}

test "bees with one exit never turn with the pattern, and with one heading never favor the room" (
  seed: u32,
) {
  var rng = random.new(seed)
  rows = room_experiment(edit rng)
  direction = rng.below(3600)
  one_exit = rows.map(row => Row { ..row, exit: direction })
  one_heading = rows.map(row => Row { ..row, exit: row.pattern + direction })
  expect not report_for(one_exit, 0.999).contains("turns with the pattern")
  expect not report_for(one_heading, 0.999).contains("favor part of the room")
}

test "bees that fly to one spot get a caution about the room, even with no preference" {
  bees = [
    bee_from([(0, 207), (90, 251), (180, 222), (270, 222)]),
    bee_from([(0, 213), (90, 208), (180, 214)]),
    bee_from([(270, 200), (0, 186), (90, 183), (180, 178)]),
    bee_from([(270, 207), (0, 213), (90, 235), (180, 212)]),
    bee_from([(270, 208), (0, 216), (90, 202), (180, 164), (270, 224)]),
    bee_from([(0, 193), (90, 207), (180, 197), (270, 262)]),
    bee_from([(0, 226), (90, 211), (180, 179), (270, 221)]),
  ]
  expect section_of(bees).starts_with("""
    uv: n = 7 bees (28 flights)
      No significant preference.
      Caution: the bees favor part of the room (p = 0.0003). See --from room.

      model
    """)
}

test "a line in the room draws a caution too" {
  bees =
    List.filled(8, bee_from([0, 90, 180, 270].flat_map(pattern => [(pattern, 20), (pattern, 200)])))
  expect section_of(bees).contains("Caution: the bees favor part of the room (p < 0.0001).")
}

test "the caution about the room comes just if the plain version's smaller p is at most the level" (
  seed: u32,
) {
  var rng = random.new(seed)
  bees = bees_in_a_room(edit rng)
  p_values = [1, 2].map(ends => {
    summary.doubled_p_value(plain_link(bees, ends, one => one.heading, one => one.pattern))
  })

  p_value = room.pull_p_value(bees)
  expect p_value.is_near(min(p_values[0], p_values[1]), 1e-9)

  caution = "  Caution: the bees favor part of the room ({plain_p(p_value)}). See --from room.\n"
  for level in [0.05, 0.999, p_value, p_value.nextafter(0.0)] {
    alpha = Alpha.of(level) else continue
    text = section_of(bees, alpha)
    expect text.contains("part of the room") == (p_value <= alpha)
    expect text.contains(caution + "\n  model") == (p_value <= alpha)
  }
}

test "the report from the room is that of a table whose patterns are all 0" (seed: u32) {
  var rng = random.new(seed)
  rows = experiment(edit rng).map(row => Row { ..row, exit: row.exit - row.pattern })
  expect report_for(rows, from: :room)
    == without_room_lines(report_for(rows.map(row => Row { ..row, pattern: 0 })))
      .replace("measured from the pattern", "measured from the room")
}
