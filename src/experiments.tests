// Generated tables for the tests of the whole report, and the changes that its rules are about.
import random
import ./angle
import ./samples

pub const header = "bee,treatment,pattern,exit\n"

// Angles are in tenths of a degree.
pub data Row { bee: Int, treatment: Int, pattern: Int, exit: Int }

pub fn table_for(rows: [Row]) -> Text {
  lines = rows.map(row => {
    "{row.bee},t{row.treatment},{F64(row.pattern) / 10.0},{F64(row.exit) / 10.0}\n"
  })

  header + lines.join("")
}

pub fn treatments_in(rows: [Row]) -> List<Int> {
  Set.of(rows.map(row => row.treatment)).keys().sorted()
}

// The seed also chooses the scatter, the number of ends and each treatment's direction, so that
// every verdict comes up.
pub fn experiment(edit rng: random.Rng) -> List<Row> {
  scatter = rng.between(1, 1800)
  ends = rng.between(1, 2)
  directions = List.filled_by(rng.between(2, 4), _ => 900 * rng.below(3))
  List.filled_by(rng.between(1, 25 * directions.size), _ => {
    bee = rng.below(10 * directions.size)
    treatment = bee % directions.size
    pattern = rng.below(3600)
    heading = directions[treatment] + rng.below(ends) * 1800 + rng.between(-scatter, scatter)
    Row { bee, treatment, pattern, exit: pattern + heading }
  })
}

pub fn one_treatment(edit rng: random.Rng) -> List<Row> {
  experiment(edit rng).map(row => Row { ..row, treatment: 0 })
}

// The bees choose among a few evenly spaced exits, so their results often tie.
pub fn maze_experiment(edit rng: random.Rng) -> List<Row> {
  exits = [2, 3, 3, 3, 4, 5, 6, 12][rng.below(8)]
  favorite = rng.below(3600)
  var rows = List<Row>()
  for bee in 0..rng.between(4, 14) {
    for _ in 0..rng.between(1, 4) {
      turn = if rng.chance(0.6) { 0 } else { 3600 / exits * rng.below(exits) }
      rows.push(Row { bee, treatment: 0, pattern: 0, exit: favorite + turn })
    }
  }

  rows
}

// Here the room draws some of the bees, and many angles tie.
pub fn room_experiment(edit rng: random.Rng) -> List<Row> {
  tenth = angle.degree / 10
  var rows = List<Row>()
  for bee, one in samples.bees_in_a_room(edit rng) {
    for departure in one.departures {
      rows.push(Row {
        bee,
        treatment: 0,
        pattern: departure.pattern / tenth,
        exit: departure.exit() / tenth,
      })
    }
  }

  rows
}

// In each treatment, some share of the flights go the opposite way to the others.
pub fn experiment_with_strays(edit rng: random.Rng) -> List<Row> {
  var rows = List<Row>()
  for treatment in 0..rng.between(2, 4) {
    direction = rng.below(3600)
    reversed = [0.0, 0.05, 0.15, 0.3, 0.5][rng.below(5)]
    flights_each = rng.between(1, 2)
    for bee in 0..rng.between(3, 16) {
      for _ in 0..flights_each {
        exit = direction + rng.between(-150, 150) + if rng.chance(reversed) { 1800 } else { 0 }
        rows.push(Row { bee: 100 * treatment + bee, treatment, pattern: 0, exit })
      }
    }
  }

  rows
}

pub fn with_full_turns(edit rng: random.Rng, rows: [Row]) -> List<Row> {
  rows.map(row => Row {
    ..row,
    pattern: row.pattern + 3600 * rng.between(-1000, 1000),
    exit: row.exit + 3600 * rng.between(-9, 9),
  })
}

fn Row.turned(self, turn: Int) -> Row {
  Row { ..self, pattern: @pattern + turn, exit: @exit + turn }
}

// Turns every pattern and exit by one angle.
pub fn with_arena_turned(rows: [Row], turn: Int) -> List<Row> { rows.map(row => row.turned(turn)) }

// Turns each flight's pattern and exit together, by an angle of its own.
pub fn with_flights_turned(edit rng: random.Rng, rows: [Row]) -> List<Row> {
  rows.map(row => row.turned(rng.below(3600)))
}

pub fn shuffled(edit rng: random.Rng, take rows: List<Row>) -> List<Row> {
  rng.shuffle(edit rows)
  rows
}

// The first row's bee makes each of its flights three times.
pub fn with_one_bee_repeated(rows: [Row]) -> List<Row> {
  repeats = rows.filter(row => row.bee == rows[0].bee)
  rows + repeats + repeats
}

// Gives each of up to forty bees a new name, and has each repeat all its flights up to seven times.
pub fn renamed_and_repeated(edit rng: random.Rng, rows: [Row]) -> List<Row> {
  var names = List.filled_by(40, i => i)
  rng.shuffle(edit names)
  times = names.map(_ => rng.between(1, 7))
  rows.flat_map(row => List.filled(times[row.bee], Row { ..row, bee: names[row.bee] }))
}
