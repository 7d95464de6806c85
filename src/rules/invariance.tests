// What mustn't change the report: full turns, the order of the rows, turning a pattern and its exit
// together, repeated flights and new names.
import random
import ../experiments {
  Row, experiment, experiment_with_strays, maze_experiment, one_treatment, renamed_and_repeated,
  room_experiment, shuffled, with_arena_turned, with_flights_turned, with_full_turns,
  with_one_bee_repeated,
}
import ../main { p_values_for, report_for, section_for, shifts_for }
import ../significance { Alpha }
import ./printed { room_lines, without_flight_counts, without_room_lines }

fn verdict_for(rows: [Row], alpha: Alpha) -> Text { section_for(rows, alpha).lines()[1] }

test "adding full turns to any angles changes nothing" (seed: u32) {
  var rng = random.new(seed)
  rows = experiment(edit rng)
  expect report_for(with_full_turns(edit rng, rows)) == report_for(rows)
}

test "the order of the rows changes nothing" (seed: u32) {
  var rng = random.new(seed)
  rows = experiment(edit rng)
  expect report_for(shuffled(edit rng, rows)) == report_for(rows)
}

test "turning a flight's pattern and exit together changes only the lines about the room" (
  seed: u32,
) {
  var rng = random.new(seed)
  rows = experiment(edit rng)
  turned = with_flights_turned(edit rng, rows)
  expect without_room_lines(report_for(turned)) == without_room_lines(report_for(rows))
}

test "a bee that flies everything three times changes only the count of flights" (seed: u32) {
  var rng = random.new(seed)
  rows = experiment(edit rng)
  expect without_flight_counts(report_for(with_one_bee_repeated(rows)))
    == without_flight_counts(report_for(rows))
}

test "new names and repeats never change the preference, even if the models tie" (seed: u32) {
  var rng = random.new(seed)
  rows = maze_experiment(edit rng)
  changed = renamed_and_repeated(edit rng, rows)
  for alpha in [0.05, 0.5] {
    expect verdict_for(changed, alpha) == verdict_for(rows, alpha)
  }
}

test "new names and repeats never change the preference, even if p equals the level" (seed: u32) {
  var rng = random.new(seed)
  rows = if rng.chance(0.5) { maze_experiment(edit rng) } else { one_treatment(edit rng) }
  changed = renamed_and_repeated(edit rng, rows)
  for level in p_values_for(rows).flat_map(p_value => [p_value, p_value.nextafter(0.0)]) {
    alpha = Alpha.of(level) else continue
    expect verdict_for(changed, alpha) == verdict_for(rows, alpha)
  }
}

test "full turns, the rows' order, turning the arena and repeats change no line about the room" (
  seed: u32,
) {
  var rng = random.new(seed)
  rows = room_experiment(edit rng)
  alpha = [0.05, 0.5, 0.999][rng.below(3)]
  before = room_lines(report_for(rows, alpha))

  expect room_lines(report_for(with_full_turns(edit rng, rows), alpha)) == before
  expect room_lines(report_for(with_arena_turned(rows, rng.below(3600)), alpha)) == before

  reordered = shuffled(edit rng, rows)
  expect room_lines(report_for(reordered, alpha)) == before
  expect room_lines(report_for(with_one_bee_repeated(reordered), alpha)) == before
}

test "full turns, turning single flights, the rows' order and repeats change no shift" (seed: u32) {
  var rng = random.new(seed)
  rows = each(experiment(edit rng), experiment_with_strays(edit rng))
  before = shifts_for(rows)
  turned = with_flights_turned(edit rng, rows)
  expect shifts_for(with_full_turns(edit rng, turned)) == before
  expect shifts_for(with_one_bee_repeated(shuffled(edit rng, rows))) == before
}
