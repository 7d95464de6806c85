import ./samples { Colony, bee, closed_test_p_value, named, one_flight_each }

const usual = Shuffling { count: 9999, seed: 1 }

test "two groups that are wholly apart beat every other split but their mirror image" {
  tally = shuffle_test(one_flight_each([350, 0, 5, 10]), one_flight_each([80, 90, 95, 100]), usual)
  expect tally == Tally { as_extreme: 2, tried: 70, is_exact: true }
}

test "two lines at right angles differ, though neither has a single direction" {
  along = [bee([0, 180]), bee([5, 185]), bee([175, 355]), bee([10, 190])]
  across = [bee([90, 270]), bee([95, 275]), bee([85, 265])]
  expect shuffle_test(along, across, usual) == Tally { as_extreme: 1, tried: 35, is_exact: true }
}

test "two bees are two bees, however often they fly" {
  tally = shuffle_test([bee(List.filled(500, 0))], [bee(List.filled(500, 90))], usual)
  expect tally == Tally { as_extreme: 2, tried: 2, is_exact: true }
}

test "a lone bee that flew once doesn't differ from bees that often fly as it did" {
  others = List.filled_by(24, i => bee([i - 60, i, i + 60]))
  expect shuffle_test([bee([each(-50, 10, 70)])], others, usual).p_value() == 1.0
}

test "rounding errors aren't a difference" {
  heading = each(0..360)
  once = List.filled(4, bee([heading]))
  often = List.filled(5, bee(List.filled(7, heading)))
  expect shuffle_test(once, often, usual).p_value() == 1.0
}

test "turning every heading by the same angle keeps the tally, ties included" {
  turn = each(1, 37, 90, 211)
  first = [0, 0, 60, 120]
  second = [60, 120, 120, 180, 300]
  turned = shuffle_test(
    one_flight_each(first.map(heading => heading + turn)),
    one_flight_each(second.map(heading => heading + turn)),
    usual,
  )
  expect turned == shuffle_test(one_flight_each(first), one_flight_each(second), usual)
}

test "random shuffles come close to the exact answer, and repeat with their seed" {
  first = one_flight_each([0, 20, 35, 50, 70, 100, 310, 340])
  second = one_flight_each([15, 45, 60, 85, 95, 120, 150, 355])
  exact = shuffle_test(first, second, Shuffling { count: 12_870, seed: 1 })
  sampled = shuffle_test(first, second, usual)

  expect exact.is_exact and not sampled.is_exact and sampled.tried == 10_000
  expect 0.05 < exact.p_value() < 0.5 and sampled.p_value().is_near(exact.p_value(), 0.015)
  expect shuffle_test(first, second, usual) == sampled
  expect shuffle_test(first, second, Shuffling { ..usual, seed: 2 }) != sampled
}

test "the real split is counted, so p is never zero" {
  first = one_flight_each(List.filled_by(30, i => i))
  second = one_flight_each(List.filled_by(30, i => 180 + i))
  expect shuffle_test(first, second, Shuffling { count: 99, seed: 1 }).p_value() == 0.01
}

fn out_of_1000(counts: [Int]) -> List<Tally> {
  counts.map(as_extreme => Tally { as_extreme, tried: 1000, is_exact: false })
}

test "Holm's correction keeps the order of the p-values, and their ties" {
  expect holm_adjusted(out_of_1000([10, 40, 30, 5])) == [0.03, 0.06, 0.06, 0.02]
  expect holm_adjusted(out_of_1000([20, 900, 20, 600])) == [0.08, 1.0, 0.08, 1.0]
  expect holm_adjusted([]).is_empty()
}

test "Holm's correction matches the plain version, with ties and unlike numbers of splits" (
  seed: u32,
) {
  var rng = random.new(seed)
  tallies = List.filled_by(rng.between(1, 10), _ => {
    Tally {
      as_extreme: rng.between(1, 10),
      tried: [10, 70, 100, 1000][rng.below(4)],
      is_exact: true,
    }
  })

  for pair, adjusted in holm_adjusted(tallies) {
    expect adjusted.is_near(closed_test_p_value(tallies.map(tally => tally.p_value()), pair), 1e-12)
  }
}

test "an adjusted p that equals the level isn't rounded above it" {
  // 3 × 0.1 is above 0.3 in floating point.
  expect holm_adjusted(out_of_1000([100, 900, 900]))[0] == 0.3
}

test "each pair is compared once" {
  treatments = [
    named("a", one_flight_each([0, 5, 10, 15, 20])),
    named("b", one_flight_each([0, 5, 10, 15, 20])),
    named("c", one_flight_each([90, 95, 100, 105, 110])),
  ]
  expect all_pairs(treatments, usual)
      .map(pair => (pair.first.name + pair.second.name, pair.adjusted_p_value))
    == [("ab", 1.0), ("ac", 6.0 / 252.0), ("bc", 6.0 / 252.0)]
}

// The plain version works from angles alone, since the dot product of two flights' profiles is
// cos d + cos 2d, where d is the angle between them.
fn likeness(a: Bee, b: Bee) -> F64 {
  differences = a.departures.flat_map(
    x => b.departures.map(y => (F64(x.heading - y.heading) / 1e6).to_radians())
  )
  math.sum_of(differences, d => d.cos() + (2.0 * d).cos()) / F64(differences.size)
}

fn mean_likeness(first: [Bee], second: [Bee]) -> F64 {
  math.sum_of(first, a => math.sum_of(second, b => likeness(a, b))) / F64(first.size * second.size)
}

fn plain_variance(group: [Bee]) -> F64 {
  own = math.sum_of(group, a => likeness(a, a)) / F64(group.size)
  (own - mean_likeness(group, group)) / F64(group.size - 1)
}

fn plain_separation(a: [Bee], b: [Bee]) -> F64 {
  gap = mean_likeness(a, a) + mean_likeness(b, b) - 2.0 * mean_likeness(a, b)
  gap / (plain_variance(a) + plain_variance(b))
}

test "the exact tally matches the plain version's" (seed: u32) {
  var rng = random.new(seed)
  bees = Colony { bees: 6, flights: 2, between_bees: 50.0, within_bee: 50.0 }.draw(edit rng)
  real = plain_separation(bees[2..], bees[..2])
  var as_extreme = 0
  for i in 0..6 {
    for j in i + 1..6 {
      others = bees[..i] + bees[i + 1..j] + bees[j + 1..]
      if plain_separation(others, [bees[i], bees[j]]) >= real { as_extreme += 1 }
    }
  }

  expect shuffle_test(bees[2..], bees[..2], usual)
    == Tally { as_extreme, tried: 15, is_exact: true }
}

fn share_that_differ(first: Colony, second: Colony) -> F64 {
  var rng = random.new(1)
  p_values = List.filled_by(1000, seed => {
    shuffle_test(first.draw(edit rng), second.draw(edit rng), Shuffling { count: 99, seed })
      .p_value()
  })

  F64(p_values.count(p_value => p_value <= 0.05)) / 1000.0
}

// 7.1% is three standard errors above 5%.
test "like treatments rarely seem to differ, though each bee has a habit of its own" {
  set_time_limit(120s)
  colony = Colony { bees: 8, flights: 10, between_bees: 40.0, within_bee: 5.0 }
  expect share_that_differ(colony, colony) < 0.071
}

test "a small treatment whose bees flew less rarely seems to differ" {
  set_time_limit(120s)
  few = Colony { bees: 8, flights: 1, between_bees: 10.0, within_bee: 60.0 }
  expect share_that_differ(few, Colony { ..few, bees: 24, flights: 10 }) < 0.071
}

test "a lone bee rarely seems to differ, however much more or less it flew than the others" {
  set_time_limit(120s)
  lone = Colony { bees: 1, flights: each(1, 3, 10), between_bees: 10.0, within_bee: 60.0 }
  expect share_that_differ(lone, Colony { ..lone, bees: 24, flights: each(1, 10) }) < 0.071
}

test "a change of concentration alone is found" {
  set_time_limit(120s)
  tight = Colony { bees: 12, flights: 5, between_bees: 10.0, within_bee: 15.0 }
  expect share_that_differ(tight, Colony { ..tight, within_bee: 70.0 }) > 0.95
}

// Without the correction, about one experiment in five would have a false finding.
test "among four like treatments, it's rare for any pair to seem to differ" {
  set_time_limit(120s)
  colony = Colony { bees: 6, flights: 2, between_bees: 40.0, within_bee: 20.0 }
  var rng = random.new(1), false_findings = 0
  for seed in 0..1000 {
    treatments = List.filled_by(4, i => named("t{i}", colony.draw(edit rng)))
    pairs = all_pairs(treatments, Shuffling { count: 119, seed })
    if pairs.any(pair => pair.adjusted_p_value <= 0.05) { false_findings += 1 }
  }

  expect 20 < false_findings < 71
}
