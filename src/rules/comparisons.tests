// The table of pairs and its verdicts, the advice to raise --shuffles, and the caution about
// flights per bee.
import big { Integer }
import random
import ../bees { Bee, Treatment }
import ../compare { Comparison, Shuffling }
import ../experiments { experiment, treatments_in }
import ../main { report_for }
import ../report { comparison_table, report_on, two_treatments, usual }
import ../samples { Colony, bee, closed_test_p_value, named, one_flight_each, ways_to_choose }
import ../significance { Alpha }
import ./printed { printed_pairs }

fn two_flights_each() -> List<Bee> { List.filled_by(8, i => bee([10 + 5 * i, 30 + 5 * i])) }

fn mean_flights(treatment: Treatment) -> F64 {
  F64(treatment.bees.flat_map(one => one.departures).size) / F64(treatment.bees.size)
}

// Compares two treatments whose bees fly near 0° and near `apart`.
fn pair_with(sizes: (Size, Size), apart: Int, shuffling: Shuffling) -> List<Comparison> {
  treatments = [
    named("a", one_flight_each(List.filled_by(sizes.0, i => i % 7))),
    named("b", one_flight_each(List.filled_by(sizes.1, i => apart + i % 7))),
  ]
  compare.all_pairs(treatments, shuffling)
}

test "treatments are compared if there are several" {
  expect report_on(two_treatments("green")).ends_with("""
    Comparisons, by shuffling whole bees (seed 1)
      treatments   splits       p  adjusted p  result
      green vs uv  all 70  0.0286      0.0286  different

    """)
  expect report_on(two_treatments("green"), 0.01).ends_with("0.0286  too few bees\n")
  expect not report_on(two_treatments("green")[..1]).contains("Comparisons")
}

test "a sampled comparison counts the real split with the shuffles, and gives its seed" {
  treatments = [("green", 13), ("uv", 133)].map(((name, first)) => {
    named(name, one_flight_each(List.filled_by(14, i => first + 3 * i)))
  })

  expect report_on(treatments, shuffling: Shuffling { count: 199, seed: 7 }).ends_with("""
    Comparisons, by shuffling whole bees (seed 7)
      treatments   splits       p  adjusted p  result
      green vs uv     200  0.0050      0.0050  different

    """)
}

test "each pair's row has the p of that pair alone, and its own adjusted p" (seed: u32) {
  var rng = random.new(seed)
  rows = experiment(edit rng)
  alpha = [0.03, 0.05, 0.3][rng.below(3)]
  pairs = printed_pairs(report_for(rows, alpha))

  var expected = List<(Text, Text, F64)>()
  present = treatments_in(rows)
  for at, first in present {
    for second in present[at + 1..] {
      alone = printed_pairs(report_for(rows.filter(row => [first, second].has(row.treatment))))
      expected.push(("t{first}", "t{second}", alone[0].p_value))
    }
  }

  expect pairs.map(pair => (pair.first, pair.second, pair.p_value)) == expected
  for i, pair in pairs {
    adjusted = closed_test_p_value(expected.map(entry => entry.2), i)
    expect pair.adjusted.is_near(adjusted, 0.00005 + 1e-12)
    expect pair.is_different == (adjusted <= alpha + 1e-12)
  }
}

test "a pair that could never differ has too few bees, and still counts in the correction" {
  treatments = [
    named("blue", one_flight_each([10, 20, 30])),
    named("dark", one_flight_each([100])),
    named("green", one_flight_each([200, 210, 225])),
    named("uv", one_flight_each([5, 15, 25, 40])),
  ]
  expect report_on(treatments).ends_with("""
      treatments     splits       p  adjusted p  result
      blue vs dark    all 4  1.0000      1.0000  too few bees
      blue vs green  all 20  0.1000      0.5000  too few bees
      blue vs uv     all 35  0.9429      1.0000  not significant
      dark vs green   all 4  1.0000      1.0000  too few bees
      dark vs uv      all 5  1.0000      1.0000  too few bees
      green vs uv    all 35  0.0286      0.1714  not significant

    """)
}

test "after Holm's correction, three treatments of four bees don't differ, however far apart" {
  treatments = [("blue", 0), ("green", 120), ("uv", 240)].map(((name, turn)) => {
    named(name, one_flight_each([22, 27, 32, 39].map(heading => heading + turn)))
  })

  expect report_on(treatments).ends_with("""
      treatments     splits       p  adjusted p  result
      blue vs green  all 70  0.0286      0.0857  not significant
      blue vs uv     all 70  0.0286      0.0857  not significant
      green vs uv    all 70  0.0286      0.0857  not significant

    """)
}

test "like bees are \"not significant\" just if as many could have been called different" {
  sizes = (each(1..=6), each(1..=6))
  alike = pair_with(sizes, 0, usual)
  far_apart = pair_with(sizes, 90, usual)
  best = far_apart[0].adjusted_p_value

  for level in [0.001, 0.01, 0.05, 0.1, best, best.nextafter(0.0)] {
    alpha = Alpha.of(level) else continue
    could_differ = comparison_table(far_apart, alpha, usual).contains("different")
    expect comparison_table(alike, alpha, usual)
      .ends_with(if could_differ { "  not significant\n" } else { "  too few bees\n" })
  }
}

// With 523 bees each, the number of splits is too large for a float.
test "too few bees goes by all possible splits, however few are tried and however strict the level" {
  (first, second) = each((2, 700), (30, 30), (41, 40), (200, 200), (523, 523))
  once = Shuffling { count: 1, seed: 1 }
  pairs = pair_with((first, second), 0, once)
  best = Integer.from_int(if first == second { 2 } else { 1 })
      .divide_to_float(ways_to_choose(first + second)[first])
    else panic("there are splits")

  expect comparison_table(pairs, best * 1.000001, once).contains("not significant")
  expect comparison_table(pairs, best * 0.999999, once).contains("too few bees")
}

test "a pair that few shuffles call different stays so, whatever its sizes" {
  shuffling = Shuffling { count: 19, seed: each(1..=20) }
  pairs = pair_with((3, 3), 90, shuffling)
  expect comparison_table(pairs, 0.05, shuffling).ends_with(
    if pairs[0].tally.as_extreme == 1 { "0.0500  different\n" } else { "too few bees\n" }
  )
}

test "it says so if there are too few shuffles to find anything" {
  expect report_on(two_treatments("green"), 0.05, Shuffling { count: 18, seed: 1 })
    .contains("Raise")
  expect not report_on(two_treatments("green"), 0.05, Shuffling { count: 19, seed: 1 })
    .contains("Raise")
}

test "it doesn't ask for more shuffles when every split has been tried" {
  text = report_on(two_treatments("green"), 0.00001)
  expect text.contains("all 70") and not text.contains("Raise")
}

test "more pairs need more shuffles, and the report says so just when it's true" {
  treatments =
    [0, 120, 240].map(mean => named("t{mean}", one_flight_each(List.filled_by(12, i => mean + i))))

  too_few = report_on(treatments, 0.05, Shuffling { count: 58, seed: 1 })
  enough = report_on(treatments, 0.05, Shuffling { count: 59, seed: 1 })
  expect too_few.contains("Raise") and too_few.count("not significant") == 3
  expect not enough.contains("Raise") and enough.count("0.0500  different") == 3
}

test "when more shuffles are asked for, nothing was significant and more splits are left to try" (
  seed: u32,
) {
  var rng = random.new(seed)
  treatments = List.filled_by(
    rng.between(2, 4),
    t => named(
      "t{t}",
      one_flight_each(List.filled_by(rng.between(1, 5), _ => 90 * t + rng.below(40))),
    ),
  )

  few = Shuffling { count: rng.between(1, 300), seed: 1 }
  text = report_on(treatments, [0.001, 0.01, 0.05][rng.below(3)], few)
  if text.contains("Raise") {
    expect not text.contains("different")
    expect compare.all_pairs(treatments, usual) != compare.all_pairs(treatments, few)
  }
}

test "a difference from a few bees that flew half as often comes with a caution" {
  treatments = [named("dim", one_flight_each([150, 170])), named("uv", two_flights_each())]
  expect report_on(treatments).ends_with("""
      treatments  splits       p  adjusted p  result
      dim vs uv   all 45  0.0222      0.0222  different
      Caution: dim vs uv may differ only in flights per bee (1.0 and 2.0).

    """)
}

test "eight bees need no caution, and nor do a few that flew more" {
  treatments = [
    named("dim", one_flight_each(List.filled_by(8, i => 150 + 5 * i))),
    named("uv", [10, 20, 30, 40].map(heading => bee([heading, heading + 20, heading + 15]))),
  ]
  expect report_on(treatments).ends_with("all 495  0.0020      0.0020  different\n")
}

test "a caution gives each mean to one decimal" {
  treatments = [
    named("blue", one_flight_each([10, 20, 30])),
    named("green", [bee([200, 205, 190]), bee([210, 215, 220]), bee([225, 230])]),
  ]
  expect report_on(treatments, 0.1).ends_with("""
      blue vs green  all 20  0.1000      0.1000  different
      Caution: blue vs green may differ only in flights per bee (1.0 and 2.7).

    """)
}

test "the means are compared before they're rounded, and a half rounds up" {
  dim = named("dim", [bee([150, 155]), bee([160]), bee([165]), bee([170])])
  for (flights, caution) in [(49, none), (50, "(1.3 and 2.5)"), (51, "(1.3 and 2.6)")] {
    uv = List.filled_by(20, i => bee(List.filled(if i < flights - 40 { 3 } else { 2 }, i)))
    text = report_on([dim, named("uv", uv)])
    expect text.ends_with(if caution is some(means) { "bee {means}.\n" } else { "different\n" })
  }
}

test "under the table are cautions for just the doubtful differences, in its order" (seed: u32) {
  var rng = random.new(seed)
  treatments = List.filled_by(rng.between(2, 4), t => {
    mean = 90 * rng.below(4)
    fewest = rng.between(1, 4)
    extra = rng.below(2)
    named("t{t}", List.filled_by(rng.between(1, 9), _ => {
      bee(List.filled_by(fewest + rng.between(0, extra), _ => mean + rng.below(40)))
    }))
  })

  few = Shuffling { count: 199, seed: 1 }
  alpha = [0.05, 0.3][rng.below(2)]
  lines = comparison_table(compare.all_pairs(treatments, few), alpha, few).lines()

  var row = 2, cautions = List<Text>()
  for at, a in treatments {
    for b in treatments[at + 1..] {
      is_doubtful = (a.bees.size < 8 and mean_flights(a) <= mean_flights(b) / 2.0)
        or (b.bees.size < 8 and mean_flights(b) <= mean_flights(a) / 2.0)
      if lines[row].ends_with("different") and is_doubtful {
        means = "{mean_flights(a).to_fixed(1)} and {mean_flights(b).to_fixed(1)}"
        pair = "{a.name.text} vs {b.name.text}"
        cautions.push("  Caution: {pair} may differ only in flights per bee ({means}).")
      }

      row += 1
    }
  }

  expect lines[row..].join("\n") == cautions.join("\n")
}

// 7.1% is three standard errors above 5%.
test "however few bees flew less, a false difference rarely goes without a caution" {
  set_time_limit(120s)
  few = Colony { bees: each(2, 3, 7, 8), flights: 1, between_bees: 10.0, within_bee: 60.0 }
  many = Colony { ..few, bees: 24, flights: 10 }
  var rng = random.new(1), unwarned = 0
  for seed in 0..1000 {
    treatments = [named("dim", few.draw(edit rng)), named("uv", many.draw(edit rng))]
    shuffling = Shuffling { count: 99, seed }
    text = comparison_table(compare.all_pairs(treatments, shuffling), 0.05, shuffling)
    if text.contains("different") and not text.contains("Caution") { unwarned += 1 }
  }

  expect unwarned < 71
}
