// Bees and plain versions for the tests of several modules.
import big { Integer }
import random
import ./angle { Angle }
import ./bees { Bee }
import ./flights { Departure }

pub fn bee(degrees: [Int]) -> Bee {
  with_headings(degrees.map(heading => angle.wrap(heading * angle.degree)))
}

// A bee that always had the pattern at 0°.
pub fn with_headings(headings: [Angle]) -> Bee {
  Bee { key: "", departures: headings.map(heading => Departure { heading, pattern: 0 }) }
}

pub fn headings_of(one: Bee) -> List<Angle> { one.departures.map(departure => departure.heading) }

pub fn one_flight_each(degrees: [Int]) -> List<Bee> { degrees.map(heading => bee([heading])) }

// Bees whose own directions scatter around `mean`, and whose flights scatter around those. The
// scatters are standard deviations in degrees, so 1000 is as good as uniform.
pub data Colony {
  bees: Int,
  flights: Int,
  mean: F64 = 0.0,
  between_bees: F64,
  within_bee: F64,
  is_two_ended: Bool = false,
}

pub fn Colony.draw(self, edit rng: random.Rng) -> List<Bee> {
  List.filled_by(@bees, _ => {
    own = @mean + @between_bees * rng.normal()
    headings = List.filled_by(@flights, _ => {
      flip = if @is_two_ended and rng.chance(0.5) { 180.0 } else { 0.0 }
      angle.from_radians((own + flip + @within_bee * rng.normal()).to_radians())
    })

    with_headings(headings)
  })
}

// Holm's correction in its plain form, with no sorting: a pair is different if Bonferroni's test
// finds a difference in every set of pairs that has it.
pub fn closed_test_p_value(p_values: [F64], pair: Int) -> F64 {
  var highest = 0.0
  for mask in 0..1 << p_values.size {
    if ((mask >> pair) & 1) == 0 { continue }
    var size = 0.0, lowest = 1.0
    for i, p_value in p_values {
      if ((mask >> i) & 1) == 0 { continue }
      size += 1.0
      lowest = min(lowest, p_value)
    }

    highest = max(highest, min(size * lowest, 1.0))
  }

  highest
}

// Returns row n of Pascal's triangle, which has the number of ways to choose 0, 1, … n of n bees.
pub fn ways_to_choose(n: Size) -> List<Integer> {
  var row = List.filled(n + 1, Integer.from_int(0))
  row[0] = Integer.from_int(1)
  for size in 1..=n {
    for i in reverse 1..=size { row[i] = row[i].add(row[i - 1]) }
  }

  row
}

// The sign test in its plain form: the share of all outcomes that are at least as uneven.
pub fn plain_sign_test(first: Size, second: Size) -> F64 {
  var as_uneven = Integer.from_int(0), all = Integer.from_int(0)
  for chosen, ways in ways_to_choose(first + second) {
    all = all.add(ways)
    if (2 * chosen - first - second).abs() >= (first - second).abs() {
      as_uneven = as_uneven.add(ways)
    }
  }

  as_uneven.divide_to_float(all) else panic("there's an outcome")
}
