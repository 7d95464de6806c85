// Bees and plain versions for the tests of several modules.
import big { Integer }
import math
import random
import ./angle { Angle }
import ./bees { Bee, Treatment }
import ./departure { Departure }
import ./flights { Name }
import ./summary { Arc }
import ./vector { Vector }

pub fn bee(degrees: [Int]) -> Bee {
  with_headings(degrees.map(heading => angle.wrap(heading * angle.degree)))
}

// A bee that always had the pattern at 0°.
pub fn with_headings(headings: [Angle], key: Str = "") -> Bee {
  Bee { key, departures: headings.map(heading => Departure { heading, pattern: 0 }) }
}

// Each flight is its pattern and its exit, in degrees.
pub fn bee_from(flights: [(Int, Int)]) -> Bee {
  departures = flights.map(((pattern, exit)) => {
    Departure(angle.wrap(exit * angle.degree), angle.wrap(pattern * angle.degree))
  })

  Bee { key: "", departures }
}

pub fn headings_of(one: Bee) -> List<Angle> { one.departures.map(departure => departure.heading) }

pub fn one_flight_each(degrees: [Int]) -> List<Bee> { degrees.map(heading => bee([heading])) }

pub fn named(name: Str, bees: [Bee]) -> Treatment { Treatment { name: Name(name), bees } }

// Each flight gets one of the patterns at random. It goes to the room's spot at 200° with the
// chance `to_spot`, and is otherwise turned toward that spot by the share `steering` of the way.
pub data Room { patterns: List<Int>, to_spot: F64 = 0.0, steering: F64 = 0.0 }

fn Room.draw_pattern(self, edit rng: random.Rng) -> Int { @patterns[rng.below(@patterns.size)] }

fn Room.draw_aim(self, edit rng: random.Rng, own: F64) -> F64 {
  spot = 200.0
  if rng.chance(@to_spot) { return spot }
  toward_spot = spot - own - 360.0 * ((spot - own + 180.0) / 360.0).floor()
  own + @steering * toward_spot
}

// Bees whose own headings scatter around `mean`, and whose flights scatter around those. The
// scatters are standard deviations in degrees, so 1000 is as good as uniform. With no room, the
// pattern is always at 0°, and nothing else draws the bees.
pub data Colony {
  bees: Int,
  flights: Int,
  mean: F64 = 0.0,
  between_bees: F64,
  within_bee: F64,
  is_two_ended: Bool = false,
  room: Room? = none,
}

pub fn Colony.draw(self, edit rng: random.Rng) -> List<Bee> {
  List.filled_by(@bees, _ => {
    bias = @between_bees * rng.normal()
    Bee { key: "", departures: List.filled_by(@flights, _ => @draw_flight(edit rng, bias)) }
  })
}

fn Colony.draw_flight(self, edit rng: random.Rng, bias: F64) -> Departure {
  pattern = @room?.draw_pattern(edit rng) else 0
  flip = if @is_two_ended and rng.chance(0.5) { 180.0 } else { 0.0 }
  own = F64(pattern) + @mean + flip
  aim = @room?.draw_aim(edit rng, own) else own
  exit = angle.from_radians((aim + bias + @within_bee * rng.normal()).to_radians())
  Departure(exit, pattern * angle.degree)
}

// Some flights follow the pattern, and the others go to a spot in the room. The seed chooses how
// many, and whether either has two ends. With few patterns and little scatter, many angles tie.
pub fn bees_in_a_room(edit rng: random.Rng) -> List<Bee> {
  step = [0, 10, 45, 90, 120, 180][rng.below(6)]
  patterns = List.filled_by(rng.between(2, 4), i => 10 + i * step)
  to_room = [0.0, 0.3, 0.7, 1.0][rng.below(4)]
  scatter = [0, 1, 20, 60][rng.below(4)]
  (heading, spot) = (15 * rng.below(24), 15 * rng.below(24))
  (pattern_ends, room_ends) = (rng.between(1, 2), rng.between(1, 2))
  most_flights = rng.between(1, 5)
  List.filled_by(rng.between(1, 16), _ => {
    bee_from(List.filled_by(rng.between(1, most_flights), _ => {
      pattern = patterns[rng.below(patterns.size)]
      aim = if rng.chance(to_room) {
        spot + 180 * rng.below(room_ends)
      } else {
        pattern + heading + 180 * rng.below(pattern_ends)
      }

      (pattern, aim + rng.between(-scatter, scatter))
    }))
  })
}

// True if the share of the trials that's counted is within three standard errors of this one.
pub fn is_about<T>(trials: [T], share: F64, is_counted: fn(T) -> Bool) -> Bool {
  size = F64(trials.size)
  (F64(trials.count(is_counted)) / size).is_near(share, 3.0 * (share * (1.0 - share) / size).sqrt())
}

// For a line, the arc at either end will do.
pub fn arc_holds(around: Arc, direction: Angle, is_line: Bool = false) -> Bool {
  period = if is_line { angle.full_turn / 2 } else { angle.full_turn }
  (direction - around.from).floor_mod(period) <= arc_width(around)
}

pub fn arc_width(around: Arc) -> Angle { angle.wrap(around.to - around.from) }

fn mean_over(one: Bee, value: fn(Departure) -> F64) -> F64 {
  math.sum_of(one.departures, value) / F64(one.departures.size)
}

// The link in its plain form, with no complex numbers: with the brackets multiplied out, it's made
// of the cosines and sines of sums of two angles, which are in microdegrees.
pub fn plain_link(
  bees: [Bee],
  ends: Int,
  first: fn(Departure) -> Int,
  second: fn(Departure) -> Int,
) -> List<Vector> {
  n = F64(bees.size)
  parts = [0.0, math.pi / 2.0].map(phase => {
    own = bees.map(one => mean_over(one, a => wave(ends * (first(a) + second(a)), phase)))
    across = bees.map(one => bees.map(other => {
      mean_over(one, a => mean_over(other, b => wave(ends * (first(a) + second(b)), phase)))
    }))

    overall = math.sum_of(across, row => math.sum(row)) / (n * n)
    List.filled_by(bees.size, i => {
      own[i] - math.sum(across[i]) / n - math.sum_of(across, row => row[i]) / n + overall
    })
  })

  List.filled_by(bees.size, i => {
    (x, y) = (parts[0][i], parts[1][i])
    if x.hypot(y) < 1e-9 { Vector { x: 0.0, y: 0.0 } } else { Vector { x, y } }
  })
}

fn wave(microdegrees: Int, phase: F64) -> F64 {
  ((F64(microdegrees) / 1e6).to_radians() - phase).cos()
}

// Holm's correction in its plain form, with no sorting: a pair is different if Bonferroni's test
// finds a difference in every set of pairs that has it.
pub fn closed_test_p_value(p_values: [F64], pair: Int) -> F64 {
  var highest = 0.0
  for mask in 0..1 << p_values.size {
    if ((mask >> pair) & 1) == 0 { continue }
    var size = 0.0, lowest = 1.0
    for i, p_value in p_values {
      if ((mask >> i) & 1) == 0 { continue }
      size += 1.0
      lowest = min(lowest, p_value)
    }

    highest = max(highest, min(size * lowest, 1.0))
  }

  highest
}

// Returns row n of Pascal's triangle, which has the number of ways to choose 0, 1, … n of n bees.
pub fn ways_to_choose(n: Size) -> List<Integer> {
  var row = List.filled(n + 1, Integer.from_int(0))
  row[0] = Integer.from_int(1)
  for size in 1..=n {
    for i in reverse 1..=size { row[i] = row[i].add(row[i - 1]) }
  }

  row
}

// The sign test in its plain form: the share of all outcomes that are at least as uneven.
pub fn plain_sign_test(first: Size, second: Size) -> F64 {
  var as_uneven = Integer.from_int(0), all = Integer.from_int(0)
  for chosen, ways in ways_to_choose(first + second) {
    all = all.add(ways)
    if (2 * chosen - first - second).abs() >= (first - second).abs() {
      as_uneven = as_uneven.add(ways)
    }
  }

  as_uneven.divide_to_float(all) else panic("there's an outcome")
}
