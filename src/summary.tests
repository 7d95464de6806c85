import math
import random
import ./angle { degree }
import ./samples {
  Colony, arc_holds, arc_width, bee, headings_of, is_about, one_flight_each, with_headings,
}

fn verdict(bees: [Bee]) -> (Model, Int)? {
  summarize(bees, 0.05).preference.map(found => (found.model, found.mean))
}

test "headings on both sides of zero have a mean of zero" {
  expect verdict(one_flight_each([340, 350, 355, 5, 10, 20])) == (Model.single_direction, 0)
}

test "bees that fly both ways along a line prefer that line" {
  bees = each(one_flight_each([110, 120, 130, 290, 300, 310]), [
    bee([110, 290]),
    bee([120, 300]),
    bee([130, 310]),
    bee([115, 305]),
    bee([125, 295]),
  ])
  expect verdict(bees) == (Model.two_ended, 120 * degree)
}

test "a line is found in any direction, whether the ends differ by bee or by flight" (axis: Angle) {
  offsets = [-10, -5, -2, 2, 5, 10]
  by_bee = offsets.flat_map(offset => [bee([offset]), bee([offset + 180])])
  by_flight = offsets.map(offset => bee([offset, offset + 180]))
  bees = each(by_bee, by_flight)
    .map(one => with_headings(headings_of(one).map(heading => angle.wrap(heading + axis))))
  expect verdict(bees) == (Model.two_ended, axis % (180 * degree))
}

test "a line is still found when one of its ends is more popular" {
  bees = one_flight_each([80, 85, 85, 90, 90, 90, 90, 95, 95, 100, 265, 275])
  expect summarize(bees, 0.05).single_direction.p_value < 0.05
  expect verdict(bees) == (Model.two_ended, 90 * degree)
}

test "if both models are significant, the better fit wins, and not the lower p" {
  bees = [80, 85, 90, 90, 95, 100].map(heading => bee([heading, heading, heading, heading + 180]))
  found = summarize(bees, 0.05)
  expect found.single_direction.p_value < found.two_ended.p_value < 0.05
  expect verdict(bees) == (Model.two_ended, 90 * degree)
}

// By a separate program, each flight that's a microdegree further adds 0.33 billionths to the lead.
test "a line has to lead by more than a billionth" {
  for (further, model) in [(0, Model.single_direction), (3, :single_direction), (4, :two_ended)] {
    stray = with_headings(List.filled_by(25, i => 210 * degree + if i < further { 1 } else { 0 }))
    expect verdict(one_flight_each([90, 90, 90, 90, 90]) + [stray])?.0 == model
  }
}

test "identical headings are a single direction, from four bees up" {
  expect verdict(one_flight_each([200, 200, 200])) is none
  expect verdict(one_flight_each([200, 200, 200, 200])) == (Model.single_direction, 200 * degree)
}

test "no number of flights by one bee makes a preference" {
  expect summarize([bee(List.filled(1000, 40))], each(0.05, 0.999)).preference is none
}

test "rounding errors aren't a preference" {
  expect verdict(List.filled(50, bee([10, 130, 250]))) is none
}

test "a bee that repeats its flights changes nothing" (seed: u32, repeats: u8) {
  var rng = random.new(seed)
  var bees = Colony { bees: 8, flights: 3, between_bees: 40.0, within_bee: 30.0 }.draw(edit rng)
  before = summarize(bees, 0.05)
  bees[0].departures =
    List.filled(Int(repeats) + 1, bees[0].departures).flat_map(flights => flights)
  after = summarize(bees, 0.05)

  expect after.preference == before.preference
  for model in Model.all {
    expect after.evidence(model).p_value.is_near(before.evidence(model).p_value, 1e-9)
    expect after.evidence(model).fit.log_likelihood
      .is_near(before.evidence(model).fit.log_likelihood, 1e-9)
  }
}

fn trials(colony: Colony, alpha: Alpha, count: Int = 2000) -> List<Preference?> {
  var rng = random.new(1)
  List.filled_by(count, _ => summarize(colony.draw(edit rng), alpha).preference)
}

fn share_of_trials(colony: Colony, is_counted: fn(Preference?) -> Bool) -> F64 {
  F64(trials(colony, 0.05).count(is_counted)) / 2000.0
}

// 6.5% is three standard errors above 5%.
test "bees with no shared preference rarely seem to have one, however steady each is" {
  set_time_limit(120s)
  colony = Colony {
    bees: each(5, 20),
    flights: each(1, 8),
    between_bees: 1000.0,
    within_bee: each(5.0, 1000.0),
  }

  expect share_of_trials(colony, found => found is not none) < 0.065
}

test "a real preference is found, and given the right model" {
  set_time_limit(120s)
  model = each(Model.all)
  colony = Colony {
    bees: 15,
    flights: 6,
    between_bees: 15.0,
    within_bee: 35.0,
    is_two_ended: model == :two_ended,
  }

  expect share_of_trials(colony, found => found?.model == model) > 0.95
}

// The bounds are three standard errors from 95%.
test "the 95% arc holds the true mean 95% of the time, though a bee's flights are alike" {
  set_time_limit(120s)
  colony = Colony {
    bees: each(8, 30),
    flights: each(1, 5),
    between_bees: 12.0,
    within_bee: 6.0,
    is_two_ended: each(false, true),
    mean: 90.0,
  }

  covered = share_of_trials(colony, found => {
    found?.arc is some(around) and arc_holds(around, 90 * degree)
  })

  expect 0.935 < covered < 0.965
}

// Returns whether the trial's arc held the colony's mean, or none if it gave no arc. A line has two
// ends, so either will do, whether the colony or the verdict is two-ended.
fn arc_outcome(colony: Colony, found: Preference?) -> Bool? {
  is_line = colony.is_two_ended or found?.model == Model.two_ended
  arc_holds(try found?.arc, angle.from_radians(colony.mean.to_radians()), is_line)
}

test "an arc that passes through 0° holds the true mean as often as its level says" {
  set_time_limit(120s)
  alpha = each(0.01, 0.05, 0.2)
  colony = Colony {
    bees: 12,
    flights: 2,
    between_bees: 12.0,
    within_bee: 6.0,
    is_two_ended: each(false, true),
    mean: 359.0,
  }

  found = trials(colony, alpha)

  expect is_about(found, 1.0 - alpha, preference => arc_outcome(colony, preference) == true)
  expect found.count(preference => preference?.arc is some(around) and around.from > around.to)
    > 500
}

// This is a share of all the trials, since many of them show no preference and so have no arc.
// The method is approximate here: 40,000 trials of each colony gave from 3.9% to 5.7%. That leaves
// less room for chance inside the usual bounds, so it takes more trials.
test "with a weak preference, about one trial in twenty gives an arc that misses" {
  set_time_limit(120s)
  model = each(Model.all)
  (bees, scatter) = each((8, 70.0), (15, 70.0), (30, 100.0))
  colony = Colony {
    bees,
    flights: 1,
    between_bees: scatter / F64(model.ends),
    within_bee: 0.0,
    is_two_ended: model == :two_ended,
    mean: 10.0,
  }

  outcomes = trials(colony, 0.05, count: 8000).filter_map(found => arc_outcome(colony, found))
  expect 0.15 < F64(outcomes.size) / 8000.0 < 0.7
  expect 0.035 < F64(outcomes.count(is_held => not is_held)) / 8000.0 < 0.065
}

// README.md warns of this, with these numbers.
test "of the arcs that a weak preference does give, more than one in twenty miss" {
  set_time_limit(120s)
  colony = Colony { bees: 8, flights: 1, between_bees: 70.0, within_bee: 0.0 }
  found = trials(colony, 0.05)
  outcomes = found.filter_map(preference => arc_outcome(colony, preference))
  expect is_about(found, 0.27, preference => preference?.arc is not none)
  expect (F64(outcomes.count(is_held => not is_held)) / F64(outcomes.size)).is_near(0.2, 0.05)
}

// The plain version, from angles alone: Student's t for the bees' components across a direction.
fn t_across(bees: [Bee], model: Model, direction: Angle) -> F64 {
  across = bees.map(one => {
    sines = headings_of(one)
      .map(heading => (F64(model.ends * (heading - direction)) / 1e6).to_radians().sin())
    math.sum(sines) / F64(sines.size)
  })

  n = F64(bees.size)
  mean = math.sum(across) / n
  mean / (math.sum_of(across, value => (value - mean).powi(2)) / (n - 1.0) / n).sqrt()
}

test "any arc holds its mean, and ends where the t test begins to reject" (
  seed: u32,
  model: Model,
) {
  var rng = random.new(seed)
  bees = Colony {
    bees: 11,
    flights: rng.between(1, 3),
    mean: 360.0 * rng.float(),
    between_bees: (5.0 + 120.0 * rng.float()) / F64(model.ends),
    within_bee: 20.0,
    is_two_ended: model == :two_ended,
  }.draw(edit rng)

  // These are from a table of Student's t, with 10 degrees of freedom.
  for (alpha, critical) in [(0.01, 3.16927), (0.05, 2.22814), (0.2, 1.37218)] {
    found = describe(bee_vectors(bees, model), model, alpha)
    quarter = 90 * degree / model.ends
    expect t_across(bees, model, found.mean).is_near(0.0, 1e-4)

    sideways = t_across(bees, model, angle.wrap(found.mean - quarter))
    if found.arc is some(around) {
      expect sideways > critical - 1e-4
      expect arc_holds(around, found.mean) and arc_width(around) <= 2 * quarter
      expect t_across(bees, model, around.from).is_near(critical, 1e-4)
      expect t_across(bees, model, around.to).is_near(-critical, 1e-4)
    } else {
      expect 0.0 <= sideways < critical + 1e-4
    }
  }
}
