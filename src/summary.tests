import random
import ./angle { degree }
import ./samples { Colony, bee, one_flight_each }

fn verdict(bees: [Bee]) -> (Model, Int)? {
  summarize(bees, 0.05).preference.map(found => (found.model, found.mean))
}

test "headings on both sides of zero have a mean of zero" {
  expect verdict(one_flight_each([340, 350, 355, 5, 10, 20])) == (Model.single_direction, 0)
}

test "bees that fly both ways along a line prefer that line" {
  bees = each(one_flight_each([110, 120, 130, 290, 300, 310]), [
    bee([110, 290]),
    bee([120, 300]),
    bee([130, 310]),
    bee([115, 305]),
    bee([125, 295]),
  ])
  expect verdict(bees) == (Model.two_ended, 120 * degree)
}

test "a line is still found when one of its ends is more popular" {
  bees = one_flight_each([80, 85, 85, 90, 90, 90, 90, 95, 95, 100, 265, 275])
  expect summarize(bees, 0.05).single_direction.p_value < 0.05
  expect verdict(bees) == (Model.two_ended, 90 * degree)
}

test "identical headings are a single direction, from four bees up" {
  expect verdict(one_flight_each([200, 200, 200])) is none
  expect verdict(one_flight_each([200, 200, 200, 200])) == (Model.single_direction, 200 * degree)
}

test "no number of flights by one bee makes a preference" {
  expect summarize([bee(List.filled(1000, 40))], each(0.05, 0.999)).preference is none
}

test "rounding errors aren't a preference" {
  expect verdict(List.filled(50, bee([10, 130, 250]))) is none
}

test "a bee that repeats its flights changes nothing" (seed: u32, repeats: u8) {
  var rng = random.new(seed)
  var bees = Colony { bees: 8, flights: 3, between_bees: 40.0, within_bee: 30.0 }.draw(edit rng)
  before = summarize(bees, 0.05)
  bees[0].headings = List.filled(Int(repeats) + 1, bees[0].headings).flat_map(flights => flights)
  after = summarize(bees, 0.05)

  expect after.preference == before.preference
  for model in Model.all {
    expect after.evidence(model).p_value.is_near(before.evidence(model).p_value, 1e-9)
    expect after.evidence(model).fit.log_likelihood
      .is_near(before.evidence(model).fit.log_likelihood, 1e-9)
  }
}

fn share_of_trials(colony: Colony, is_counted: fn(Preference?) -> Bool) -> F64 {
  var rng = random.new(1)
  outcomes = List.filled_by(2000, _ => summarize(colony.draw(edit rng), 0.05).preference)
  F64(outcomes.count(is_counted)) / 2000.0
}

// 6.5% is three standard errors above 5%.
test "bees with no shared preference rarely seem to have one, however steady each is" {
  set_time_limit(120s)
  colony = Colony {
    bees: each(5, 20),
    flights: each(1, 8),
    between_bees: 1000.0,
    within_bee: each(5.0, 1000.0),
  }

  expect share_of_trials(colony, found => found is not none) < 0.065
}

test "a real preference is found, and given the right model" {
  set_time_limit(120s)
  model = each(Model.all)
  colony = Colony {
    bees: 15,
    flights: 6,
    between_bees: 15.0,
    within_bee: 35.0,
    is_two_ended: model == :two_ended,
  }

  expect share_of_trials(colony, found => found?.model == model) > 0.95
}

// The bounds are three standard errors from 95%.
test "the 95% arc holds the true mean 95% of the time, though a bee's flights are alike" {
  set_time_limit(120s)
  colony = Colony {
    bees: each(8, 30),
    flights: each(1, 5),
    between_bees: 12.0,
    within_bee: 6.0,
    is_two_ended: each(false, true),
    mean: 90.0,
  }

  covered = share_of_trials(colony, found => {
    found?.arc is some(around) and around.from <= 90 * degree <= around.to
  })

  expect 0.935 < covered < 0.965
}
