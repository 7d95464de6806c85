import ./samples { bee, headings_of, one_flight_each }

fn fit_bees(model: Model, bees: [Bee]) -> Fit {
  fit(bees.map(each_bee => model.bee_vector(each_bee)))
}

fn log_height(model: Model, concentration: F64, from_mean: F64) -> F64 {
  concentration * ((F64(model.ends) * from_mean).cos() - 1.0)
}

// The plain version, which uses no Bessel function: it normalizes the density by integrating it.
fn plain_log_likelihood(model: Model, bees: [Bee], mean: F64, concentration: F64) -> F64 {
  step = tau / 2000.0
  area = step
    * math.sum(List.filled_by(2000, i => log_height(model, concentration, step * F64(i)).exp()))
  math.sum_of(bees, each_bee => {
    total = math.sum_of(headings_of(each_bee), heading => {
      log_height(model, concentration, (F64(heading) / 1e6 - mean).to_radians())
    })

    total / F64(each_bee.departures.size) - area.ln()
  })
}

test "the Bessel functions match published values" {
  expect scaled_bessel(0, 0.0) == 1.0 and scaled_bessel(1, 0.0) == 0.0
  expect scaled_bessel(0, 1.0).is_near(0.4657596076, 1e-10)
  expect scaled_bessel(1, 1.0).is_near(0.2079104153, 1e-10)
  expect scaled_bessel(0, 10.0).is_near(0.1278333372, 1e-10)
  expect scaled_bessel(1, 10.0).is_near(0.1212626814, 1e-10)
  expect scaled_bessel(0, 100.0).is_near(0.0399443793, 1e-10)
  expect scaled_bessel(1, 100.0).is_near(0.0397441530, 1e-10)
}

test "the two series meet" {
  order = each(0, 1)
  expect scaled_bessel(order, 30.0).is_near(scaled_bessel(order, 30.0.nextafter(0.0)), 1e-14)
}

test "the concentration is found from one end of its range to the other" {
  concentration = each(1e-4, 0.5, 2.0, 29.9, 30.1, 800.0, 1e6)
  length = scaled_bessel(1, concentration) / scaled_bessel(0, concentration)
  expect (concentration_for(length) / concentration).is_near(1.0, 1e-8)
}

test "the fit has the plain version's likelihood, and no other concentration does better" {
  model = each(Model.all)
  spread = each(3, 20, 50)

  // These are symmetric about 355°, so that's their mean.
  bees = [bee([355 - spread]), bee([355 + spread]), bee([355, 355 - spread / 2, 355 + spread / 2])]
  found = fit_bees(model, bees)
  expect found.log_likelihood.is_near(
    plain_log_likelihood(model, bees, 355.0, found.concentration),
    1e-9,
  )

  other = found.concentration * each(0.99, 1.01)
  expect found.log_likelihood > plain_log_likelihood(model, bees, 355.0, other)
}

test "evenly spread headings fit no better than the uniform model" {
  found = fit_bees(each(Model.all), one_flight_each([0, 120, 240]))
  expect found.concentration.is_near(0.0, 1e-12)
  expect found.log_likelihood.is_near(uniform_log_likelihood(3), 1e-12)
}

test "opposite flights cancel in one model, and agree in the other" {
  expect Model.single_direction.bee_vector(bee([30, 210])) == vector.zero
  expect fit_bees(:two_ended, [bee([30, 210])]).concentration == F64.infinity()
}

test "a bee with many flights weighs as much as a bee with one" {
  found = fit_bees(:single_direction, [bee(List.filled(99, 0)), bee([180])])
  expect found.mean_length.is_near(0.0, 1e-12)
}
