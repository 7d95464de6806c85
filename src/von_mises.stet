// Fits the von Mises distribution, whose density is exp(κ cos(θ − μ)) / 2π I₀(κ), by maximum
// likelihood. Each bee has a weight of 1, which its flights share.
import math { tau }
import ./angle { Angle }
import ./bees { Bee }
import ./vector { Vector, rounding_noise, without_noise }

// The two-ended model is the same distribution for doubled angles, where opposite headings meet.
pub table Model    | ends: Int | title: Str {
  single_direction | 1         | "single-direction"
  two_ended        | 2         | "two-ended"
}

pub fn Model.folded(self, direction: Angle) -> Angle { angle.wrap(direction * @ends) }
pub fn Model.unit(self, direction: Angle) -> Vector { vector.unit(@folded(direction)) }

// Returns the mean of the bee's flights, which is shorter the more they differ. The fits see
// nothing else of a bee, so its number of flights can't add to its weight.
pub fn Model.bee_vector(self, bee: Bee) -> Vector {
  without_noise(vector.mean(@flight_vectors(bee)))
}

fn Model.flight_vectors(self, bee: Bee) -> List<Vector> {
  bee.departures.map(departure => @unit(departure.heading))
}

// True if each flight of one bee goes the same way as the other's, or just the opposite way.
pub spec fn fly_same_lines(a: Bee, b: Bee) -> Bool {
  a.departures.size == b.departures.size and every i, departure in a.departures {
    (departure.heading - b.departures[i].heading) % (180 * angle.degree) == 0
  }
}

pub proof fn opposite_flights_agree(a: Bee, b: Bee) {
  require fly_same_lines(a, b)

  claim identical(Model.two_ended.flight_vectors(a), Model.two_ended.flight_vectors(b))

  // It can't be proved that a bee has a vector at all. A mean panics on a vector that's too long,
  // and the prover can't follow a sine or a cosine far enough to bound it. So vector.tests and
  // link.tests check that the longest vectors have a mean.
  claim if Model.two_ended.bee_vector(a) returns one {
    Model.two_ended.bee_vector(b) returns _ and identical(one, Model.two_ended.bee_vector(b))
  }

  prove every i, departure in a.departures {
    angle.wrap(departure.heading * 2) == angle.wrap(b.departures[i].heading * 2)
  }
}

// If the headings have no spread at all, `concentration` and `log_likelihood` are infinite.
pub data Fit { mean_length: F64, concentration: F64, log_likelihood: F64 }

pub fn fit(bee_vectors: [Vector]) -> Fit {
  mean_length = vector.mean(bee_vectors).length()
  if mean_length > 1.0 - rounding_noise {
    return Fit { mean_length, concentration: F64.infinity(), log_likelihood: F64.infinity() }
  }

  concentration = concentration_for(mean_length)
  per_bee = concentration * (mean_length - 1.0) - (tau * scaled_bessel(0, concentration)).ln()
  Fit { mean_length, concentration, log_likelihood: F64(bee_vectors.size) * per_bee }
}

pub fn uniform_log_likelihood(bee_count: Int) -> F64 { -F64(bee_count) * tau.ln() }

// Solves I₁(κ) / I₀(κ) = mean_length by bisection.
fn concentration_for(mean_length: F64) -> F64 {
  var low = 0.0, high = 2.0 / (1.0 - mean_length)
  for _ in 0..60 {
    middle = (low + high) / 2.0
    expected_length = scaled_bessel(1, middle) / scaled_bessel(0, middle)
    if expected_length < mean_length { low = middle } else { high = middle }
  }

  low
}

type BesselOrder = Int where 0 <= it <= 1

// Returns the modified Bessel function of the first kind times exp(−x), which doesn't overflow.
// The two series are 9.6.10 and 9.7.1 in Abramowitz and Stegun.
fn scaled_bessel(order: BesselOrder, x: F64) -> F64 {
  var term = if x < 30.0 { (x / 2.0).powi(order) * (-x).exp() } else { 1.0 / (tau * x).sqrt() }
  var total = term
  for k in 1..=60 {
    term *= if x < 30.0 {
      x * x / F64(4 * k * (k + order))
    } else {
      F64((2 * k - 1) * (2 * k - 1) - 4 * order * order) / (F64(8 * k) * x)
    }

    total += term
  }

  total
}
