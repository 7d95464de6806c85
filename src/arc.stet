// The confidence arc of a mean direction, by Fieller's method.
//
// If a direction is the true mean, the bees' components at right angles to it average zero. The arc
// holds the directions for which Student's t test, with one value for each bee, doesn't reject
// that. It assumes no von Mises shape, and needn't be symmetric.
import math { pi }
import ./vector { Vector }

// How far the arc reaches on each side of the mean, in radians.
pub data Reach { below: F64, above: F64 }

// Returns none if the data can't even rule out the directions at right angles to the mean.
pub fn reach(bee_vectors: [Vector], alpha: F64) -> Reach? {
  require bee_vectors.size >= 2

  // Turn the bees so that their mean lies along the x axis.
  axis = vector.unit(vector.mean(bee_vectors).direction())
  turned = bee_vectors.map(bee => bee.seen_from(axis))
  resultant = math.sum_of(turned, bee => bee.x)
  xx = math.sum_of(turned, bee => bee.x * bee.x)
  xy = math.sum_of(turned, bee => bee.x * bee.y)
  yy = math.sum_of(turned, bee => bee.y * bee.y)

  // The test accepts components whose (sum)² ≤ limit × (sum of squares). For a direction whose
  // slope from the mean is u, that's a u² + 2 b u − c ≤ 0.
  limit = F64(turned.size) * critical_angle(turned.size - 1, alpha).sin().powi(2)
  a = resultant * resultant - limit * xx
  b = limit * xy
  c = limit * yy
  if a <= 0.0 { return none }

  root = (b * b + a * c).sqrt()
  Reach { below: (root + b).atan2(a), above: (root - b).atan2(a) }
}

// Returns atan(t / √freedom) for the two-sided critical value t of Student's distribution.
fn critical_angle(freedom: Int, alpha: F64) -> F64 {
  var low = 0.0, high = pi / 2.0
  for _ in 0..60 {
    middle = (low + high) / 2.0
    if central_probability(freedom, middle) < 1.0 - alpha { low = middle } else { high = middle }
  }

  high
}

// Returns the chance that |t| ≤ √freedom × tan(theta), by 26.7.3 and 26.7.4 in Abramowitz and
// Stegun.
fn central_probability(freedom: Int, theta: F64) -> F64 {
  is_odd = freedom % 2 == 1
  cosine = theta.cos()
  var term = if is_odd { cosine } else { 1.0 }, total = 0.0
  for power in freedom % 2..freedom - 1 by 2 {
    total += term
    term *= cosine * cosine * F64(power + 1) / F64(power + 2)
  }

  if is_odd { (theta + theta.sin() * total) * 2.0 / pi } else { theta.sin() * total }
}
