// The confidence arc of a mean direction, by Fieller's method.
//
// If a direction is the true mean, the bees' components at right angles to it average zero. The arc
// holds the directions for which Student's t test, with one value for each bee, doesn't reject
// that. It assumes no von Mises shape, and needn't be symmetric.
import math { pi }
import ./significance { Alpha }
import ./vector { Vector }

// How far the arc reaches on each side of the mean, in radians.
pub data Reach { below: F64, above: F64 }

// Returns none if the data can't even rule out the directions at right angles to the mean.
pub fn reach(bee_vectors: [Vector], alpha: Alpha) -> Reach? {
  require bee_vectors.size >= 2

  // Turn the bees so that their mean lies along the x axis.
  axis = vector.unit(vector.mean(bee_vectors).direction())
  turned = bee_vectors.map(bee => bee.seen_from(axis))
  resultant = math.sum_of(turned, bee => bee.x)
  xx = math.sum_of(turned, bee => bee.x * bee.x)
  xy = math.sum_of(turned, bee => bee.x * bee.y)
  yy = math.sum_of(turned, bee => bee.y * bee.y)

  // The test accepts components whose (sum)² ≤ limit × (sum of squares). For a direction whose
  // slope from the mean is u, that's a u² + 2 b u − c ≤ 0.
  limit = F64(turned.size) * critical_angle(turned.size - 1, alpha).sin().powi(2)
  a = resultant * resultant - limit * xx
  b = limit * xy
  c = limit * yy
  if a <= 0.0 { return none }

  root = (b * b + a * c).sqrt()
  Reach { below: (root + b).atan2(a), above: (root - b).atan2(a) }
}

// Returns atan(t / √freedom) for the two-sided critical value t of Student's distribution.
fn critical_angle(freedom: Int, alpha: Alpha) -> F64 {
  var low = 0.0, high = pi / 2.0
  for _ in 0..60 {
    middle = (low + high) / 2.0
    if tail_probability(freedom, middle) > alpha { low = middle } else { high = middle }
  }

  high
}

// Returns the chance that |t| > √freedom × tan(theta), by 26.7.3 and 26.7.4 in Abramowitz and
// Stegun. Their series stops at the chance of a smaller |t|, and would add up to 1 if it went on.
fn tail_probability(freedom: Int, theta: F64) -> F64 {
  is_odd = freedom % 2 == 1
  scale = theta.sin() * if is_odd { 2.0 / pi } else { 1.0 }
  cosine = theta.cos()
  var term = scale * if is_odd { cosine } else { 1.0 }
  var central = if is_odd { theta * 2.0 / pi } else { 0.0 }
  for power in freedom % 2..freedom - 1 by 2 {
    central += term
    term *= term_ratio(power, cosine)
  }

  if central < 0.999 { return 1.0 - central }

  // Subtracting would lose a small tail in rounding, so add up the rest of the series instead. Each
  // term is at most cos² times the last, so after this many they've shrunk by e⁴⁰.
  count = (40.0 / theta.sin().powi(2)).to_int() else panic("theta is far from 0")
  var tail = 0.0
  for step in 0..count {
    tail += term
    term *= term_ratio(freedom + 2 * step, cosine)
  }

  tail
}

fn term_ratio(power: Int, cosine: F64) -> F64 { cosine * cosine * F64(power + 1) / F64(power + 2) }
