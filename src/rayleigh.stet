// Rayleigh's test of whether the bees agree on a direction more than chance would make them.
import math
import ./vector { Vector }

// The resultant is scaled by the bees' own lengths. Without that, bees that each wander but agree
// on average would look like weak evidence. If each bee flew once, this is the textbook test.
pub fn p_value(bee_vectors: [Vector]) -> F64 {
  claim if bee_vectors.size < 2 { result == 1.0 }
  claim if (every bee in bee_vectors { bee == vector.zero }) { result == 1.0 }

  // A lone bee has no other to agree with, and bees with no direction have nothing to agree on.
  if bee_vectors.size < 2 or bee_vectors.all(bee => bee.squared_length() == 0.0) { return 1.0 }

  // The sum is exact so that the order of the bees, which is by name, can't change p.
  n = F64(bee_vectors.size)
  mean_square = math.exact_sum(bee_vectors.map(bee => bee.squared_length())) / n

  // This is the approximation in Zar's Biostatistical Analysis, which also suits small samples.
  squared_resultant = n * n * vector.mean(bee_vectors).squared_length() / mean_square
  ((1.0 + 4.0 * n + 4.0 * (n * n - squared_resultant)).sqrt() - (1.0 + 2.0 * n)).exp()
}
