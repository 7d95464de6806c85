import random
import ./samples { Colony, one_flight_each }
import ./von_mises { Model }

fn critical_t(freedom: Int, alpha: Alpha) -> F64 {
  F64(freedom).sqrt() * critical_angle(freedom, alpha).tan()
}

test "the critical values match a table of Student's t" {
  (freedom, alpha, expected) = each(
    (1, 0.05, 12.706),
    (2, 0.05, 4.303),
    (3, 0.05, 3.182),
    (10, 0.01, 3.169),
    (29, 0.10, 1.699),
    (100_000, 0.05, 1.960),
  )
  expect critical_t(freedom, alpha).is_near(expected, 0.0005)
}

// These come from a separate program, which integrated the density.
test "the critical values are right at levels that are too small to subtract from 1" {
  (freedom, alpha, expected) = each((2000, 1e-15, 8.0930), (199, 1e-20, 10.4737))
  expect critical_t(freedom, alpha).is_near(expected, 0.0005)
}

// The plain version: in terms of atan(t / √freedom), Student's density is a power of the cosine.
fn area_beyond(theta: F64, freedom: Int) -> F64 {
  step = (pi / 2.0 - theta) / 20_000.0
  heights = List.filled_by(20_000, i => (theta + (F64(i) + 0.5) * step).cos().powi(freedom - 1))
  step * math.sum(heights)
}

test "at any level, the chance of a t beyond the critical value is that level" (seed: u32) {
  var rng = random.new(seed)
  freedom = rng.between(1, [10, 100, 3000][rng.below(3)])

  // With up to a hundred bees, no preference is significant at a level below this range.
  alpha = F64(10.0).pow(-rng.float() * F64(min(freedom + 1, 100)))
  chance = area_beyond(critical_angle(freedom, alpha), freedom) / area_beyond(0.0, freedom)
  expect (chance / alpha).is_near(1.0, 0.001)
}

// The plain version: Student's t for the components at right angles to a direction.
fn t_across(bee_vectors: [Vector], radians: F64) -> F64 {
  n = F64(bee_vectors.size)
  across = bee_vectors.map(bee => bee.y * radians.cos() - bee.x * radians.sin())
  mean = math.sum(across) / n
  variance = math.sum_of(across, value => (value - mean).powi(2)) / (n - 1.0)
  mean / (variance / n).sqrt()
}

test "the arc ends where the t test begins to reject" (seed: u32) {
  var rng = random.new(seed)
  colony = Colony {
    bees: 11,
    flights: 3,
    mean: 360.0 * rng.float(),
    between_bees: 20.0,
    within_bee: 30.0,
  }

  vectors = colony.draw(edit rng).map(bee => Model.single_direction.bee_vector(bee))
  mean = vector.mean(vectors)
  found = reach(vectors, 0.05) else panic("these bees agree well")

  expect t_across(vectors, mean.y.atan2(mean.x) - found.below).is_near(2.22814, 1e-4)
  expect t_across(vectors, mean.y.atan2(mean.x) + found.above).is_near(-2.22814, 1e-4)
}

test "bees that disagree too much have no arc" {
  vectors = one_flight_each([0, 5, 355, 180]).map(bee => Model.single_direction.bee_vector(bee))
  expect reach(vectors, 0.05) is none
}
