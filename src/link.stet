// The link of two angles says how they vary together over a treatment's flights. It gives each bee
// one vector, so the usual p, mean and arc can be taken from it.
import ./angle { Angle }
import ./bees { Bee }
import ./departure { Departure }
import ./vector { Vector, without_noise }
import ./von_mises { Model }

// Returns each bee's mean of (first − its mean) × (second − its mean), as complex numbers.
pub fn vectors(
  bees: [Bee],
  model: Model,
  first: fn(Departure) -> Angle,
  second: fn(Departure) -> Angle,
) -> List<Vector> {
  require bees.size > 0

  claim result.size == bees.size

  // An angle that never changes equals its mean. Adding up many flights would only round that.
  if is_constant(bees, model, first) or is_constant(bees, model, second) {
    return List.filled(bees.size, vector.zero)
  }

  first_mean = treatment_mean(bees, model, first)
  second_mean = treatment_mean(bees, model, second)
  bees.map(bee => without_noise(vector.mean(bee.departures.map(departure => {
    model.unit(first(departure))
      .minus(first_mean)
      .times(model.unit(second(departure)).minus(second_mean))
  }))))
}

// True if the model can't tell this angle in any flight from that in any other.
pub fn is_constant(bees: [Bee], model: Model, angle_of: fn(Departure) -> Angle) -> Bool {
  require bees.size > 0

  one = model.folded(angle_of(bees[0].departures[0]))
  bees.all(bee => bee.departures.all(departure => model.folded(angle_of(departure)) == one))
}

// Every bee weighs the same, however many flights it made.
fn treatment_mean(bees: [Bee], model: Model, angle_of: fn(Departure) -> Angle) -> Vector {
  vector.mean(
    bees.map(bee => vector.mean(bee.departures.map(departure => model.unit(angle_of(departure)))))
  )
}
