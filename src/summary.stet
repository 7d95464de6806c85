// Decides what the bees of one treatment prefer, if anything.
import ./angle { Angle }
import ./arc
import ./bees { Bee }
import ./rayleigh
import ./significance { Alpha }
import ./vector { Vector }
import ./von_mises { Fit, Model }

// The case for one model, against the uniform one.
pub data Evidence { fit: Fit, p_value: F64 }

// In the two-ended model, `mean` is the end that's below 180°, and `arc` is around that end.
pub data Preference { model: Model, mean: Angle, arc: Arc? }

// An arc runs the way that angles grow, so it passes through 0° if `to` is the smaller.
pub data Arc { from: Angle, to: Angle }

pub fn Arc.opposite(self) -> Arc { Arc { from: angle.opposite(@from), to: angle.opposite(@to) } }

// A mean direction is kept only in `preference`, so there's none to report without one.
pub data Summary { single_direction: Evidence, two_ended: Evidence, preference: Preference? }

pub fn Summary.evidence(self, model: Model) -> Evidence {
  match model {
    :single_direction => @single_direction
    :two_ended => @two_ended
  }
}

pub spec fn Summary.is_significant(self, alpha: Alpha) -> Bool {
  @single_direction.p_value <= alpha or @two_ended.p_value <= alpha
}

pub fn summarize(bees: [Bee], alpha: Alpha) -> Summary {
  require bees.size > 0

  // A mean is given just when a model is significant, and it's the mean of such a model.
  claim (result.preference is not none) == result.is_significant(alpha)
  claim if result.preference is some(found) { result.evidence(found.model).p_value <= alpha }

  // A model's results come from one vector for each bee, and from nothing else.
  claim identical(result.single_direction, weigh(bee_vectors(bees, :single_direction)))
  claim identical(result.two_ended, weigh(bee_vectors(bees, :two_ended)))
  claim if result.preference is some(found) {
    found == describe(bee_vectors(bees, found.model), found.model, alpha)
  }

  // No number of flights makes one bee a sample.
  claim if bees.size == 1 { result.preference is none }
  claim if bees.size == 1 {
    result.single_direction.p_value == 1.0 and result.two_ended.p_value == 1.0
  }

  summarize_vectors(bee_vectors(bees, :single_direction), bee_vectors(bees, :two_ended), alpha)
}

fn summarize_vectors(single: [Vector], doubled: [Vector], alpha: Alpha) -> Summary {
  claim identical(result.single_direction, weigh(single))
  claim identical(result.two_ended, weigh(doubled))
  claim if result.preference is some(found) {
    found == describe(if found.model == :two_ended { doubled } else { single }, found.model, alpha)
  }

  single_direction = weigh(single)
  two_ended = weigh(doubled)
  preference = choose_model(single_direction, two_ended, alpha)
    .map(model => describe(if model == :two_ended { doubled } else { single }, model, alpha))
  Summary { single_direction, two_ended, preference }
}

pub fn bee_vectors(bees: [Bee], model: Model) -> List<Vector> {
  claim result.size == bees.size
  claim every i, bee in bees { identical(result[i], model.bee_vector(bee)) }

  bees.map(bee => model.bee_vector(bee))
}

fn weigh(vectors: [Vector]) -> Evidence {
  claim if vectors.size < 2 { result.p_value == 1.0 }

  Evidence { fit: von_mises.fit(vectors), p_value: doubled_p_value(vectors) }
}

// Either of two models can give a finding, so each p-value is doubled (Bonferroni's correction).
pub fn doubled_p_value(vectors: [Vector]) -> F64 {
  claim if vectors.size < 2 or (every bee in vectors { bee == vector.zero }) { result == 1.0 }

  min(2.0 * rayleigh.p_value(vectors), 1.0)
}

// Both models have two parameters, so the one with the higher likelihood wins, and that's the one
// with the longer mean. Headings that are identical or 120° apart fit both equally well, apart from
// rounding, and a tie goes to the single direction.
fn choose_model(single_direction: Evidence, two_ended: Evidence, alpha: Alpha) -> Model? {
  lead = two_ended.fit.mean_length - single_direction.fit.mean_length
  match (single_direction.p_value <= alpha, two_ended.p_value <= alpha) {
    (false, false) => none
    (true, false) => :single_direction
    (false, true) => :two_ended
    (true, true) if lead > vector.rounding_noise => :two_ended
    (true, true) => :single_direction
  }
}

pub fn describe(vectors: [Vector], model: Model, alpha: Alpha) -> Preference {
  require vectors.size >= 2

  claim result.model == model

  mean = vector.mean(vectors).direction() / model.ends
  confidence_arc = arc.reach(vectors, alpha).map(reach => Arc {
    from: angle.wrap(mean - angle.from_radians(reach.below) / model.ends),
    to: angle.wrap(mean + angle.from_radians(reach.above) / model.ends),
  })

  Preference { model, mean, arc: confidence_arc }
}

// Flights to opposite ends of a line don't cancel: they count just as if they all went to one end.
pub proof fn either_end_is_the_same_line(bees: [Bee], reversed: [Bee], alpha: Alpha) {
  require bees.size > 0, reversed.size == bees.size
  require every i, bee in bees { von_mises.fly_same_lines(reversed[i], bee) }

  claim if summarize(bees, alpha) returns one and summarize(reversed, alpha) returns other {
    identical(one.two_ended, other.two_ended)
      and if one.preference?.model == Model.two_ended
          and other.preference?.model == Model.two_ended {
            one.preference == other.preference
          }
  }

  if bee_vectors(bees, :two_ended) returns one and bee_vectors(reversed, :two_ended) returns other {
    prove every i, bee in bees { identical(other[i], one[i]) } by {
      von_mises.opposite_flights_agree(reversed[i], bee)
    }
  }
}
