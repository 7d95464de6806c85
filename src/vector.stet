// Headings are averaged as vectors, which is why 350° and 10° have a mean of 0° and not 180°.
import ./angle { Angle }

pub data Vector { x: F64, y: F64 }

pub const zero = Vector { x: 0.0, y: 0.0 }

pub fn unit(direction: Angle) -> Vector {
  radians = (F64(direction) / F64(angle.degree)).to_radians()
  Vector { x: radians.cos(), y: radians.sin() }
}

// The mean is the same to the last bit in any order, and however often the whole list is repeated.
// Otherwise a bee's name or its repeats could tip a verdict that's on the edge.
pub fn mean(vectors: [Vector]) -> Vector {
  require vectors.size > 0

  Vector { x: mean_of(vectors, v => v.x), y: mean_of(vectors, v => v.y) }
}

// These steps are finer than a unit vector's rounding, and an Int has room for any vector in them.
// A flight's vector has a length of 1, and a mean is no longer than its longest vector. The longest
// of all are a link's, which multiply two differences of those, and so reach 2 × 2 = 4.
const steps_per_unit = F64(1 << 60)

// Adds up whole steps, since a sum of floats rounds differently in each order.
fn mean_of(vectors: [Vector], component: fn(Vector) -> F64) -> F64 {
  var total: i128 = 0
  for one in vectors {
    total += (component(one) * steps_per_unit).to_int() else panic("no vector is longer than 4")
  }

  F64(Int(total / vectors.size)) / steps_per_unit
}

// Vectors that cancel leave rounding errors far below this.
pub const rounding_noise = 1e-9

// Bees with the same rounding error would otherwise seem to agree on a direction.
pub fn without_noise(mean: Vector) -> Vector {
  if mean.length() < rounding_noise { zero } else { mean }
}

pub fn Vector.minus(self, other: Vector) -> Vector { Vector { x: @x - other.x, y: @y - other.y } }

// Multiplies them as complex numbers, which adds their directions.
pub fn Vector.times(self, other: Vector) -> Vector {
  Vector { x: @x * other.x - @y * other.y, y: @x * other.y + @y * other.x }
}

pub fn Vector.squared_length(self) -> F64 { @x * @x + @y * @y }
pub fn Vector.length(self) -> F64 { @x.hypot(@y) }

pub fn Vector.direction(self) -> Angle { angle.from_radians(@y.atan2(@x)) }

// Returns the angle between them, up to a half turn. It's rounded just once, so a right angle stays
// one however both are turned.
pub fn Vector.angle_to(self, other: Vector) -> Angle {
  angle.from_radians((@x * other.y - @y * other.x).abs().atan2(@x * other.x + @y * other.y))
}

// Returns the components along a unit vector, and at right angles to it.
pub fn Vector.seen_from(self, axis: Vector) -> Vector {
  Vector { x: @x * axis.x + @y * axis.y, y: @y * axis.x - @x * axis.y }
}
