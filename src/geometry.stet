// Directions, orientations and angles.
import vectors
import extra/space

pub type Vector = vectors.Vec3<F64>

// Takes the die's own axes to the rig's, in which +z is up.
pub type Orientation = space.Quat<F64>

// Angles are rounded to a billionth of a degree, and are exact from then on. That's far coarser
// than the error in working one out, so a roll that's logged right at the limit isn't pushed over
// it.
pub type Degrees = Decimal(9)
pub type Angle = Degrees where 0 <= it <= 180

// Two equal angles can end up this far apart, if their errors make them round opposite ways.
pub const rounding_step: Degrees = 0.000000001

// Returns the vector of length 1 that points the same way, or none if it points nowhere.
pub fn unit_vector(vector: Vector) -> Vector? {
  // Dividing first keeps the squares of very large or very small parts in range.
  (vector / vector.max_abs_component()).normalize()
}

pub fn angle_between(a: Vector, b: Vector) -> Angle {
  degrees = Degrees.from_float(space.angle_between(a, b).to_degrees(), :half_even)
    else panic("directions are finite")
  Angle.of(degrees) else panic("two directions are at most 180 degrees apart")
}

expect unit_vector(vectors.vec3(0.0, 0.0, 0.0)) is none
expect unit_vector(vectors.vec3(0.0, each(5e-324, 2.0, 1e308), 0.0)) == vectors.vec3(0.0, 1.0, 0.0)

test angle_between {
  vectors.vec3(0.0, 0.0, 1.0), vectors.vec3(0.0, 0.0, 1.0)  => 0
  vectors.vec3(0.0, 0.0, 1.0), vectors.vec3(0.0, 1.0, 1.0)  => 45
  vectors.vec3(0.0, 0.0, 1.0), vectors.vec3(1.0, 1.0, 1.0)  => 54.735610317
  vectors.vec3(0.0, 0.0, 1.0), vectors.vec3(0.0, 0.0, -1.0) => 180
}
