// Vectors, and the range of numbers that the library can work with.

import vectors { Vec3 }

pub type Vector = Vec3<F64>

// The library multiplies several of its caller's numbers together. Within these limits, which leave
// room for any system of units, such a product neither overflows nor vanishes.
pub const max_magnitude = 1e50
pub const min_magnitude = 1e-50

// This is false for a NaN.
pub fn is_usable(number: F64) -> Bool { number.abs() <= max_magnitude }

pub fn is_usable_vector(vector: Vector) -> Bool {
  is_usable(vector.x) and is_usable(vector.y) and is_usable(vector.z)
}
