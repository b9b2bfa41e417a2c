// Vectors, lists that hold one for each atom, and the range of numbers that the library can work
// with.

import math
import vectors { Vec3 }

pub type Vector = Vec3<F64>

// The library multiplies several of its caller's numbers together. Within these limits, which leave
// room for any system of units, such a product neither overflows nor vanishes.
pub const max_magnitude = 1e50
pub const min_magnitude = 1e-50

// This is false for a NaN.
pub fn is_usable(number: F64) -> Bool { number.abs() <= max_magnitude }

pub fn is_usable_vector(vector: Vector) -> Bool {
  is_usable(vector.x) and is_usable(vector.y) and is_usable(vector.z)
}

pub fn dot(a: [Vector], b: [Vector]) -> F64 { math.sum_of_pairs(a, b, (u, v) => u.dot(v)) }

pub fn length(vectors: [Vector]) -> F64 { dot(vectors, vectors).sqrt() }

pub fn total(vectors: [Vector]) -> Vector {
  var sum = Vector.zero()
  for vector in vectors { sum += vector }
  sum
}

// Returns `a + b * scale`, atom by atom.
pub fn add_scaled(take a: List<Vector>, b: [Vector], scale: F64) -> List<Vector> {
  require a.size == b.size

  claim identical(result, plus(old a, b, scale))

  for atom in 0..a.size { a[atom] += b[atom] * scale }
  a
}

pub fn scaled(take vectors: List<Vector>, scale: F64) -> List<Vector> {
  claim identical(result, times(old vectors, scale))

  for edit vector in vectors { vector *= scale }
  vectors
}

pub spec fn plus(a: [Vector], b: [Vector], scale: F64) -> [Vector] {
  range_list(0, min(a.size, b.size)).map(atom => a[atom] + b[atom] * scale)
}

pub spec fn times(vectors: [Vector], scale: F64) -> [Vector] {
  vectors.map(vector => vector * scale)
}

// Returns the length of the longest vector, or NaN if any has a NaN.
pub fn longest(vectors: [Vector]) -> F64 {
  claim result.is_nan() or every vector in vectors { vector.length() <= result }
  claim result == 0.0 or has_length(vectors, result)

  // A root never puts two numbers out of order, so only the largest square needs one.
  var most = 0.0
  for at, vector in vectors {
    invariant most.is_nan()
      or (most >= 0.0 and every done in vectors[..at] { done.length_squared() <= most })

    most = max(most, vector.length_squared())
  }

  most.sqrt()
}

// Says that one of the vectors has this length, which may be NaN.
pub spec fn has_length(vectors: [Vector], size: F64) -> Bool {
  any vector in vectors {
    vector.length() == size or (vector.length().is_nan() and size.is_nan())
  }
}
