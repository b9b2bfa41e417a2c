// Draws the random steps that shake a band.

import random { Rng }
import vectors { vec3 }
import ./geometry { Vector }

// The size of a shake was negative, NaN or beyond 1e50.
pub data BadShakeSize { size: F64 }

// Returns a sentence to show a user.
export fn BadShakeSize.message(self) -> Text {
  "the size of a shake is negative, NaN or beyond 1e50"
}

pub fn check(size: F64) fails BadShakeSize {
  if not 0.0 <= size <= geometry.max_magnitude { fail BadShakeSize { size } }
}

// Returns `count` steps of at most `size`, each equally likely to end anywhere within that reach.
pub fn steps(count: Size, size: F64, seed: Int) -> List<Vector> {
  claim result.size == count and every step in result { is_at_most(step, size) }

  var rng = random.new(seed)
  List.filled_by(count, _ => point_in_unit_ball(edit rng) * size)
}

// Draws from the cube around the ball until a point is inside. Sines or normal numbers would save
// the retries, but their last digits can change between releases, and a seed's path with them.
fn point_in_unit_ball(edit rng: Rng) -> Vector {
  claim result.length_squared() <= 1.0

  loop {
    point = vec3(coordinate(edit rng), coordinate(edit rng), coordinate(edit rng))
    if point.length_squared() <= 1.0 { return point }
  }
}

fn coordinate(edit rng: Rng) -> F64 { 2.0 * rng.float() - 1.0 }

// Says that a step is `size` times a vector that's no longer than 1. Put that way, the bound needs
// no margin for rounding, whatever the size.
pub spec fn is_at_most(step: Vector, size: F64) -> Bool {
  any unit: Vector {
    unit.length_squared() <= 1.0 and identical(step, unit * size)
  }
}

// Says that each atom is where it was, or one step of at most `size` from there.
pub spec fn are_within_reach(from: [Vector], to: [Vector], size: F64) -> Bool {
  from.size == to.size and every atom, position in to {
    identical(position, from[atom]) or any step: Vector {
      is_at_most(step, size) and identical(position, from[atom] + step * 1.0)
    }
  }
}
