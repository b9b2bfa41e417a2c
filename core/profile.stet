// Reads the barriers and the dips from the energies along a path.

// A summit's drop to one neighbor is at least this fraction of its drop to the other. An image that
// is barely above a neighbor would keep starting and ceasing to climb, and never settle.
const min_drop_ratio = 0.2

pub data Barriers {
  // The image with the highest energy, or the first of several that tie.
  top: Int,
  // The energy of the top, less that of the start.
  forward: F64,
  // The energy of the top, less that of the end.
  backward: F64,
}

// A low point between the ends, where the atoms may come to rest.
pub data Dip {
  // The lowest image in the dip.
  image: Int,
  // The climb out of it toward the end, over all that comes before the next lower image.
  forward_barrier: F64,
  // The same, toward the start.
  backward_barrier: F64,
}

// Returns the position of the highest energy, or of the first of several that tie.
fn highest(energies: [F64]) -> Int {
  require energies.size > 0, energies.all(energy => energy.is_finite())

  claim 0 <= result < energies.size
  claim every energy in energies { energy <= energies[result] }

  var top = 0
  for image, energy in energies {
    if energy > energies[top] { top = image }
  }

  top
}

// Returns the highest image, if it's above both ends.
pub fn pass(energies: [F64]) -> Int? {
  top = highest(energies)
  if energies[top] > energies[0] and energies[top] > energies[energies.size - 1] {
    top
  } else {
    none
  }
}

// Says whether an image stands clear of both its neighbors, as the top of a hump does.
pub fn is_summit(previous: F64, energy: F64, next: F64) -> Bool {
  lesser_drop = energy - max(previous, next)
  lesser_drop > 0.0 and lesser_drop >= min_drop_ratio * (energy - min(previous, next))
}

pub fn barriers(energies: [F64]) -> Barriers {
  claim every energy in energies { energy <= energies[result.top] }
  claim identical(result.forward, energies[result.top] - energies[0])
  claim identical(result.backward, energies[result.top] - energies[energies.size - 1])
  claim result.forward >= 0.0 and result.backward >= 0.0
  claim if pass(energies) is some(image) {
    result.top == image and result.forward > 0.0 and result.backward > 0.0
  }

  top = highest(energies)
  Barriers {
    top,
    forward: energies[top] - energies[0],
    backward: energies[top] - energies[energies.size - 1],
  }
}

// Returns the dips that take more than `min_depth` to leave in either direction, in order.
pub fn dips(energies: [F64], min_depth: F64) -> List<Dip> {
  var found = List<Dip>()
  for image in 1..energies.size - 1 {
    dip = Dip {
      image,
      forward_barrier: climb_forward(energies, image),
      backward_barrier: climb_backward(energies, image),
    }

    if dip.forward_barrier > min_depth and dip.backward_barrier > min_depth { found.push(dip) }
  }

  found
}

fn climb_forward(energies: [F64], image: Int) -> F64 {
  var rim = energies[image]
  for energy in energies[image + 1..] {
    if energy < energies[image] { break }
    rim = max(rim, energy)
  }

  rim - energies[image]
}

// This stops at an equal energy too, so that a dip with a level floor is only reported once.
fn climb_backward(energies: [F64], image: Int) -> F64 {
  var rim = energies[image]
  for energy in reverse energies[..image] {
    if energy <= energies[image] { break }
    rim = max(rim, energy)
  }

  rim - energies[image]
}
