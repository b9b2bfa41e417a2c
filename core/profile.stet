// Reads the barriers and the dips from the energies along a path.

// A summit's drop to one neighbor is at least this fraction of its drop to the other. An image that
// is barely above a neighbor would keep starting and ceasing to climb, and never settle.
const min_drop_ratio = 0.2

pub data Barriers {
  // The image with the highest energy, or the first of several that tie.
  top: Int,
  // The energy of the top, less that of the start.
  forward: F64,
  // The energy of the top, less that of the end.
  backward: F64,
}

// A low point between the ends, where the atoms may come to rest.
pub data Dip {
  // The lowest image in the dip.
  image: Int,
  // The climb out of it toward the end, over all that comes before the next lower image.
  forward_barrier: F64,
  // The same, toward the start.
  backward_barrier: F64,
}

// Returns the position of the highest energy, or of the first of several that tie.
fn highest(energies: [F64]) -> Int {
  require energies.size > 0, energies.all(energy => energy.is_finite())

  claim 0 <= result < energies.size
  claim every energy in energies { energy <= energies[result] }
  claim every earlier in 0..result { energies[earlier] < energies[result] }

  var top = 0
  for image, energy in energies {
    if energy > energies[top] { top = image }
  }

  top
}

// Returns the highest image, if it's above both ends.
pub fn pass(energies: [F64]) -> Int? {
  claim (result is not none) == has_pass(energies)
  claim every image in 0..energies.size { (result == image) == is_pass_at(energies, image) }

  top = highest(energies)
  if energies[top] > energies[0] and energies[top] > energies[energies.size - 1] {
    top
  } else {
    none
  }
}

pub spec fn has_pass(energies: [F64]) -> Bool {
  any energy in energies {
    energy > energies[0] and energy > energies[energies.size - 1]
  }
}

pub spec fn is_pass_at(energies: [F64], image: Int) -> Bool {
  0 < image < energies.size - 1
    and energies[energies.size - 1] < energies[image]
    and every at, energy in energies {
      if at < image { energy < energies[image] } else { energy <= energies[image] }
    }
}

// Says whether an image stands clear of both its neighbors, as the top of a hump does.
pub fn is_summit(previous: F64, energy: F64, next: F64) -> Bool {
  claim result == stands_clear(energy - previous, energy - next)

  lesser_drop = energy - max(previous, next)
  lesser_drop > 0.0 and lesser_drop >= min_drop_ratio * (energy - min(previous, next))
}

pub spec fn is_summit_at(energies: [F64], image: Int) -> Bool {
  0 < image < energies.size - 1
    and stands_clear(energies[image] - energies[image - 1], energies[image] - energies[image + 1])
}

// This is the rule in NOTES.md, with a ratio of its own, so that a slip in the code can't change
// it.
spec fn stands_clear(rise: F64, fall: F64) -> Bool {
  rise > 0.0 and fall > 0.0 and rise >= 0.2 * fall and fall >= 0.2 * rise
}

pub fn barriers(energies: [F64]) -> Barriers {
  claim every energy in energies { energy <= energies[result.top] }
  claim every earlier in 0..result.top { energies[earlier] < energies[result.top] }
  claim identical(result.forward, energies[result.top] - energies[0])
  claim identical(result.backward, energies[result.top] - energies[energies.size - 1])
  claim result.forward >= 0.0 and result.backward >= 0.0
  claim if pass(energies) is some(image) {
    result.top == image and result.forward > 0.0 and result.backward > 0.0
  }

  top = highest(energies)
  Barriers {
    top,
    forward: energies[top] - energies[0],
    backward: energies[top] - energies[energies.size - 1],
  }
}

// Returns the dips that take more than `min_depth` to leave in either direction, in order.
pub fn dips(energies: [F64], min_depth: F64) -> List<Dip> {
  require energies.all(energy => energy.is_finite())

  claim are_dips_of(result, energies, min_depth)

  var found = List<Dip>()
  for image in 1..energies.size - 1 {
    invariant every dip in found { dip.image < image and dip.is_true_of(energies, min_depth) }

    dip = Dip {
      image,
      forward_barrier: climb_forward(energies, image),
      backward_barrier: climb_backward(energies, image),
    }

    if dip.forward_barrier > min_depth and dip.backward_barrier > min_depth { found.push(dip) }
  }

  found
}

fn climb_forward(energies: [F64], image: Int) -> F64 {
  proved require every energy in energies { energy.is_finite() }
  claim is_climb(result, energies, image, image, energies.size)

  var rim = energies[image]
  for at in image + 1..energies.size {
    invariant every passed in image..at { energies[image] <= energies[passed] <= rim }
    invariant any passed in image..at { energies[passed] == rim }

    if energies[at] < energies[image] { break }
    rim = max(rim, energies[at])
  }

  rim - energies[image]
}

// This stops at an equal energy too, so that a dip with a level floor is only reported once.
fn climb_backward(energies: [F64], image: Int) -> F64 {
  proved require every energy in energies { energy.is_finite() }
  claim is_climb(result, energies, image, 0, image + 1)

  var rim = energies[image]
  for at in reverse 0..image {
    invariant energies[image] <= rim
    invariant every passed in at..image { energies[image] < energies[passed] <= rim }
    invariant any passed in at..image + 1 { energies[passed] == rim }

    if energies[at] <= energies[image] { break }
    rim = max(rim, energies[at])
  }

  rim - energies[image]
}

// Says that each dip is real and has the right barriers, that they're in order, and that none is
// missing.
pub spec fn are_dips_of(found: [Dip], energies: [F64], min_depth: F64) -> Bool {
  (every dip in found { dip.is_true_of(energies, min_depth) })
    and (every at in 1..found.size { found[at - 1].image < found[at].image })
    and every image in 1..energies.size - 1 {
      if is_walled_in(energies, image, min_depth) {
        any dip in found { dip.image == image }
      }
    }
}

spec fn Dip.is_true_of(self, energies: [F64], min_depth: F64) -> Bool {
  0 < @image < energies.size - 1
    and is_climb(@forward_barrier, energies, @image, @image, energies.size)
    and is_climb(@backward_barrier, energies, @image, 0, @image + 1)
    and @forward_barrier > min_depth
    and @backward_barrier > min_depth
}

spec fn is_walled_in(energies: [F64], image: Int, min_depth: F64) -> Bool {
  (any rim in 0..image {
    rise_to(energies, image, rim) is some(rise) and rise > min_depth
  })
    and (any rim in image + 1..energies.size {
      rise_to(energies, image, rim) is some(rise) and rise > min_depth
    })
}

// Says that `climb` is the greatest rise from an image to any of those in `from..to`.
spec fn is_climb(climb: F64, energies: [F64], image: Int, from: Int, to: Int) -> Bool {
  (any rim in from..to {
    rise_to(energies, image, rim) is some(rise) and rise == climb
  })
    and every other in from..to {
      if rise_to(energies, image, other) is some(rise) { rise <= climb }
    }
}

// Returns how far `rim` is above an image, or none if there's lower ground on the way. Of two
// images that tie, the earlier counts as lower.
spec fn rise_to(energies: [F64], image: Int, rim: Int) -> F64? {
  if 0 <= image < energies.size
      and 0 <= rim < energies.size
      and (every at in rim..image { energies[at] > energies[image] })
      and (every at in image + 1..rim + 1 { energies[at] >= energies[image] }) {
    energies[rim] - energies[image]
  } else {
    none
  }
}
