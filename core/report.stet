// Judges an evaluated chain, and describes it for the caller.

import ./chain { Chain, Image, Section }
import ./geometry { Vector, has_length, longest }
import ./profile { Barriers, Dip, is_pass_at, is_summit_at }
import ./settings { Settings }

pub type Outcome =
  // Some force is still over the tolerance, so the barriers are only those of the path so far.
  | out_of_steps
  // The forces meet the tolerance, and the highest image is above both ends. Given enough images,
  // it's usually at a pass. But it can be on a hilltop, even where there's no symmetry. To check,
  // shake the band, tighten the tolerance or change the count of images, and compare. With too few
  // images, it may be in a resting place, or a higher pass may lie unseen between two of them. A
  // route needs at least an inner image for each hump and each dip.
  | converged
  // The forces meet the tolerance, but no image is above both ends. Either the path has no pass, or
  // it needs more images to show one.
  | no_pass

// One image of the path.
pub data Point {
  positions: List<Vector>,
  energy: F64,
  // The length of the path from the start to here.
  distance: F64,
}

pub data Report {
  outcome: Outcome,
  // Every image in order, from the start to the end.
  path: List<Point>,
  barriers: Barriers,
  dips: List<Dip>,
  // The force that's compared with the tolerance.
  remaining_force: F64,
  // The steps that this call took.
  steps: Int,
}

// Returns the largest force on any atom, of the nudged ones and of the real ones at the pass and at
// each summit. Climbing spreads a force among the atoms, so the nudged ones alone could hide a
// larger real one.
pub fn remaining_force(section: Section, nudged: [Vector]) -> F64 {
  claim is_remaining_force(result, section.images, section.energies(), nudged)

  energies = section.energies()
  pass = profile.pass(energies) else return longest(nudged)
  real = max(longest(section.images[pass].known().forces), summit_force(section.images, energies))
  max(longest(nudged), real)
}

// Returns the largest real force on any atom at a summit.
fn summit_force(images: [Image], energies: [F64]) -> F64 {
  claim result.is_nan() or has_summits_within(images, energies, result)
  claim result == 0.0 or any at in 0..energies.size {
    is_summit_at(energies, at) and has_real_force(images, at, result)
  }

  var most = 0.0
  for at in 1..energies.size - 1 {
    invariant most.is_nan() or every done in 1..at {
      if is_summit_at(energies, done) { has_forces_within(images, done, most) }
    }

    if profile.is_summit(energies[at - 1], energies[at], energies[at + 1]) {
      most = max(most, longest(images[at].known().forces))
    }
  }

  most
}

// `nudged` has the chain's nudged forces.
pub fn Report.new(chain: Chain, nudged: [Vector], settings: Settings, steps: Int) -> Report {
  claim result.describes(chain, settings.min_dip_depth) and result.steps == steps
  claim result.is_justified(chain, nudged, settings.tolerance)
  claim (result.outcome is not :out_of_steps)
    == (remaining_force(chain.whole(), nudged) <= settings.tolerance)

  energies = chain.energies()
  remaining = remaining_force(chain.whole(), nudged)
  Report {
    outcome: outcome(remaining <= settings.tolerance, profile.pass(energies) is not none),
    path: path_of(chain),
    barriers: profile.barriers(energies),
    dips: profile.dips(energies, settings.min_dip_depth),
    remaining_force: remaining,
    steps,
  }
}

pub fn path_of(chain: Chain) -> List<Point> {
  energies = chain.energies()
  distances = chain.distances()
  List.filled_by(chain.images.size, at => Point {
    positions: chain.images[at].positions,
    energy: energies[at],
    distance: distances[at],
  })
}

table outcome(meets_tolerance: Bool, has_pass: Bool) -> Outcome {
  false | _     => :out_of_steps
  true  | true  => :converged
  true  | false => :no_pass
}

pub spec fn Report.describes(self, chain: Chain, min_dip_depth: F64) -> Bool {
  is_profile_of(chain, @path, @barriers, @dips, min_dip_depth)
}

// Says that the path is the chain's, with its energies and distances, and that the barriers and the
// dips are that path's.
pub spec fn is_profile_of(
  chain: Chain,
  path: [Point],
  barriers: Barriers,
  dips: [Dip],
  min_dip_depth: F64,
) -> Bool {
  top = barriers.top
  path.size == chain.images.size
    and (every at, point in path {
      identical(point.positions, chain.images[at].positions)
        and chain.images[at].sample is some(sample)
        and identical(point.energy, sample.energy)
    })
    and 0 <= top < path.size
    and (every point in path { point.energy <= path[top].energy })
    and identical(barriers.forward, path[top].energy - path[0].energy)
    and identical(barriers.backward, path[top].energy - path[path.size - 1].energy)
    and chain.is_measured_by(path.map(point => point.distance))
    and profile.are_dips_of(dips, chain.energies(), min_dip_depth)
}

// Says that the forces bear out the outcome. The last part doesn't rely on how forces are nudged:
// a converged top is above both ends, and the caller's own forces meet the tolerance there and at
// every summit.
pub spec fn Report.is_justified(self, chain: Chain, nudged: [Vector], tolerance: F64) -> Bool {
  energies = chain.energies()
  is_remaining_force(@remaining_force, chain.images, energies, nudged)
    and (@outcome is not :out_of_steps) == (@remaining_force <= tolerance)
    and (@outcome is :out_of_steps or every force in nudged { force.length() <= tolerance })
    and match @outcome {
      :out_of_steps => true
      :no_pass => not profile.has_pass(energies)
      :converged => profile.has_pass(energies)
        and @barriers.forward > 0.0
        and @barriers.backward > 0.0
        and has_forces_within(chain.images, @barriers.top, tolerance)
        and has_summits_within(chain.images, energies, tolerance)
    }
}

// Says that `size` is the length of one of the forces that count, and that none of them is longer.
spec fn is_remaining_force(size: F64, images: [Image], energies: [F64], nudged: [Vector]) -> Bool {
  is_reached = size == 0.0 or has_length(nudged, size) or any at in 0..energies.size {
    is_peak_at(energies, at) and has_real_force(images, at, size)
  }

  is_limit = (every force in nudged { force.length() <= size }) and every at in 0..energies.size {
    if is_peak_at(energies, at) { has_forces_within(images, at, size) }
  }

  is_reached and (is_limit or size.is_nan())
}

spec fn is_peak_at(energies: [F64], image: Int) -> Bool {
  is_pass_at(energies, image) or (profile.has_pass(energies) and is_summit_at(energies, image))
}

spec fn has_summits_within(images: [Image], energies: [F64], limit: F64) -> Bool {
  every at in 1..energies.size - 1 {
    if is_summit_at(energies, at) { has_forces_within(images, at, limit) }
  }
}

pub spec fn has_real_force(images: [Image], image: Int, size: F64) -> Bool {
  images.get(image)?.sample is some(sample) and has_length(sample.forces, size)
}

pub spec fn has_forces_within(images: [Image], image: Int, limit: F64) -> Bool {
  images.get(image)?.sample is some(sample)
    and every force in sample.forces { force.length() <= limit }
}
