// Divides an evaluated chain into hops at its dips, judges each, and describes them for the caller.

import ./chain { Chain }
import ./freedom { Freedom }
import ./nudge
import ./profile { Barriers, Dip }
import ./report { Point, has_forces_within }
import ./settings { ImageLimits, Settings }

// A hop has the first of these that applies to it, and a route the first that any of its hops has.
pub type HopOutcome =
  // The remaining force is over the tolerance, or the hop is short of images and the band has room.
  | out_of_steps
  // The hop is short of images, and the band is full.
  | out_of_images
  // No image is above both the hop's ends.
  | no_pass
  // Your own forces meet the tolerance at the hop's pass and its resting places. A hump or a dip
  // can still lie unseen between two images, and the top can be a hilltop, even where there's no
  // symmetry. A long walk with one atom frozen can have a false hop of about 0.02 eV, even
  // unshaken. To check a low hop, tighten the tolerance.
  | converged

// A part of the path with no dip inside it. Each of its ends is a dip, or an end of the band.
pub data Hop {
  // The images at its two ends. One hop's last is the next one's first.
  first: Int,
  last: Int,
  // These are measured from the hop's own ends. `top` counts from the start of the whole path.
  barriers: Barriers,
  // What its images would have as a band of their own, or the force at one of its resting places if
  // that's larger.
  remaining_force: F64,
  outcome: HopOutcome,
}

pub data RouteReport {
  outcome: HopOutcome,
  // Every image in order, from the start to the end.
  path: List<Point>,
  // Those of the whole path.
  barriers: Barriers,
  dips: List<Dip>,
  // These are in order, and there's one more than there are dips.
  hops: List<Hop>,
  // The largest of the hops'.
  remaining_force: F64,
  // The largest force on a free atom at each end of the band. They affect no outcome.
  start_force: F64,
  end_force: F64,
  // The steps that this call took.
  steps: Int,
}

pub fn Hop.image_count(self) -> Int { @last - @first + 1 }

pub fn hops_of(
  chain: Chain,
  settings: Settings,
  limits: ImageLimits,
  freedom: Freedom,
) -> List<Hop> {
  claim are_divided_at(
    result,
    profile.dips(chain.energies(), settings.min_dip_depth),
    chain.images.size,
  )
  claim are_in_order(result)
  claim every hop in result { hop.is_true_of(chain, settings.tolerance, limits) }
  claim every hop in result { hop.is_relaxed_if_done(chain, settings, freedom) }

  dips = profile.dips(chain.energies(), settings.min_dip_depth)
  List.filled_by(dips.size + 1, at => {
    first = if at == 0 { 0 } else { dips[at - 1].image }
    last = if at == dips.size { chain.images.size - 1 } else { dips[at].image }
    Hop(chain, first, last, settings, limits, freedom)
  })
}

fn Hop.new(
  chain: Chain,
  first: Int,
  last: Int,
  settings: Settings,
  limits: ImageLimits,
  freedom: Freedom,
) -> Hop {
  require 0 <= first < last < chain.images.size

  claim result.first == first and result.last == last
  claim result.is_true_of(chain, settings.tolerance, limits)
  claim result.is_relaxed_if_done(chain, settings, freedom)

  energies = chain.energies()[first..last + 1]
  barriers = profile.barriers(energies)
  remaining_force = max(
    inner_force(chain, first, last, settings.spring, freedom),
    resting_force(chain, first, last),
  )
  Hop {
    first,
    last,
    barriers: Barriers { ..barriers, top: first + barriers.top },
    remaining_force,
    outcome: outcome(
      remaining_force <= settings.tolerance,
      energies.size < limits.min_per_hop,
      limits.room_in(chain.images.size) > 0,
      profile.pass(energies) is not none,
    ),
  }
}

// Returns the remaining force that a hop's images would have as a band of their own.
fn inner_force(chain: Chain, first: Int, last: Int, spring: F64, freedom: Freedom) -> F64 {
  require 0 <= first < last < chain.images.size

  claim if last > first + 1 {
    result.is_nan() or every force in nudge.forces(chain.section(first, last), spring, freedom) {
      force.length() <= result
    }
  }

  claim if profile.pass(chain.energies()[first..last + 1]) is some(pass) {
    result.is_nan() or has_forces_within(chain.images, first + pass, result)
  }

  // A dip can be right beside an end of the band.
  if last == first + 1 { return 0.0 }
  section = chain.section(first, last)
  report.remaining_force(section, nudge.forces(section, spring, freedom))
}

// Returns the largest force at a hop's resting places. The ends of the band aren't among those.
pub fn resting_force(chain: Chain, first: Int, last: Int) -> F64 {
  max(
    if first > 0 { chain.force_at(first) } else { 0.0 },
    if last < chain.images.size - 1 { chain.force_at(last) } else { 0.0 },
  )
}

table outcome(meets_tolerance: Bool, is_short: Bool, has_room: Bool, has_pass: Bool) -> HopOutcome {
  false | _     | _     | _     => :out_of_steps
  true  | true  | true  | _     => :out_of_steps
  true  | true  | false | _     => :out_of_images
  true  | false | _     | false => :no_pass
  true  | false | _     | true  => :converged
}

pub fn outcome_of(hops: [Hop]) -> HopOutcome {
  claim result.is_first_among(hops)

  if hops.any(hop => hop.outcome is :out_of_steps) { return :out_of_steps }
  if hops.any(hop => hop.outcome is :out_of_images) { return :out_of_images }
  if hops.any(hop => hop.outcome is :no_pass) { :no_pass } else { :converged }
}

// `hops` has the chain's hops.
pub fn RouteReport.new(
  chain: Chain,
  take hops: List<Hop>,
  min_dip_depth: F64,
  steps: Int,
) -> RouteReport {
  claim report.is_profile_of(chain, result.path, result.barriers, result.dips, min_dip_depth)
  claim identical(result.dips, profile.dips(chain.energies(), min_dip_depth))
  claim identical(result.hops, old hops) and result.steps == steps
  claim result.outcome == outcome_of(old hops)

  energies = chain.energies()
  var remaining_force = 0.0
  for hop in hops { remaining_force = max(remaining_force, hop.remaining_force) }
  RouteReport {
    outcome: outcome_of(hops),
    path: report.path_of(chain),
    barriers: profile.barriers(energies),
    dips: profile.dips(energies, min_dip_depth),
    hops,
    remaining_force,
    start_force: chain.force_at(0),
    end_force: chain.force_at(chain.images.size - 1),
    steps,
  }
}

// Says that the path, its barriers and its dips are the chain's, and that the dips divide the hops.
pub spec fn RouteReport.describes(self, chain: Chain, min_dip_depth: F64) -> Bool {
  report.is_profile_of(chain, @path, @barriers, @dips, min_dip_depth)
    and are_divided_at(@hops, @dips, @path.size)
}

// Says that the hops run from the first image to the last, and meet at each dip.
spec fn are_divided_at(hops: [Hop], dips: [Dip], image_count: Int) -> Bool {
  hops.size == dips.size + 1
    and hops[0].first == 0
    and hops[dips.size].last == image_count - 1
    and every at, dip in dips {
      hops[at].last == dip.image and hops[at + 1].first == dip.image
    }
}

pub spec fn are_in_order(hops: [Hop]) -> Bool {
  every at, hop in hops {
    0 <= hop.first < hop.last and every later in at + 1..hops.size { hop.last <= hops[later].first }
  }
}

// Says that a hop's barriers and its outcome follow from the caller's answers for its images.
pub spec fn Hop.is_true_of(self, chain: Chain, tolerance: F64, limits: ImageLimits) -> Bool {
  (energies, top) = (chain.energies(), @barriers.top)
  is_short = @last - @first + 1 < limits.min_per_hop
  is_unfinished = not (@remaining_force <= tolerance)
    or (is_short and energies.size < min(limits.max_in_band, 10_000))
  0 <= @first <= top <= @last < energies.size
    and @first < @last
    and (every at in @first..top { energies[at] < energies[top] })
    and (every at in top..@last + 1 { energies[at] <= energies[top] })
    and identical(@barriers.forward, energies[top] - energies[@first])
    and identical(@barriers.backward, energies[top] - energies[@last])
    and (is_unfinished or @is_at_rest(chain, tolerance))
    and match @outcome {
      :out_of_steps => is_unfinished
      :out_of_images => not is_unfinished and is_short
      :no_pass => not is_unfinished and not is_short and not @has_pass(energies)
      :converged => not is_unfinished
        and not is_short
        and @has_pass(energies)
        and has_forces_within(chain.images, top, tolerance)
    }
}

// Says that a hop is out of steps unless its images, as a band of their own, have no nudged force
// that's over the tolerance.
pub spec fn Hop.is_relaxed_if_done(
  self,
  chain: Chain,
  settings: Settings,
  freedom: Freedom,
) -> Bool {
  if @outcome is not :out_of_steps and 0 <= @first and @first + 2 <= @last < chain.images.size {
    every force in nudge.forces(chain.section(@first, @last), settings.spring, freedom) {
      force.length() <= settings.tolerance
    }
  }
}

spec fn Hop.has_pass(self, energies: [F64]) -> Bool {
  0 <= @first < @barriers.top < @last < energies.size
    and energies[@barriers.top] > energies[@first]
    and energies[@barriers.top] > energies[@last]
}

pub spec fn Hop.is_at_rest(self, chain: Chain, tolerance: F64) -> Bool {
  (@first == 0 or has_forces_within(chain.images, @first, tolerance))
    and (@last == chain.images.size - 1 or has_forces_within(chain.images, @last, tolerance))
}

// Says that this is one of the hops' outcomes, and that none has one that's listed before it.
pub spec fn HopOutcome.is_first_among(self, hops: [Hop]) -> Bool {
  (hops.is_empty() or any hop in hops { hop.outcome == self })
    and every hop in hops { Int(self) <= Int(hop.outcome) }
}

// Says what a caller takes `converged` to mean, however forces are nudged: each hop's top is above
// both its ends, and the caller's own forces meet the tolerance there and in every dip.
pub spec fn RouteReport.is_settled(self, chain: Chain, tolerance: F64) -> Bool {
  (every hop in @hops {
    hop.has_pass(chain.energies()) and has_forces_within(chain.images, hop.barriers.top, tolerance)
  }) and every dip in @dips { has_forces_within(chain.images, dip.image, tolerance) }
}
