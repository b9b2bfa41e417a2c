// Divides an evaluated chain into hops at its dips, judges each, and describes them for the caller.

import ./chain { Chain }
import ./nudge
import ./profile { Barriers, Dip }
import ./report { Point }
import ./settings { ImageLimits, Settings }

// A hop has the first of these that applies to it, and a route the first that any of its hops has.
pub type HopOutcome =
  // The remaining force is over the tolerance, or the hop is short of images and the band has room.
  | out_of_steps
  // The hop is short of images, and the band is full.
  | out_of_images
  // No image is above both the hop's ends.
  | no_pass
  // Your own forces meet the tolerance at the hop's pass and its resting places. A hump or a dip
  // can still lie unseen between two images.
  | converged

// A part of the path with no dip inside it. Each of its ends is a dip, or an end of the band.
pub data Hop {
  // The images at its two ends. One hop's last is the next one's first.
  first: Int,
  last: Int,
  // These are measured from the hop's own ends. `top` counts from the start of the whole path.
  barriers: Barriers,
  // What its images would have as a band of their own, or the force at one of its resting places if
  // that's larger.
  remaining_force: F64,
  outcome: HopOutcome,
}

pub data RouteReport {
  outcome: HopOutcome,
  // Every image in order, from the start to the end.
  path: List<Point>,
  // Those of the whole path.
  barriers: Barriers,
  dips: List<Dip>,
  // These are in order, and there's one more than there are dips.
  hops: List<Hop>,
  // The largest of the hops'.
  remaining_force: F64,
  // The largest force on a free atom at each end of the band. They affect no outcome.
  start_force: F64,
  end_force: F64,
  // The steps that this call took.
  steps: Int,
}

pub fn Hop.image_count(self) -> Int { @last - @first + 1 }

pub fn hops_of(
  chain: Chain,
  settings: Settings,
  limits: ImageLimits,
  ignores_slide: Bool,
) -> List<Hop> {
  dips = profile.dips(chain.energies(), settings.min_dip_depth)
  List.filled_by(dips.size + 1, at => {
    first = if at == 0 { 0 } else { dips[at - 1].image }
    last = if at == dips.size { chain.images.size - 1 } else { dips[at].image }
    Hop(chain, first, last, settings, limits, ignores_slide)
  })
}

fn Hop.new(
  chain: Chain,
  first: Int,
  last: Int,
  settings: Settings,
  limits: ImageLimits,
  ignores_slide: Bool,
) -> Hop {
  energies = chain.energies()[first..last + 1]
  barriers = profile.barriers(energies)
  remaining_force = max(
    inner_force(chain, first, last, settings.spring, ignores_slide),
    resting_force(chain, first, last),
  )
  Hop {
    first,
    last,
    barriers: Barriers { ..barriers, top: first + barriers.top },
    remaining_force,
    outcome: outcome(
      remaining_force <= settings.tolerance,
      energies.size < limits.min_per_hop,
      chain.images.size < limits.max_in_band,
      profile.pass(energies) is not none,
    ),
  }
}

// Returns the remaining force that a hop's images would have as a band of their own.
fn inner_force(chain: Chain, first: Int, last: Int, spring: F64, ignores_slide: Bool) -> F64 {
  // A dip can be right beside an end of the band.
  if last == first + 1 { return 0.0 }
  section = chain.section(first, last)
  report.remaining_force(section, nudge.forces(section, spring, ignores_slide))
}

// Returns the largest force at a hop's resting places. The ends of the band aren't among those.
pub fn resting_force(chain: Chain, first: Int, last: Int) -> F64 {
  max(
    if first > 0 { chain.force_at(first) } else { 0.0 },
    if last < chain.images.size - 1 { chain.force_at(last) } else { 0.0 },
  )
}

table outcome(meets_tolerance: Bool, is_short: Bool, has_room: Bool, has_pass: Bool) -> HopOutcome {
  false | _     | _     | _     => :out_of_steps
  true  | true  | true  | _     => :out_of_steps
  true  | true  | false | _     => :out_of_images
  true  | false | _     | false => :no_pass
  true  | false | _     | true  => :converged
}

pub fn outcome_of(hops: [Hop]) -> HopOutcome {
  if hops.any(hop => hop.outcome is :out_of_steps) { return :out_of_steps }
  if hops.any(hop => hop.outcome is :out_of_images) { return :out_of_images }
  if hops.any(hop => hop.outcome is :no_pass) { :no_pass } else { :converged }
}

// `hops` has the chain's hops.
pub fn RouteReport.new(
  chain: Chain,
  take hops: List<Hop>,
  min_dip_depth: F64,
  steps: Int,
) -> RouteReport {
  energies = chain.energies()
  var remaining_force = 0.0
  for hop in hops { remaining_force = max(remaining_force, hop.remaining_force) }
  RouteReport {
    outcome: outcome_of(hops),
    path: report.path_of(chain),
    barriers: profile.barriers(energies),
    dips: profile.dips(energies, min_dip_depth),
    hops,
    remaining_force,
    start_force: chain.force_at(0),
    end_force: chain.force_at(chain.images.size - 1),
    steps,
  }
}
