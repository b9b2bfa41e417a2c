// Takes a band's steps, and keeps what one has learned for the next.

import ./chain { Chain, mean_spacing }
import ./freedom { Freedom }
import ./geometry { Vector }
import ./optimizer { Optimizer }
import ./resolver { Resolver }
import ./route { Hop }
import ./settings { ImageLimits, Settings }
import ./smoother { Smoother }

// Only one kind of step is remembered at a time, since each would put a change in the forces down
// to its own last move. A stepper never goes back to smoothing, which could undo the steps since.
pub type Stepper = smoothing(Smoother) | relaxing(Optimizer) | resolving(Resolver)

pub fn Stepper.new() -> Stepper { :smoothing(Smoother()) }

// Smooths a rough path, or else moves the whole band by `nudged`, which has its nudged forces.
pub inline fn Stepper.relax(
  edit self,
  edit chain: Chain,
  take nudged: List<Vector>,
  settings: Settings,
  freedom: Freedom,
) {
  if @smooth(edit chain, settings, freedom) { return }
  if self is not :relaxing(_) { self = :relaxing(Optimizer()) }
  if edit self is :relaxing(optimizer) {
    spacing = mean_spacing(chain.distances(), 0, chain.images.size - 1)

    // allow(slow-guard): it adds one pass over the forces to the dozens that a step makes
    chain.advance(optimizer.step(nudged, settings.move_limit(spacing)))
  }
}

// Smooths a rough path, or else takes a step toward resolving it. `hops` has the chain's hops.
pub fn Stepper.resolve(
  edit self,
  edit chain: Chain,
  hops: [Hop],
  settings: Settings,
  limits: ImageLimits,
  freedom: Freedom,
) {
  proved require settings.tolerance >= 0.0 and route.are_in_order(hops)
  proved require every hop in hops { hop.is_true_of(chain, settings.tolerance, limits) }

  // Even a step that smooths leaves each converged hop alone.
  claim if Chain.advance_between called { resolver.spares_converged(hops, old chain, chain) }

  claim chain.keeps_anchors(old chain)
  claim chain.has_only_samples_of(old chain)
  claim chain.keeps_answers(old chain)
  claim chain.images.size <= max(old chain.images.size, limits.max_in_band)

  // A rough path's dips mean nothing, so it moves as a whole. But a finished hop has to stay still.
  may_smooth = hops.all(hop => hop.outcome is :out_of_steps)
  if may_smooth and @smooth(edit chain, settings, freedom) { return }
  if self is not :resolving(_) { self = :resolving(Resolver()) }
  if edit self is :resolving(resolver) {
    resolver.step(edit chain, hops, settings, limits, freedom)
  }
}

// Returns false, and moves nothing, if smoothing is over.
fn Stepper.smooth(edit self, edit chain: Chain, settings: Settings, freedom: Freedom) -> Bool {
  :smoothing(smoother) = edit self else return false
  moves = smoother.step(chain, settings, freedom) else return false
  chain.advance(moves)
  true
}
