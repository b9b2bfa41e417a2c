// Takes one step toward resolving a smooth chain into hops. Each hop's inner images have an
// optimizer of their own, and so does each resting place, so that one can stop while the others go
// on.

import ./chain { Chain, mean_spacing }
import ./freedom { Freedom }
import ./geometry { Vector }
import ./growth { Growth }
import ./nudge
import ./optimizer { Optimizer }
import ./report
import ./route { Hop }
import ./settings { ImageLimits, Settings }

// A resting place's moves are limited as if the images were only this fraction as far apart. No
// spring holds it, so at full speed it would outrun its neighbors, and end in the same hollow as
// another dip with a loop of images between them.
const resting_pace = 0.4

// The images between `first` and `last`, which move together.
data Group { first: Int, last: Int, is_resting_place: Bool }

data Push { group: Group, forces: List<Vector>, max_move: F64 }

pub type Resolver {
  // It only keeps those of the groups that moved in the last step.
  optimizers: Map<Group, Optimizer> = Map(),
  growth: Growth = Growth(),
}

pub fn Resolver.new() -> Resolver { Resolver {} }

// Adds the images that are due, or else moves what doesn't meet the tolerance. `hops` has the
// chain's hops.
pub fn Resolver.step(
  edit self,
  edit chain: Chain,
  hops: [Hop],
  settings: Settings,
  limits: ImageLimits,
  freedom: Freedom,
) {
  proved require settings.tolerance >= 0.0 and route.are_in_order(hops)
  proved require every hop in hops { hop.is_true_of(chain, settings.tolerance, limits) }

  // A step that moves images leaves each converged hop alone, along with its resting places.
  claim if Chain.advance_between called { spares_converged(hops, old chain, chain) }

  claim chain.keeps_anchors(old chain)
  claim chain.has_only_samples_of(old chain)
  claim chain.keeps_answers(old chain)
  claim chain.images.size <= max(old chain.images.size, limits.max_in_band)

  var earlier = replace(edit @optimizers, Map())
  added = @growth.plan(chain, hops, settings.tolerance, limits)
  if added.any(count => count > 0) {
    growth.insert(edit chain, added)
    return
  }

  for push in take pushes(chain, hops, settings, freedom) {
    invariant spares_converged(hops, old chain, chain)
    invariant chain.keeps_anchors_by_number(old chain) and chain.has_only_samples_of(old chain)

    var optimizer = earlier.swap_remove(push.group) else Optimizer()

    // allow(slow-guard): it adds one pass over the forces to the dozens that a step makes
    moves = optimizer.step(push.forces, push.max_move)
    chain.advance_between(push.group.first, push.group.last, moves)
    @optimizers[push.group] = optimizer
  }
}

pub spec fn spares_converged(hops: [Hop], before: Chain, after: Chain) -> Bool {
  every hop in hops {
    hop.outcome is not :converged or is_unmoved(hop, before, after)
  }
}

spec fn is_unmoved(hop: Hop, before: Chain, after: Chain) -> Bool {
  before.images.size == after.images.size and every at, image in before.images {
    if hop.first <= at <= hop.last { identical(after.images[at], image) }
  }
}

spec fn Group.spares(self, hops: [Hop], chain: Chain, tolerance: F64) -> Bool {
  every hop in hops {
    if hop.remaining_force <= tolerance and hop.is_at_rest(chain, tolerance) {
      hop.last <= @first or @last <= hop.first
    }
  }
}

// Returns the forces on each group that doesn't meet the tolerance.
fn pushes(chain: Chain, hops: [Hop], settings: Settings, freedom: Freedom) -> List<Push> {
  proved require settings.tolerance >= 0.0 and route.are_in_order(hops)

  claim every push in result { push.group.spares(hops, chain, settings.tolerance) }

  var found = List<Push>()
  distances = chain.distances()
  spacings = hops.map(hop => mean_spacing(distances, hop.first, hop.last))
  for at, hop in hops {
    invariant every push in found { push.group.spares(hops, chain, settings.tolerance) }

    if at > 0 and chain.force_at(hop.first) > settings.tolerance {
      found.push(Push {
        group: Group { first: hop.first - 1, last: hop.first + 1, is_resting_place: true },
        forces: chain.images[hop.first].known().forces,
        max_move: settings.move_limit(resting_pace * min(spacings[at - 1], spacings[at])),
      })
    }

    if hop.remaining_force <= settings.tolerance or hop.image_count() < 3 { continue }
    section = chain.section(hop.first, hop.last)
    forces = nudge.forces(section, settings.spring, freedom)
    if report.remaining_force(section, forces) > settings.tolerance {
      found.push(Push {
        group: Group { first: hop.first, last: hop.last, is_resting_place: false },
        forces,
        max_move: settings.move_limit(spacings[at]),
      })
    }
  }

  found
}
