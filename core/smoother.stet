// Takes a band's first steps if its path is rough, as a large system's is after a shake.
//
// The steps of thousands of atoms add up to many times the images' spacing, so the usual tangents
// then follow those steps and not the route. Nothing would hold an image on its hump, and the
// images would fall to the ends, to spread out again in the wrong order or with the hump between
// two. So until the path is smooth, an atom only counts toward the tangents and the springs by how
// far it gets from one end to the other, which no shake can change.

import ./chain { Chain }
import ./freedom { Freedom }
import ./geometry { Vector, add_scaled, dot, length, longest }
import ./nudge
import ./optimizer { Optimizer }
import ./segment { Segment, Segments, seen_from }
import ./settings { Settings }

// A path is rough if its zigzag is over the first of these, and stays so until that's down to the
// second. A coarse path can lie between the two by itself, as where a hop pushes atoms aside.
const rough_zigzag = 1.0
const smooth_zigzag = 0.2

// A zigzag that's part of the route, or that nothing resists, never goes. So smoothing also ends
// after this many steps, or when its forces are within this fraction of the tolerance. The
// tolerance itself is too loose, since it lets a softly held atom keep its whole step.
const max_steps = 200
const settled_share = 0.01

pub type Smoother { optimizer: Optimizer = Optimizer(), steps: Int = 0 }

pub fn Smoother.new() -> Smoother { Smoother {} }

// Returns how to move each atom of each inner image, or none if smoothing should end. The chain has
// to be evaluated.
pub fn Smoother.step(
  edit self,
  chain: Chain,
  settings: Settings,
  freedom: Freedom,
) -> List<Vector>? {
  if @steps >= max_steps { return none }
  ways = seen_from(chain, freedom, :start).map(segment => segment.way)
  shares = shares_in_route(ways)
  route = ways.map(way => weighted(way, shares))
  limit = if @steps == 0 { rough_zigzag } else { smooth_zigzag }
  is_rough = zigzag(ways, route) > limit
  if not is_rough { return none }
  segments = segments_along(route, chain)
  forces = forces_along(segments, chain, settings.spring)
  if not (longest(forces) > settled_share * settings.tolerance) { return none }

  @steps += 1

  // allow(slow-guard): it adds one pass over the forces to the dozens that a step makes
  @optimizer.step(forces, settings.move_limit(segments.mean_progress()))
}

// Returns how far each atom gets from one end to the other, as a fraction of the farthest. If none
// gets anywhere, they all count in full.
fn shares_in_route(ways: [List<Vector>]) -> List<F64> {
  var overall = copy ways[0]
  for way in ways[1..] { overall = add_scaled(overall, way, 1.0) }
  farthest = longest(overall)
  overall.map(part => if farthest > 0.0 { part.length() / farthest } else { 1.0 })
}

fn weighted(way: [Vector], shares: [F64]) -> List<Vector> {
  List.filled_by(way.size, atom => way[atom] * shares[atom])
}

// Returns how much the rest of the ways doubles back from one segment to the next, beside the
// progress along the route. After a shake, it's about the square of the length of an image's steps
// over that of the spacing.
fn zigzag(ways: [List<Vector>], route: [List<Vector>]) -> F64 {
  rest = List.filled_by(ways.size, at => add_scaled(ways[at], route[at], -1.0))
  var back = 0.0, onward = 0.0
  for at in 1..ways.size {
    back -= dot(rest[at - 1], rest[at])
    onward += length(route[at - 1]) * length(route[at])
  }

  if onward > 0.0 { back / onward } else { 0.0 }
}

// The rough path's energies are mostly those of its zigzag, so which way is uphill comes from the
// forces along the route.
fn segments_along(route: [List<Vector>], chain: Chain) -> Segments {
  real = chain.images.map(image => image.known().forces[..])
  Segments.of(List.filled_by(route.size, at => Segment {
    way: route[at],
    rise: -(dot(real[at], route[at]) + dot(real[at + 1], route[at])) / 2.0,
  }))
}

// No image climbs, since those energies don't show where the humps are.
fn forces_along(segments: Segments, chain: Chain, spring: F64) -> List<Vector> {
  var forces = List<Vector>()
  for at in 1..segments.count() {
    real = chain.images[at].known().forces
    forces.extend(nudge.spaced(real, segments.behind(at), segments.ahead(at), spring))
  }

  forces
}
