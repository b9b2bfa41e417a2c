// Takes a band's first steps if its path is rough, as a large system's is after a shake.
//
// The steps of thousands of atoms add up to many times the images' spacing, so the usual tangents
// then follow those steps and not the route. Nothing would hold an image on its hump, and the
// images would fall to the ends, to spread out again in the wrong order or with the hump between
// two. So until the path is smooth, an atom only counts toward the tangents and the springs by how
// far it gets from one end to the other, which no shake can change.

import ./chain { Chain }
import ./freedom { Freedom }
import ./geometry { Vector, add_scaled, dot, length, longest }
import ./nudge
import ./optimizer { Optimizer }
import ./segment { Segment, Segments, seen_from }
import ./settings { Settings }

// A path is rough if its zigzag is over the first of these, and stays so until that's down to the
// second. A coarse path can lie between the two by itself, as where a hop pushes atoms aside.
const rough_zigzag = 1.0
const smooth_zigzag = 0.2

// A zigzag that's part of the route, or that nothing resists, never goes. So smoothing also ends
// after this many steps, or when its forces are within this fraction of the tolerance. The
// tolerance itself is too loose, since it lets a softly held atom keep its whole step.
const max_steps = 200
const settled_share = 0.01

pub type Smoother { optimizer: Optimizer = Optimizer(), steps: Int = 0 }

pub fn Smoother.new() -> Smoother { Smoother {} }

// Returns how to move each atom of each inner image, or none if smoothing should end. The chain has
// to be evaluated.
pub fn Smoother.step(
  edit self,
  chain: Chain,
  settings: Settings,
  freedom: Freedom,
) -> edit [Vector]? {
  if @steps >= max_steps { return none }
  (route, zigzag) = without_zigzag(seen_from(chain.whole(), freedom, :start))
  limit = if @steps == 0 { rough_zigzag } else { smooth_zigzag }
  is_rough = zigzag > limit
  if not is_rough { return none }
  (forces, progress) = forces_along(route, chain, settings.spring)
  if not (longest(forces) > settled_share * settings.tolerance) { return none }

  @steps += 1

  // allow(slow-guard): it adds one pass over the forces to the dozens that a step makes
  @optimizer.step(forces, settings.move_limit(progress))
}

// Returns how far each atom gets from one end to the other, as a fraction of the farthest. If none
// gets anywhere, they all count in full.
fn shares_in_route(path: [Segment]) -> List<F64> {
  var overall = copy path[0].way
  for segment in path[1..] { overall = add_scaled(overall, segment.way, 1.0) }
  farthest = longest(overall)
  overall.map(part => if farthest > 0.0 { part.length() / farthest } else { 1.0 })
}

fn weighted(way: [Vector], shares: [F64]) -> List<Vector> {
  List.filled_by(way.size, atom => way[atom] * shares[atom])
}

// Returns each segment's progress along the route, and how much the rest of the ways doubles back
// from one segment to the next, beside that progress. After a shake, that's about the square of the
// length of an image's steps over that of the spacing.
fn without_zigzag(take path: List<Segment>) -> (List<List<Vector>>, F64) {
  shares = shares_in_route(path)
  var route = List<List<Vector>>(), rest_behind = List<Vector>(), back = 0.0, onward = 0.0
  for at, segment in take path {
    route.push(weighted(segment.way, shares))
    rest = add_scaled(segment.way, route[at], -1.0)
    if at > 0 {
      back -= dot(rest_behind, rest)
      onward += length(route[at - 1]) * length(route[at])
    }

    rest_behind = rest
  }

  (route, if onward > 0.0 { back / onward } else { 0.0 })
}

// The rough path's energies are mostly those of its zigzag, so which way is uphill comes from the
// forces along the route.
fn segments_along(take route: List<List<Vector>>, chain: Chain) -> Segments {
  real = chain.images.map(image => image.known().forces[..])
  var segments = List<Segment>()
  for at, way in take route {
    rise = -(dot(real[at], way) + dot(real[at + 1], way)) / 2.0
    segments.push(Segment { way, rise })
  }

  Segments.of(segments)
}

// Returns the forces on the inner images, and the spacing that their springs see. No image climbs,
// since the energies don't show where the humps are.
fn forces_along(take route: List<List<Vector>>, chain: Chain, spring: F64) -> (List<Vector>, F64) {
  segments = segments_along(route, chain)
  var forces = List<Vector>()
  forces.reserve((segments.count() - 1) * chain.space.is_frozen.size)
  for at in 1..segments.count() {
    real = chain.images[at].known().forces
    forces.extend(nudge.spaced(real, segments.behind(at), segments.ahead(at), spring))
  }

  (forces, segments.mean_progress())
}
