// Resolves drawn systems into hops, and checks the rules in NOTES.md from the caller's side.

import random
import /core/freedom { Freedom }
import /core/geometry { Vector }
import /core/profile { Barriers }
import /core/route { HopOutcome, RouteReport }
import /core/settings { ImageLimits, Settings }
import ./crates { Crate, ImageCount, Shape }
import ./model { plain_freedom, plain_largest_force, plain_remaining_force }

// Works out each hop afresh from the path and its dips.
fn check_hops(found: RouteReport, crate: Crate, limits: ImageLimits, freedom: Freedom) {
  (path, resting) = (found.path, found.dips.map(dip => dip.image))
  expect found.hops.map(hop => hop.first) == [0] + resting
  expect found.hops.map(hop => hop.last) == resting + [path.size - 1]
  for hop in found.hops {
    own = path[hop.first..hop.last + 1]
    top = own.find_where(point => own.all(other => other.energy <= point.energy))
      else panic("one is highest")
    barriers = Barriers {
      top,
      forward: own[top].energy - own[0].energy,
      backward: own[top].energy - own[own.size - 1].energy,
    }

    expect hop.barriers == Barriers { ..barriers, top: hop.first + top }

    var remaining = plain_remaining_force(own, barriers, crate, 5.0, freedom)
    for end in [hop.first, hop.last] {
      if resting.has(end) {
        remaining = max(remaining, plain_largest_force(path[end], crate))
      }
    }

    is_short = own.size < limits.min_per_hop
    expect hop.remaining_force.is_near(remaining, 1e-10)
    expect hop.outcome
      == if remaining > 0.01 or (is_short and path.size < limits.max_in_band) {
        :out_of_steps
      } else if is_short {
        :out_of_images
      } else if barriers.forward == 0.0 or barriers.backward == 0.0 {
        :no_pass
      } else {
        :converged
      }
  }

  order: List<HopOutcome> = [:out_of_steps, :out_of_images, :no_pass, :converged]
  expect found.outcome
    == order.first_where(outcome => found.hops.any(hop => hop.outcome == outcome))
  expect found.remaining_force == found.hops.map(hop => hop.remaining_force).max()
  expect found.start_force == plain_largest_force(path[0], crate)
  expect found.end_force == plain_largest_force(path[path.size - 1], crate)
}

// `asked` has each image that the step evaluated, with the number that the caller was given.
fn check_step(
  before: RouteReport,
  after: RouteReport,
  asked: [(Int, List<Vector>)],
  crate: Crate,
  limits: ImageLimits,
) {
  expect after.steps == if before.outcome is :out_of_steps { 1 } else { 0 }
  (earlier, later) =
    (before.path.map(point => point.positions), after.path.map(point => point.positions))
  expect later[0] == earlier[0] and later.last() == earlier.last()
  expect asked.all(((image, positions)) => later[image] == positions and not earlier.has(positions))

  if later.size == earlier.size {
    for hop in before.hops {
      spacing = (before.path[hop.last].distance - before.path[hop.first].distance)
        / F64(hop.last - hop.first)
      limit = if hop.outcome is :out_of_steps { min(0.2, spacing / 2.0) + 1e-12 } else { 0.0 }
      for image in hop.first..=hop.last {
        for atom, position in later[image] {
          expect (position - earlier[image][atom]).length()
            <= if crate.frozen.has(atom) { 0.0 } else { limit }
        }
      }
    }

    return
  }

  // The old images are all still there, and the new ones leave the path as long as it was.
  expect later.filter(positions => earlier.has(positions)) == earlier
  expect later.size <= limits.max_in_band
  expect after.path[later.size - 1].distance.is_near(before.path[earlier.size - 1].distance, 1e-10)
  for image in 1..later.size {
    expect earlier.has(later[image])
      or crate.frozen.all(atom => later[image][atom] == later[image - 1][atom])
  }

  var counts = List<Int>()
  for hop in before.hops {
    [first, last] = [hop.first, hop.last].map(
      end => later.find(earlier[end]) else panic("it's kept")
    ) else panic("there are two")
    count = last - first + 1
    expect count == hop.image_count()
      or count == limits.min_per_hop > hop.image_count()
      or (count < limits.min_per_hop and later.size == limits.max_in_band)
    counts.push(count)
  }

  // If there's no room for all, no hop gets an image while another has fewer.
  needed = before.hops.sum(hop => max(0, limits.min_per_hop - hop.image_count()))
  if earlier.size + needed > limits.max_in_band {
    for at, hop in before.hops {
      expect counts[at] == hop.image_count() or counts.all(other => counts[at] <= other + 1)
    }
  }
}

type BandLimit = Int where 3 <= it <= 24

test "each step toward a route's hops keeps the rules, and its report agrees with the path" (
  seed: u32,
  image_count: ImageCount,
  shape: Shape,
  min_per_hop: ImageCount,
  max_in_band: BandLimit,
) {
  (crate, limits) = (Crate(seed, shape), ImageLimits { min_per_hop, max_in_band })
  var band = crate.winding_band(seed, image_count)
  var freedom = Freedom { slides: true, turns: true }
  var before = crate.resolve(edit band, 0, limits)
  expect before.path.size == image_count
  for _ in 0..40 {
    freedom = plain_freedom(freedom, before.path, crate)
    check_hops(before, crate, limits, freedom)

    var asked = List<(Int, List<Vector>)>()
    after = band.resolve(Settings { max_steps: 1 }, limits, (image, positions, edit forces) => {
      asked.push((image, positions))
      crate.potential(positions, edit forces)
    })

    check_step(before, after, asked, crate, limits)
    before = after
  }
}

test "a route in pieces, with interruptions and looks by `relax`, ends where an unbroken one does" (
  seed: u32,
  image_count: ImageCount,
  shape: Shape,
) {
  crate = Crate(seed, shape)
  var whole = crate.winding_band(seed, image_count), pieces = crate.winding_band(seed, image_count)
  var rng = random.stream(seed, 4)
  _ = crate.relax(edit pieces, 0)
  for _ in 0..30 {
    _ = pieces.resolve(Settings { max_steps: 1 }, ImageLimits {}, (_, positions, edit forces) => {
      if rng.chance(0.1) { none } else { crate.potential(positions, edit forces) }
    }) catch :interrupted(_) {}

    _ = crate.relax(edit pieces, 0)
  }

  expect crate.resolve(edit pieces, 0) == RouteReport { ..crate.resolve(edit whole, 30), steps: 0 }
}

test "a look by `resolve` doesn't disturb `relax`" (seed: u32, image_count: ImageCount) {
  crate = Crate(seed)
  var whole = crate.band(image_count), pieces = crate.band(image_count)
  for _ in 0..12 {
    _ = crate.relax(edit pieces, 1)
    _ = crate.resolve(edit pieces, 0)
  }

  expect crate.relax(edit pieces, 0).path == crate.relax(edit whole, 12).path
}

test "the two ways take turns on one band, and neither evaluates what the other has" (
  seed: u32,
  image_count: ImageCount,
  shape: Shape,
) {
  crate = Crate(seed, shape)
  var band = crate.winding_band(seed, image_count), asked = List<List<Vector>>()
  for max_steps in [0, 1, 5, 25, 2] {
    _ = band.relax(
      Settings { max_steps },
      (_, at, edit forces) => crate.answer_once(edit asked, at, edit forces),
    )
    _ = band.resolve(
      Settings { max_steps },
      ImageLimits {},
      (_, at, edit forces) => crate.answer_once(edit asked, at, edit forces),
    )
  }
}

fn Crate.answer_once(
  self,
  edit asked: List<List<Vector>>,
  positions: [Vector],
  edit forces: [Vector],
) -> F64 {
  expect not asked.any(earlier => earlier == positions)
  asked.push(positions)
  @potential(positions, edit forces)
}
