// Checks the rules in NOTES.md from the caller's side, on generated systems.

import random
import vectors { vec3 }
import ./core/profile { Barriers }
import ./core/route { HopOutcome }
import ./tests/drawn/crates { Crate, ImageCount, Shape, atom_count, egg_crate }
import ./tests/drawn/model {
  freedom_after, nearest_copy, plain_course, plain_distance, plain_freedom, plain_largest_force,
  plain_remaining_force,
}

pub fn without_courses(take band: Band) -> Band { Band { ..band, courses: [] } }

fn watch_evaluations(crate: Crate, image_count: Int) {
  var band = crate.band(image_count), asked = List<List<Vector>>()
  for max_steps in [0, 0, 1, 20, 0, 20] {
    path = band.relax(Settings { max_steps }, (image, positions, edit forces) => {
      expect not asked.any(earlier => earlier == positions)
      anchor = if image == image_count - 1 { crate.end } else { crate.start }
      expect crate.frozen.all(atom => positions[atom] == anchor[atom])
      asked.push(positions)
      crate.potential(positions, edit forces)
    }).path

    expect path[0].positions == crate.start and path[image_count - 1].positions == crate.end
  }
}

test "the ends and the frozen atoms never move, and nothing is evaluated twice" (
  seed: u32,
  image_count: ImageCount,
  shape: Shape,
) {
  watch_evaluations(Crate(seed, shape), image_count)
}

test "an image at rest isn't shaken back and forth by rounding errors" {
  watch_evaluations(Crate(1020), 8)
}

fn check_outcomes(crate: Crate, image_count: Int) {
  var band = crate.band(image_count), steps = 0
  for max_steps in [0, 5, 200] {
    found = crate.relax(edit band, max_steps)
    steps += found.steps
    freedom = freedom_after(steps, crate, image_count)
    remaining = plain_remaining_force(found.path, found.barriers, crate, 5.0, freedom)
    expect found.remaining_force.is_near(remaining, 1e-10)
    expect (found.outcome is :out_of_steps) == (remaining > 0.01)
    if found.outcome is :converged { expect 0 < found.barriers.top < image_count - 1 }
  }
}

test "the outcome agrees with forces worked out afresh from the path" (
  seed: u32,
  image_count: ImageCount,
  shape: Shape,
) {
  check_outcomes(Crate(seed, shape), image_count)
}

test "a band whose forces cancel by chance stops ignoring slides once they don't" {
  crate = Crate(196436, :slab)
  expect freedom_after(0, crate, 3).slides and not freedom_after(5, crate, 3).slides
  check_outcomes(crate, 3)
}

test "a band whose torques cancel by chance stops ignoring turns once they don't" {
  crates =
    List.filled_by(400, seed => Crate(u32(seed))).filter(crate => freedom_after(0, crate, 3).turns)
  expect crates.any(crate => not freedom_after(5, crate, 3).turns)
  for crate in crates { check_outcomes(crate, 3) }
}

test "a new band takes the short way, and so do its distances as it relaxes" (
  seed: u32,
  image_count: ImageCount,
  shape: Shape,
) {
  crate = Crate(seed, shape)
  var band = crate.band(image_count)
  spacing = plain_distance(crate.start, crate.end, crate) / F64(image_count - 1)
  for at, point in crate.relax(edit band, 0).path {
    expect point.distance.is_near(F64(at) * spacing, 1e-12)
  }

  path = crate.relax(edit band, 20).path
  for at in 1..image_count {
    step = plain_distance(path[at - 1].positions, path[at].positions, crate)
    expect path[at].distance.is_near(path[at - 1].distance + step, 1e-12)
  }
}

// Takes 30 steps, and returns the farthest that an atom moved in one, as a fraction of its limit.
fn most_of_limit_used(crate: Crate, image_count: Int, max_move: F64) -> F64 {
  var band = crate.band(image_count), most = 0.0
  for _ in 0..30 {
    before = crate.relax(edit band, 0).path
    limit = min(max_move, before[image_count - 1].distance / F64(image_count - 1) / 2.0)
    after = band.relax(
      Settings { max_move, max_steps: 1 },
      (_, positions, edit forces) => crate.potential(positions, edit forces),
    ).path
    for image, point in after {
      for atom, position in point.positions {
        most = max(most, (position - before[image].positions[atom]).length() / limit)
      }
    }
  }

  most
}

test "no atom moves by more than max_move, or half the spacing, in one step" (
  seed: u32,
  image_count: ImageCount,
  shape: Shape,
) {
  for max_move in [0.001, 0.2, 100.0] {
    expect most_of_limit_used(Crate(seed, shape), image_count, max_move) <= 1.0 + 1e-10
  }
}

test "an atom with far to go moves as far as it may" {
  expect most_of_limit_used(Crate(0, :crystal), 8, each(0.001, 0.05, 100.0)).is_near(1.0, 1e-10)
}

test "seven images are enough to converge on each of these hops" {
  crate = Crate(u32(each(0..50)))
  var band = crate.band(7)
  expect crate.relax(edit band, 300).outcome == :converged
}

test "a run in pieces ends where an unbroken one does" (
  seed: u32,
  image_count: ImageCount,
  shape: Shape,
) {
  crate = Crate(seed, shape)
  var whole = crate.band(image_count), pieces = crate.band(image_count)
  for _ in 0..12 { _ = crate.relax(edit pieces, 1) }
  expect crate.relax(edit pieces, 0).path == crate.relax(edit whole, 12).path
}

test "a saved path is taken back though a frozen atom was rounded at one end" {
  var crate = Crate(1)
  crate.end[crate.frozen[0]].x += 0.001
  var band = crate.band(7)
  expect crate.restored(crate.relax(edit band, 100)) succeeds
}

test "whatever two ends are accepted, a saved path gives the same report again" (
  seed: u32,
  image_count: ImageCount,
  shape: Shape,
) {
  var crate = Crate(seed, shape), rng = random.stream(seed, 2)
  slack = 1e-3 * plain_distance(crate.start, crate.end, crate)
  for atom in crate.frozen {
    crate.end[atom] += vec3(rng.normal(), rng.normal(), 1.0).normalize_or_zero() * slack
      * rng.float()
  }

  var band = crate.band(image_count)
  for max_steps in [0, 3, 30] {
    saved = crate.relax(edit band, max_steps)
    var restored = crate.restored(saved)

    // The path doesn't show what was resisted earlier, and here torques can cancel by chance.
    restored.freedom.turns = band.freedom.turns
    expect crate.relax(edit restored, 0) == Report { ..saved, steps: 0 }
  }
}

test "an interruption at any evaluation loses nothing" {
  (stop_at, answer) = (each(0..20), each(none, some(F64.nan())))
  crate = Crate(1)
  var whole = crate.band(5), broken = crate.band(5), calls = 0
  expect broken.relax(Settings {}, (_, positions, edit forces) => {
    calls += 1
    energy = egg_crate(positions, edit forces)
    if calls > stop_at { answer } else { energy }
  }) fails :interrupted(_)

  resumed = crate.relax(edit broken, 1000)
  expect resumed.outcome is not :out_of_steps and resumed.path == crate.relax(edit whole, 1000).path
}

test "holding a band to its course changes nothing, but that it fails if it finishes off course" (
  seed: u32,
  image_count: ImageCount,
  shape: Shape,
) {
  crate = Crate(seed, shape)
  var held = crate.held_winding_band(seed, image_count)
  var loose = crate.winding_band(seed, image_count)
  (first, found) = (crate.relax(edit loose, 0), crate.relax(edit loose, 60))
  lost = List.filled_by(atom_count, atom => atom).first_where(atom => {
    way = plain_course(first.path, crate, atom)
    way.length() > nearest_copy(way, crate.cell).length() + 1e-9
      and (plain_course(found.path, crate, atom) - way).length() > 1.0
  })

  if lost is some(atom) and found.outcome is not :out_of_steps {
    expect crate.relax(edit held, 60) fails :off_course(atom)
  } else {
    expect crate.relax(edit held, 60) == found
  }
}

// Works out each hop afresh from the path and its dips.
fn check_hops(found: RouteReport, crate: Crate, limits: ImageLimits, freedom: Freedom) {
  (path, resting) = (found.path, found.dips.map(dip => dip.image))
  expect found.hops.map(hop => hop.first) == [0] + resting
  expect found.hops.map(hop => hop.last) == resting + [path.size - 1]
  for hop in found.hops {
    own = path[hop.first..hop.last + 1]
    top = own.find_where(point => own.all(other => other.energy <= point.energy))
      else panic("one is highest")
    barriers = Barriers {
      top,
      forward: own[top].energy - own[0].energy,
      backward: own[top].energy - own[own.size - 1].energy,
    }

    expect hop.barriers == Barriers { ..barriers, top: hop.first + top }

    var remaining = plain_remaining_force(own, barriers, crate, 5.0, freedom)
    for end in [hop.first, hop.last] {
      if resting.has(end) {
        remaining = max(remaining, plain_largest_force(path[end], crate))
      }
    }

    is_short = own.size < limits.min_per_hop
    expect hop.remaining_force.is_near(remaining, 1e-10)
    expect hop.outcome
      == if remaining > 0.01 or (is_short and path.size < limits.max_in_band) {
        :out_of_steps
      } else if is_short {
        :out_of_images
      } else if barriers.forward == 0.0 or barriers.backward == 0.0 {
        :no_pass
      } else {
        :converged
      }
  }

  order: List<HopOutcome> = [:out_of_steps, :out_of_images, :no_pass, :converged]
  expect found.outcome
    == order.first_where(outcome => found.hops.any(hop => hop.outcome == outcome))
  expect found.remaining_force == found.hops.map(hop => hop.remaining_force).max()
  expect found.start_force == plain_largest_force(path[0], crate)
  expect found.end_force == plain_largest_force(path[path.size - 1], crate)
}

// `asked` has each image that the step evaluated, with the number that the caller was given.
fn check_step(
  before: RouteReport,
  after: RouteReport,
  asked: [(Int, List<Vector>)],
  crate: Crate,
  limits: ImageLimits,
) {
  expect after.steps == if before.outcome is :out_of_steps { 1 } else { 0 }
  (earlier, later) =
    (before.path.map(point => point.positions), after.path.map(point => point.positions))
  expect later[0] == earlier[0] and later.last() == earlier.last()
  expect asked.all(((image, positions)) => later[image] == positions and not earlier.has(positions))

  if later.size == earlier.size {
    for hop in before.hops {
      spacing = (before.path[hop.last].distance - before.path[hop.first].distance)
        / F64(hop.last - hop.first)
      limit = if hop.outcome is :out_of_steps { min(0.2, spacing / 2.0) + 1e-12 } else { 0.0 }
      for image in hop.first..=hop.last {
        for atom, position in later[image] {
          expect (position - earlier[image][atom]).length()
            <= if crate.frozen.has(atom) { 0.0 } else { limit }
        }
      }
    }

    return
  }

  // The old images are all still there, and the new ones leave the path as long as it was.
  expect later.filter(positions => earlier.has(positions)) == earlier
  expect later.size <= limits.max_in_band
  expect after.path[later.size - 1].distance.is_near(before.path[earlier.size - 1].distance, 1e-10)
  for image in 1..later.size {
    expect earlier.has(later[image])
      or crate.frozen.all(atom => later[image][atom] == later[image - 1][atom])
  }

  var counts = List<Int>()
  for hop in before.hops {
    [first, last] = [hop.first, hop.last].map(
      end => later.find(earlier[end]) else panic("it's kept")
    ) else panic("there are two")
    count = last - first + 1
    expect count == hop.image_count()
      or count == limits.min_per_hop > hop.image_count()
      or (count < limits.min_per_hop and later.size == limits.max_in_band)
    counts.push(count)
  }

  // If there's no room for all, no hop gets an image while another has fewer.
  needed = before.hops.sum(hop => max(0, limits.min_per_hop - hop.image_count()))
  if earlier.size + needed > limits.max_in_band {
    for at, hop in before.hops {
      expect counts[at] == hop.image_count() or counts.all(other => counts[at] <= other + 1)
    }
  }
}

type BandLimit = Int where 3 <= it <= 24

test "each step toward a route's hops keeps the rules, and its report agrees with the path" (
  seed: u32,
  image_count: ImageCount,
  shape: Shape,
  min_per_hop: ImageCount,
  max_in_band: BandLimit,
) {
  (crate, limits) = (Crate(seed, shape), ImageLimits { min_per_hop, max_in_band })
  var band = crate.winding_band(seed, image_count)
  var freedom = Freedom { slides: true, turns: true }
  var before = crate.resolve(edit band, 0, limits)
  expect before.path.size == image_count
  for _ in 0..40 {
    freedom = plain_freedom(freedom, before.path, crate)
    check_hops(before, crate, limits, freedom)

    var asked = List<(Int, List<Vector>)>()
    after = band.resolve(Settings { max_steps: 1 }, limits, (image, positions, edit forces) => {
      asked.push((image, positions))
      crate.potential(positions, edit forces)
    })

    check_step(before, after, asked, crate, limits)
    before = after
  }
}

test "a route in pieces, with interruptions and looks by `relax`, ends where an unbroken one does" (
  seed: u32,
  image_count: ImageCount,
  shape: Shape,
) {
  crate = Crate(seed, shape)
  var whole = crate.winding_band(seed, image_count), pieces = crate.winding_band(seed, image_count)
  var rng = random.stream(seed, 4)
  _ = crate.relax(edit pieces, 0)
  for _ in 0..30 {
    _ = pieces.resolve(Settings { max_steps: 1 }, ImageLimits {}, (_, positions, edit forces) => {
      if rng.chance(0.1) { none } else { crate.potential(positions, edit forces) }
    }) catch :interrupted(_) {}

    _ = crate.relax(edit pieces, 0)
  }

  expect crate.resolve(edit pieces, 0) == RouteReport { ..crate.resolve(edit whole, 30), steps: 0 }
}

test "a look by `resolve` doesn't disturb `relax`" (seed: u32, image_count: ImageCount) {
  crate = Crate(seed)
  var whole = crate.band(image_count), pieces = crate.band(image_count)
  for _ in 0..12 {
    _ = crate.relax(edit pieces, 1)
    _ = crate.resolve(edit pieces, 0)
  }

  expect crate.relax(edit pieces, 0).path == crate.relax(edit whole, 12).path
}

test "the two ways take turns on one band, and neither evaluates what the other has" (
  seed: u32,
  image_count: ImageCount,
  shape: Shape,
) {
  crate = Crate(seed, shape)
  var band = crate.winding_band(seed, image_count), asked = List<List<Vector>>()
  for max_steps in [0, 1, 5, 25, 2] {
    _ = band.relax(
      Settings { max_steps },
      (_, at, edit forces) => crate.answer_once(edit asked, at, edit forces),
    )
    _ = band.resolve(
      Settings { max_steps },
      ImageLimits {},
      (_, at, edit forces) => crate.answer_once(edit asked, at, edit forces),
    )
  }
}

fn Crate.answer_once(
  self,
  edit asked: List<List<Vector>>,
  positions: [Vector],
  edit forces: [Vector],
) -> F64 {
  expect not asked.any(earlier => earlier == positions)
  asked.push(positions)
  @potential(positions, edit forces)
}

// Leaves a band new, partly relaxed, partly resolved or interrupted, as the seed says.
fn Crate.used_band(self, seed: u32, image_count: Int) -> Band {
  var band = @winding_band(seed, image_count), rng = random.stream(seed, 5)
  for _ in 0..rng.below(3) {
    match rng.below(3) {
      0 => _ = @relax(edit band, rng.below(30))
      1 => _ = @resolve(edit band, rng.below(30))
      else => _ = band.relax(Settings {}, (_, positions, edit forces) => {
        if rng.chance(0.1) { none } else { @potential(positions, edit forces) }
      }) catch :interrupted(_) {}
    }
  }

  band
}

fn Band.arrangements(self) -> List<List<Vector>> { @chain.images.map(image => image.positions) }

type SizeExponent = Int where -10 <= it <= 49

test "a shake moves just the free atoms between the ends, each its own way and within the size" (
  seed: u32,
  image_count: ImageCount,
  shape: Shape,
  exponent: SizeExponent,
  shake_seed: Int,
) {
  (crate, size) = (Crate(seed, shape), 10.0.powi(exponent))
  var band = crate.used_band(seed, image_count), twin = crate.used_band(seed, image_count)
  before = band.arrangements()
  band.shake(size, shake_seed)
  twin.shake(size, shake_seed)
  after = band.arrangements()
  expect after.size == before.size and after == twin.arrangements()

  var steps = List<Vector>()
  for image, positions in after {
    for atom, position in positions {
      step = position - before[image][atom]
      if image == 0 or image == after.size - 1 or crate.frozen.has(atom) {
        expect step == Vector.zero()
      } else {
        expect 0.0 < step.length() <= size * (1.0 + 1e-14) + 1e-14 and not steps.has(step)
        steps.push(step)
      }
    }
  }
}

test "after a shake, just the inner images are evaluated again, and the report is of their path" (
  seed: u32,
  image_count: ImageCount,
  shape: Shape,
) {
  crate = Crate(seed, shape)
  var band = crate.used_band(seed, image_count), asked = List<Int>()
  _ = crate.relax(edit band, 0)
  band.shake(0.1, seed)
  shaken = band.arrangements()
  found = band.relax(Settings { max_steps: 0 }, (image, positions, edit forces) => {
    asked.push(image)
    crate.potential(positions, edit forces)
  })

  expect asked == List.filled_by(found.path.size - 2, inner => inner + 1)
  expect found.path.map(point => point.positions) == shaken
  var restored = crate.restored(found)
  expect found.path == crate.relax(edit restored, 0).path
}

test "either way goes on from a shaken path as a new band would, whatever came before" (
  seed: u32,
  image_count: ImageCount,
  shape: Shape,
  resolves: Bool,
) {
  crate = Crate(seed, shape)
  var band = crate.used_band(seed, image_count)
  band.shake(0.1, seed)
  var fresh = crate.restored(crate.relax(edit band, 0))

  // A band only remembers its courses, and that something has resisted a slide or a turn.
  (fresh.courses, fresh.freedom) = (band.courses, band.freedom)
  if resolves {
    expect crate.resolve(edit band, 25) == crate.resolve(edit fresh, 25)
  } else {
    expect crate.relax(edit band, 25) == crate.relax(edit fresh, 25)
  }
}

test "a shake of size 0 costs no evaluation, and changes no later step" (
  seed: u32,
  image_count: ImageCount,
  shape: Shape,
  resolves: Bool,
) {
  crate = Crate(seed, shape)
  var band = crate.used_band(seed, image_count), untouched = crate.used_band(seed, image_count)
  _ = crate.relax(edit band, 0)
  for size in [0.0, -0.0] { band.shake(size, seed) }
  _ = band.relax(Settings { max_steps: 0 }, (_, _, edit _forces) => panic("it was asked"))
  if resolves {
    expect crate.resolve(edit band, 5) == crate.resolve(edit untouched, 5)
  } else {
    expect crate.relax(edit band, 5) == crate.relax(edit untouched, 5)
  }
}

test "a band can be relaxed after the largest shakes, or the smallest" (seed: u32, shape: Shape) {
  crate = Crate(seed, shape)
  for size in [5e-324, 1e-50, 1e15, 1e50] {
    var band = crate.band(5)
    for _ in 0..3 { band.shake(size, seed) }
    expect crate.relax(edit band, 5).remaining_force.is_finite()
    expect crate.resolve(edit band, 5).remaining_force.is_finite()
  }
}

test "a bad setting is refused before the caller is asked anything" {
  var band = Crate(1).band(5)
  expect band.relax(
    Settings { spring: 0.0 },
    (_, _, edit _forces) => panic("it was asked"),
  ) fails :bad_setting(:spring)
}

test "a failure has a message that says where it happened" {
  expect RelaxError.bad_setting(:max_move).message() == "the setting max_move is out of range"
  expect RelaxError.interrupted(:declined(3)).message() == "the caller declined to evaluate image 3"
  expect RelaxError.off_course(2).message()
    == "the band has too few images to keep atom 2 on its way around the cell"
  expect BadInput.no_such_atom(9).message() == "there's no atom 9 to freeze"
}
