// Relaxes drawn systems, and checks the rules in NOTES.md from the caller's side.

import random
import vectors { vec3 }
import /core/freedom { Freedom }
import /core/geometry { Vector }
import /core/report { Report }
import /core/settings { Settings }
import ./crates { Crate, ImageCount, Shape, atom_count, egg_crate }
import ./model {
  freedom_after, nearest_copy, plain_course, plain_distance, plain_freedom, plain_remaining_force,
}

fn watch_evaluations(crate: Crate, image_count: Int) {
  var band = crate.band(image_count), asked = List<List<Vector>>()
  for max_steps in [0, 0, 1, 20, 0, 20] {
    path = band.relax(Settings { max_steps }, (image, positions, edit forces) => {
      expect not asked.any(earlier => earlier == positions)
      anchor = if image == image_count - 1 { crate.end } else { crate.start }
      expect crate.frozen.all(atom => positions[atom] == anchor[atom])
      asked.push(positions)
      crate.potential(positions, edit forces)
    }).path

    expect path[0].positions == crate.start and path[image_count - 1].positions == crate.end
  }
}

test "the ends and the frozen atoms never move, and nothing is evaluated twice" (
  seed: u32,
  image_count: ImageCount,
  shape: Shape,
) {
  watch_evaluations(Crate(seed, shape), image_count)
}

test "an image at rest isn't shaken back and forth by rounding errors" {
  watch_evaluations(Crate(1020), 8)
}

fn check_outcomes(crate: Crate, image_count: Int) {
  var band = crate.band(image_count), steps = 0
  for max_steps in [0, 5, 200] {
    found = crate.relax(edit band, max_steps)
    steps += found.steps
    freedom = freedom_after(steps, crate, image_count)
    remaining = plain_remaining_force(found.path, found.barriers, crate, 5.0, freedom)
    expect found.remaining_force.is_near(remaining, 1e-10)
    expect (found.outcome is :out_of_steps) == (remaining > 0.01)
    if found.outcome is :converged { expect 0 < found.barriers.top < image_count - 1 }
  }
}

test "the outcome agrees with forces worked out afresh from the path" (
  seed: u32,
  image_count: ImageCount,
  shape: Shape,
) {
  check_outcomes(Crate(seed, shape), image_count)
}

test "a band whose forces cancel by chance stops ignoring slides once they don't" {
  crate = Crate(196436, :slab)
  expect freedom_after(0, crate, 3).slides and not freedom_after(5, crate, 3).slides
  check_outcomes(crate, 3)
}

test "a band whose torques cancel by chance stops ignoring turns once they don't" {
  crates =
    List.filled_by(400, seed => Crate(u32(seed))).filter(crate => freedom_after(0, crate, 3).turns)
  expect crates.any(crate => not freedom_after(5, crate, 3).turns)
  for crate in crates { check_outcomes(crate, 3) }
}

test "a new band takes the short way, and so do its distances as it relaxes" (
  seed: u32,
  image_count: ImageCount,
  shape: Shape,
) {
  crate = Crate(seed, shape)
  var band = crate.band(image_count)
  spacing = plain_distance(crate.start, crate.end, crate) / F64(image_count - 1)
  for at, point in crate.relax(edit band, 0).path {
    expect point.distance.is_near(F64(at) * spacing, 1e-12)
  }

  path = crate.relax(edit band, 20).path
  for at in 1..image_count {
    step = plain_distance(path[at - 1].positions, path[at].positions, crate)
    expect path[at].distance.is_near(path[at - 1].distance + step, 1e-12)
  }
}

// Takes 30 steps, and returns the farthest that an atom moved in one, as a fraction of its limit.
fn most_of_limit_used(crate: Crate, image_count: Int, max_move: F64) -> F64 {
  var band = crate.band(image_count), most = 0.0
  for _ in 0..30 {
    before = crate.relax(edit band, 0).path
    limit = min(max_move, before[image_count - 1].distance / F64(image_count - 1) / 2.0)
    after = band.relax(
      Settings { max_move, max_steps: 1 },
      (_, positions, edit forces) => crate.potential(positions, edit forces),
    ).path
    for image, point in after {
      for atom, position in point.positions {
        most = max(most, (position - before[image].positions[atom]).length() / limit)
      }
    }
  }

  most
}

test "no atom moves by more than max_move, or half the spacing, in one step" (
  seed: u32,
  image_count: ImageCount,
  shape: Shape,
) {
  for max_move in [0.001, 0.2, 100.0] {
    expect most_of_limit_used(Crate(seed, shape), image_count, max_move) <= 1.0 + 1e-10
  }
}

test "an atom with far to go moves as far as it may" {
  expect most_of_limit_used(Crate(0, :crystal), 8, each(0.001, 0.05, 100.0)).is_near(1.0, 1e-10)
}

test "seven images are enough to converge on each of these hops" {
  crate = Crate(u32(each(0..50)))
  var band = crate.band(7)
  expect crate.relax(edit band, 300).outcome == :converged
}

test "a run in pieces ends where an unbroken one does" (
  seed: u32,
  image_count: ImageCount,
  shape: Shape,
) {
  crate = Crate(seed, shape)
  var whole = crate.band(image_count), pieces = crate.band(image_count)
  for _ in 0..12 { _ = crate.relax(edit pieces, 1) }
  expect crate.relax(edit pieces, 0).path == crate.relax(edit whole, 12).path
}

test "a saved path is taken back though a frozen atom was rounded at one end" {
  var crate = Crate(1)
  crate.end[crate.frozen[0]].x += 0.001
  var band = crate.band(7)
  expect crate.restored(crate.relax(edit band, 100)) succeeds
}

// Saves and restores the path at three stages. Returns how many of those paths don't show a
// resistance to turning that the band had met earlier, since their torques cancel by chance.
fn check_saved_paths(crate: Crate, image_count: Int) -> Int {
  var band = crate.band(image_count), steps = 0, forgetful = 0
  for max_steps in [0, 3, 30] {
    saved = crate.relax(edit band, max_steps)
    steps += saved.steps
    var restored = crate.restored(saved)
    found = crate.relax(edit restored, 0)
    shown = plain_freedom(Freedom { slides: true, turns: true }, saved.path, crate)
    if shown.turns == freedom_after(steps, crate, image_count).turns {
      expect found == Report { ..saved, steps: 0 }
      continue
    }

    remaining = plain_remaining_force(saved.path, saved.barriers, crate, 5.0, shown)
    expect found.remaining_force.is_near(remaining, 1e-10)
    expect (found.outcome is :out_of_steps) == (remaining > 0.01) and found.steps == 0
    expect found.path == saved.path
      and found.barriers == saved.barriers
      and found.dips == saved.dips
    forgetful += 1
  }

  forgetful
}

test "whatever two ends are accepted, a saved path gives the same report again" (
  seed: u32,
  image_count: ImageCount,
  shape: Shape,
) {
  var crate = Crate(seed, shape), rng = random.stream(seed, 2)
  slack = 1e-3 * plain_distance(crate.start, crate.end, crate)
  for atom in crate.frozen {
    crate.end[atom] += vec3(rng.normal(), rng.normal(), 1.0).normalize_or_zero() * slack
      * rng.float()
  }

  _ = check_saved_paths(crate, image_count)
}

test "a saved path whose torques cancel by chance is judged as free to turn" {
  expect List.filled_by(400, seed => check_saved_paths(Crate(u32(seed)), 3)).sum() > 0
}

test "an interruption at any evaluation loses nothing" {
  (stop_at, answer) = (each(0..20), each(none, some(F64.nan())))
  crate = Crate(1)
  var whole = crate.band(5), broken = crate.band(5), calls = 0
  expect broken.relax(Settings {}, (_, positions, edit forces) => {
    calls += 1
    energy = egg_crate(positions, edit forces)
    if calls > stop_at { answer } else { energy }
  }) fails :interrupted(_)

  resumed = crate.relax(edit broken, 1000)
  expect resumed.outcome is not :out_of_steps and resumed.path == crate.relax(edit whole, 1000).path
}

test "holding a band to its course changes nothing, but that it fails if it finishes off course" (
  seed: u32,
  image_count: ImageCount,
  shape: Shape,
) {
  crate = Crate(seed, shape)
  var held = crate.held_winding_band(seed, image_count)
  var loose = crate.winding_band(seed, image_count)
  (first, found) = (crate.relax(edit loose, 0), crate.relax(edit loose, 60))
  lost = List.filled_by(atom_count, atom => atom).first_where(atom => {
    way = plain_course(first.path, crate, atom)
    way.length() > nearest_copy(way, crate.cell).length() + 1e-9
      and (plain_course(found.path, crate, atom) - way).length() > 1.0
  })

  if lost is some(atom) and found.outcome is not :out_of_steps {
    expect crate.relax(edit held, 60) fails :off_course(atom)
  } else {
    expect crate.relax(edit held, 60) == found
  }
}
