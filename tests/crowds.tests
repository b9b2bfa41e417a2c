// Shakes the band of one atom's hop among a crowd of atoms that take no part in it. However many
// they are, they shouldn't change the route.

import math { pi }
import random
import vectors { vec3 }
import /core/geometry { Vector }
import /core/report { Report }
import /core/settings { ImageLimits, Settings }
import /core/space { System }
import /neb { Band }
import ./helpers { band_along, ring_hill }

// The others are tied to the origin, by stiffnesses from 0.04 to 10. The softest settle last.
fn tethers(positions: [Vector], edit forces: [Vector]) -> F64 {
  var energy = 0.0
  for atom in 1..positions.size {
    stiffness = F64(1 + atom % 250) / 25.0
    forces[atom] = positions[atom] * -stiffness
    energy += stiffness * positions[atom].length_squared() / 2.0
  }

  energy
}

fn band_in_crowd(from: F64, to: F64, atom_count: Int, image_count: Int) -> Band {
  [start, end] = [from, to].map(x => {
    List.filled_by(atom_count, atom => vec3(if atom == 0 { x } else { 0.0 }, 0.0, 0.0))
  }) else panic("there are two")

  Band(System { cell: [], frozen: [] }, start, end, image_count)
}

// Atom 0 goes from x = 0 to `length` over one hump, in a groove that bends aside by `bend`.
data Hump { length: F64, height: F64, bend: F64 }

fn Hump.potential(self, positions: [Vector], edit forces: [Vector]) -> F64 {
  (at, rate) = (positions[0], 2.0 * pi / @length)
  (share, slope) = ((1.0 - (rate * at.x).cos()) / 2.0, rate * (rate * at.x).sin() / 2.0)
  aside = at.y - @bend * share
  forces[0] = vec3((10.0 * aside * @bend - @height) * slope, -10.0 * aside, -10.0 * at.z)
  @height * share + 5.0 * (aside * aside + at.z * at.z) + tethers(positions, edit forces)
}

fn Hump.relax(self, edit band: Band, max_steps: Int = 1000) -> Report {
  band.relax(Settings { max_steps }, (_, at, edit forces) => @potential(at, edit forces))
}

// What the caller does around the shake, before resolving the band.
type Habit = resolves_at_once | relaxes_after | relaxes_before | restarts_from_saved_path

fn check_shaken_hump(seed: Int, habit: Habit) {
  var rng = random.new(seed)
  length = 1.0 + rng.float()
  hump = Hump { length, height: 0.1 * 10.0.pow(rng.float()), bend: 0.15 * length * rng.float() }
  image_count = rng.between(5, 9)
  var band = band_in_crowd(0.0, length, rng.between(1, 3000), image_count)
  if habit is :relaxes_before { _ = hump.relax(edit band) }
  band.shake(min(0.1, length / F64(image_count - 1) / 2.0), seed)
  if habit is :relaxes_after { expect hump.relax(edit band).dips.is_empty() }
  if habit is :restarts_from_saved_path {
    saved = hump.relax(edit band, rng.below(5))
    band = band_along(saved.path.map(point => point.positions))
  }

  found = band.resolve(
    Settings {},
    ImageLimits {},
    (_, at, edit forces) => hump.potential(at, edit forces),
  )
  expect found.outcome == :converged and found.hops.size == 1
  expect (found.barriers.forward - hump.height).abs() <= 0.005

  // No image was added for a dip that the shake made.
  expect found.path.size == max(image_count, 7)
}

test "after the advised shake, one hop in any crowd is still that hop" (seed: u32, habit: Habit) {
  set_time_limit(120s)
  check_shaken_hump(seed, habit)
}

test "a shake takes a band off a hilltop in a crowd too" {
  set_time_limit(120s)
  var band = band_in_crowd(-1.0, 1.0, 1000, 7)
  band.shake(0.1, each(1..=5))
  found = band.relax(Settings {}, (_, positions, edit forces) => {
    ring_hill(positions[0], edit forces[0]) + tethers(positions, edit forces)
  })

  expect found.outcome == :converged and found.dips.is_empty()
  expect (found.barriers.forward - 0.4375).abs() <= 0.005
}
