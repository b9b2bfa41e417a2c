// Relaxes paths that go around the cell, and so end at a copy of where they start.

import math { tau }
import random
import vectors { vec3 }
import /core/geometry { Vector }
import /core/settings { ImageLimits, Settings }
import /neb { Band }
import ./helpers { band_along }

const edge = vec3(3.0, 0.0, 0.0)

// There's one hump in each cell. It's 1 high if `lean` is 0.
fn hump(at: Vector, edit force: Vector, lean: F64) -> F64 {
  angle = tau * at.x / edge.x
  (rise, height) = (1.0 - angle.cos(), 0.5 + lean * angle.sin())
  slope = (angle.sin() * height + rise * lean * angle.cos()) * tau / edge.x
  force = vec3(-slope, -10.0 * at.y, -10.0 * at.z)
  rise * height + 5.0 * (at.y * at.y + at.z * at.z)
}

fn band_around(image_count: Int, laps: Int = 1) -> Band {
  band_along(
    List.filled_by(image_count, image => [edge * (F64(laps * image) / F64(image_count - 1))]),
    [edge],
  )
}

const barriers_by_lean = [(0.0, 1.0), (0.1, 1.036)]

test "a hop of a whole cell in 3 or 4 images is never converged at another barrier" {
  (lean, barrier) = barriers_by_lean[each(0, 1)]
  var band = band_around(each(3, 4))
  found = band.relax(
    Settings {},
    (_, at, edit forces) => hump(at[0], edit forces[0], lean),
  ) catch :off_course(0) {
    return
  }

  expect found.outcome != :converged or (found.barriers.forward - barrier).abs() <= 0.001
}

test "it converges in 5 to 7 images" {
  (lean, barrier) = barriers_by_lean[each(0, 1)]
  var band = band_around(each(5..=7))
  found = band.relax(Settings {}, (_, at, edit forces) => hump(at[0], edit forces[0], lean))
  expect found.outcome == :converged and (found.barriers.forward - barrier).abs() <= 0.001
}

test "it resolves from 3 to 7 images" {
  (lean, barrier) = barriers_by_lean[each(0, 1)]
  var band = band_around(each(3..=7))
  found = band.resolve(
    Settings {},
    ImageLimits {},
    (_, at, edit forces) => hump(at[0], edit forces[0], lean),
  )
  expect found.outcome == :converged and (found.barriers.forward - barrier).abs() <= 0.001
}

type Laps = Int where 1 <= it <= 3
type SpareImages = Int where 0 <= it <= 4

test "whichever way a path around the cell converges, it still goes around as often" (
  seed: u32,
  laps: Laps,
  spare_images: SpareImages,
  is_shaken: Bool,
  resolves: Bool,
) {
  var rng = random.new(seed)
  (lean, image_count) = (0.8 * rng.float() - 0.4, 2 * laps + 1 + spare_images)
  var band = band_around(image_count, laps)
  if is_shaken { band.shake(0.1, seed) }
  (is_converged, path) = {
    if resolves {
      limits = ImageLimits { min_per_hop: rng.between(3, 7) }
      found =
        band.resolve(Settings {}, limits, (_, at, edit forces) => hump(at[0], edit forces[0], lean))
      (found.outcome == :converged, found.path)
    } else {
      found = band.relax(Settings {}, (_, at, edit forces) => hump(at[0], edit forces[0], lean))
      (found.outcome == :converged, found.path)
    }
  } catch :off_course(0) {
    return
  }

  var travel = 0.0
  for image in 1..path.size {
    cells = (path[image].positions[0].x - path[image - 1].positions[0].x) / edge.x
    travel += if cells.abs() <= 0.5 + 1e-12 { cells } else { cells - cells.round() }
  }

  expect not is_converged or travel.is_near(F64(laps), 1e-9)
}

test "a band that's off course stays a failure, for either way of relaxing" {
  var band = band_around(3)
  for _ in 0..2 {
    expect band.relax(
      Settings {},
      (_, at, edit forces) => hump(at[0], edit forces[0], 0.1),
    ) fails :off_course(0)
  }

  expect band.resolve(
    Settings {},
    ImageLimits {},
    (_, at, edit forces) => hump(at[0], edit forces[0], 0.1),
  ) fails :off_course(0)
}
