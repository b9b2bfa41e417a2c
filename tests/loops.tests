// Relaxes paths that go around the cell, and so end at a copy of where they start.

import math { tau }
import vectors { vec3 }
import /core/geometry { Vector }
import /core/settings { ImageLimits, Settings }
import /core/space { System }
import /neb { Band }

const edge = vec3(3.0, 0.0, 0.0)

// There's one hump in each cell. It's 1 high if `lean` is 0.
fn hump(at: Vector, edit force: Vector, lean: F64) -> F64 {
  angle = tau * at.x / edge.x
  (rise, height) = (1.0 - angle.cos(), 0.5 + lean * angle.sin())
  slope = (angle.sin() * height + rise * lean * angle.cos()) * tau / edge.x
  force = vec3(-slope, -10.0 * at.y, -10.0 * at.z)
  rise * height + 5.0 * (at.y * at.y + at.z * at.z)
}

fn band_around(image_count: Int) -> Band {
  path = List.filled_by(image_count, image => [edge * (F64(image) / F64(image_count - 1))])
  Band.from_path(System { cell: [edge], frozen: [] }, path.map(positions => positions[..]))
}

const barriers_by_lean = [(0.0, 1.0), (0.1, 1.036)]

test "a hop of a whole cell in 3 or 4 images is never converged at another barrier" {
  (lean, barrier) = barriers_by_lean[each(0, 1)]
  var band = band_around(each(3, 4))
  found = band.relax(
    Settings {},
    (_, at, edit forces) => hump(at[0], edit forces[0], lean),
  ) catch _ {
    return
  }

  expect found.outcome != :converged or (found.barriers.forward - barrier).abs() <= 0.001
}

test "it converges in 5 to 7 images" {
  (lean, barrier) = barriers_by_lean[each(0, 1)]
  var band = band_around(each(5..=7))
  found = band.relax(Settings {}, (_, at, edit forces) => hump(at[0], edit forces[0], lean))
  expect found.outcome == :converged and (found.barriers.forward - barrier).abs() <= 0.001
}

test "it resolves from 3 to 7 images" {
  (lean, barrier) = barriers_by_lean[each(0, 1)]
  var band = band_around(each(3..=7))
  found = band.resolve(
    Settings {},
    ImageLimits {},
    (_, at, edit forces) => hump(at[0], edit forces[0], lean),
  )
  expect found.outcome == :converged and (found.barriers.forward - barrier).abs() <= 0.001
}
