// Shakes the bands of drawn systems, in each state that a band can be in.

import random
import /core/geometry { Vector }
import /core/settings { Settings }
import /neb { Band, arrangements_of, with_history_of }
import ./crates { Crate, ImageCount, Shape }

// Leaves a band new, partly relaxed, partly resolved or interrupted, as the seed says.
fn Crate.used_band(self, seed: u32, image_count: Int) -> Band {
  var band = @winding_band(seed, image_count), rng = random.stream(seed, 5)
  for _ in 0..rng.below(3) {
    match rng.below(3) {
      0 => _ = @relax(edit band, rng.below(30))
      1 => _ = @resolve(edit band, rng.below(30))
      else => _ = band.relax(Settings {}, (_, positions, edit forces) => {
        if rng.chance(0.1) { none } else { @potential(positions, edit forces) }
      }) catch :interrupted(_) {}
    }
  }

  band
}

type SizeExponent = Int where -10 <= it <= 49

test "a shake moves just the free atoms between the ends, each its own way and within the size" (
  seed: u32,
  image_count: ImageCount,
  shape: Shape,
  exponent: SizeExponent,
  shake_seed: Int,
) {
  (crate, size) = (Crate(seed, shape), 10.0.powi(exponent))
  var band = crate.used_band(seed, image_count), twin = crate.used_band(seed, image_count)
  before = arrangements_of(band)
  band.shake(size, shake_seed)
  twin.shake(size, shake_seed)
  after = arrangements_of(band)
  expect after.size == before.size and after == arrangements_of(twin)

  var steps = List<Vector>()
  for image, positions in after {
    for atom, position in positions {
      step = position - before[image][atom]
      if image == 0 or image == after.size - 1 or crate.frozen.has(atom) {
        expect step == Vector.zero()
      } else {
        expect 0.0 < step.length() <= size * (1.0 + 1e-14) + 1e-14 and not steps.has(step)
        steps.push(step)
      }
    }
  }
}

test "after a shake, just the inner images are evaluated again, and the report is of their path" (
  seed: u32,
  image_count: ImageCount,
  shape: Shape,
) {
  crate = Crate(seed, shape)
  var band = crate.used_band(seed, image_count), asked = List<Int>()
  _ = crate.relax(edit band, 0)
  band.shake(0.1, seed)
  shaken = arrangements_of(band)
  found = band.relax(Settings { max_steps: 0 }, (image, positions, edit forces) => {
    asked.push(image)
    crate.potential(positions, edit forces)
  })

  expect asked == List.filled_by(found.path.size - 2, inner => inner + 1)
  expect found.path.map(point => point.positions) == shaken
  var restored = crate.restored(found)
  expect found.path == crate.relax(edit restored, 0).path
}

test "either way goes on from a shaken path as a new band would, whatever came before" (
  seed: u32,
  image_count: ImageCount,
  shape: Shape,
  resolves: Bool,
) {
  crate = Crate(seed, shape)
  var band = crate.used_band(seed, image_count)
  band.shake(0.1, seed)
  restored = crate.restored(crate.relax(edit band, 0))
  var fresh = with_history_of(band, restored)
  if resolves {
    expect crate.resolve(edit band, 25) == crate.resolve(edit fresh, 25)
  } else {
    expect crate.relax(edit band, 25) == crate.relax(edit fresh, 25)
  }
}

test "a shake of size 0 costs no evaluation, and changes no later step" (
  seed: u32,
  image_count: ImageCount,
  shape: Shape,
  resolves: Bool,
) {
  crate = Crate(seed, shape)
  var band = crate.used_band(seed, image_count), untouched = crate.used_band(seed, image_count)
  _ = crate.relax(edit band, 0)
  for size in [0.0, -0.0] { band.shake(size, seed) }
  _ = band.relax(Settings { max_steps: 0 }, (_, _, edit _forces) => panic("it was asked"))
  if resolves {
    expect crate.resolve(edit band, 5) == crate.resolve(edit untouched, 5)
  } else {
    expect crate.relax(edit band, 5) == crate.relax(edit untouched, 5)
  }
}

test "a band can be relaxed after the largest shakes, or the smallest" (seed: u32, shape: Shape) {
  crate = Crate(seed, shape)
  for size in [5e-324, 1e-50, 1e15, 1e50] {
    var band = crate.band(5)
    for _ in 0..3 { band.shake(size, seed) }
    expect crate.relax(edit band, 5).remaining_force.is_finite()
    expect crate.resolve(edit band, 5).remaining_force.is_finite()
  }
}
