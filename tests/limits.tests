// Gives a band as many images as it may have, and more.

import vectors { vec3 }
import /core/settings { ImageLimits, Settings }
import /core/space { System }
import /neb { Band }

const open_space = System { cell: [], frozen: [] }

fn straight_band(image_count: Int) -> Band {
  Band(open_space, [vec3(-1.0, 0.0, 0.0)], [vec3(1.0, 0.0, 0.0)], image_count)
}

fn band_from_path(image_count: Int) -> Band {
  path = List.filled_by(image_count, image => [vec3(F64(image), 0.0, 0.0)])
  Band.from_path(open_space, path.map(positions => positions[..]))
}

test "a band of 10,000 images is made, and one of more is refused" {
  expect straight_band(10_000) succeeds
  expect band_from_path(10_000) succeeds
  expect band_from_path(10_001) fails :too_many_images
  for image_count in [10_001, 1 << 40, 1 << 62, Int.max_value()] {
    expect straight_band(image_count) fails :too_many_images
  }
}

test "a band of 10,000 images is full, whatever the limits" {
  set_time_limit(120s)
  for limit in [10_001, 1 << 62] {
    var band = straight_band(7)
    limits = ImageLimits { min_per_hop: limit, max_in_band: limit }
    found = band.resolve(Settings { max_steps: 5 }, limits, (_, positions, edit forces) => {
      at = positions[0]
      well = at.x * at.x - 1.0
      forces[0] = vec3(-4.0 * at.x * well, -10.0 * at.y, -10.0 * at.z)
      well * well + 5.0 * (at.y * at.y + at.z * at.z)
    })

    expect found.path.size == 10_000 and found.outcome == :out_of_images
  }
}
