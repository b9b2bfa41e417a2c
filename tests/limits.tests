// Gives a band as many images as it may have, and more.

import vectors { vec3 }
import /core/geometry { Vector }
import /core/settings { ImageLimits, Settings }
import ./helpers { band_along, band_between, double_well, left, right }

fn path_of(image_count: Int) -> List<List<Vector>> {
  List.filled_by(image_count, image => [vec3(F64(image), 0.0, 0.0)])
}

test "a band of 10,000 images is made, and one of more is refused" {
  expect band_between(left, right, 10_000) succeeds
  expect band_along(path_of(10_000)) succeeds
  expect band_along(path_of(10_001)) fails :too_many_images
  for image_count in [10_001, 1 << 40, 1 << 62, Int.max_value()] {
    expect band_between(left, right, image_count) fails :too_many_images
  }
}

test "a band of 10,000 images is full, whatever the limits" {
  set_time_limit(120s)
  for limit in [10_001, 1 << 62] {
    var band = band_between(left, right, 7)
    limits = ImageLimits { min_per_hop: limit, max_in_band: limit }
    found = band.resolve(
      Settings { max_steps: 5 },
      limits,
      (_, at, edit forces) => double_well(at[0], edit forces[0]),
    )

    expect found.path.size == 10_000 and found.outcome == :out_of_images
  }
}
