expect Settings {}.check() succeeds
expect Settings { min_dip_depth: 0.0, max_steps: 0 }.check() succeeds

test "a setting that's out of range is named" {
  bad = each(0.0, -1.0, 1e-60, F64.nan(), F64.infinity())
  expect Settings { tolerance: bad }.check() fails :tolerance
  expect Settings { spring: bad }.check() fails :spring
  expect Settings { max_move: bad }.check() fails :max_move
  expect Settings { min_dip_depth: each(-1.0, F64.nan()) }.check() fails :min_dip_depth
  expect Settings { max_steps: -1 }.check() fails :max_steps
}

expect ImageLimits {} == ImageLimits { min_per_hop: 7, max_in_band: 100 }
expect ImageLimits { min_per_hop: each(3, 200), max_in_band: 3 }.check() succeeds

test "a limit on images that's below 3 is named" {
  bad = each(2, 0, Int.min_value())
  expect ImageLimits { min_per_hop: bad }.check() fails :min_per_hop
  expect ImageLimits { max_in_band: bad }.check() fails :max_in_band
}
