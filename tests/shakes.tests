// Shakes one atom's band, mostly on surfaces where the straight path runs over a hilltop.

import math { pi, tau }
import vectors { vec3 }
import /core/geometry { Vector }
import /core/report { Report }
import /core/route { RouteReport }
import /core/settings { ImageLimits, Settings }
import /core/shake { BadShakeSize }
import /neb { Band, arrangements_of }
import ./helpers { band_between, double_well, has_hops, is_converged_at, left, right, ring_hill }

fn Band.relax_on_hill(edit self, max_steps: Int = 1000) -> Report {
  @relax(Settings { max_steps }, (_, at, edit forces) => ring_hill(at[0], edit forces[0]))
}

// There's a hollow at each whole x and y, a pass of 1/2 on each side, and a hill of 1 at each
// corner.
fn Band.resolve_on_grid(edit self) -> RouteReport {
  @resolve(Settings {}, ImageLimits {}, (_, positions, edit forces) => {
    at = positions[0]
    forces[0] = vec3(-pi / 2.0 * (tau * at.x).sin(), -pi / 2.0 * (tau * at.y).sin(), -10.0 * at.z)
    0.5 - ((tau * at.x).cos() + (tau * at.y).cos()) / 4.0 + 5.0 * at.z * at.z
  })
}

test "a shaken band goes around the hill, whether it was new or had converged on top" {
  var straight = band_between(left, right, 7), successes = 0
  if each(false, true) { expect is_converged_at(straight.relax_on_hill(), 1.0, 0.001) }
  for seed in 1..=10 {
    var band = copy straight
    band.shake(0.1, seed)
    if is_converged_at(band.relax_on_hill(), 0.4375, 0.001) { successes += 1 }
  }

  expect successes >= 9
}

test "a hop over a hilltop resolves into two after a shake" {
  var straight = band_between(Vector.zero(), vec3(1.0, 1.0, 0.0), 7), successes = 0
  unshaken = straight.resolve_on_grid()
  expect unshaken.outcome == :converged and has_hops(unshaken, [(1.0, 1.0)], 0.001)
  for seed in 1..=10 {
    var band = copy straight
    band.shake(0.1, seed)
    found = band.resolve_on_grid()
    rest = found.path[found.hops[0].last].positions[0]
    is_in_hollow =
      [vec3(1.0, 0.0, 0.0), vec3(0.0, 1.0, 0.0)].any(hollow => (rest - hollow).length() <= 0.01)
    if found.outcome == :converged and has_hops(found, [(0.5, 0.5); 2], 0.001) and is_in_hollow {
      successes += 1
    }
  }

  expect successes >= 9
}

test "a size that's refused leaves the band as it was, even partway through relaxing" {
  var band = band_between(left, right, 7)
  if each(false, true) {
    band.shake(0.1, 1)
    expect band.relax_on_hill(5).outcome == :out_of_steps
  }

  var untouched = copy band
  for size in [-0.1, F64.nan(), F64.infinity(), 1e51] {
    expect band.shake(size, 1) fails BadShakeSize { .. }
  }

  expect band.relax_on_hill() == untouched.relax_on_hill()
}

// The ring hill, twisted and tilted so that it has no mirror. Its passes take 0.675 and 0.791.
fn Band.barrier_on_lopsided_hill(edit self, tolerance: F64 = 0.01) -> F64 {
  found = @relax(Settings { tolerance }, (_, positions, edit forces) => {
    (x, y, z) = (positions[0].x, positions[0].y, positions[0].z)
    (well, bump) = (x * x + y * y - 1.0, x * x - 1.0)
    forces[0] = -vec3(
      4.0 * well * x + 0.3 * y * bump * (bump + 4.0 * x * x) - 0.35 * bump,
      4.0 * well * y + y + 0.3 * x * bump * bump,
      10.0 * z,
    )
    well * well
      + y * y / 2.0
      + 5.0 * z * z
      + 0.3 * x * y * bump * bump
      + 0.35 * (x - x * x * x / 3.0)
  })

  expect found.outcome == :converged
  found.barriers.forward
}

// README.md warns of this, and gives the three checks.
test "a band can stop on a hilltop with no symmetry, and each check finds a pass" {
  var band = band_between(left, right, 7)
  expect (band.barrier_on_lopsided_hill() - 1.249).abs() <= 0.001

  var shaken = copy band
  shaken.shake(0.1, 1)
  var longer = band_between(left, right, 8)
  for barrier in [
    shaken.barrier_on_lopsided_hill(),
    band.barrier_on_lopsided_hill(0.001),
    longer.barrier_on_lopsided_hill(),
  ] {
    expect [0.675, 0.791].any(pass => (barrier - pass).abs() <= 0.001)
  }
}

test "a second shake with the same seed repeats the first one's steps" {
  var twice = band_between(left, right, 7), once = band_between(left, right, 7)
  for _ in 0..2 { twice.shake(0.05, 7) }
  once.shake(0.1, 7)
  for image, positions in arrangements_of(once) {
    expect (arrangements_of(twice)[image][0] - positions[0]).length() <= 1e-14
  }
}

// The physics declines any arrangement that's at the pass.
fn Band.relax_in_faulty_well(edit self) -> Report {
  @relax(Settings {}, (_, at, edit forces) => {
    if at[0].length() <= 1e-9 { none } else { double_well(at[0], edit forces[0]) }
  })
}

test "a small shake frees a band whose physics always fails at one arrangement" {
  var band = band_between(left, right, 7)
  for _ in 0..2 {
    expect band.relax_in_faulty_well() fails :interrupted(:declined(3))
  }

  band.shake(0.01, 1)
  expect is_converged_at(band.relax_in_faulty_well(), 1.0, 0.001)
}
