// Relaxes one atom on surfaces whose passes are known from the literature or from algebra.

import math { pi, tau }
import random
import vectors { vec3 }
import /core/geometry { Vector }
import /core/profile { Barriers }
import /core/report { Outcome, Report }
import /core/route { RouteReport }
import /core/settings { ImageLimits, Settings }
import /core/space { System }
import /neb { Band }
import ./helpers { band_along, band_between, has_hops, left, right, ring_hill }

fn top_of(report: Report) -> Vector { report.path[report.barriers.top].positions[0] }

// Müller and Brown, Theor. Chim. Acta 53, 75 (1979), with the energies divided by 100.
fn muller_brown(at: Vector, edit force: Vector) -> F64 {
  var energy = 0.0
  for (height, xx, xy, yy, center_x, center_y) in [
    (-2.0, -1.0, 0.0, -10.0, 1.0, 0.0),
    (-1.0, -1.0, 0.0, -10.0, 0.0, 0.5),
    (-1.7, -6.5, 11.0, -6.5, -0.5, 1.5),
    (0.15, 0.7, 0.6, 0.7, -1.0, 1.0),
  ] {
    (x, y) = (at.x - center_x, at.y - center_y)
    term = height * (xx * x * x + xy * x * y + yy * y * y).exp()
    energy += term
    force -= vec3(2.0 * xx * x + xy * y, xy * x + 2.0 * yy * y, 0.0) * term
  }

  energy
}

fn cross_muller_brown(image_count: Int, min_dip_depth: F64 = 0.01) -> Report {
  var band =
    band_between(vec3(-0.558224, 1.441726, 0.0), vec3(0.623499, 0.028038, 0.0), image_count)
  band.relax(
    Settings { tolerance: 1e-6, min_dip_depth },
    (_, at, edit forces) => muller_brown(at[0], edit forces[0]),
  )
}

test "it finds Müller and Brown's higher pass, with any number of images" {
  report = cross_muller_brown(each(3..26))
  expect report.outcome == :converged
  expect (top_of(report) - vec3(-0.822, 0.624, 0.0)).length() < 1e-3
  expect report.barriers.forward.is_near(1.46700 - 0.40665, 2e-5)
  expect report.barriers.backward.is_near(1.08167 - 0.40665, 2e-5)
}

test "it reports Müller and Brown's middle minimum as a dip" {
  report = cross_muller_brown(each(15, 21))
  expect report.dips.size == 1
  dip = report.dips[0]
  expect (report.path[dip.image].positions[0] - vec3(-0.050, 0.467, 0.0)).length() < 0.1
  expect dip.forward_barrier.is_near(0.80768 - 0.72249, 0.03)
  expect dip.backward_barrier.is_near(0.80768 - 0.40665, 0.03)
}

test "a dip is reported only if its lower barrier is over the depth that was set" {
  dips = cross_muller_brown(15).dips
  lower = dips[0].forward_barrier
  expect cross_muller_brown(15, each(0.0, lower.nextafter(0.0))).dips == dips
  expect cross_muller_brown(15, each(lower, F64.infinity())).dips == []
}

test "an image climbs to each of two unequal passes, and the rest are evenly spaced" {
  report = cross_muller_brown(12)
  lower_pass =
    report.path.find_where(point => (point.positions[0] - vec3(0.212, 0.293, 0.0)).length() < 1e-3)
  expect lower_pass is not none
  for at in 1..11 {
    if at == report.barriers.top or lower_pass == at { continue }
    here = report.path[at].positions[0]
    behind = (here - report.path[at - 1].positions[0]).length()
    ahead = (report.path[at + 1].positions[0] - here).length()
    expect behind.is_near(ahead, 1e-6)
  }
}

// This uses the surface's usual units.
fn resolve_muller_brown(image_count: Int, spring: F64) -> RouteReport {
  var band =
    band_between(vec3(-0.558224, 1.441726, 0.0), vec3(0.623499, 0.028038, 0.0), image_count)
  band.resolve(Settings { spring }, ImageLimits {}, (_, at, edit forces) => {
    energy = muller_brown(at[0], edit forces[0])
    forces[0] *= 100.0
    energy * 100.0
  })
}

test "Müller and Brown's route resolves into two hops" {
  found = resolve_muller_brown(7, 500.0)
  expect found.outcome == :converged
  expect has_hops(found, [(106.035, 40.103), (8.519, 35.918)], 0.002)
  expect (found.path[found.hops[0].last].positions[0] - vec3(-0.050, 0.467, 0.0)).length() <= 0.002
}

test "the dips that come and go on Müller and Brown's surface don't fill the band with images" {
  image_count = each(13..32)
  found = resolve_muller_brown(image_count, each(500.0, 1000.0))
  expect found.outcome == :converged and found.hops.size == 2
  expect found.path.size <= image_count + 4
}

// A valley along y = bend * (1 - x²), with minima at x = ±1 and a pass of height 1 between them.
fn bent_valley(at: Vector, edit force: Vector, bend: F64 = 1.0) -> F64 {
  well = at.x * at.x - 1.0
  wall = at.y + bend * well
  force = vec3(-4.0 * at.x * well - 20.0 * bend * at.x * wall, -10.0 * wall, 0.0)
  well * well + 5.0 * wall * wall
}

test "a coarse band doesn't climb out of a sharp bend" {
  var band = band_between(left, right, each(3..12))
  report = band.relax(
    Settings { tolerance: 1e-6 },
    (_, at, edit forces) => bent_valley(at[0], edit forces[0], 2.0),
  )
  expect report.outcome == :converged and report.barriers.forward.is_near(1.0, 1e-10)
}

// README.md warns of this.
test "a symmetric path stays on a hilltop, and one that's a little aside finds the pass" {
  (offset, barrier) = each((0.0, 1.0), (0.05, 7.0 / 16.0))
  var band =
    band_along([-1.0, -0.5, 0.0, 0.5, 1.0].map(x => [vec3(x, offset * (1.0 - x * x), 0.0)]))
  report = band.relax(
    Settings { tolerance: 1e-6 },
    (_, at, edit forces) => ring_hill(at[0], edit forces[0]),
  )
  expect report.outcome == :converged and report.barriers.forward.is_near(barrier, 1e-10)
}

test "a force on the whole system counts, even in a repeating cell with nothing frozen" {
  cube = [vec3(10.0, 0.0, 0.0), vec3(0.0, 10.0, 0.0), vec3(0.0, 0.0, 10.0)]
  var band = Band(System { cell: cube, frozen: [] }, [left], [right], 7)
  report = band.relax(Settings {}, (_, at, edit forces) => bent_valley(at[0], edit forces[0]))
  expect report.outcome == :converged
  expect report.barriers.forward.is_near(1.0, 5e-4) and report.barriers.backward.is_near(1.0, 5e-4)
  expect (top_of(report) - vec3(0.0, 1.0, 0.0)).length() < 0.01
}

test "it works in any units" {
  (length, energy) = each((1.0, 1.0), (1e-10, 1.6e-19), (0.1, 96.5), (1e15, 1e-15))
  var band = band_between(vec3(-length, 0.0, 0.0), vec3(length, 0.0, 0.0), 8)
  settings = Settings {
    tolerance: 1e-6 * energy / length,
    spring: 5.0 * energy / (length * length),
    max_move: 0.2 * length,
    max_steps: 80,
  }

  report = band.relax(settings, (_, at, edit forces) => {
    height = bent_valley(at[0] / length, edit forces[0])
    forces[0] *= energy / length
    height * energy
  })

  expect report.outcome == :converged and (report.barriers.forward / energy).is_near(1.0, 1e-10)
}

test "noisy forces meet a tolerance above the noise, and not one far below it" {
  (tolerance, outcome) = each((1e-2, Outcome.converged), (1e-9, Outcome.out_of_steps))
  var band = band_between(left, right, 7)
  var rng = random.new(each(0..5))
  report = band.relax(Settings { tolerance }, (_, at, edit forces) => {
    energy = bent_valley(at[0], edit forces[0])
    forces[0] += vec3(rng.normal(), rng.normal(), rng.normal()) * 1e-3
    energy
  })

  expect report.outcome == outcome and report.barriers.forward.is_near(1.0, 1e-4)
}

test "a tolerance that floats can't meet leaves the path at the pass" {
  var band = band_between(left, right, each(4..9))
  report = band.relax(
    Settings { tolerance: 1e-50 },
    (_, at, edit forces) => bent_valley(at[0], edit forces[0]),
  )
  expect report.outcome == :out_of_steps and report.barriers.forward.is_near(1.0, 1e-12)
}

// Goes from one minimum of tilt * x - cos x to the next. As the tilt nears 1, the pass nears the
// end.
fn cross_washboard(tilt: F64, image_count: Int) -> Report {
  start = vec3(-tilt.asin(), 0.0, 0.0)
  var band = band_between(start, start + vec3(tau, 0.0, 0.0), image_count)
  band.relax(Settings { tolerance: 1e-7, max_move: 10.0 }, (_, at, edit forces) => {
    forces[0].x = -tilt - at[0].x.sin()
    tilt * at[0].x - at[0].x.cos()
  })
}

test "a pass near an end is found exactly, or else reported as not found" {
  tilt = F64(each(-19..20)) / 20.0
  image_count = each(3..12)
  report = cross_washboard(tilt, image_count)
  reach = pi + 2.0 * tilt.asin()
  if report.outcome is :no_pass {
    expect min(reach, tau - reach) < tau / F64(image_count - 1)
  } else {
    expect report.outcome == :converged
    expect report.barriers.forward.is_near(tilt * reach + 2.0 * (1.0 - tilt * tilt).sqrt(), 1e-10)
  }
}

// Hollows on a triangular lattice of side 1, in layers that are 2 apart. The pass between two
// neighbors in a layer is halfway, and 4 high.
fn close_packed(at: Vector, edit force: Vector) -> F64 {
  (across, up) = (tau, tau / 3.0.sqrt())
  var energy = 0.0
  for wave in [
    vec3(across, up, 0.0),
    vec3(across, -up, 0.0),
    vec3(0.0, 2.0 * up, 0.0),
    vec3(0.0, 0.0, pi),
  ] {
    energy -= wave.dot(at).cos()
    force -= wave * wave.dot(at).sin()
  }

  energy
}

fn toward_neighbor(number: Int) -> Vector {
  angle = F64(number) * tau / 6.0
  vec3(angle.cos(), angle.sin(), 0.0)
}

test "a hop across the edge of a skewed slab or crystal finds the nearest pass" (
  seed: u32,
  is_slab: Bool,
) {
  var rng = random.new(seed)
  var cell = [0, 2].map(number => toward_neighbor(number) * F64(rng.between(3, 6)))
  if not is_slab {
    cell.push(toward_neighbor(rng.below(6)) + vec3(0.0, 0.0, 4.0))
  }

  for _ in 0..6 {
    (i, j) = (rng.below(cell.size), rng.below(cell.size))
    if i != j { cell[i] += cell[j] * F64(rng.between(-3, 3)) }
  }

  hop = toward_neighbor(rng.below(6))
  var end = hop
  for edge in cell { end += edge * F64(rng.between(-2, 2)) }

  var band = Band(System { cell, frozen: [] }, [Vector.zero()], [end], rng.between(3, 10))
  report = band.relax(
    Settings { tolerance: 1e-6, spring: 50.0 },
    (_, at, edit forces) => close_packed(at[0], edit forces[0]),
  )
  expect report.outcome == :converged and (top_of(report) - hop / 2.0).length() < 1e-6
  expect report.barriers.forward.is_near(4.0, 1e-10)
    and report.barriers.backward.is_near(4.0, 1e-10)
  expect report.path[report.path.size - 1].distance.is_near(1.0, 1e-9) and report.dips.is_empty()
}

test "a steady slope has no pass" {
  var band = band_between(Vector.zero(), vec3(2.0, 0.0, 0.0), 5)
  report = band.relax(Settings {}, (_, at, edit forces) => {
    forces[0].x = -1.0
    at[0].x
  })

  expect report.outcome == :no_pass and report.dips.is_empty()
  expect report.barriers == Barriers { top: 4, forward: 2.0, backward: 0.0 }
}

test "a loop with nothing to hold it open shrinks to its ends" {
  var band =
    band_along([[Vector.zero()], [vec3(1.0, 0.0, 0.0)], [vec3(1.0, 2.0, 0.0)], [Vector.zero()]])
  report = band.relax(Settings { tolerance: each(1e-3, 1e-50) }, (_, at, edit forces) => {
    forces[0] = at[0] * -2.0
    at[0].length_squared()
  })

  expect report.barriers.forward < 1e-6
}

test "a loop that shrinks to nothing under a steady force leaves no atom at NaN" {
  var band = band_along([[Vector.zero()], [vec3(1.0, 0.0, 0.0)], [Vector.zero()]])
  report = band.relax(Settings { max_steps: 5000 }, (_, at, edit forces) => {
    expect at[0].is_finite()
    forces[0].x = -at[0].x.sign()
    at[0].x.abs()
  })

  expect report.outcome == :out_of_steps and report.barriers.forward < 1e-100
}

type Exponent = Int where -49 <= it <= 49

test "senseless answers of any size never put an atom at NaN" (
  seed: u32,
  exponents: [Exponent; 5],
  is_steady: Bool,
) {
  [distance, force, tolerance, spring, max_move] =
    exponents.map(n => 10.0.powi(n)) else panic("there are five")
  var band = band_between(Vector.zero(), vec3(distance, 0.0, 0.0), 5), rng = random.new(seed)
  found = band.relax(
    Settings { tolerance, spring, max_move, max_steps: 600 },
    (image, at, edit forces) => {
      if is_steady { rng = random.stream(seed, image) }
      senseless(at[0], edit forces[0], force, edit rng)
    },
  )

  expect found.remaining_force.is_finite()
}

test "nor do they when a band is resolved into hops" (
  seed: u32,
  exponents: [Exponent; 5],
  is_steady: Bool,
) {
  [distance, force, tolerance, spring, max_move] =
    exponents.map(n => 10.0.powi(n)) else panic("there are five")
  var band = band_between(Vector.zero(), vec3(distance, 0.0, 0.0), 5), rng = random.new(seed)
  found = band.resolve(
    Settings { tolerance, spring, max_move, max_steps: 300 },
    ImageLimits { max_in_band: 20 },
    (image, at, edit forces) => {
      if is_steady { rng = random.stream(seed, image) }
      senseless(at[0], edit forces[0], force, edit rng)
    },
  )

  expect found.remaining_force.is_finite() and found.path.size <= 20
}

fn senseless(at: Vector, edit force: Vector, size: F64, edit rng: random.Rng) -> F64 {
  expect at.length().is_finite()
  force = vec3(rng.float() - 0.5, F64(rng.between(-1, 1)), -at.z.sign()) * size
  F64(rng.below(3))
}
