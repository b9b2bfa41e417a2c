// Resolves one atom's route into hops, on surfaces where each pass and resting place is known.

import math { pi }
import vectors { vec3 }
import /core/geometry { Vector }
import /core/report { Report }
import /core/route { RouteReport }
import /core/settings { ImageLimits, Settings }
import /neb { Band }
import ./helpers { band_between, double_well, has_hops, right }

// The energies are those at x = 0, 1, 2 and so on, and half cosines join them.
data Ridge { energies: List<F64>, band: Band, evaluations: Int = 0 }

fn Ridge.new(energies: [F64], image_count: Int) -> Ridge {
  end = vec3(F64(energies.size - 1), 0.0, 0.0)
  Ridge { energies, band: band_between(Vector.zero(), end, image_count) }
}

fn ridge_energy(energies: [F64], at: Vector, edit force: Vector) -> F64 {
  station = at.x.floor().to_int_clamped(0, energies.size - 2)
  (half_rise, angle) =
    ((energies[station + 1] - energies[station]) / 2.0, pi * (at.x - F64(station)))
  force = vec3(-half_rise * pi * angle.sin(), -10.0 * at.y, -10.0 * at.z)
  energies[station] + half_rise * (1.0 - angle.cos()) + 5.0 * (at.y * at.y + at.z * at.z)
}

fn Ridge.resolve(
  edit self,
  settings: Settings = Settings {},
  limits: ImageLimits = ImageLimits {},
) -> RouteReport {
  @band.resolve(settings, limits, (_, at, edit forces) => {
    @evaluations += 1
    ridge_energy(@energies, at[0], edit forces[0])
  })
}

fn Ridge.relax(edit self, max_steps: Int) -> Report {
  @band.relax(
    Settings { max_steps },
    (_, at, edit forces) => ridge_energy(@energies, at[0], edit forces[0]),
  )
}

fn spans(found: RouteReport) -> List<(Int, Int, Int)> {
  found.hops.map(hop => (hop.first, hop.barriers.top, hop.last))
}

fn end_of(found: RouteReport, hop: Int) -> Vector { found.path[found.hops[hop].last].positions[0] }

const three_humps = [0.0, 0.7, 0.1, 0.7, 0.11, 1.2, 0.0]
const three_barriers = [(0.7, 0.6), (0.6, 0.59), (1.09, 1.2)]

test "each of three hops has its own barriers, and a dip's still run to lower ground" {
  var ridge = Ridge(three_humps, 10)
  found = ridge.resolve()
  expect found.outcome == :converged and has_hops(found, three_barriers, 0.001)
  expect (end_of(found, 0).x - 2.0).abs() <= 0.01 and (end_of(found, 1).x - 4.0).abs() <= 0.01
  expect (found.barriers.forward - 1.2).abs() <= 0.001
  expect (found.barriers.backward - 1.2).abs() <= 0.001
  expect (found.dips[0].forward_barrier - 1.1).abs() <= 0.001
}

test "a band gets images only as its steps and its limit allow" {
  var ridge = Ridge(three_humps, 7)
  unmoved = ridge.resolve(Settings { max_steps: 0 })
  expect unmoved.outcome == :out_of_steps and unmoved.path.size == 7
  expect spans(unmoved) == [(0, 1, 2), (2, 3, 4), (4, 5, 6)]

  full = ridge.resolve(limits: ImageLimits { max_in_band: 7 })
  expect full.outcome == :out_of_images and has_hops(full, three_barriers, 0.001)
  expect ridge.evaluations == 7

  fuller = ridge.resolve(limits: ImageLimits { max_in_band: 12 })
  expect fuller.outcome == :out_of_images and fuller.path.size == 12

  roomy = ridge.resolve(limits: ImageLimits { max_in_band: 100 })
  expect roomy.outcome == :converged and roomy.path.size == 19
}

test "a route is resolved after `relax` has converged on it, or partway, and relaxed again" {
  var ridge = Ridge(three_humps, 10)
  _ = ridge.relax(each(3, 1000))
  _ = ridge.resolve(Settings { max_steps: each(1, 8, 25) })
  _ = ridge.relax(2)
  found = ridge.resolve()
  expect found.outcome == :converged and has_hops(found, three_barriers, 0.001)

  whole = ridge.relax(1000)
  expect whole.outcome == :converged and whole.path.size == found.path.size
  expect (whole.barriers.forward - 1.2).abs() <= 0.001
}

test "a short hop gets its images even if its resting place can't meet the tolerance" {
  var ridge = Ridge(three_humps, each(8..12))
  found = ridge.resolve(Settings { tolerance: 1e-50, max_steps: 21 })
  expect found.outcome == :out_of_steps and found.hops.map(hop => hop.image_count()) == [7, 7, 7]
}

test "a bad setting or limit is refused before anything is evaluated" {
  var ridge = Ridge(three_humps, 7)
  expect ridge.resolve(limits: ImageLimits { max_in_band: 2 }) fails :bad_setting(:max_in_band)
  expect ridge.resolve(limits: ImageLimits { min_per_hop: 2 }) fails :bad_setting(:min_per_hop)
  expect ridge.resolve(Settings { spring: 0.0 }) fails :bad_setting(:spring)
  expect ridge.evaluations == 0
}

test "a shallow dip divides a route only if it's deeper than the setting" {
  var ridge = Ridge([0.0, 0.7, 0.65, 0.8, 0.0], 13)
  found = ridge.resolve()
  expect found.outcome == :converged and found.steps == 0 and ridge.evaluations == 13
  expect has_hops(found, [(0.7, 0.05), (0.15, 0.8)], 1e-12)
  expect spans(found) == [(0, 3, 6), (6, 9, 12)]

  joined = ridge.resolve(Settings { min_dip_depth: 0.1 })
  expect joined.outcome == :converged and has_hops(joined, [(0.8, 0.8)], 1e-12)
}

test "an end that isn't at rest is reported, and its hop down to a resting place has no pass" {
  var band = band_between(vec3(-1.3, 0.0, 0.0), right, 7)
  found = band.resolve(
    Settings {},
    ImageLimits {},
    (_, at, edit forces) => double_well(at[0], edit forces[0]),
  )

  expect found.outcome == :no_pass and found.hops.map(hop => hop.outcome) == [:no_pass, :converged]
  expect has_hops(found, [(0.0, 0.476), (1.0, 1.0)], 0.001)
  expect (end_of(found, 0).x + 1.0).abs() <= 0.001
  expect (found.start_force - 3.588).abs() <= 0.001 and found.end_force == 0.0
}

test "hops that can't all have enough images share them evenly" {
  var ridge = Ridge(three_humps, 8)
  found = ridge.resolve(limits: ImageLimits { min_per_hop: 1000, max_in_band: 100 })
  expect found.outcome == :out_of_images
  expect found.hops.map(hop => hop.image_count()) == [34, 34, 34]
}
