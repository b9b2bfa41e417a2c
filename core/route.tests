import vectors { vec3 }
import ./freedom { held }
import ./geometry { Vector }
import ./space { System }

const any_size = ImageLimits { min_per_hop: 3 }

// Reports on one atom whose images are 1 apart. `pushes` has each sideways force that isn't zero,
// with its image.
fn route(
  energies: [F64],
  limits: ImageLimits = any_size,
  pushes: [(Int, F64)] = [],
) -> RouteReport {
  end = vec3(F64(energies.size - 1), 0.0, 0.0)
  var chain = Chain.between(System { cell: [], frozen: [] }, [Vector.zero()], [end], energies.size)
  chain.evaluate((image, _, edit forces) => {
    for (pushed, force) in pushes {
      if pushed == image { forces[0].y = force }
    }

    energies[image]
  })

  settings = Settings { tolerance: 0.5 }
  RouteReport(chain, hops_of(chain, settings, limits, held), settings.min_dip_depth, 0)
}

fn RouteReport.spans(self) -> List<(Int, Int, Int)> {
  @hops.map(hop => (hop.first, hop.barriers.top, hop.last))
}

fn RouteReport.outcomes(self) -> List<HopOutcome> { @hops.map(hop => hop.outcome) }

test "dips divide a path into hops, whose barriers are from their own ends" {
  found = route([0.0, 7.0, 1.0, 7.0, 2.0, 12.0, 0.0])
  expect found.spans() == [(0, 1, 2), (2, 3, 4), (4, 5, 6)]
  expect found.hops.map(hop => hop.barriers.forward) == [7.0, 6.0, 10.0]
  expect found.hops.map(hop => hop.barriers.backward) == [6.0, 5.0, 12.0]
  expect found.barriers == Barriers { top: 5, forward: 12.0, backward: 12.0 }
  expect found.dips[0].forward_barrier == 11.0 and found.outcome == :converged
}

test "a path with no dip that's deep enough is one hop" {
  expect route([0.0, 1.0, 0.995, 2.0, 0.0]).spans() == [(0, 3, 4)]
}

test "of images that tie, the first is the top, and the first is the resting place" {
  expect route([0.0, 2.0, 2.0, 1.0, 1.0, 3.0, 3.0, 0.0]).spans() == [(0, 1, 3), (3, 5, 7)]
}

test "a dip beside an end makes a hop of two images" {
  found = route([1.0, 0.0, 2.0, 0.0, 1.0], any_size, [(1, 0.25)])
  expect found.spans() == [(0, 0, 1), (1, 2, 3), (3, 4, 4)]
  expect found.hops.map(hop => hop.remaining_force) == [0.25, 0.25, 0.0]
}

test "a force counts in its own hop, and at a resting place in both, and at an end in neither" {
  (image, expected) =
    each((0, [0.0, 0.0]), (1, [0.75, 0.0]), (2, [0.75, 0.75]), (3, [0.0, 0.75]), (4, [0.0, 0.0]))
  found = route([0.0, 2.0, 1.0, 3.0, 0.0], any_size, [(image, 0.75)])
  expect found.hops.map(hop => hop.remaining_force) == expected
  expect found.remaining_force == expected.max()
  expect (found.outcome is :converged) == (image is 0 | 4)
}

test "the force at each end of the band is reported" {
  found = route([0.0, 2.0, 0.0], any_size, [(0, -3.0), (2, 4.0)])
  expect found.start_force == 3.0 and found.end_force == 4.0
}

test "a hop has converged at the tolerance, and not just over it" {
  (energies, image) = ([0.0, 2.0, 1.0, 3.0, 0.0], each(1..4))
  expect route(energies, any_size, [(image, 0.5)]).outcome == :converged
  expect route(energies, any_size, [(image, 0.5.nextafter(1.0))]).outcome == :out_of_steps
}

test "a hop has the first outcome that applies, and a route the first that any hop has" {
  energies = [3.0, 2.0, 1.0, 0.0, 2.0, 1.0, 3.0, 2.0, 0.0]
  roomy = route(energies, ImageLimits { min_per_hop: 4, max_in_band: 10 })
  expect roomy.outcomes() == [:no_pass, :out_of_steps, :converged]
  expect roomy.outcome == :out_of_steps

  limits = ImageLimits { min_per_hop: 4, max_in_band: each(3, 9) }
  expect route(energies, limits).outcomes() == [:no_pass, :out_of_images, :converged]
  expect route(energies, limits).outcome == :out_of_images
  expect route(energies, limits, [(4, 0.75)]).outcomes() == [:no_pass, :out_of_steps, :converged]
  expect route(energies, limits, [(7, 0.75)]).outcome == :out_of_steps
  expect route(energies, ImageLimits { ..limits, min_per_hop: 5 }).hops[0].outcome == :out_of_images
  expect route(energies).outcome == :no_pass
}
