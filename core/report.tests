import vectors { vec3 }
import ./space { System }

// Reports on one atom that crosses the cell's edge, with the same real force at each image.
fn report(energies: [F64], real: F64, nudged: F64) -> Report {
  system = System { cell: [vec3(10.0, 0.0, 0.0)], frozen: [] }
  var chain = Chain.between(system, [vec3(1.0, 0.0, 0.0)], [vec3(7.0, 0.0, 0.0)], energies.size)
  chain.evaluate((image, _, edit forces) => {
    forces[0].y = real
    energies[image]
  })

  Report(chain, [vec3(0.0, nudged, 0.0)], Settings { tolerance: 0.5 }, 0)
}

test "it has converged at the tolerance, and not just over it" {
  over = 0.5.nextafter(1.0)
  expect report([0.0, 2.0, 1.0], 0.5, 0.5).outcome == :converged
  expect report([0.0, 2.0, 1.0], over, 0.0).outcome == :out_of_steps
  expect report([0.0, 2.0, 1.0], 0.0, each(over, F64.nan())).outcome == :out_of_steps
}

test "a path with no image above both ends has no pass" {
  energies =
    each([0.0, 1.0, 2.0], [2.0, 1.0, 0.0], [1.0, 1.0, 1.0], [0.0, 1.0, 1.0], [1.0, 0.0, 1.0])
  expect report(energies, 9.0, 0.5).outcome == :no_pass
  expect report(energies, 9.0, 0.6).outcome == :out_of_steps
}

test "it hasn't converged while the real force on a lower summit is over the tolerance" {
  (real, expected) = each((0.5, Outcome.converged), (0.6, Outcome.out_of_steps))
  energies = [0.0, 3.0, 1.0, 2.0, 0.0]
  var chain =
    Chain.between(System { cell: [], frozen: [] }, [Vector.zero()], [vec3(4.0, 0.0, 0.0)], 5)
  chain.evaluate((image, _, edit forces) => {
    if image == 3 { forces[0].x = real }
    energies[image]
  })

  expect Report(chain, [Vector.zero()], Settings { tolerance: 0.5 }, 0).outcome == expected
}

test "distances along the path take the short way" {
  path = report([0.0, 2.0, 1.0, 3.0, 0.0], 0.0, 0.0).path
  expect path.map(point => point.distance) == [0.0, 1.0, 2.0, 3.0, 4.0]
}
