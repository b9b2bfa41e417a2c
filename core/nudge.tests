import random
import vectors { vec3 }
import ./chain { Chain }
import ./freedom { held }
import ./space { System }

// One atom goes 1 along x, across the cell's edge, and then 2 along y. Returns the force on it at
// the corner, where the real force is (3, 5, 7) and the spring constant is 10.
fn force_at_corner(energies: [F64]) -> Vector {
  var chain = Chain.along(System { cell: [vec3(8.0, 0.0, 0.0)], frozen: [] }, [
    [vec3(7.0, 0.0, 0.0)],
    [vec3(0.0, 0.0, 0.0)],
    [vec3(0.0, 2.0, 0.0)],
  ])
  chain.evaluate((image, _, edit real) => {
    real[0] = vec3(3.0, 5.0, 7.0)
    energies[image]
  })

  forces(chain.whole(), 10.0, held)[0]
}

test "on a slope, the springs replace the real force along the uphill segment" {
  expect force_at_corner([0.0, 1.0, 2.0]) == vec3(3.0, 10.0, 7.0)
  expect force_at_corner([2.0, 1.0, 0.0]) == vec3(10.0, 5.0, 7.0)
}

test "the highest image climbs, and feels no springs" {
  // The tangent is (1, 1, 0), since the segment behind is half as long and weighs twice as much.
  expect (force_at_corner([10.0, 20.0, 0.0]) - vec3(-5.0, -3.0, 7.0)).length() < 1e-12
}

// One atom goes along x in steps of 1, so the springs are slack. The real force is 1 along x, and
// the middle image is also pushed sideways. Returns the nudged force along x on each inner image.
fn forces_along_line(energies: [F64], sideways: F64) -> List<F64> {
  var chain =
    Chain.between(System { cell: [], frozen: [] }, [Vector.zero()], [vec3(4.0, 0.0, 0.0)], 5)
  chain.evaluate((image, _, edit real) => {
    real[0].x = 1.0
    if image == 2 { real[0].y = sideways }
    energies[image]
  })

  forces(chain.whole(), 10.0, held).map(force => force.x)
}

test "each summit climbs, once the sideways forces are small" {
  expect forces_along_line([0.0, 4.0, 1.0, 2.0, 0.0], 4.0) == [-1.0, 0.0, -1.0]
  expect forces_along_line([0.0, 4.0, 1.0, 2.0, 0.0], 4.5) == [0.0, 0.0, 0.0]
}

test "an image that's barely above a neighbor doesn't climb" {
  expect forces_along_line([0.0, 4.0, each(1.7, 2.0), 2.0, 0.0], 0.0) == [-1.0, 0.0, 0.0]
}

test "such an image does climb if its hump could be higher than the pass" {
  // A slope of 1 could hide a third more, and the drop to the nearer neighbor is added to that.
  expect forces_along_line([0.0, 4.0, 3.5, 3.6, 0.0], 0.0) == [-1.0, 0.0, -1.0]
  expect forces_along_line([0.0, 4.0, 3.5, 3.55, 0.0], 0.0) == [-1.0, 0.0, 0.0]
}

test "no summit climbs on a path that has no pass" {
  expect forces_along_line([5.0, 4.0, 1.0, 2.0, 0.0], 0.0) == [0.0, 0.0, 0.0]
}

test "at a peak or a dip, the tangent leans toward the higher neighbor" {
  expect share_ahead(3.0, -1.0) == 0.75 and share_ahead(1.0, -3.0) == 0.25
  expect share_ahead(-1.0, 3.0) == 0.75 and share_ahead(-3.0, 1.0) == 0.25
}

test "level ground has a tangent too" {
  expect share_ahead(0.0, 0.0) == 0.5
  expect share_ahead(0.0, 1.0) == 1.0 and share_ahead(1.0, 0.0) == 1.0
  expect share_ahead(0.0, -1.0) == 0.0 and share_ahead(-1.0, 0.0) == 0.0
}

test "a path that doubles back exactly leaves the whole real force" {
  out = Segment { way: [vec3(1.0, 0.0, 0.0)], rise: 1.0 }
  back = Segment { way: [vec3(-1.0, 0.0, 0.0)], rise: -1.0 }
  expect climbing([vec3(3.0, 5.0, 7.0)], out, back) == [vec3(3.0, 5.0, 7.0)]
}

// Draws the positions, the forces and the energies, which often tie.
fn drawn_chain(seed: u32, min_atoms: Int, max_atoms: Int) -> Chain {
  var rng = random.new(seed)
  (size, atoms) = (rng.between(3, 8), rng.between(min_atoms, max_atoms))
  path = List.filled_by(size, _ => {
    List.filled_by(atoms, _ => vec3(rng.normal(), rng.normal(), rng.normal()))
  })

  var chain = Chain.along(System { cell: [], frozen: [] }, path.map(positions => positions[..]))
  chain.evaluate((_, _, edit real) => {
    for edit force in real { force = vec3(rng.normal(), rng.normal(), rng.normal()) }
    F64(rng.below(6))
  })

  chain
}

// This doesn't rely on the formulas. Whatever the tangent is, it lies in the plane of the two
// segments.
test "no force across the path is ever hidden" (seed: u32) {
  chain = drawn_chain(seed, 1, 1)
  path = chain.images.map(image => image.positions[0])
  for inner, nudged in forces(chain.whole(), 10.0, held) {
    normal = (path[inner + 1] - path[inner]).cross(path[inner + 2] - path[inner + 1])
    expect nudged.dot(normal).is_near(chain.images[inner + 1].known().forces[0].dot(normal), 1e-10)
  }
}

test "where slides are ignored, a force on the whole system is still never hidden" (seed: u32) {
  chain = drawn_chain(seed, 2, 5)
  nudged = forces(chain.whole(), 10.0, Freedom { slides: true, turns: false })
  for inner in 0..chain.images.size - 2 {
    real = chain.images[inner + 1].known().forces
    expect (geometry.total(nudged.chunk(inner, real.size)) - geometry.total(real)).length() < 1e-10
  }
}

test "where turns are ignored, a torque is still never hidden" (seed: u32) {
  chain = drawn_chain(seed, 2, 5)
  nudged = forces(chain.whole(), 10.0, Freedom { slides: true, turns: true })
  for inner in 0..chain.images.size - 2 {
    image = chain.images[inner + 1]
    atoms = image.positions.size
    hidden = add_scaled(image.known().forces, nudged.chunk(inner, atoms), -1.0)
    torques = List.filled_by(atoms, atom => image.positions[atom].cross(hidden[atom]))
    expect geometry.total(torques).length() < 1e-8
  }
}
