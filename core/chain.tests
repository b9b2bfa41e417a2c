import vectors { vec3 }

const wire_cell = [vec3(8.0, 0.0, 0.0)]
const first_atom = [0]

// Two atoms on a wire that repeats every 8, of which the first is frozen.
fn wire() -> System { System { cell: wire_cell, frozen: first_atom } }

fn at(free: F64) -> List<Vector> { [vec3(4.0, 0.0, 0.0), vec3(free, 0.0, 0.0)] }

fn Chain.path(self) -> List<List<Vector>> { @images.map(image => image.positions) }

test "images are strung the short way, and the end stays as it was given" {
  expect Chain.between(wire(), at(1.0), at(5.5), 3).path() == [at(1.0), at(-0.75), at(5.5)]
}

test "a path of the caller's may go the long way" {
  path = [at(1.0), at(3.0), at(5.5)]
  expect Chain.along(wire(), path.map(positions => positions[..])).path() == path
}

test "a chain that couldn't be relaxed is refused, with the image at fault" {
  expect Chain.between(wire(), at(1.0), at(2.0), each(-1, 0, 2)) fails :too_few_images
  expect Chain.between(wire(), at(1.0), [], 5) fails :wrong_atom_count(4)
  expect Chain.between(wire(), at(F64.nan()), at(1.0), 5) fails :unusable_position(_)
  expect Chain.between(wire(), at(1.0), at(9.0), 5) fails :nothing_moves(4)
  expect Chain.between(System { cell: [], frozen: [] }, [], [], 3) fails :nothing_moves(2)
  expect Chain.along(wire(), []) fails :too_few_images
  expect Chain.along(wire(), [at(1.0), at(1.0), at(2.0)]) fails :nothing_moves(1)
}

fn with_frozen_at(frozen: F64, free: F64) -> List<Vector> {
  [vec3(frozen, 0.0, 0.0), vec3(free, 0.0, 0.0)]
}

test "a frozen atom may be off by a thousandth of the path's length, and can't creep beyond that" {
  expect Chain.between(wire(), at(1.0), with_frozen_at(4.0019, 3.0), 5) succeeds
  expect Chain.between(
    wire(),
    at(1.0),
    with_frozen_at(4.0021, each(1.0, 3.0)),
    5,
  ) fails :frozen_atom_moves(space.AtomInImage { image: 4, atom: 0 })

  expect Chain.along(wire(), [at(1.0), with_frozen_at(4.0019, 2.0), at(3.0)]) succeeds
  expect Chain.along(wire(), [
    at(1.0),
    with_frozen_at(4.0019, 2.0),
    with_frozen_at(4.0021, 3.0),
  ]) fails :frozen_atom_moves(space.AtomInImage { image: 2, atom: 0 })
}

test "only the free atoms of the inner images advance" {
  var chain = Chain.between(wire(), at(0.0), at(3.0), 4)
  chain.advance(at(0.25) + at(-0.5))
  expect chain.path() == [at(0.0), at(1.25), at(1.5), at(3.0)]
}

// Evaluates the chain, with the free atom's position as the energy. Returns the images asked about.
fn Chain.asked(edit self) -> List<Int> {
  var asked = List<Int>()
  @evaluate((image, positions, edit _forces) => {
    asked.push(image)
    positions[1].x
  })

  asked
}

test "only the images that moved are evaluated again" {
  var chain = Chain.between(wire(), at(0.0), at(4.0), 5)
  expect chain.asked() == [0, 1, 2, 3, 4]
  expect chain.asked() == []

  // The last of these moves is no more than a rounding error.
  chain.advance(at(0.0) + at(0.5) + [Vector.zero(), vec3(each(1e-20, 1e-15), 0.0, 0.0)])
  expect chain.asked() == [2]
  expect chain.images.all(image => image.sample?.energy == image.positions[1].x)
}

test "images are added the short way, and only they are evaluated" {
  end = with_frozen_at(-4.0, 5.0)
  var chain = Chain.along(wire(), [at(1.0), at(0.0), end])
  expect chain.asked() == [0, 1, 2]

  chain.insert_after(1, 2)
  chain.insert_after(0, 0)
  expect chain.path() == [at(1.0), at(0.0), at(-1.0), at(-2.0), end]
  expect chain.asked() == [2, 3]
}

test "images with the same arrangement share one evaluation" {
  var chain = Chain.along(wire(), [at(1.0), at(3.0), at(6.0), at(1.0)])
  expect chain.asked() == [0, 1, 2]
  expect chain.images[3].sample?.energy == 1.0
}

test "an evaluation that was declined goes on from where it stopped" {
  var chain = Chain.between(wire(), at(0.0), at(3.0), 4)
  expect chain.evaluate((image, _, edit _forces) => if image == 2 {
    none
  } else {
    1.0
  }) fails :declined(2)

  expect chain.asked() == [2, 3]
}

test "an unusable answer isn't kept" {
  var chain = Chain.between(wire(), at(0.0), at(3.0), 3)
  bad = each(F64.nan(), F64.infinity(), -1e51)
  expect chain.evaluate((_, _, edit _forces) => bad) fails :unusable_answer(0)
  expect chain.evaluate((_, _, edit forces) => {
    forces[1].z = bad
    1.0
  }) fails :unusable_answer(0)

  expect chain.asked() == [0, 1, 2]
}

test "the force on a frozen atom is ignored" {
  var chain = Chain.between(wire(), at(0.0), at(3.0), 3)
  chain.evaluate((_, _, edit forces) => {
    forces[0].x = F64.nan()
    1.0
  })

  expect chain.images[1].sample == Sample { energy: 1.0, forces: [Vector.zero(), Vector.zero()] }
}
