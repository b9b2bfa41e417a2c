import random
import ./space { System }

const box = [vec3(10.0, 0.0, 0.0), vec3(3.0, 10.0, 0.0), vec3(0.0, 0.0, 10.0)]

fn body_of(positions: [Vector], cell: [Vector] = [], frozen: [Int] = []) -> Body? {
  Body.of(Space(System { cell, frozen }, positions.size), positions)
}

fn drawn_vectors(count: Int, edit rng: random.Rng) -> List<Vector> {
  List.filled_by(count, _ => vec3(rng.normal(), rng.normal(), rng.normal()))
}

test "a turn through any angle short of a half is no change of shape" (seed: u32, end: End) {
  var rng = random.new(seed)
  body = body_of(drawn_vectors(rng.between(2, 6), edit rng)) else panic("nothing is in its way")
  (axis, angle) = (drawn_vectors(1, edit rng)[0].normalize_or_zero(), 3.0 * rng.float())
  way = body.arms.map(arm => {
    (axis * axis.dot(arm) - arm) * (1.0 - angle.cos()) + axis.cross(arm) * angle.sin()
  })

  expect longest(body.shape_change(scaled(way, if end is :start { 1.0 } else { -1.0 }), end)) < 1e-8
}

test "a change of shape doesn't turn the body that it's for" (seed: u32, end: End) {
  var rng = random.new(seed)
  count = rng.between(2, 6)
  body = body_of(drawn_vectors(count, edit rng)) else panic("nothing is in its way")
  change = body.shape_change(drawn_vectors(count, edit rng), end)
  expect total(List.filled_by(count, atom => body.arms[atom].cross(change[atom]))).length() < 1e-10
}

test "a bend through a straight line is all a change of shape" {
  way = [vec3(0.0, -1.0, 0.0), vec3(0.0, 2.0, 0.0), vec3(0.0, -1.0, 0.0)]
  y = each(0.0, 0.5, 1.5)
  body = body_of([vec3(-1.0, y, 0.0), Vector.zero(), vec3(1.0, y, 0.0)]) else panic("it's free")
  expect body.shape_change(way, :start) == way
}

test "a molecule is whole if it's wrapped into the cell, or given whole though it's long" {
  (given, whole) = each(
    ([9.0, 0.0, 1.0], [-1.0, 0.0, 1.0]),
    ([1.0, 7.0, 2.5, 4.0, 5.5], [-3.0, 3.0, -1.5, 0.0, 1.5]),
  )
  body = body_of(given.map(z => vec3(0.0, 0.0, z)), box) else panic("it has room")
  expect body.arms == whole.map(z => vec3(0.0, 0.0, z))
}

test "atoms that fill their cell can't turn, and nor can those with three frozen" {
  lattice = List.filled_by(27, at => {
    (box[0] * F64(at % 3) + box[1] * F64(at / 3 % 3) + box[2] * F64(at / 9)) / 3.0
  })

  expect body_of(lattice, box) is none and body_of(lattice, [], [0, 1, 3]) is none
  expect body_of(lattice, [], [0, 1]) is not none
}

// Two atoms feel opposite forces of 1 along their bond, and in one image a `twist` across it.
fn is_unresisted_with(twist: F64, twisted_image: Int) -> Bool {
  (start, end) = (vec3(1.0, 0.0, 0.0), vec3(2.0, 0.0, 0.0))
  var chain = Chain.between(System { cell: [], frozen: [] }, [-start, start], [-end, end], 4)
  chain.evaluate((image, _, edit forces) => {
    forces[1] = vec3(1.0, if image == twisted_image { twist } else { 0.0 }, 0.0)
    forces[0] = -forces[1]
    0.0
  })

  is_unresisted(chain)
}

test "a turn is resisted by a torque in any image" {
  image = each(0..4)
  expect is_unresisted_with(each(0.0, 0.0049), image) and not is_unresisted_with(0.0051, image)
}
