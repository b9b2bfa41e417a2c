import random
import vectors { vec3 }

const origin = vec3(0.0, 0.0, 0.0)
const cube = [vec3(4.0, 0.0, 0.0), vec3(0.0, 4.0, 0.0), vec3(0.0, 0.0, 4.0)]

fn random_vector(edit rng: random.Rng) -> Vector { vec3(rng.normal(), rng.normal(), rng.normal()) }

// The plain version tries every row of copies within `reach` cells. Along one row, rounding is
// exact.
fn nearest_distance(basis: [Vector], to: Vector, reach: Int) -> F64 {
  first = basis[0]
  if basis.size == 1 {
    return (to - first * (to.dot(first) / first.dot(first)).round()).length()
  }

  var nearest = F64.infinity()
  for n in -reach..=reach {
    nearest = min(nearest, nearest_distance(basis[1..], to + first * F64(n), reach))
  }

  nearest
}

test "the short way crosses an edge, from any number of cells away" {
  far = each(0.0, 4.0, -4e9)
  expect Cell(cube).short_way(vec3(0.5, 3.5, 1.0), vec3(3.5 + far, 0.0, 2.0))
    == vec3(-1.0, 0.5, 1.0)
}

test "an absurdly distant atom is brought near, without walking there" {
  to = vec3(1.2345 * 10.0.powi(each(15..50)), 0.0, 0.0)
  expect Cell([vec3(0.7, 0.0, 0.0)]).short_way(origin, to).length() <= 0.35
}

test "only the directions that were given repeat" {
  to = vec3(3.0, 3.0, 3.0)
  expect Cell([]).short_way(origin, to) == to
  expect Cell(cube[..1]).short_way(origin, to) == vec3(-1.0, 3.0, 3.0)
  expect Cell(cube[..2]).short_way(origin, to) == vec3(-1.0, -1.0, 3.0)
}

test "a hop of half a cell goes the way it was given" {
  from = vec3(F64(each(0..40)) / 10.0, 0.0, 0.0)
  to = from + vec3(each(2.0, -2.0), each(0.0, 2.0), 0.0)
  expect Cell(cube).short_way(from, to) == to - from
}

test "a hexagonal cell has a shorter way than rounding finds" {
  a = vec3(1.0, 0.0, 0.0)
  b = vec3(-0.5, 0.75.sqrt(), 0.0)
  to = a * 0.45 - b * 0.4
  expect (Cell([a, b]).short_way(origin, to) - (to - a)).length() < 1e-15
}

test "a skewed cell agrees with a search of the nearby copies" (seed: u32) {
  var rng = random.new(seed)
  basis = cube[..rng.between(1, 3)].map(edge => {
    (edge + random_vector(edit rng).normalize_or_zero() * 1.9) * (0.7 + rng.float())
  })

  // Adding one vector to another keeps the lattice, and hides its short vectors.
  var skewed = copy basis
  for _ in 0..6 {
    (i, j) = (rng.below(basis.size), rng.below(basis.size))
    if i != j { skewed[i] += skewed[j] * F64(rng.between(-4, 4)) }
  }

  cell = Cell(skewed)
  for _ in 0..10 {
    to = random_vector(edit rng) * 2.0
    way = cell.short_way(origin, to)

    // A nearer copy is less than twice as far from `to` as the origin is, and these lattices have
    // their planes at least (4 - 1.9 √3) * 0.7 apart.
    reach = (2.0 * to.length() / 0.49).ceil().to_int() else panic("it's a small number")
    expect way.length().is_near(nearest_distance(basis, to, reach), 1e-8)
    expect nearest_distance(basis, way - to, reach) < 1e-8
  }
}

test "two vectors that are nearly the same don't leave the way unfinished" {
  a = vec3(0.0, 1.0, 0.0)
  cell = Cell([a, a + vec3(each(1e-3, 1e-8, 1e-11), 0.0, 0.0), vec3(0.0, -0.5, 0.9)])
  expect cell.short_way(origin, vec3(0.4, 0.0, 0.46)).length().is_near(0.46, 1e-13)
}

test "a very thin cell agrees with a search of its plane" (seed: u32) {
  var rng = random.new(seed)
  thin = vec3(10.0.powi(-rng.between(6, 20)), 0.0, 0.0)
  plane = [vec3(0.0, 1.0, 0.0), vec3(0.0, -0.5, 0.75.sqrt())]
  to = random_vector(edit rng) * 0.3
  way = Cell(plane + [thin]).short_way(origin, to)
  expect way.length().is_near(nearest_distance(plane, vec3(0.0, to.y, to.z), 5), 1e-8)
}

test "a bad cell is refused" {
  expect Cell(cube + [vec3(1.0, 1.0, 1.0)]) fails :too_many_vectors
  expect Cell([vec3(each(F64.nan(), F64.infinity(), 1e60), 0.0, 0.0)]) fails :unusable_number
  expect Cell([cube[0], cube[1], origin]) fails :flat
  expect Cell([vec3(0.1, 0.2, 0.3), vec3(0.4, 0.5, 0.6), vec3(0.7, 0.8, 0.9)]) fails :flat
}

test "two vectors that are nearly parallel don't hide that a third is in their plane" {
  expect Cell([
    vec3(1e-9, 0.0, 0.0),
    vec3(1e9, 47.5312484255298, 5e-324),
    vec3(1e9, 1e9, 5e-324),
  ]) fails :flat
}

test "any cell is refused, or never lengthens a way" (vectors: [Vector; 3], to: Vector) {
  cell = Cell(vectors) catch _ { return }
  if geometry.is_usable_vector(to) { expect cell.short_way(origin, to).length() <= to.length() }
}
