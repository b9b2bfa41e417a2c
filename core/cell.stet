// The repeating cell, and the short way across its edges.
//
// Rounding fractional coordinates only finds the short way in a cell with right angles. So a Cell
// first trades the caller's vectors for the shortest ones that give the same lattice (a Minkowski
// reduction). With those, a displacement that no step to a neighboring cell shortens is the
// shortest.

import ./geometry { Vector }

pub type BadCell =
  // It has more than three vectors.
  | too_many_vectors
  // A component is NaN, or beyond 1e50.
  | unusable_number
  // A vector is zero, or lies in the line or the plane of the others.
  | flat

// A cell is flat if it has less than this fraction of the volume that its vectors would enclose at
// right angles. Rounding alone could account for such a volume.
const min_relative_volume = 1e-12

// Two squared lengths count as equal if they differ by less than this fraction.
const tie_margin = 1e-12

// `height` is the part of `vector` that's at right angles to the edges before it.
data Edge { vector: Vector, height: Vector }

pub type Cell {
  // These are sorted, shortest first.
  edges: List<Edge>,
  // The translations to the cells that touch this one.
  neighbors: List<Vector>,
}
  claim every edge in @edges {
    not edge.vector.length_squared() < @edges[0].vector.length_squared()
  }

// `vectors` has one vector for each direction that repeats, so a slab has two, and a molecule none.
pub fn Cell.new(vectors: [Vector]) -> Cell fails BadCell {
  if vectors.size > 3 { fail :too_many_vectors }
  if not vectors.all(geometry.is_usable_vector) { fail :unusable_number }
  if is_flat(vectors) { fail :flat }
  reduced(vectors)
}

// Returns the shortest displacement that takes `from` to any periodic copy of `to`. If `to` itself
// is as near as any copy, it's the one chosen, so a hop of half a cell goes the way it was given.
pub fn Cell.short_way(self, from: Vector, to: Vector) -> Vector {
  // It leaves the direct way only for a shorter one, which no step to a touching cell shortens.
  claim identical(result, to - from) or (beats(result, to - from) and @is_locally_shortest(result))

  // It does as well as the search, which it skips only within half of every edge.
  claim (every edge in @edges {
    not edge.vector.length_squared() < 4.0 * (to - from).length_squared()
  })
    or identical(result, @shortest_copy(to - from))
    or not beats(@shortest_copy(to - from), result)

  // No translation can shorten a way that's within half an edge.
  direct = to - from
  if @is_within_half_edge(direct) { return direct }
  shortest = @shortest_copy(direct)
  if is_shorter(shortest, direct) { shortest } else { direct }
}

// Says whether a displacement is at most half as long as the shortest edge, or nothing repeats.
pub fn Cell.is_within_half_edge(self, displacement: Vector) -> Bool {
  edge = @edges.first() else return true
  4.0 * displacement.length_squared() <= edge.vector.length_squared()
}

fn Cell.shortest_copy(self, displacement: Vector) -> Vector {
  claim @is_locally_shortest(result)

  // The first rounding is kept even if it's longer, since a short displacement can still span
  // millions of a thin cell. From very far away, one rounding also leaves too many cells to walk.
  var best = @rounded(displacement), next = @rounded(best)
  while is_shorter(next, best) { (best, next) = (next, @rounded(next)) }

  loop {
    step = @neighbors.first_where(neighbor => is_shorter(best + neighbor, best)) else return best
    best += step
  }
}

spec fn Cell.is_locally_shortest(self, way: Vector) -> Bool {
  every step in @neighbors { not beats(way + step, way) }
}

// Says that `a` is shorter than `b` by more than rounding. It's kept apart from `is_shorter`, so
// that a slip there can't change the claims.
spec fn beats(a: Vector, b: Vector) -> Bool {
  a.length_squared() < b.length_squared() * (1.0 - 1e-12)
}

// Returns a copy of the displacement that's within a cell or two of the shortest.
fn Cell.rounded(self, displacement: Vector) -> Vector {
  var rest = displacement
  for edge in reverse @edges {
    rest -= edge.vector * (rest.dot(edge.height) / edge.height.length_squared()).round()
  }

  rest
}

// Shortens the longest vector by the others until it stays the longest.
// allow(may-not-terminate): each inner call gets one vector fewer, and there are at most three
fn reduced(vectors: [Vector]) -> Cell {
  if vectors.size <= 1 { return spanned_by(vectors) }
  var basis = shortest_first(vectors)
  loop {
    last = basis.size - 1
    others = reduced(basis[..last])
    shortened = others.shortest_copy(basis[last])
    is_done = not is_shorter(shortened, basis[last])
    basis = shortest_first(others.edges.map(edge => edge.vector) + [shortened])
    if is_done { return spanned_by(basis) }
  }
}

fn spanned_by(basis: [Vector]) -> Cell {
  proved require every vector in basis { not vector.length_squared() < basis[0].length_squared() }

  var translations: List<Vector> = [Vector.zero()]
  for vector in basis {
    translations = translations.flat_map(from => [from, from + vector, from - vector])
  }

  Cell { edges: edges_of(basis), neighbors: translations[1..] }
}

fn edges_of(basis: [Vector]) -> List<Edge> {
  claim result.size == basis.size and every at, edge in result { identical(edge.vector, basis[at]) }

  var edges = List<Edge>()
  for vector in basis {
    var height = vector
    for edge in edges {
      height -= edge.height * (height.dot(edge.height) / edge.height.length_squared())
    }

    edges.push(Edge { vector, height })
  }

  edges
}

fn is_flat(vectors: [Vector]) -> Bool {
  var relative_volume = 1.0
  for edge in edges_of(vectors) {
    if edge.height.length() < geometry.min_magnitude { return true }
    relative_volume *= edge.height.length() / edge.vector.length()
  }

  relative_volume < min_relative_volume
}

fn is_shorter(a: Vector, b: Vector) -> Bool {
  a.length_squared() < b.length_squared() * (1.0 - tie_margin)
}

fn shortest_first(vectors: [Vector]) -> List<Vector> {
  vectors.sorted_by(vector => vector.length_squared())
}
