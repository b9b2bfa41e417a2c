// The images of a band, and what the caller has said about each. Only this module moves an image or
// asks about one, so it's where the ends are held still and answers are kept from going stale.

part chain_rules

import ./geometry { Vector }
import ./settings { max_images }
import ./space { BadInput, Space, System, keeps_frozen }

// What the caller answered for one arrangement. The force on a frozen atom is zero.
pub data Sample { energy: F64, forces: List<Vector> }

pub data Image { positions: List<Vector>, sample: Sample? = none }

pub fn Image.known(self) -> read Sample { @sample else panic("the image has been evaluated") }

// Why an image couldn't be evaluated, with that image's number.
pub type Interruption =
  // The caller gave no energy.
  | declined(Int)
  // The energy, or the force on a free atom, was NaN or beyond 1e50.
  | unusable_answer(Int)

Interruption is Shown {
  fn text(self) -> Text {
    match self {
      :declined(image) => "the caller declined to evaluate image {image}"
      :unusable_answer(image) => "image {image} has an energy or a force that's NaN or beyond 1e50"
    }
  }
}

pub type Chain { pub readonly space: Space, pub readonly images: List<Image> }
  claim 3 <= @images.size <= 10_000

// Some images in a row, as a band of their own. It borrows them from their chain.
pub type Section { pub readonly space: read Space, pub readonly images: [Image] }
  claim 3 <= @images.size <= 10_000

// Spaces `image_count` images evenly along the short way from `start` to `end`, counting those two.
pub fn Chain.between(system: System, start: [Vector], end: [Vector], image_count: Int) -> Chain
    fails BadInput {
  claim if succeeds {
    result.images.size == image_count
      and identical(result.images[0].positions, start)
      and identical(result.images[image_count - 1].positions, end)
  }

  claim if succeeds {
    every image in result.images[..image_count - 1] {
      keeps_frozen(result.space.is_frozen, start, image.positions)
    }
  }

  // The inner images lie along the short way.
  claim if succeeds {
    way = result.space.way(start, end)
    every image in 1..image_count - 1 {
      identical(
        result.images[image].positions,
        result.space.moved(start, way, F64(image) / F64(image_count - 1)),
      )
    }
  }

  check_count(image_count)
  space = Space(system, start.size)
  last = image_count - 1
  space.check_arrangement(start, 0)
  space.check_arrangement(end, last)
  space.check_frozen(start, end, last, space.distance(start, end))
  space.check_move(start, end, last)

  way = space.way(start, end)
  var images: List<Image> = [Image { positions: start }]
  for image in 1..last {
    images.push(Image { positions: space.moved(start, way, F64(image) / F64(last)) })
  }

  images.push(Image { positions: end })
  Chain { space, images }
}

// Makes an image of each arrangement in `path`.
pub fn Chain.along(system: System, path: [[Vector]]) -> Chain fails BadInput {
  claim if succeeds {
    result.images.size == path.size
      and every image in 0..path.size { identical(result.images[image].positions, path[image]) }
  }

  check_count(path.size)
  space = Space(system, path[0].size)
  for image, positions in path { space.check_arrangement(positions, image) }

  length = List.filled_by(path.size - 1, at => space.distance(path[at], path[at + 1])).sum()
  for image in 1..path.size {
    space.check_frozen(path[0], path[image], image, length)
    space.check_move(path[image - 1], path[image], image)
  }

  Chain { space, images: path.map(positions => Image { positions }) }
}

fn check_count(image_count: Int) fails BadInput {
  claim succeeds == (3 <= image_count <= 10_000)

  if image_count < 3 { fail :too_few_images }
  if image_count > max_images { fail :too_many_images }
}

// Returns the images from `first` to `last`.
pub fn Chain.section(self, first: Int, last: Int) -> Section {
  require 0 <= first, first + 2 <= last, last < @images.size

  claim identical(result.space, @space) and identical(result.images, @images[first..last + 1])

  Section { space: @space, images: @images[first..last + 1] }
}

pub fn Chain.whole(self) -> Section {
  claim identical(result.space, @space) and identical(result.images, @images)

  Section { space: @space, images: @images }
}

// The chain has to be evaluated.
pub fn Chain.energies(self) -> List<F64> {
  claim result.size == @images.size and every at, image in @images {
    image.sample is some(sample) and identical(result[at], sample.energy)
  }

  @whole().energies()
}

pub fn Section.energies(self) -> List<F64> {
  claim result.size == @images.size and every at, image in @images {
    image.sample is some(sample) and identical(result[at], sample.energy)
  }

  @images.map(image => image.known().energy)
}

// Returns the caller's largest force on a free atom of an image, which has to be evaluated.
pub fn Chain.force_at(self, image: Int) -> F64 { geometry.longest(@images[image].known().forces) }

// Returns the short way from an image to the next.
pub fn Section.way_after(self, image: Int) -> List<Vector> {
  @space.way(@images[image].positions, @images[image + 1].positions)
}

// Returns the length of the path from the start to each image.
pub fn Chain.distances(self) -> List<F64> {
  claim @is_measured_by(result)

  var distances: List<F64> = [0.0]
  for at in 0..@images.size - 1 {
    distances.push(distances[at] + geometry.length(@whole().way_after(at)))
  }

  distances
}

// Says that the distances start at zero, and grow by the short way from each image to the next.
pub spec fn Chain.is_measured_by(self, distances: [F64]) -> Bool {
  distances.size == @images.size and distances[0] == 0.0 and every at in 1..distances.size {
    way = @space.way(@images[at - 1].positions, @images[at].positions)
    identical(distances[at], distances[at - 1] + geometry.length(way))
  }
}

// Returns how far apart the images from `first` to `last` are, given a chain's distances. Those
// count a slide or a turn, which suits the limit on a step, since an atom's move counts them too.
pub fn mean_spacing(distances: [F64], first: Int, last: Int) -> F64 {
  (distances[last] - distances[first]) / F64(last - first)
}

// Moves the images between the ends. `moves` has a vector for each atom, one image after another.
pub fn Chain.advance(edit self, moves: [Vector]) {
  claim @keeps_anchors_by_number(old self)

  // An image keeps its sample if it stays where it was, and otherwise loses it.
  claim every image in 0..@images.size { is_kept_or_forgotten(old @images[image], @images[image]) }
  claim @is_moved_by(moves, old self)

  @advance_between(0, @images.size - 1, moves)
}

// Does the same for just the images between `first` and `last`.
pub fn Chain.advance_between(edit self, first: Int, last: Int, moves: [Vector]) {
  require 0 <= first < last < @images.size

  claim @keeps_anchors_by_number(old self)
  claim every image in 0..@images.size { is_kept_or_forgotten(old @images[image], @images[image]) }
  claim every image in 0..@images.size {
    first < image < last or identical(@images[image], old @images[image])
  }

  claim @is_moved_by(moves, old self)

  for image in first + 1..last {
    way = moves.chunk(image - first - 1, @space.is_frozen.size)
    if is_rounding_noise(way, @images[image].positions) { continue }
    positions = @space.moved(@images[image].positions, way, 1.0)
    if positions != @images[image].positions { @images[image] = Image { positions } }
  }
}

// An image whose forces balance is still pushed by their rounding errors. Making such a move would
// cost the caller an evaluation, to learn nothing.
fn is_rounding_noise(way: [Vector], positions: [Vector]) -> Bool {
  geometry.longest(way) <= 1e-13 * geometry.longest(positions)
}

// Adds `count` images, evenly spaced along the short way from an image to the next.
pub fn Chain.insert_after(edit self, image: Int, count: Int) {
  require 0 <= image < @images.size - 1, count >= 0
  proved require @images.size + count <= max_images

  // The old images stay as they were, with their samples.
  claim identical(@space, old @space) and @images.size == old @images.size + count
  claim every at, kept in old @images {
    identical(@images[if at <= image { at } else { at + count }], kept)
  }

  claim every at in image + 1..image + 1 + count {
    @images[at].sample is none
      and keeps_frozen(@space.is_frozen, @images[image].positions, @images[at].positions)
  }

  way = @whole().way_after(image)
  added = List.filled_by(count, at => Image {
    positions: @space.moved(@images[image].positions, way, F64(at + 1) / F64(count + 1)),
  })

  for at, new in take added { @images.insert(image + 1 + at, new) }
}

// Gives a sample to each image that has none. If it's interrupted, it keeps those that it got.
pub fn Chain.evaluate(edit self, potential: fn(Int, [Vector], edit [Vector]) -> F64?)
    fails Interruption {
  claim identical(@space, old @space) and @images.size == old @images.size
  claim every at, image in @images { identical(image.positions, old @images[at].positions) }
  claim every at, image in old @images { image.sample is none or identical(@images[at], image) }
  claim if succeeds {
    every image in @images { image.sample is not none }
  }

  // The caller isn't asked about an arrangement that has a sample, or twice about the same one.
  claim before ask(positions: asked) {
    every image in old @images { image.sample is none or image.positions != asked }
  }

  claim before ask(positions: asked) {
    every ask(positions: earlier) returned _ { earlier != asked }
  }

  claim every ask(at, asked) returned answer { @has_answer_by_number(at, asked, answer) }

  // Each sample is for its image's own arrangement.
  claim every image in @images { is_sample_accounted_for(image, old @images) }

  for at in 0..@images.size {
    invariant every ask(index, asked) returned answer {
      index < at and @has_answer_by_number(index, asked, answer)
    }

    invariant every done in 0..at { @images[done].sample is not none }

    if @images[at].sample is not none { continue }
    positions = @images[at].positions
    @images[at].sample = @sample_at(positions) else ask(at, positions, @space.is_frozen, potential)
  }
}

// Two images can have the same arrangement, as the ends of a path around the cell do.
fn Chain.sample_at(self, positions: [Vector]) -> Sample? {
  twin = try @images.first_where(image => image.sample is not none and image.positions == positions)
  twin.sample
}

fn ask(
  image: Int,
  positions: [Vector],
  is_frozen: [Bool],
  potential: fn(Int, [Vector], edit [Vector]) -> F64?,
) -> Sample fails Interruption {
  // The caller is asked once, about this arrangement, and its forces start at zero.
  claim call_potential.calls.size == 1
  claim before call_potential(number, asked, blank) {
    number == image
      and identical(asked, positions)
      and blank.size == positions.size
      and every force in blank { force == Vector.zero() }
  }

  // A usable answer is recorded as it was given, and any other is refused.
  claim every call_potential(forces: given) returned answer {
    match answer {
      none => fails :declined(image)
      some(energy) => if is_usable_answer(energy, given, is_frozen) {
        succeeds and result.records(energy, given, is_frozen)
      } else {
        fails :unusable_answer(image)
      }
    }
  }

  var forces = List.filled(positions.size, Vector.zero())
  energy = call_potential(image, positions, edit forces, potential) else fail :declined(image)
  for atom in 0..forces.size {
    if is_frozen[atom] { forces[atom] = Vector.zero() }
  }

  if not geometry.is_usable(energy) or not forces.all(geometry.is_usable_vector) {
    fail :unusable_answer(image)
  }

  Sample { energy, forces }
}

// A claim can't name a callback, so every call of `potential` has to go through here to be seen.
fn call_potential(
  image: Int,
  positions: [Vector],
  edit forces: [Vector],
  potential: fn(Int, [Vector], edit [Vector]) -> F64?,
) -> F64? {
  potential(image, positions, edit forces)
}

spec fn is_usable_answer(energy: F64, forces: [Vector], is_frozen: [Bool]) -> Bool {
  energy.abs() <= 1e50 and every atom, force in forces {
    is_frozen.get(atom) == true
      or (force.x.abs() <= 1e50 and force.y.abs() <= 1e50 and force.z.abs() <= 1e50)
  }
}

spec fn Sample.records(self, energy: F64, forces: [Vector], is_frozen: [Bool]) -> Bool {
  identical(@energy, energy) and @forces.size == forces.size and every atom, force in @forces {
    identical(force, if is_frozen.get(atom) == true { Vector.zero() } else { forces[atom] })
  }
}
