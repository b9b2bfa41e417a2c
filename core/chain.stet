// The images of a band, and what the caller has said about each. Only this module moves an image or
// asks about one, so it's where the ends are held still and answers are kept from going stale.

import ./geometry { Vector }
import ./space { BadInput, Space, System, keeps_frozen }

// What the caller answered for one arrangement. The force on a frozen atom is zero.
pub data Sample { energy: F64, forces: List<Vector> }

pub data Image { positions: List<Vector>, sample: Sample? = none }

pub type Chain { pub readonly space: Space, pub readonly images: List<Image> }
  claim @images.size >= 3

// Spaces `image_count` images evenly along the short way from `start` to `end`, counting those two.
pub fn Chain.between(system: System, start: [Vector], end: [Vector], image_count: Int) -> Chain
    fails BadInput {
  claim if succeeds {
    result.images.size == image_count
      and identical(result.images[0].positions, start)
      and identical(result.images[image_count - 1].positions, end)
  }

  claim if succeeds {
    every image in result.images[..image_count - 1] {
      keeps_frozen(result.space.is_frozen, start, image.positions)
    }
  }

  if image_count < 3 { fail :too_few_images }
  space = Space(system, start.size)
  last = image_count - 1
  space.check_arrangement(start, 0)
  space.check_arrangement(end, last)
  space.check_move(start, end, last)

  way = space.way(start, end)
  var images: List<Image> = [Image { positions: start }]
  for image in 1..last {
    images.push(Image { positions: space.moved(start, way, F64(image) / F64(last)) })
  }

  images.push(Image { positions: end })
  Chain { space, images }
}

// Makes an image of each arrangement in `path`.
pub fn Chain.along(system: System, path: [[Vector]]) -> Chain fails BadInput {
  claim if succeeds {
    result.images.size == path.size
      and every image in 0..path.size { identical(result.images[image].positions, path[image]) }
  }

  if path.size < 3 { fail :too_few_images }
  space = Space(system, path[0].size)
  for image, positions in path {
    space.check_arrangement(positions, image)
    if image > 0 { space.check_move(path[image - 1], positions, image) }
  }

  Chain { space, images: path.map(positions => Image { positions }) }
}

// Moves the images between the ends. `ways` has an entry for each of those.
pub fn Chain.advance(edit self, ways: [List<Vector>]) {
  claim @is_anchored_like(old self)

  // An image keeps its sample if it stays where it was, and otherwise loses it.
  claim every image in 0..@images.size { is_kept_or_forgotten(old @images[image], @images[image]) }

  for image in 1..@images.size - 1 {
    positions = @space.moved(@images[image].positions, ways[image - 1], 1.0)
    if positions != @images[image].positions { @images[image] = Image { positions } }
  }
}

spec fn is_kept_or_forgotten(before: Image, after: Image) -> Bool {
  identical(after, before) or (after.positions != before.positions and after.sample is none)
}

// Says that the two chains have the same ends and the same frozen atoms, bit for bit.
pub spec fn Chain.is_anchored_like(self, other: Chain) -> Bool {
  last = @images.size - 1
  identical(@space, other.space)
    and @images.size == other.images.size
    and identical(@images[0].positions, other.images[0].positions)
    and identical(@images[last].positions, other.images[last].positions)
    and every image in 0..@images.size {
      keeps_frozen(@space.is_frozen, other.images[image].positions, @images[image].positions)
    }
}
