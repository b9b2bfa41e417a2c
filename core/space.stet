// The arrangements that one system of atoms can take: the way between two of them, and how one
// moves.

import ./cell { BadCell, Cell }
import ./geometry { Vector }

// What all the arrangements along a path share.
pub data System {
  // One vector for each direction that repeats: three for a crystal, two for a slab, one for a
  // wire, and none for a molecule.
  cell: [Vector],
  // The atoms that never move, counted from 0.
  frozen: [Int],
}

pub data AtomInImage { image: Int, atom: Int }

pub type BadInput =
  | bad_cell(BadCell)
  // A path needs its two ends and an image between them.
  | too_few_images
  // This image has more or fewer atoms than the start.
  | wrong_atom_count(Int)
  // This number in `frozen` isn't an atom's.
  | no_such_atom(Int)
  // A coordinate is NaN, or beyond 1e50.
  | unusable_position(AtomInImage)
  // A frozen atom isn't where it is at the start.
  | frozen_atom_moves(AtomInImage)
  // This image has every free atom where the arrangement before has it, or whole cells away.
  | nothing_moves(Int)
  // A band has at most 10,000 images, counting its ends.
  | too_many_images

// Returns a sentence to show a user.
export fn BadInput.message(self) -> Text {
  match self {
    :bad_cell(:too_many_vectors) => "the cell has more than three vectors"
    :bad_cell(:unusable_number) => "the cell has a number that's NaN or beyond 1e50"
    :bad_cell(:flat) => "the cell's vectors aren't independent"
    :too_few_images => "a path needs at least three images, counting its ends"
    :too_many_images => "a band has at most 10,000 images, counting its ends"
    :wrong_atom_count(image) => "image {image} doesn't have as many atoms as the start"
    :no_such_atom(atom) => "there's no atom {atom} to freeze"
    :unusable_position(at) => "atom {at.atom} of image {at.image} is at NaN or beyond 1e50"
    :frozen_atom_moves(at) => "atom {at.atom} is frozen, but has moved in image {at.image}"
    :nothing_moves(image) => "no free atom moves on the way to image {image}"
  }
}

// Files round their coordinates, so a frozen atom may be off by this fraction of the path's length.
// A limit that shrank with the images' spacing would refuse a band's own saved path.
const frozen_slack = 1e-3

// Wrapping an atom into the cell may shift it by this fraction of its distance from the origin.
const wrapping_error = 1e-14

pub type Space { pub readonly cell: Cell, pub readonly is_frozen: List<Bool> }

pub fn Space.new(system: System, atom_count: Size) -> Space fails BadInput {
  claim if succeeds {
    result.is_frozen.size == atom_count
      and every atom in 0..atom_count { result.is_frozen[atom] == system.frozen.has(atom) }
  }

  claim if succeeds { identical(result.cell, Cell(system.cell)) }

  cell = Cell(system.cell) catch problem { fail BadInput.bad_cell(problem) }
  var is_frozen = List.filled(atom_count, false)
  for atom in system.frozen {
    if not 0 <= atom < atom_count { fail :no_such_atom(atom) }
    is_frozen[atom] = true
  }

  Space { cell, is_frozen }
}

pub spec fn Space.has_cell(self, vectors: [Vector]) -> Bool {
  wanted = Cell(vectors) catch _ { return false }
  identical(@cell, wanted)
}

// Returns each atom's short way from one arrangement to another, which is zero for a frozen atom.
pub fn Space.way(self, from: [Vector], to: [Vector]) -> List<Vector> {
  claim result.size == from.size and every atom, way in result {
    identical(
      way,
      if @is_frozen[atom] { Vector.zero() } else { @cell.short_way(from[atom], to[atom]) },
    )
  }

  List.filled_by(from.size, atom => {
    if @is_frozen[atom] { Vector.zero() } else { @cell.short_way(from[atom], to[atom]) }
  })
}

// Returns the arrangement with each free atom moved by its part of `way`, times `scale`.
pub fn Space.moved(self, from: [Vector], way: [Vector], scale: F64) -> List<Vector> {
  claim keeps_frozen(@is_frozen, from, result)
  claim every atom, position in result {
    @is_frozen[atom] or identical(position, from[atom] + way[atom] * scale)
  }

  List.filled_by(from.size, atom => {
    if @is_frozen[atom] { from[atom] } else { from[atom] + way[atom] * scale }
  })
}

pub spec fn keeps_frozen(is_frozen: [Bool], from: [Vector], to: [Vector]) -> Bool {
  from.size == to.size and every atom in 0..from.size {
    if is_frozen.get(atom) == true { identical(to[atom], from[atom]) }
  }
}

// Checks an arrangement that the caller gave as image number `image`.
pub fn Space.check_arrangement(self, positions: [Vector], image: Int) fails BadInput {
  if positions.size != @is_frozen.size { fail :wrong_atom_count(image) }
  if positions.find_where(position => not geometry.is_usable_vector(position)) is some(atom) {
    fail :unusable_position(AtomInImage { image, atom })
  }
}

pub fn Space.distance(self, from: [Vector], to: [Vector]) -> F64 { geometry.length(@way(from, to)) }

// Checks that image number `image`, on a path of this length, has its frozen atoms where the start
// does.
pub fn Space.check_frozen(self, start: [Vector], positions: [Vector], image: Int, path_length: F64)
    fails BadInput {
  slack = frozen_slack * path_length + wrapping_noise(start, positions)
  for atom, is_frozen in @is_frozen {
    if is_frozen and @cell.short_way(start[atom], positions[atom]).length() > slack {
      fail :frozen_atom_moves(AtomInImage { image, atom })
    }
  }
}

// Checks that some free atom moves on the way to image number `image`.
pub fn Space.check_move(self, from: [Vector], to: [Vector], image: Int) fails BadInput {
  if @distance(from, to) < max(wrapping_noise(from, to), geometry.min_magnitude) {
    fail :nothing_moves(image)
  }
}

fn wrapping_noise(from: [Vector], to: [Vector]) -> F64 {
  wrapping_error * (geometry.length(from) + geometry.length(to))
}
