// Draws small systems in cells of every shape, for the tests in this folder.

import math { tau }
import random
import vectors { vec3 }
import /core/geometry { Vector }
import /core/report { Report }
import /core/route { RouteReport }
import /core/settings { ImageLimits, Settings }
import /core/space { System }
import /neb { Band }

pub const side = 4.0
pub const cube = [vec3(side, 0.0, 0.0), vec3(0.0, side, 0.0), vec3(0.0, 0.0, side)]
pub const atom_count = 4

pub type ImageCount = Int where 3 <= it <= 8

// `repeats` counts the directions that repeat. All but the cube are sheared.
pub table Shape | repeats: Int {
  cube          | 3
  crystal       | 3
  slab          | 2
  wire          | 1
  molecule      | 0
}

// Leans y along x, and z along both. It's often enough to make rounding miss the short way.
pub data Shear { xy: F64 = 0.0, xz: F64 = 0.0, yz: F64 = 0.0 }

fn Shear.apply(self, at: Vector) -> Vector {
  vec3(at.x + @xy * at.y + @xz * at.z, at.y + @yz * at.z, at.z)
}

fn Shear.undo(self, at: Vector) -> Vector {
  y = at.y - @yz * at.z
  vec3(at.x - @xy * y - @xz * at.z, y, at.z)
}

fn Shear.apply_to_force(self, force: Vector) -> Vector {
  y = force.y - @xy * force.x
  vec3(force.x, y, force.z - @xz * force.x - @yz * y)
}

fn drawn_shear(seed: u32) -> Shear {
  var rng = random.stream(seed, 1)
  Shear { xy: 4.0 * rng.float() - 2.0, xz: 4.0 * rng.float() - 2.0, yz: 4.0 * rng.float() - 2.0 }
}

// A drawn system: four atoms in a sheared egg crate, and the two ends of a route.
pub data Crate {
  shear: Shear,
  cell: List<Vector>,
  start: List<Vector> = [],
  end: List<Vector> = [],
  frozen: List<Int> = [],
}

// The first atom hops to the next hollow of the egg crate, and each of the others may hop, stay or
// be frozen. Both ends are at rest, and any atom may be given a cell away at the end.
pub fn Crate.new(seed: u32, shape: Shape = :cube) -> Crate {
  shear = if shape is :cube { Shear {} } else { drawn_shear(seed) }
  var rng = random.new(seed)
  var crate = Crate { shear, cell: cube[..shape.repeats].map(edge => shear.apply(edge)) }
  for atom in 0..atom_count {
    start =
      (cube[rng.below(3)] + cube[rng.below(3)] + vec3(rng.float(), rng.float(), rng.float())) / 2.0
    hops = atom == 0 or rng.chance(0.2)
    if not hops and rng.chance(0.7) { crate.frozen.push(atom) }
    crate.start.push(start)
    crate.end.push(if hops { start + cube[rng.below(3)] / 2.0 } else { start })
  }

  settle(edit crate.start, crate.frozen)
  settle(edit crate.end, crate.frozen)
  for edit position in crate.start { position = shear.apply(position) }
  for edit position in crate.end {
    edge = crate.cell.get(rng.below(3)) else Vector.zero()
    position = shear.apply(position) + edge * F64(rng.between(-1, 1))
  }

  crate
}

fn settle(edit positions: [Vector], frozen: [Int]) {
  for _ in 0..20 {
    var forces = List.filled(atom_count, Vector.zero())
    _ = egg_crate(positions, edit forces)
    for atom in 0..atom_count {
      if not frozen.has(atom) { positions[atom] += forces[atom] * 0.7 }
    }
  }
}

// Each atom sits in an egg crate, and is drawn to the others. It all repeats with the cell.
pub fn egg_crate(positions: [Vector], edit forces: [Vector]) -> F64 {
  var energy = 0.0
  for atom, position in positions {
    energy += wave(position, 2.0, 0.1, edit forces[atom])
    for other in positions {
      energy += wave(position - other, 1.0, 0.05, edit forces[atom]) / 2.0
    }
  }

  energy
}

fn wave(at: Vector, cycles: F64, height: F64, edit force: Vector) -> F64 {
  rate = cycles * tau / side
  force -= (at * rate).map(F64.sin_full_range) * (height * rate)
  -height * (at * rate).map(F64.cos_full_range).dot(vec3(1.0, 1.0, 1.0))
}

pub fn Crate.potential(self, positions: [Vector], edit forces: [Vector]) -> F64 {
  energy = egg_crate(positions.map(position => @shear.undo(position)), edit forces)
  for edit force in forces { force = @shear.apply_to_force(force) }
  energy
}

pub fn Crate.relax(self, edit band: Band, max_steps: Int) -> Report {
  band.relax(
    Settings { max_steps },
    (_, positions, edit forces) => @potential(positions, edit forces),
  )
}

pub fn Crate.resolve(
  self,
  edit band: Band,
  max_steps: Int,
  limits: ImageLimits = ImageLimits {},
) -> RouteReport {
  band.resolve(
    Settings { max_steps },
    limits,
    (_, positions, edit forces) => @potential(positions, edit forces),
  )
}

pub fn Crate.band(self, image_count: Int) -> Band {
  Band(System { cell: @cell, frozen: @frozen }, @start, @end, image_count)
}

// Makes a band from a report's path, as a caller does after a restart.
pub fn Crate.restored(self, saved: Report) -> Band {
  Band.from_path(
    System { cell: @cell, frozen: @frozen },
    saved.path.map(point => point.positions[..]),
  )
}

// The first atom goes on through further hollows, and the path is given, since it can be longer
// than half the cell. Some of its images are a cell away.
pub fn Crate.held_winding_band(self, seed: u32, image_count: Int) -> Band {
  var rng = random.stream(seed, 3), straight = @band(image_count)
  further = @shear.apply((cube[rng.below(3)] + cube[rng.below(3)]) / 2.0)
  var path = @relax(edit straight, 0).path.map(point => point.positions)
  for image, edit positions in path {
    positions[0] += further * (F64(image) / F64(image_count - 1))
    positions[rng.below(atom_count)] += @cell.get(rng.below(6)) else Vector.zero()
  }

  // Otherwise two images can be just half a cell apart, and then either way is the short one.
  for edit positions in path[1..image_count - 1] {
    positions[0] += vec3(rng.normal(), rng.normal(), rng.normal()) * 0.01
  }

  Band.from_path(System { cell: @cell, frozen: @frozen }, path.map(positions => positions[..]))
}

// So coarse a path often goes off course. This one isn't held to it, so that its report can always
// be checked.
pub fn Crate.winding_band(self, seed: u32, image_count: Int) -> Band {
  neb.without_courses(@held_winding_band(seed, image_count))
}
