// Relaxes molecules, whose energy may or may not depend on which way they're turned.

import math { pi, tau }
import random
import vectors { vec3 }
import /core/geometry { Vector }
import /core/report { Report }
import /core/settings { ImageLimits, Settings }
import /neb { Band }
import ./helpers { are_near, band_along, has_hops, is_converged_at }

const side = 20.0
const cube = [vec3(side, 0.0, 0.0), vec3(0.0, side, 0.0), vec3(0.0, 0.0, side)]

const bond_length = 1.54
const bond_angle = 114.0 * pi / 180.0

// Butane is four atoms in a chain. Its bonds take the short way across the cube.
fn butane(positions: [Vector], edit forces: [Vector]) -> F64 {
  bonds = List.filled_by(3, at => {
    (positions[at + 1] - positions[at]).map(part => part - side * (part / side).round())
  })

  // Each slope is that of the energy along one bond's vector.
  var energy = 0.0, slopes = [Vector.zero(); 3]
  for at, bond in bonds {
    stretch = bond.length() - bond_length
    energy += 10.0 * stretch * stretch
    slopes[at] += bond * (20.0 * stretch / bond.length())
  }

  for at in 0..2 {
    (a, b) = (bonds[at], bonds[at + 1])
    normal = a.cross(b).normalize_or_zero()
    bend = a.cross(b).length().atan2(-a.dot(b)) - bond_angle
    energy += 2.7 * bend * bend
    slopes[at] += normal.cross(a) * (5.4 * bend / a.length_squared())
    slopes[at + 1] -= normal.cross(b) * (5.4 * bend / b.length_squared())
  }

  (front, back, axis) = (bonds[0].cross(bonds[1]), bonds[1].cross(bonds[2]), bonds[1])
  torsion = (axis.length() * bonds[0].dot(back)).atan2(front.dot(back))
  energy += 0.0306 * (1.0 + torsion.cos()) - 0.0059 * (1.0 - (2.0 * torsion).cos())
  energy += 0.0682 * (1.0 + (3.0 * torsion).cos())
  rate = -0.0306 * torsion.sin() - 0.0118 * (2.0 * torsion).sin() - 0.2046 * (3.0 * torsion).sin()
  for (at, normal) in [(0, front), (2, back)] {
    slope = normal * (rate * axis.length() / normal.length_squared())
    slopes[at] += slope
    slopes[1] -= slope * (bonds[at].dot(axis) / axis.length_squared())
  }

  for at, slope in slopes {
    forces[at] += slope
    forces[at + 1] -= slope
  }

  energy
}

// The torsion goes evenly from `degrees` to as far short of 360, over two humps of 0.107.
fn butane_path(degrees: F64, image_count: Int) -> List<List<Vector>> {
  (c, s) = (bond_length * bond_angle.cos(), bond_length * bond_angle.sin())
  first = degrees.to_radians()
  List.filled_by(image_count, image => {
    torsion = first + (tau - 2.0 * first) * F64(image) / F64(image_count - 1)
    [
      vec3(c, s, 0.0),
      Vector.zero(),
      vec3(bond_length, 0.0, 0.0),
      vec3(bond_length - c, s * torsion.cos(), s * torsion.sin()),
    ]
  })
}

fn relax_butane(take band: Band) -> Report {
  band.relax(Settings {}, (_, at, edit forces) => butane(at, edit forces))
}

// Returns how many of 100 nearly identical paths converge, and expects each of those to be right.
fn converged_butanes(image_count: Int, cell: [Vector]) -> Int {
  var count = 0
  for step in 0..100 {
    found = relax_butane(band_along(butane_path(63.4 + 0.001 * F64(step), image_count), cell))
    if found.outcome is :converged {
      expect is_converged_at(found, 0.107, 0.003) and found.dips.size == 1
      count += 1
    }
  }

  count
}

test "free butane converges over its two humps, with or without a cell" {
  set_time_limit(120s)
  cell = cube[..each(0, 3)]
  expect [5, 6, 7, 8].sum(image_count => converged_butanes(image_count, cell)) >= 200
  for image_count in 9..=13 { expect converged_butanes(image_count, cell) >= 95 }
}

test "free butane resolves into its two hops" {
  var band = band_along(butane_path(63.45, 7))
  found = band.resolve(Settings {}, ImageLimits {}, (_, at, edit forces) => butane(at, edit forces))
  expect found.outcome == :converged and has_hops(found, [(0.107, 0.143), (0.143, 0.107)], 0.001)
}

// Two atoms are 1 apart, and it takes `barrier` to turn them from the x axis to the y axis.
fn dimer(positions: [Vector], edit forces: [Vector], barrier: F64) -> F64 {
  bond = positions[1] - positions[0]
  (stretch, square) = (bond.length() - 1.0, bond.length_squared())
  aside = vec3(0.0, bond.y, 4.0 * bond.z) * (barrier / square)
  forces[0] =
    bond * (20.0 * stretch / bond.length()) + (aside - bond * (aside.dot(bond) / square)) * 2.0
  forces[1] = -forces[0]
  10.0 * stretch * stretch + aside.dot(bond)
}

// Turns the dimer end over end. Halfway, its bond is longer by `stretch`.
fn turn_dimer(image_count: Int, barrier: F64, stretch: F64 = 0.0) -> Report {
  var band = band_along(List.filled_by(image_count, image => {
    angle = pi * F64(image) / F64(image_count - 1)
    arm = vec3(angle.cos(), angle.sin(), 0.0) * ((1.0 + stretch * angle.sin()) / 2.0)
    [arm, -arm]
  }))

  band.relax(Settings {}, (_, at, edit forces) => dimer(at, edit forces, barrier))
}

test "a turn that's resisted has its barrier" {
  found = turn_dimer(each(5..=9), 0.5)
  expect is_converged_at(found, 0.5, 0.001)
}

fn turned(arm: Vector, axis: Vector, angle: F64) -> Vector {
  along = axis * axis.dot(arm)
  along + (arm - along) * angle.cos() + axis.cross(arm) * angle.sin()
}

fn drawn_direction(edit rng: random.Rng) -> Vector {
  vec3(rng.normal(), rng.normal(), rng.normal()).normalize_or_zero()
}

type ImageCount = Int where 5 <= it <= 13

// One frozen atom leaves the molecule free to turn about that atom, and two about their line.
type FrozenCount = Int where 0 <= it <= 2

test "however a molecule is placed, and turns on the way, its barrier is that of its shape" (
  seed: u32,
  image_count: ImageCount,
  frozen_count: FrozenCount,
  is_wrapped: Bool,
) {
  var rng = random.new(seed), path = butane_path(63.45, image_count)
  (tilt_axis, tilt) = (drawn_direction(edit rng), pi * rng.float())
  spin_axis = if frozen_count == 2 { vec3(1.0, 0.0, 0.0) } else { drawn_direction(edit rng) }
  (spin, shift) = (pi * rng.float(), drawn_direction(edit rng))
  for image, edit positions in path {
    for edit at in positions {
      at = turned(at, spin_axis, spin * F64(image) / F64(image_count - 1))
      at = turned(at, tilt_axis, tilt) + shift
      if is_wrapped { at = at.map(part => part - side * (part / side).floor()) }
    }
  }

  found = relax_butane(band_along(path, cube[..3 * Int(is_wrapped)], [1, 2][..frozen_count]))
  expect is_converged_at(found, 0.107, 0.003) and found.dips.size == 1
}

test "however a bond is strained on the way, a turn has just the barrier that resists it" (
  seed: u32,
  image_count: ImageCount,
  is_resisted: Bool,
) {
  var rng = random.new(seed)
  barrier = if is_resisted { 0.2 + rng.float() } else { 0.0 }
  found = turn_dimer(image_count, barrier, 0.5 * rng.float() - 0.2)
  expect are_near(found.barriers, (barrier, barrier), 0.001)
  expect found.outcome == :converged or (found.outcome == :no_pass and not is_resisted)
}

// The atoms are H, C and N. The hydrogen can rest in line with the others, at either end.
fn hydrogen_cyanide(positions: [Vector], edit forces: [Vector]) -> F64 {
  (bond, arm) = (positions[1] - positions[2], positions[0] - (positions[1] + positions[2]) / 2.0)
  (along, outward) = (bond / bond.length(), arm / arm.length())
  cosine = along.dot(outward)
  (stretch, reach) = (bond.length() - 1.16, arm.length() - 1.15 - 0.45 * cosine * cosine)
  rate = -27.0 * reach * cosine - 3.4 * cosine - 0.3
  bond_slope = along * (100.0 * stretch) + (outward - along * cosine) * (rate / bond.length())
  arm_slope = outward * (30.0 * reach) + (along - outward * cosine) * (rate / arm.length())
  forces[0] = -arm_slope
  forces[1] = arm_slope / 2.0 - bond_slope
  forces[2] = arm_slope / 2.0 + bond_slope
  strain = 50.0 * stretch * stretch + 15.0 * reach * reach
  strain + 1.7 * (1.0 - cosine * cosine) + 0.3 * (1.0 - cosine)
}

test "a molecule whose ends are straight lines has its barriers, with up to two atoms frozen" {
  path: List<List<Vector>> = List.filled_by(7, image => {
    angle = pi * F64(image) / 6.0
    hydrogen = vec3(angle.cos(), angle.sin(), 0.0) * (1.15 + 0.45 * angle.cos() * angle.cos())
    [hydrogen, vec3(0.58, 0.0, 0.0), vec3(-0.58, 0.0, 0.0)]
  })

  var band = band_along(path, frozen: [1, 2][..each(0..=2)])
  found = band.relax(Settings {}, (_, at, edit forces) => hydrogen_cyanide(at, edit forces))
  expect found.outcome == :converged and found.dips.is_empty()
  expect are_near(found.barriers, (2.013, 1.413), 0.001)
}
