// Works out a path's forces and distances afresh, as the papers and NOTES.md give them. Keep it
// apart from the library's code, or one slip would change both.

import vectors { vec3 }
import /core/freedom { Freedom }
import /core/geometry { Vector }
import /core/profile { Barriers }
import /core/report { Point }
import ./crates { Crate, atom_count, cube, side }

fn plain_way(from: [Vector], to: [Vector], crate: Crate) -> List<Vector> {
  List.filled_by(atom_count, atom => {
    if crate.frozen.has(atom) {
      Vector.zero()
    } else {
      nearest_copy(to[atom] - from[atom], crate.cell)
    }
  })
}

// Only the last vector of a sheared cube leads out of the plane or the line of the others. So the
// nearest copy is in one of the layers that lie nearest along that axis.
pub fn nearest_copy(way: Vector, cell: [Vector]) -> Vector {
  edge = cell.last() else return way
  axis = cell.size - 1
  layer = ([way.x, way.y, way.z][axis] / side).round()
  copies = [-1.0, 0.0, 1.0].map(shift => nearest_copy(way - edge * (layer + shift), cell[..axis]))
  copies.min_by(found => found.length()) else panic("there are three")
}

pub fn plain_distance(from: [Vector], to: [Vector], crate: Crate) -> F64 {
  way = plain_way(from, to, crate)
  plain_dot(way, way).sqrt()
}

pub fn plain_course(path: [Point], crate: Crate, atom: Int) -> Vector {
  geometry.total(
    List.filled_by(
      path.size - 1,
      at => plain_way(path[at].positions, path[at + 1].positions, crate)[atom],
    )
  )
}

fn plain_dot(a: [Vector], b: [Vector]) -> F64 {
  List.filled_by(atom_count, atom => a[atom].dot(b[atom])).sum()
}

fn plain_total(parts: [Vector]) -> Vector { parts[0] + parts[1] + parts[2] + parts[3] }

fn centered(parts: [Vector]) -> List<Vector> {
  parts.map(part => part - plain_total(parts) / F64(atom_count))
}

fn plain_forces(point: Point, crate: Crate) -> List<Vector> {
  var real = List.filled(atom_count, Vector.zero())
  expect crate.potential(point.positions, edit real) == point.energy
  for atom in crate.frozen { real[atom] = Vector.zero() }
  real
}

pub fn plain_largest_force(point: Point, crate: Crate) -> F64 {
  plain_forces(point, crate).map(force => force.length()).max() else panic("there are atoms")
}

// The egg crate resists slides and turns, but a few images can all lie where its forces happen to
// cancel.
pub fn freedom_after(steps: Int, crate: Crate, image_count: Int) -> Freedom {
  var band = crate.band(image_count), freedom = Freedom { slides: true, turns: true }
  for step in 0..=steps {
    freedom = plain_freedom(freedom, crate.relax(edit band, min(step, 1)).path, crate)
    if not freedom.slides and not freedom.turns { break }
  }

  freedom
}

pub fn plain_freedom(before: Freedom, path: [Point], crate: Crate) -> Freedom {
  largest =
    path.map(point => plain_largest_force(point, crate)).max() else panic("a path has images")
  slides = before.slides
    and crate.frozen.is_empty()
    and path.all(point => 100.0 * plain_total(plain_forces(point, crate)).length() < largest)
  turns = before.turns and (slides or 1 <= crate.frozen.size <= 2) and path.all(point => {
    arms = plain_arms(point, crate)
    torque = plain_turn_in(plain_forces(point, crate), arms, crate)

    // However it's sheared, the cube's shortest translation is one side long.
    (crate.cell.is_empty() or centered(arms).all(arm => arm.length() <= side / 2.0))
      and 100.0 * torque.map(part => part.length()).sum() < largest
  })

  Freedom { slides, turns }
}

fn plain_arms(point: Point, crate: Crate) -> List<Vector> {
  var gathered = copy point.positions
  for atom in 1..atom_count {
    center = geometry.total(gathered[..atom]) / F64(atom)
    gathered[atom] = center + nearest_copy(gathered[atom] - center, crate.cell)
  }

  arms = [centered(point.positions), centered(gathered)].min_by(found => plain_dot(found, found))
    else panic("there are two")
  pivot = crate.frozen.first() else return arms
  arms.map(arm => arm - arms[pivot])
}

fn plain_moment(parts: [Vector], arms: [Vector]) -> Vector {
  plain_total(List.filled_by(atom_count, atom => arms[atom].cross(parts[atom])))
}

// Returns the angular velocity that has the same angular momentum as these velocities.
fn plain_spin(parts: [Vector], arms: [Vector], crate: Crate) -> Vector {
  moment = plain_moment(parts, arms)
  axes = if crate.frozen.size == 2 { [arms[crate.frozen[1]]][..] } else { cube[..] }
  inertia = axes.map(axis => plain_moment(arms.map(arm => axis.cross(arm)), arms))
  [a, b, c] = inertia else return axes[0] * (axes[0].dot(moment) / axes[0].dot(inertia[0]))
  vec3(moment.dot(b.cross(c)), moment.dot(c.cross(a)), moment.dot(a.cross(b)))
    * (side / a.dot(b.cross(c)))
}

fn plain_turn_in(parts: [Vector], arms: [Vector], crate: Crate) -> List<Vector> {
  spin = plain_spin(parts, arms, crate)
  arms.map(arm => spin.cross(arm))
}

// Returns the way from an image to its neighbor, once that has been slid and turned back.
fn plain_segment(from: Point, to: Point, crate: Crate, freedom: Freedom) -> List<Vector> {
  var way = plain_way(from.positions, to.positions, crate)
  if freedom.slides { way = centered(way) }
  if not freedom.turns { return way }

  arms = plain_arms(from, crate)
  spin = plain_spin(way, List.filled_by(atom_count, atom => arms[atom] + way[atom] / 2.0), crate)
  (axis, angle) = (spin.normalize_or_zero(), -2.0 * (spin.length() / 2.0).atan())
  for atom, edit part in way {
    arm = arms[atom] + part
    along = axis * axis.dot(arm)
    part = along + (arm - along) * angle.cos() + axis.cross(arm) * angle.sin() - arms[atom]
  }

  left = plain_turn_in(way, arms, crate)
  List.filled_by(atom_count, atom => way[atom] - left[atom])
}

// What the model needs to know about an inner image.
data PlainImage {
  real: List<Vector>,
  tangent: List<Vector>,
  mean_direction: List<Vector>,
  stretch: F64,
  is_hairpin: Bool,
  is_summit: Bool,
  // How high its hump might reach, if it's the first of a hump's highest images.
  reach: F64?,
}

fn PlainImage.new(
  previous: Point,
  here: Point,
  next: Point,
  crate: Crate,
  freedom: Freedom,
) -> PlainImage {
  real = plain_forces(here, crate)
  behind = plain_segment(here, previous, crate, freedom).map(part => -part)
  ahead = plain_segment(here, next, crate, freedom)
  (length_behind, length_ahead) = (plain_dot(behind, behind).sqrt(), plain_dot(ahead, ahead).sqrt())
  (rise, fall) = (here.energy - previous.energy, here.energy - next.energy)
  slope = max(plain_dot(real, behind), -plain_dot(real, ahead))
  PlainImage {
    real,
    tangent: plain_mix(behind, ahead, plain_weights(previous.energy, here.energy, next.energy)),
    mean_direction: plain_mix(behind, ahead, (length_ahead, length_behind)),
    stretch: length_ahead - length_behind,
    is_hairpin: plain_dot(behind, ahead) < 0.0,
    is_summit: rise > 0.0 and rise / 5.0 <= fall <= rise * 5.0,
    reach: if rise > 0.0 and fall >= 0.0 {
      here.energy + min(rise, fall) + slope / 3.0
    } else {
      none
    },
  }
}

// Returns the weights of the segments behind and ahead.
fn plain_weights(previous: F64, energy: F64, next: F64) -> (F64, F64) {
  if previous < energy < next { return (0.0, 1.0) }
  if previous > energy > next { return (1.0, 0.0) }
  larger = max((next - energy).abs(), (previous - energy).abs())
  smaller = min((next - energy).abs(), (previous - energy).abs())
  if next > previous { (smaller, larger) } else { (larger, smaller) }
}

fn plain_mix(behind: [Vector], ahead: [Vector], weights: (F64, F64)) -> List<Vector> {
  mixed = List.filled_by(atom_count, atom => behind[atom] * weights.0 + ahead[atom] * weights.1)
  mixed.map(part => part / plain_dot(mixed, mixed).sqrt())
}

fn PlainImage.sideways(self) -> List<Vector> {
  List.filled_by(atom_count, atom => @real[atom] - @tangent[atom] * plain_dot(@real, @tangent))
}

pub fn plain_remaining_force(
  path: [Point],
  barriers: Barriers,
  crate: Crate,
  spring: F64,
  freedom: Freedom,
) -> F64 {
  top = barriers.top
  images = List.filled_by(
    path.size - 2,
    at => PlainImage(path[at], path[at + 1], path[at + 2], crate, freedom),
  )
  has_pass = barriers.forward > 0.0 and barriers.backward > 0.0
  segments =
    List.filled_by(path.size - 1, at => plain_segment(path[at], path[at + 1], crate, freedom))
  spacing = segments.sum(way => plain_dot(way, way).sqrt()) / F64(segments.size)
  range = path.map(point => path[top].energy - point.energy).max() else panic("a path has images")
  is_in_valley =
    images.all(image => image.sideways().all(force => force.length() * spacing <= range))

  var most = 0.0
  for inner, image in images {
    is_top = inner + 1 == top
    is_peak = has_pass and (is_top or image.is_summit)
    is_rival = has_pass and image.reach is some(reach) and reach > path[top].energy
    climbs = (is_peak or is_rival) and (is_in_valley or (is_top and image.is_hairpin))
    uphill = if is_top and not image.is_hairpin { image.tangent } else { image.mean_direction }
    for atom, real in image.real {
      nudged = if climbs {
        real - uphill[atom] * (2.0 * plain_dot(image.real, uphill))
      } else {
        image.sideways()[atom] + image.tangent[atom] * (spring * image.stretch)
      }

      most = max(most, nudged.length())
      if is_peak { most = max(most, real.length()) }
    }
  }

  most
}
