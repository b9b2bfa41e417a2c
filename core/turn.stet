// A turn rotates all the atoms together. Where nothing resists one, it's no more progress along a
// route than a slide is. If the springs counted it, a molecule's images could fall off their humps,
// and keep their spacing by turning.

import vectors { vec3 }
import ./cell { Cell }
import ./chain { Chain }
import ./geometry { Vector, add_scaled, dot, longest, scaled, total }
import ./resistance
import ./slide
import ./space { Space }

const every_axis = [vec3(1.0, 0.0, 0.0), vec3(0.0, 1.0, 0.0), vec3(0.0, 0.0, 1.0)]

// The atoms lie along an axis, and so can't turn about it, if their moment of inertia about it is
// under this fraction of that about the pivot. Rounding would decide which way such a turn goes.
const min_inertia_share = 1e-12

// An arrangement as something that turns. `arms` has the way to each atom from the pivot, and no
// turn about `axes` moves a frozen atom.
pub type Body { arms: List<Vector>, axes: List<Vector> }

// Returns none if three or more atoms are frozen, or the atoms have no room to turn in their cell,
// as a crystal's haven't.
pub fn Body.of(space: Space, positions: [Vector]) -> Body? {
  frozen = List.filled_by(positions.size, atom => atom).filter(atom => space.is_frozen[atom])
  if frozen.size > 2 { return none }
  arms = arms_from_center(space.cell, positions)
  if not has_room_to_turn(space.cell, arms) { return none }
  pivot = frozen.first() else return Body { arms, axes: every_axis }
  Body {
    arms: arms.map(arm => arm - arms[pivot]),
    axes: if frozen.size == 1 { every_axis } else { [arms[frozen[1]] - arms[pivot]] },
  }
}

// Says whether the ball that the arms sweep out is clear of its copies in the other cells.
fn has_room_to_turn(cell: Cell, arms: [Vector]) -> Bool {
  arms.all(arm => cell.is_within_half_edge(arm))
}

// A molecule may be given wrapped into its cell, so this gathers its atoms the short way. That can
// break up one that's longer than half the cell, which is then more compact as it was given.
fn arms_from_center(cell: Cell, positions: [Vector]) -> List<Vector> {
  var gathered = List<Vector>(), center = positions[0]
  for position in positions {
    way = cell.short_way(center, position)
    gathered.push(center + way)
    center += way / F64(gathered.size)
  }

  (arms, given) = (slide.removed_from(gathered), slide.removed_from(positions))
  if dot(arms, arms) < dot(given, given) { arms } else { given }
}

// Says whether every image has room to turn, and its forces exert no torque. A torque is measured
// as a force, by adding up the part of each atom's that would turn the image. The chain has to be
// evaluated.
pub fn is_unresisted(chain: Chain) -> Bool {
  threshold = resistance.threshold(chain)
  chain.images.all(image => {
    body = Body.of(chain.space, image.positions) else return false
    spin = body.spin_in(image.known().forces)
    body.arms.map(arm => spin.cross(arm).length()).sum() < threshold
  })
}

// Which end of a way a body is at.
pub type End = start | finish

// Returns the change of shape along a way, as it points for a body at one of its ends. The two ends
// each need their own, since a tangent that turned its image would set the band twisting.
pub fn Body.shape_change(self, way: [Vector], end: End) -> List<Vector> {
  half = if end is :start { 0.5 } else { -0.5 }

  // Seen from halfway, a turn through any angle is just a spin, as in Cayley's formula.
  halfway = Body { arms: add_scaled(@arms, way, half), axes: @axes }
  spin = halfway.spin_in(way)
  back = spin * half
  change = halfway.less_spin(way, spin).map(part => {
    (part - back.cross(part) + back * back.dot(part)) / (1.0 + back.length_squared())
  })

  @less_spin(change, @spin_in(change))
}

fn Body.less_spin(self, way: [Vector], spin: Vector) -> List<Vector> {
  List.filled_by(way.size, atom => way[atom] - spin.cross(@arms[atom]))
}

// A spin, and how it moves each atom. The motion has a length of 1.
data Mode { spin: Vector, motion: List<Vector> }

// Returns the spin, or angular velocity, whose motion is nearest to these vectors.
fn Body.spin_in(self, vectors: [Vector]) -> Vector {
  var modes = List<Mode>()
  for axis in @axes {
    var spin = axis.normalize_or_zero()
    var motion = @arms.map(arm => spin.cross(arm))
    for earlier in modes {
      overlap = dot(motion, earlier.motion)
      spin -= earlier.spin * overlap
      motion = add_scaled(motion, earlier.motion, -overlap)
    }

    inertia = dot(motion, motion)
    if inertia > min_inertia_share * dot(@arms, @arms) {
      modes.push(Mode { spin: spin / inertia.sqrt(), motion: scaled(motion, 1.0 / inertia.sqrt()) })
    }
  }

  total(modes.map(mode => mode.spin * dot(mode.motion, vectors)))
}
