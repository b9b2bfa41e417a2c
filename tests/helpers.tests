// The bands, surfaces and checks that several files of tests use.

import vectors { vec3 }
import /core/geometry { Vector }
import /core/profile { Barriers }
import /core/report { Report }
import /core/route { RouteReport }
import /core/space { System }
import /neb { Band }

// Makes one atom's straight band, with no cell.
pub fn band_between(start: Vector, end: Vector, image_count: Int) -> Band {
  Band(System { cell: [], frozen: [] }, [start], [end], image_count)
}

pub fn band_along(path: [List<Vector>], cell: [Vector] = [], frozen: [Int] = []) -> Band {
  Band.from_path(System { cell, frozen }, path.map(positions => positions[..]))
}

// The two minima of each surface below.
pub const left = vec3(-1.0, 0.0, 0.0)
pub const right = vec3(1.0, 0.0, 0.0)

// The pass is at the origin, and 1 high.
pub fn double_well(at: Vector, edit force: Vector) -> F64 {
  well = at.x * at.x - 1.0
  force = vec3(-4.0 * at.x * well, -10.0 * at.y, -10.0 * at.z)
  well * well + 5.0 * (at.y * at.y + at.z * at.z)
}

// A hill that's 1 high, in a ring-shaped valley. The passes are on the y axis, and 7/16 high.
pub fn ring_hill(at: Vector, edit force: Vector) -> F64 {
  well = at.x * at.x + at.y * at.y - 1.0
  force = vec3(-4.0 * well * at.x, -4.0 * well * at.y - at.y, -10.0 * at.z)
  well * well + at.y * at.y / 2.0 + 5.0 * at.z * at.z
}

// `expected` has the forward barrier and the backward one.
pub fn are_near(barriers: Barriers, expected: (F64, F64), margin: F64) -> Bool {
  (barriers.forward - expected.0).abs() <= margin
    and (barriers.backward - expected.1).abs() <= margin
}

pub fn is_converged_at(found: Report, barrier: F64, margin: F64) -> Bool {
  found.outcome == :converged and are_near(found.barriers, (barrier, barrier), margin)
}

pub fn has_hops(found: RouteReport, expected: [(F64, F64)], margin: F64) -> Bool {
  found.hops.size == expected.size
    and every at, hop in found.hops { are_near(hop.barriers, expected[at], margin) }
}
