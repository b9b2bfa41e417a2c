// The forces of the nudged elastic band. The tangent is that of Henkelman and Jónsson, J. Chem.
// Phys. 113, 9978 (2000), and the climbing image that of Henkelman, Uberuaga and Jónsson, ibid.
// 9901.

import ./chain { Section }
import ./formulas
import ./freedom { Freedom }
import ./geometry { Vector, add_scaled, dot, length, longest, scaled }
import ./profile
import ./segment { Segment, Segments }

// Returns the force on each atom of each image between the ends, one image after another. The
// section has to be evaluated. The tangents and the springs leave out any slide or turn that
// `freedom` allows. No part of the caller's force is left out with it.
//
// Each hump needs an image that climbs. Springs alone only keep the spacing even, so the images
// could slide off a hump and make up their spacing in some way that costs little energy, such as by
// shifting the whole crystal.
pub fn forces(section: Section, spring: F64, freedom: Freedom) -> List<Vector> {
  claim identical(
    result,
    formulas.forces(section, Segments(section, freedom), spring).flat_map(image => image),
  )

  joined(forces_by_image(section, Segments(section, freedom), spring))
}

// This stands in for `join`, which a proof can only follow on text.
fn joined(images: [List<Vector>]) -> List<Vector> {
  claim identical(result, images.flat_map(image => image))

  var all = List<Vector>()
  all.reserve(images.sum(image => image.size))
  for image in images { all.extend(image) }
  all
}

fn forces_by_image(section: Section, segments: Segments, spring: F64) -> List<List<Vector>> {
  require segments.count() == section.images.size - 1

  claim identical(result, formulas.forces(section, segments, spring))

  images = section.images
  energies = section.energies()
  var nudged = List.filled_by(images.size - 2, inner => {
    at = inner + 1
    spaced(images[at].known().forces, segments.behind(at), segments.ahead(at), spring)
  })

  prove every inner, force in nudged {
    identical(force, formulas.sprung_force_on(section, segments, spring, inner + 1))
  }

  pass = profile.pass(energies) else return nudged
  may_climb = is_in_valley(energies, segments, nudged)
  prove may_climb == formulas.is_in_valley(section, energies, segments, spring)
  spec sprung = nudged
  for at in 1..images.size - 1 {
    invariant nudged.size == sprung.size
    invariant every inner in 0..at - 1 {
      identical(nudged[inner], formulas.force_on(section, energies, segments, spring, inner + 1))
    }

    invariant every inner in at - 1..nudged.size { identical(nudged[inner], sprung[inner]) }

    behind = segments.behind(at)
    ahead = segments.ahead(at)
    real = images[at].known().forces
    if at == pass {
      if may_climb or is_hairpin(behind, ahead) { nudged[at - 1] = climbing(real, behind, ahead) }
    } else if may_climb
        and (profile.is_summit(energies[at - 1], energies[at], energies[at + 1])
          or is_rival(real, behind, ahead, energies[pass] - energies[at])) {
      nudged[at - 1] = reversed_along(real, across(behind, ahead))
    }
  }

  nudged
}

// Says whether an image that's `shortfall` below the pass may be on a higher hump. Two nearly level
// images can straddle one, and then neither is a summit, but their forces show that the ground
// rises between them.
fn is_rival(real: [Vector], behind: Segment, ahead: Segment, shortfall: F64) -> Bool {
  claim result == formulas.could_rise_by(shortfall, real, behind, ahead)

  if not (behind.rise > 0.0 and ahead.rise <= 0.0) { return false }

  // Between two level images, a parabola rises by a quarter of its slope times their distance, and
  // a cosine by under a third. Adding the lesser drop makes the estimate grow as the image climbs,
  // so that it doesn't stop before it's a summit, and slip back.
  slope = max(dot(real, behind.way), -dot(real, ahead.way))
  slope / 3.0 + min(behind.rise, -ahead.rise) > shortfall
}

// Says whether the sideways forces are small beside the path's own ups and downs. No image can get
// past one that climbs, so until then the springs are left to share the images out among the humps.
fn is_in_valley(energies: [F64], segments: Segments, nudged: [List<Vector>]) -> Bool {
  require segments.count() == nudged.size + 1

  claim result == every inner, force in nudged {
    not formulas.is_pushed_aside_at(segments, inner + 1, force, formulas.range_of(energies))
  }

  lowest = energies.min() else panic("a chain has images")
  highest = energies.max() else panic("a chain has images")
  range = highest - lowest
  progress = segments.mean_progress()
  prove identical(range, formulas.range_of(energies))
  for inner, force in nudged {
    invariant every done in 0..inner {
      not formulas.is_pushed_aside_at(segments, done + 1, nudged[done], range)
    }

    at = inner + 1
    along = tangent(segments.behind(at), segments.ahead(at))
    sideways = add_scaled(force, along, -dot(force, along))
    if longest(sideways) * progress > range { return false }
  }

  true
}

// An ordinary image feels the real force across the path, and only its springs along it.
pub fn spaced(real: [Vector], behind: Segment, ahead: Segment, spring: F64) -> List<Vector> {
  claim identical(result, formulas.sprung(real, behind, ahead, spring))

  along = tangent(behind, ahead)
  stretch = length(ahead.way) - length(behind.way)
  add_scaled(real, along, spring * stretch - dot(real, along))
}

// A climbing image has no springs, and the real force along the path is reversed.
fn climbing(real: [Vector], behind: Segment, ahead: Segment) -> List<Vector> {
  claim identical(result, formulas.climbing(real, behind, ahead))

  // At a hairpin, the usual tangent can point out of the bend, and the image would drag the band
  // uphill forever. A tangent across the bend lets the real force pull it back.
  along = if is_hairpin(behind, ahead) { across(behind, ahead) } else { tangent(behind, ahead) }
  reversed_along(real, along)
}

fn is_hairpin(behind: Segment, ahead: Segment) -> Bool { dot(behind.way, ahead.way) < 0.0 }

fn reversed_along(real: [Vector], along: [Vector]) -> List<Vector> {
  claim identical(result, formulas.reflected(real, along))

  add_scaled(real, along, -2.0 * dot(real, along))
}

// Returns the path's direction at the image between two segments.
fn tangent(behind: Segment, ahead: Segment) -> List<Vector> {
  claim identical(result, formulas.tangent(behind, ahead))

  share = share_ahead(behind.rise, ahead.rise)
  unit(add_scaled(scaled(behind.way, 1.0 - share), ahead.way, share))
}

fn across(behind: Segment, ahead: Segment) -> List<Vector> {
  claim identical(result, formulas.mean_direction(behind, ahead))

  // Where the path doubles straight back, all that's left of the two directions is their rounding.
  // Climbing along that would stretch a molecule of two atoms, whose shape has only one direction.
  both = add_scaled(unit(behind.way), unit(ahead.way), 1.0)
  if length(both) < 1e-8 { scaled(both, 0.0) } else { unit(both) }
}

// A direction of zero stays zero, so where the path has no tangent, none of the real force is
// hidden.
fn unit(take direction: List<Vector>) -> List<Vector> {
  claim identical(result, formulas.normalized(old direction))

  size = length(direction)
  if size == 0.0 { direction } else { scaled(direction, 1.0 / size) }
}

// Returns how much of the tangent comes from the segment ahead. On a slope it all comes from the
// uphill side, which keeps the band from kinking. At a peak or a dip, it shifts smoothly between
// them.
fn share_ahead(rise_behind: F64, rise_ahead: F64) -> F64 {
  if rise_behind > 0.0 and rise_ahead > 0.0 { return 1.0 }
  if rise_behind < 0.0 and rise_ahead < 0.0 { return 0.0 }
  total = rise_behind.abs() + rise_ahead.abs()
  if total == 0.0 { return 0.5 }
  larger_share = max(rise_behind.abs(), rise_ahead.abs()) / total
  if rise_behind + rise_ahead > 0.0 { larger_share } else { 1.0 - larger_share }
}
