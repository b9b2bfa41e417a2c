// The nudged forces as the papers and NOTES.md give them, one image at a time. None of this is
// built. `nudge.forces` is proved to match it bit for bit, so keep the two apart: if they shared a
// helper, a slip in it would change both. They share only `dot`, `longest` and `total`, from
// geometry.stet.
//
// A proof's lists can be longer than `Size.max_items()`, so it's tested for here. The code's can't.

import ./chain { Section }
import ./geometry { Vector, plus, times }
import ./profile { has_pass, is_pass_at, is_summit_at }
import ./segment { Segment, Segments }

pub spec fn forces(section: Section, segments: Segments, spring: F64) -> [[Vector]] {
  energies = section.energies()
  range_list(1, segments.from_start.size)
    .map(image => force_on(section, energies, segments, spring, image))
}

// Returns the segments behind and ahead of an image, or none if it isn't between the ends.
spec fn sides_of(segments: Segments, image: Int) -> (Segment, Segment)? {
  outgoing = segments.from_start
  incoming = if segments.from_finish.size > 0 { segments.from_finish } else { outgoing }
  if 0 < image < min(incoming.size, outgoing.size) {
    (incoming[image - 1], outgoing[image])
  } else {
    none
  }
}

pub spec fn force_on(
  section: Section,
  energies: [F64],
  segments: Segments,
  spring: F64,
  image: Int,
) -> [Vector] {
  (behind, ahead) = sides_of(segments, image) else return []
  real = real_force_on(section, image)
  may_climb = has_pass(energies) and is_in_valley(section, energies, segments, spring)
  if is_pass_at(energies, image) and (may_climb or turns_back(behind, ahead)) {
    climbing(real, behind, ahead)
  } else if may_climb
      and (is_summit_at(energies, image) or rivals_pass(energies, image, real, behind, ahead)) {
    reflected(real, mean_direction(behind, ahead))
  } else {
    sprung(real, behind, ahead, spring)
  }
}

spec fn rivals_pass(
  energies: [F64],
  image: Int,
  real: [Vector],
  behind: Segment,
  ahead: Segment,
) -> Bool {
  0 <= image < energies.size and any pass in 0..energies.size {
    is_pass_at(energies, pass)
      and could_rise_by(energies[pass] - energies[image], real, behind, ahead)
  }
}

pub spec fn could_rise_by(height: F64, real: [Vector], behind: Segment, ahead: Segment) -> Bool {
  opaque
  behind.rise > 0.0
    and ahead.rise <= 0.0
    and max(dot(real, behind.way), -dot(real, ahead.way)) / 3.0 + min(behind.rise, -ahead.rise)
      > height
}

pub spec fn real_force_on(section: Section, image: Int) -> [Vector] {
  if section.images.get(image)?.sample is some(sample) { sample.forces } else { [] }
}

pub spec fn sprung_force_on(
  section: Section,
  segments: Segments,
  spring: F64,
  image: Int,
) -> [Vector] {
  (behind, ahead) = sides_of(segments, image) else return []
  sprung(real_force_on(section, image), behind, ahead, spring)
}

// No sideways force, times the mean progress between images, is over the range of the energies.
pub spec fn is_in_valley(
  section: Section,
  energies: [F64],
  segments: Segments,
  spring: F64,
) -> Bool {
  every inner in 0..segments.from_start.size - 1 {
    force = sprung_force_on(section, segments, spring, inner + 1)
    not is_pushed_aside_at(segments, inner + 1, force, range_of(energies))
  }
}

pub spec fn is_pushed_aside_at(
  segments: Segments,
  image: Int,
  force: [Vector],
  range: F64,
) -> Bool {
  (behind, ahead) = sides_of(segments, image) else return false
  is_pushed_aside(force, behind, ahead, mean_progress(segments.from_start), range)
}

spec fn is_pushed_aside(
  force: [Vector],
  behind: Segment,
  ahead: Segment,
  progress: F64,
  range: F64,
) -> Bool {
  opaque
  along = tangent(behind, ahead)
  sideways = plus(force, along, -dot(force, along))
  sideways.size <= Size.max_items() and geometry.longest(sideways) * progress > range
}

pub spec fn mean_progress(segments: [Segment]) -> F64 {
  if segments.size > Size.max_items() { return F64.nan() }
  segments.map(segment => norm(segment.way)).sum() / F64(segments.size)
}

pub spec fn range_of(energies: [F64]) -> F64 {
  if energies.size > Size.max_items() { return F64.nan() }
  (energies.max() else 0.0) - (energies.min() else 0.0)
}

// F - (F·t) t + k (|ahead| - |behind|) t
pub spec fn sprung(real: [Vector], behind: Segment, ahead: Segment, spring: F64) -> [Vector] {
  opaque
  along = tangent(behind, ahead)
  plus(real, along, spring * (norm(ahead.way) - norm(behind.way)) - dot(real, along))
}

pub spec fn climbing(real: [Vector], behind: Segment, ahead: Segment) -> [Vector] {
  opaque
  reflected(
    real,
    if turns_back(behind, ahead) { mean_direction(behind, ahead) } else { tangent(behind, ahead) },
  )
}

spec fn turns_back(behind: Segment, ahead: Segment) -> Bool { dot(behind.way, ahead.way) < 0.0 }

// F - 2 (F·t) t
pub spec fn reflected(real: [Vector], along: [Vector]) -> [Vector] {
  opaque
  plus(real, along, -2.0 * dot(real, along))
}

pub spec fn tangent(behind: Segment, ahead: Segment) -> [Vector] {
  opaque
  weight = weight_ahead(behind.rise, ahead.rise)
  normalized(plus(times(behind.way, 1.0 - weight), ahead.way, weight))
}

// The segment toward the higher neighbor has all the weight on a slope. Elsewhere it has the larger
// of the two changes in energy, as a share of both.
pub spec fn weight_ahead(rise_behind: F64, rise_ahead: F64) -> F64 {
  both = rise_behind.abs() + rise_ahead.abs()
  larger = max(rise_behind.abs(), rise_ahead.abs())
  if rise_behind > 0.0 and rise_ahead > 0.0 {
    1.0
  } else if rise_behind < 0.0 and rise_ahead < 0.0 {
    0.0
  } else if both == 0.0 {
    0.5
  } else if rise_behind + rise_ahead > 0.0 {
    larger / both
  } else {
    1.0 - larger / both
  }
}

pub spec fn mean_direction(behind: Segment, ahead: Segment) -> [Vector] {
  opaque
  both = plus(normalized(behind.way), normalized(ahead.way), 1.0)
  if norm(both) < 1e-8 { times(both, 0.0) } else { normalized(both) }
}

pub spec fn without_slide(way: [Vector]) -> [Vector] {
  if way.size > Size.max_items() { return [] }
  mean = geometry.total(way) / F64(way.size)
  way.map(part => part - mean)
}

pub spec fn normalized(a: [Vector]) -> [Vector] {
  opaque
  if norm(a) == 0.0 { a } else { times(a, 1.0 / norm(a)) }
}

pub spec fn norm(a: [Vector]) -> F64 { dot(a, a).sqrt() }

spec fn dot(a: [Vector], b: [Vector]) -> F64 {
  if a.size == b.size and a.size <= Size.max_items() { geometry.dot(a, b) } else { F64.nan() }
}
