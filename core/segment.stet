// A path as its tangents and springs see it, with only the motion that's progress along the route.

import ./chain { Section }
import ./formulas
import ./freedom { Freedom }
import ./geometry { Vector, length }
import ./slide
import ./turn { Body, End }

// The way from one image to the next, and how much the energy rises along it.
pub data Segment { way: List<Vector>, rise: F64 }

// The segments of a whole path. Where a turn is left out, the images at a segment's two ends face
// different ways, so each sees it differently. Otherwise `from_finish` is empty.
pub type Segments {
  pub readonly from_start: List<Segment>,
  pub readonly from_finish: List<Segment>,
} where from_finish.size == 0 or from_finish.size == from_start.size

// Leaves out any slide or turn that `freedom` allows. The section has to be evaluated.
pub fn Segments.new(section: Section, freedom: Freedom) -> Segments {
  claim identical(result.from_start, seen_from(section, freedom, :start))
  claim if freedom.turns {
    identical(result.from_finish, seen_from(section, freedom, :finish))
  } else {
    result.from_finish.is_empty()
  }

  Segments {
    from_start: seen_from(section, freedom, :start),
    from_finish: if freedom.turns { seen_from(section, freedom, :finish) } else { [] },
  }
}

// Takes segments that are the same from both ends.
pub fn Segments.of(take segments: List<Segment>) -> Segments {
  Segments { from_start: segments, from_finish: [] }
}

pub fn Segments.count(self) -> Int { @from_start.size }

// Returns the segment that leads to an image, as that image sees it.
pub fn Segments.behind(self, image: Int) -> read Segment {
  if @from_finish.is_empty() { @from_start[image - 1] } else { @from_finish[image - 1] }
}

// Returns the segment that leaves an image, as that image sees it.
pub fn Segments.ahead(self, image: Int) -> read Segment { @from_start[image] }

// Returns the spacing that the springs see. `chain.mean_spacing` is that of the atoms' whole
// motion.
pub fn Segments.mean_progress(self) -> F64 {
  claim identical(result, formulas.mean_progress(@from_start))

  @from_start.map(segment => length(segment.way)).sum() / F64(@count())
}

// Returns each segment as it is for the image at one of its ends. Only a turn makes the two differ.
pub fn seen_from(section: Section, freedom: Freedom, end: End) -> List<Segment> {
  claim result.size == section.images.size - 1 and every at, segment in result {
    (from, to) = (section.images[at], section.images[at + 1])
    way = section.space.way(from.positions, to.positions)
    unslid = if freedom.slides { formulas.without_slide(way) } else { way }
    is_shape_change = Body.of(section.space, (if end is :start { from } else { to }).positions)
        is some(body)
      and identical(segment.way, body.shape_change(unslid, end))
    (if freedom.turns { is_shape_change } else { identical(segment.way, unslid) })
      and identical(segment.rise, section.energies()[at + 1] - section.energies()[at])
  }

  energies = section.energies()
  List.filled_by(energies.size - 1, at => {
    var way = section.way_after(at)
    if freedom.slides { way = slide.removed_from(way) }
    if freedom.turns {
      positions = section.images[if end is :start { at } else { at + 1 }].positions
      body = Body.of(section.space, positions) else panic("a chain that's free to turn has room to")
      way = body.shape_change(way, end)
    }

    Segment { way, rise: energies[at + 1] - energies[at] }
  })
}
