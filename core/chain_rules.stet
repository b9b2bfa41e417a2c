// The terms for claims about a chain's anchors, which are its ends and its frozen atoms, and about
// the caller's answers.
//
// Most come in pairs. Relaxing and shaking add no images, so their claims can follow each image by
// its number, and use the term that ends in `_by_number`. Resolving renumbers the images as it adds
// more, so its claims use the other, which only asks that there's some such image.

part of chain

// Says that each image has the same anchors as the other chain's of that number, bit for bit.
pub spec fn Chain.keeps_anchors_by_number(self, other: Chain) -> Bool {
  last = @images.size - 1
  identical(@space, other.space)
    and @images.size == other.images.size
    and identical(@images[0].positions, other.images[0].positions)
    and identical(@images[last].positions, other.images[last].positions)
    and every image in 0..@images.size {
      keeps_frozen(@space.is_frozen, other.images[image].positions, @images[image].positions)
    }
}

// Says that this chain has the other's ends and frozen atoms, bit for bit, and no fewer images.
pub spec fn Chain.keeps_anchors(self, other: Chain) -> Bool {
  identical(@space, other.space)
    and @images.size >= other.images.size
    and identical(@images[0].positions, other.images[0].positions)
    and identical(
      @images[@images.size - 1].positions,
      other.images[other.images.size - 1].positions,
    )
    and every image in @images { other.fits_anchors(image.positions) }
}

pub proof fn anchors_carry_over(first: Chain, second: Chain, third: Chain) {
  require second.keeps_anchors(first), third.keeps_anchors(second)

  claim third.keeps_anchors(first)
}

// Says that image number `image` could take this arrangement, and no end or frozen atom would move.
pub spec fn Chain.fits_anchors_by_number(self, image: Int, positions: [Vector]) -> Bool {
  0 <= image < @images.size
    and keeps_frozen(@space.is_frozen, @images[image].positions, positions)
    and (0 < image < @images.size - 1 or identical(positions, @images[image].positions))
}

// Says that an arrangement has its frozen atoms just where one of the images does.
pub spec fn Chain.fits_anchors(self, positions: [Vector]) -> Bool {
  any image in @images { keeps_frozen(@space.is_frozen, image.positions, positions) }
}

// Says that image number `image` has this arrangement, and this answer for it.
pub spec fn Chain.has_answer_by_number(
  self,
  image: Int,
  positions: [Vector],
  answer: Sample,
) -> Bool {
  0 <= image < @images.size
    and identical(@images[image].positions, positions)
    and @images[image].sample is some(sample)
    and identical(sample, answer)
}

// Says that some image has this arrangement, and an answer for it.
pub spec fn Chain.has_answer(self, positions: [Vector]) -> Bool {
  any image in @images {
    image.sample is not none and identical(image.positions, positions)
  }
}

// Says that some step has left image number `image` in another arrangement than this one.
pub spec fn was_vacated_by_number(image: Int, positions: [Vector]) -> Bool {
  any Chain.advance(moved) returned _ { moved.is_away(image, positions) }
}

spec fn Chain.is_away(self, image: Int, positions: [Vector]) -> Bool {
  0 <= image < @images.size and @images[image].positions != positions
}

// Says that some move has left no image with an answer for this arrangement.
pub spec fn was_vacated(positions: [Vector]) -> Bool {
  any Chain.advance_between(moved) returned _ { not moved.has_answer(positions) }
}

// Says that each of the other chain's answers is still on the same image, unless that has moved.
pub spec fn Chain.keeps_answers_by_number(self, other: Chain) -> Bool {
  @images.size == other.images.size and every at, image in other.images {
    image.sample is none
      or identical(@images[at], image)
      or was_vacated_by_number(at, image.positions)
  }
}

// Says that each of the other chain's answers is still here, unless its image has moved.
pub spec fn Chain.keeps_answers(self, other: Chain) -> Bool {
  every image in other.images {
    image.sample is none or @has_answer(image.positions) or was_vacated(image.positions)
  }
}

// Says that an image's sample was already known for its arrangement, or that the caller has since
// given it.
pub spec fn is_sample_accounted_for(image: Image, known: [Image]) -> Bool {
  if image.sample is some(sample) {
    (any twin in known {
      is_same(twin.positions, image.positions) and identical(twin.sample, image.sample)
    })
      or (any ask(positions: asked) returned answer {
        is_same(asked, image.positions) and identical(answer, sample)
      })
  }
}

// Unlike `==`, this is true of an arrangement and itself even if it holds a NaN.
spec fn is_same(a: [Vector], b: [Vector]) -> Bool { identical(a, b) or a == b }

// Says that each sample here is on an image that the other chain has too.
pub spec fn Chain.has_only_samples_of(self, other: Chain) -> Bool {
  every image in @images {
    image.sample is none or any twin in other.images { identical(twin, image) }
  }
}

// Says that an image is as it was, or has moved and lost its sample.
pub spec fn is_kept_or_forgotten(before: Image, after: Image) -> Bool {
  identical(after, before) or (after.positions != before.positions and after.sample is none)
}

// Says that each atom is where the other chain has it, or has made just one of the moves from
// there.
spec fn Chain.is_moved_by(self, moves: [Vector], other: Chain) -> Bool {
  @images.size == other.images.size and every at, image in @images {
    from = other.images[at].positions
    from.size == image.positions.size and every atom, position in image.positions {
      identical(position, from[atom])
        or any move in moves { identical(position, from[atom] + move * 1.0) }
    }
  }
}
