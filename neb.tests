// Tests odd input and how calls fail. It also has the few helpers that need a band's private
// fields.

import vectors { vec3 }
import ./tests/drawn/crates { Crate }
import ./tests/helpers { band_between, double_well, is_converged_at, left, right }

// Returns the path without evaluating it.
pub fn arrangements_of(band: Band) -> List<List<Vector>> {
  band.chain.images.map(image => image.positions)
}

// Returns a band that never fails for being off course.
pub fn without_courses(take band: Band) -> Band { Band { ..band, courses: [] } }

// Gives a band all that an earlier one remembers through a shake: its courses, and whether
// something has resisted a slide or a turn.
pub fn with_history_of(earlier: Band, take band: Band) -> Band {
  Band { ..band, courses: earlier.courses, freedom: earlier.freedom }
}

test "a bad setting is refused before the caller is asked anything" {
  var band = Crate(1).band(5)
  expect band.relax(
    Settings { spring: 0.0 },
    (_, _, edit _forces) => panic("it was asked"),
  ) fails :bad_setting(:spring)
}

test "a failure has a message that says where it happened" {
  expect RelaxError.bad_setting(:max_move).message() == "the setting max_move is out of range"
  expect RelaxError.interrupted(:declined(3)).message() == "the caller declined to evaluate image 3"
  expect RelaxError.off_course(2).message()
    == "the band has too few images to keep atom 2 on its way around the cell"
  expect BadInput.no_such_atom(9).message() == "there's no atom 9 to freeze"
}

// Returns the message that a band from `left` is refused with.
fn refusal(
  cell: [Vector] = [],
  frozen: [Int] = [],
  end: [Vector] = [right],
  image_count: Int = 7,
) -> Text {
  _ = Band(System { cell, frozen }, [left], end, image_count) catch bad { return bad.message() }
  panic("it was accepted")
}

test "bad input is refused with a message that says what's wrong" {
  edge = vec3(9.0, 0.0, 0.0)
  expect refusal(cell: [edge; 4]) == "the cell has more than three vectors"
  expect refusal(cell: [vec3(F64.nan(), 0.0, 0.0)])
    == "the cell has a number that's NaN or beyond 1e50"
  expect refusal(cell: [edge, edge * 2.0]) == "the cell's vectors aren't independent"
  expect refusal(image_count: 2) == "a path needs at least three images, counting its ends"
  expect refusal(end: [right, edge]) == "image 6 doesn't have as many atoms as the start"
  expect refusal(frozen: [0]) == "atom 0 is frozen, but has moved in image 6"
  expect refusal(end: [left]) == "no free atom moves on the way to image 6"
}

test "physics whose energy is NaN fails at the first image" {
  var band = band_between(left, right, 7)
  expect band.relax(Settings {}, (_, _, edit _forces) => F64.nan()) fails :interrupted(
    :unusable_answer(0)
  )
  expect RelaxError.interrupted(:unusable_answer(0)).message()
    == "image 0 has an energy or a force that's NaN or beyond 1e50"
}

// Relaxes the well beside a second atom, which adds no energy but is given a force.
fn relax_with_bystander(frozen: [Int]) -> Report {
  bystander = vec3(5.0, 5.0, 5.0)
  var band = Band(System { cell: [], frozen }, [left, bystander], [right, bystander], 7)
  band.relax(Settings {}, (_, at, edit forces) => {
    forces[1] = vec3(1.0, 2.0, 3.0)
    double_well(at[0], edit forces[0])
  })
}

test "an atom may be listed twice as frozen" {
  found = relax_with_bystander([1, 1])
  expect found == relax_with_bystander([1])
    and is_converged_at(found, 1.0, 0.0)
    and found.steps == 0
}
