// Tests how calls fail, and has the few helpers that tests/drawn needs from inside a band.

import ./tests/drawn/crates { Crate }

// Returns the path without evaluating it.
pub fn arrangements_of(band: Band) -> List<List<Vector>> {
  band.chain.images.map(image => image.positions)
}

// Returns a band that never fails for being off course.
pub fn without_courses(take band: Band) -> Band { Band { ..band, courses: [] } }

// Gives a band all that an earlier one remembers through a shake: its courses, and whether
// something has resisted a slide or a turn.
pub fn with_history_of(earlier: Band, take band: Band) -> Band {
  Band { ..band, courses: earlier.courses, freedom: earlier.freedom }
}

test "a bad setting is refused before the caller is asked anything" {
  var band = Crate(1).band(5)
  expect band.relax(
    Settings { spring: 0.0 },
    (_, _, edit _forces) => panic("it was asked"),
  ) fails :bad_setting(:spring)
}

test "a failure has a message that says where it happened" {
  expect RelaxError.bad_setting(:max_move).message() == "the setting max_move is out of range"
  expect RelaxError.interrupted(:declined(3)).message() == "the caller declined to evaluate image 3"
  expect RelaxError.off_course(2).message()
    == "the band has too few images to keep atom 2 on its way around the cell"
  expect BadInput.no_such_atom(9).message() == "there's no atom 9 to freeze"
}
