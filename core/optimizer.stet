// Turns forces into moves by L-BFGS over the whole band, as in Sheppard, Terrell and Henkelman,
// J. Chem. Phys. 128, 134106 (2008).
//
// The nudged forces aren't the gradient of any energy, so there's no line search. Instead it
// forgets what it has learned whenever the forces stop behaving like those in a bowl. Every scale
// is measured from the forces, so it suits any units.

import ./geometry { Vector, add_scaled, dot, length, longest, scaled }

const max_lessons = 20

// With nothing known about the stiffness, the first move is this fraction of the longest allowed.
const first_move = 0.1

// A move went wrong if it made the forces this many times larger.
const max_force_growth = 2.0

// A move is long if it's over this fraction of the longest allowed.
const long_move = 0.25

// Two lessons can come from one bowl if they're symmetric to within this fraction.
const max_asymmetry = 0.1

// Two directions agree if the cosine of the angle between them is above this.
const min_cosine = 0.1

// A move, and the forces that it started from.
data Attempt { moves: List<Vector>, forces: List<Vector> }

// A move, how much the forces fell over it, and the dot product of the two.
data Lesson { moves: List<Vector>, relief: List<Vector>, overlap: F64 }

pub type Optimizer {
  last: Attempt? = none,
  // These are in order, oldest first.
  lessons: List<Lesson> = [],
  // The distance to move for each unit of force, in directions that no lesson covers.
  compliance: F64 = 0.0,
}

pub fn Optimizer.new() -> Optimizer { Optimizer {} }

// Returns how to move each atom, by at most `max_move`. The next call needs the forces after that
// move. The moves are only lent, since that call learns from them, so leave them unchanged.
pub fn Optimizer.step(edit self, take forces: List<Vector>, max_move: F64) -> edit [Vector] {
  require longest(forces) > 0.0

  strongest = longest(forces)
  if @last.take() is some(attempt) {
    @learn(attempt, forces, max_move)
  } else {
    @compliance = first_move * max_move / strongest
  }

  // Under a constant force, the compliance would otherwise double until it overflowed.
  @compliance = min(@compliance, max_move / strongest)

  var moves = @newton_step(forces)
  if not agree(moves, forces) {
    @lessons.clear()
    moves = scaled(forces, @compliance)
  }

  farthest = longest(moves)
  if farthest > max_move { moves = scaled(moves, max_move / farthest) }
  @last = Attempt { moves, forces }
  (@last else panic("it was just set")).moves
}

fn Optimizer.learn(edit self, take attempt: Attempt, forces: [Vector], max_move: F64) {
  (before, after) = (length(attempt.forces), length(forces))
  relief = add_scaled(attempt.forces, forces, -1.0)

  // A few such moves in a row can carry an image past its neighbor, and fold the band. All three
  // tests are needed: without the first two a band takes more steps, and without the last it's slow
  // to settle in a narrow bowl, where a good move can raise the forces.
  is_running_away = after > before
    and longest(attempt.moves) > long_move * max_move
    and not @fits_last_lesson(attempt.moves, relief)
  if agree(attempt.moves, relief) and after < max_force_growth * before and not is_running_away {
    overlap = dot(attempt.moves, relief)
    @compliance = overlap / dot(relief, relief)
    @lessons.push(Lesson { moves: attempt.moves, relief, overlap })
    if @lessons.size > max_lessons { _ = @lessons.remove(0) }
  } else {
    // Where the force hardly changes, the moves double until they reach the limit.
    @compliance *= 2.0

    // A band that has shrunk to a point makes no move and gets no relief, and 0 / 0 is NaN.
    change = length(relief)
    if change > 0.0 {
      @compliance = min(@compliance, length(attempt.moves) / change)
    }

    @lessons.clear()
  }
}

// In a bowl, each of two moves relieves the force along the other by the same amount.
fn Optimizer.fits_last_lesson(self, moves: [Vector], relief: [Vector]) -> Bool {
  lesson = @lessons.last() else return true
  asymmetry = (dot(lesson.moves, relief) - dot(moves, lesson.relief)).abs()
  asymmetry <= max_asymmetry * (lesson.overlap * dot(moves, relief)).sqrt()
}

// Returns the move that would cancel the forces if the lessons held everywhere.
fn Optimizer.newton_step(self, forces: [Vector]) -> List<Vector> {
  var moves = copy forces, shares = List.filled(@lessons.size, 0.0)
  for at, lesson in reverse @lessons {
    shares[at] = dot(lesson.moves, moves) / lesson.overlap
    moves = add_scaled(moves, lesson.relief, -shares[at])
  }

  moves = scaled(moves, @compliance)
  for at, lesson in @lessons {
    correction = shares[at] - dot(lesson.relief, moves) / lesson.overlap
    moves = add_scaled(moves, lesson.moves, correction)
  }

  moves
}

fn agree(a: [Vector], b: [Vector]) -> Bool { dot(a, b) > min_cosine * length(a) * length(b) }
