import vectors { vec3 }
import ./freedom { held }
import ./space { System }

// Atom 0 goes along x in steps of 1, against a force of 1. Atom 1 ends where it starts, and has
// these places along y, to which it's tied with the given stiffness.
fn chain_with(places: [F64], stiffness: F64 = 1.0) -> Chain {
  path = List.filled_by(places.size, at => [vec3(F64(at), 0.0, 0.0), vec3(0.0, places[at], 0.0)])
  var chain = Chain.along(System { cell: [], frozen: [] }, path.map(positions => positions[..]))
  chain.evaluate((_, at, edit forces) => {
    forces[0].x = -1.0
    forces[1] = at[1] * -stiffness
    at[0].x + stiffness * at[1].length_squared() / 2.0
  })

  chain
}

pub fn zigzagging(size: F64, stiffness: F64 = 1.0) -> Chain {
  chain_with([0.0, size, -size, size, 0.0], stiffness)
}

fn Smoother.goes_on(edit self, chain: Chain) -> Bool { @step(chain, Settings {}, held) is not none }

test "on a rough path, an atom that gets nowhere follows its force, and the other keeps its place" {
  var smoother = Smoother()
  moves = smoother.step(zigzagging(1.0), Settings {}, held) else panic("it's rough")
  expect [0, 2, 4].all(at => moves[at] == Vector.zero())
  expect moves[1].y < 0.0 and moves[3].y > 0.0 and moves[5].y < 0.0
}

test "an atom that steps far aside and comes back doesn't make a path rough" {
  var smoother = Smoother()
  expect not smoother.goes_on(chain_with([0.0, 3.0, 5.0, 3.0, 0.0]))
}

test "it takes more of a zigzag to start smoothing than to go on" {
  var unstarted = Smoother(), smoother = Smoother()
  expect not unstarted.goes_on(zigzagging(0.5))
  expect [1.0, 0.5, 0.2].map(size => smoother.goes_on(zigzagging(size))) == [true, true, false]
}

test "smoothing ends though the zigzag stays" {
  var unresisted = Smoother(), smoother = Smoother()
  expect not unresisted.goes_on(zigzagging(1.0, 0.0))
  for step in 0..=200 { expect smoother.goes_on(zigzagging(1.0)) == (step < 200) }
}
