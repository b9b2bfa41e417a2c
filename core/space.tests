import vectors { vec3 }

// Two atoms on a wire that repeats every 4.1, of which the first is frozen.
fn wire() -> Space {
  Space(System { cell: [vec3(4.1, 0.0, 0.0)], frozen: [0] }, 2)
}

fn at(frozen: F64, free: F64) -> List<Vector> { [vec3(frozen, 0.0, 0.0), vec3(free, 0.0, 0.0)] }

test "the way between arrangements crosses the edge, and leaves out frozen atoms" {
  way = wire().way(at(2.0, 0.5), at(2.001, 3.6))
  expect way[0] == Vector.zero() and way[1].x.is_near(-1.0, 1e-12)
}

test "a move leaves frozen atoms alone" {
  expect wire().moved(at(2.0, 0.5), at(1.0, -2.0), 0.5) == at(2.0, -0.5)
}

test "a bad system is refused" {
  atom = each(-1, 2)
  expect Space(System { cell: [], frozen: [0, atom] }, 2) fails :no_such_atom(atom)
  expect Space(System { cell: [Vector.zero()], frozen: [] }, 2) fails :bad_cell(:flat)
}

test "a bad arrangement is refused" {
  expect wire().check_arrangement([Vector.zero()], 4) fails :wrong_atom_count(4)
  expect wire()
    .check_arrangement(at(0.0, each(F64.nan(), -F64.infinity(), 1e51)), 4) fails :unusable_position(
      AtomInImage { image: 4, atom: 1 }
    )
}

test "a frozen atom may be rounded or wrapped, but not moved" {
  expect wire().check_frozen(at(2.0, 0.5), at(each(2.0, 2.00001, 6.1), 1.5), 4, 1.0) succeeds
  expect wire()
    .check_frozen(at(2.0, 0.5), at(2.01, 1.5), 4, each(0.0, 1.0)) fails :frozen_atom_moves(
      AtomInImage { image: 4, atom: 0 }
    )
}

test "a move by whole cells is no move" {
  expect wire().check_move(at(2.0, 0.3), at(2.0, each(0.3, 4.4, -7.9)), 4) fails :nothing_moves(4)
}
