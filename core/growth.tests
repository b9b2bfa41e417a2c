import ./profile { Barriers }

// `ends` has the images that divide the path, with the band's own ends.
fn plan(ends: [Int], distances: [F64], min_per_hop: Int, max_in_band: Int) -> List<Int> {
  hops = List.filled_by(ends.size - 1, at => Hop {
    first: ends[at],
    last: ends[at + 1],
    barriers: Barriers { top: ends[at], forward: 0.0, backward: 0.0 },
    remaining_force: 0.0,
    outcome: :out_of_steps,
  })

  additions(hops, distances, ImageLimits { min_per_hop, max_in_band })
}

const even = [0.0, 1.0, 2.0, 3.0, 4.0, 5.0, 6.0]

test "a short hop gets just enough, and one that has enough gets none" {
  expect plan([0, 2, 6], even, 5, each(9, 100, Int.max_value())) == [1, 1, 0, 0, 0, 0]
  expect plan([0, 1, 6], even, 4, 100) == [2, 0, 0, 0, 0, 0]
}

test "images go where the spacing is widest" {
  expect plan([0, 3], [0.0, 1.0, 4.0, 6.0], 7, 100) == [0, 2, 1]
}

test "a band at or over the limit gets none" {
  expect plan([0, 2, 6], even, 7, each(3..=7)) == [0, 0, 0, 0, 0, 0]
}

test "what room there is goes to the hops with the fewest" {
  expect plan([0, 4, 5, 6], even, each(7, Int.max_value()), 11) == [0, 0, 0, 0, 2, 2]
}
