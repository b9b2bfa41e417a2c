test "the barriers are measured from the first of the highest images" {
  expect barriers([1.0, 4.0, 2.0]) == Barriers { top: 1, forward: 3.0, backward: 2.0 }
  expect barriers([0.0, 3.0, 3.0, 0.0]) == Barriers { top: 1, forward: 3.0, backward: 3.0 }
  expect barriers([0.0, 1.0, 2.0]) == Barriers { top: 2, forward: 2.0, backward: 0.0 }
}

test "a dip says how hard it is to leave in each direction" {
  expect dips([0.0, 5.0, 2.0, 3.0, 1.0], 0.5)
    == [Dip { image: 2, forward_barrier: 1.0, backward_barrier: 3.0 }]
}

test "a ripple on a dip's floor neither hides it nor makes two of it" {
  expect dips([0.0, 5.0, 2.125, 2.25, 2.0, 4.0, 0.0], 0.5)
    == [Dip { image: 4, forward_barrier: 2.0, backward_barrier: 3.0 }]
}

fn dip_images(energies: [F64], min_depth: F64) -> List<Int> {
  dips(energies, min_depth).map(dip => dip.image)
}

test dip_images {
  [0.0, 1.0, 2.0, 1.0, 0.0], 0.0           => []
  [1.0, 1.0, 1.0], 0.0                     => []
  [3.0, 2.0, 2.0, 1.0], 0.0                => []
  [0.0, 2.0, 1.0, 2.0, 0.0], 1.0           => []
  [1.0, 0.0, 1.0], 0.0                     => [1]
  [0.0, 2.0, 1.0, 1.0, 2.0, 0.0], 0.0      => [2]
  [0.0, 2.0, 1.0, 2.0, 1.0, 2.0, 0.0], 0.5 => [2, 4]
}

type Level = Int where 0 <= it <= 5

test "a valley that's deep enough always has a dip, and a dip is always in one" (
  levels: List<Level>,
  depth: Level,
) {
  found = dip_images(levels.map(level => F64(level)), F64(depth))
  var in_valleys = Set<Int>()
  for left in 0..levels.size {
    for right in left + 2..levels.size {
      floor = levels[left + 1..right].min() else panic("there's an image between them")
      if min(levels[left], levels[right]) - floor <= depth { continue }
      on_floor = found.filter(image => left < image < right and levels[image] == floor)
      expect not on_floor.is_empty()
      in_valleys.extend(on_floor)
    }
  }

  expect in_valleys == Set.of(found)
}

// Fills a dip with water, a level at a time, and returns its depth when it first runs off the end
// of the path or into `is_drain`. The dip is the first of the levels.
fn spilling_depth(levels: [Level], is_drain: fn(Level) -> Bool) -> F64 {
  var water: Int = levels[0]
  while levels.find_where(level => level > water) is some(shore) {
    if levels[1..shore].any(level => is_drain(level)) { break }
    water += 1
  }

  F64(water - levels[0])
}

test "a dip's barriers are the depths at which water would spill out of it" (
  levels: List<Level>,
  depth: Level,
) {
  for dip in dips(levels.map(level => F64(level)), F64(depth) / 2.0) {
    floor = levels[dip.image]
    expect dip.forward_barrier == spilling_depth(levels[dip.image..], level => level < floor)
    expect dip.backward_barrier
      == spilling_depth(levels[..dip.image + 1].reversed(), level => level <= floor)
  }
}
