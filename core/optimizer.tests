import vectors { vec3 }

// Returns the steps that it takes to reach the bottom of a bowl that's a thousand times stiffer one
// way than another, or none if it doesn't get there.
fn steps_to_settle(length_unit: F64, force_unit: F64) -> Int? {
  var optimizer = Optimizer(), at = vec3(1.0, 1.0, 1.0)
  for step in 0..100 {
    if at.length() < 1e-9 { return step }
    force = at.times(vec3(-1.0, -30.0, -1000.0))
    moved = optimizer.step([force * force_unit], 0.2 * length_unit)[0] / length_unit
    expect moved.length() <= 0.2 + 1e-15
    at += moved
  }

  none
}

test "it settles in a narrow bowl in a few short moves, in any units" {
  expect steps_to_settle(each(1.0, 1e-10, 1e20), each(1.0, 1e-20, 1e20)) is some(steps)
    and steps < 40
}

test "it follows a constant force at full speed for as long as it lasts" {
  var optimizer = Optimizer()
  for step in 0..2000 {
    moved = optimizer.step([vec3(3.0, 0.0, 0.0)], 0.25)[0]
    if step > 5 { expect moved.x.is_near(0.25, 1e-15) }
  }
}

test "it rolls off a hilltop, and not onto it" {
  var optimizer = Optimizer(), at = vec3(0.01, 0.0, 0.0)
  for _ in 0..10 { at += optimizer.step([at], 0.2)[0] }
  expect at.x > 1.0
}

test "it recovers from the huge force between atoms that overlap" {
  var optimizer = Optimizer(), apart = 0.01
  for _ in 0..150 {
    apart += optimizer.step([vec3(apart.powi(-13) - apart.powi(-7), 0.0, 0.0)], 0.2)[0].x
    if apart.is_near(1.0, 1e-9) { break }
  }

  expect apart.is_near(1.0, 1e-9)
}
