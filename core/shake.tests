test "a size is allowed from 0 to 1e50" {
  expect check(each(-0.0, 0.0, 5e-324, 0.1, 1e50)) succeeds
  expect check(
    each(-5e-324, -0.1, 1e50.nextafter(1e51), F64.nan(), F64.infinity(), -F64.infinity())
  ) fails BadShakeSize { .. }
}

test "steps fill the ball evenly, and none leaves it" (seed: Int) {
  found = steps(4000, 2.0, seed)
  expect found.size == 4000 and found.all(step => step.length() <= 2.0)

  // Each of these regions is an eighth of the ball. The margin is over seven standard deviations.
  expect 350 < found.count(step => step.length() < 1.0) < 650
  var octants = [0; 8]
  for step in found {
    octants[Int(step.x > 0.0) + 2 * Int(step.y > 0.0) + 4 * Int(step.z > 0.0)] += 1
  }

  expect octants.all(count => 350 < count < 650)
}

test "different seeds give different steps, whichever bits they differ in" {
  seeds: List<Int> = [0, -1, -2, 3, Int.min_value(), Int.max_value()]
  all = (seeds + List.filled_by(63, bit => 1 << bit)).flat_map(seed => steps(3, 0.1, seed))
  expect all.all(step => all.count(other => other == step) == 1)
}

// These were worked out apart from the library, by xoshiro256** in Python. A caller may have noted
// a seed, so they mustn't change.
test "a seed gives the same steps on every run" {
  expect steps(2, 0.1, 1) == [
    vec3(0.0405843666317701, 0.004087323987771385, 0.014821140003944501),
    vec3(-0.02173427959161911, 0.0394356833119923, -0.07128559265111277),
  ]

  expect steps(1, 0.1, -1)
    == [vec3(0.011978540810104233, 0.053487015924953245, 0.0014593333388576825)]
}
