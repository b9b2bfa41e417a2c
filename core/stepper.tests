import ./freedom { held }
import ./nudge
import ./smoother { zigzagging }

// Takes a step from a path with a zigzag of this size, and says whether that step smoothed it.
fn Stepper.smooths(edit self, size: F64, resolves: Bool) -> Bool {
  (settings, limits) = (Settings {}, ImageLimits {})
  var chain = zigzagging(size)
  if resolves {
    @resolve(edit chain, route.hops_of(chain, settings, limits, held), settings, limits, held)
  } else {
    @relax(edit chain, nudge.forces(chain.whole(), settings.spring, held), settings, held)
  }

  self is :smoothing(_)
}

test "once smoothing has ended, it never starts again" {
  resolves = each(false, true)
  var stepper = Stepper()
  expect [1.0, 0.5, 0.2, 1.0].map(size => stepper.smooths(size, resolves))
    == [true, true, false, false]
}
