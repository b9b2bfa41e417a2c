// Finds a low-energy route between two arrangements of atoms by the nudged elastic band method.
// The caller keeps the physics, and is asked for energies and forces.

import ./core/chain {
  Chain, Interruption, was_vacated_by_number, is_sample_accounted_for, was_vacated,
}
import ./core/course { Course }
import ./core/freedom { Freedom }
import ./core/geometry { Vector }
import ./core/nudge
import ./core/report { Report }
import ./core/route { RouteReport }
import ./core/settings { BadSetting, ImageLimits, Settings }
import ./core/shake { BadShakeSize }
import ./core/space { BadInput, System }
import ./core/stepper { Stepper }

// A string of arrangements, called images, between two fixed ends.
pub type Band {
  chain: Chain,
  // The atoms that went the long way around the cell when the band was made.
  courses: List<Course>,
  stepper: Stepper = Stepper(),
  freedom: Freedom = Freedom { slides: true, turns: true },
}

pub type RelaxError =
  | bad_setting(BadSetting)
  | interrupted(Interruption)
  // The forces meet the tolerance, but this atom no longer goes the long way around the cell that
  // your path gave it, since it got over half a cell from its place in the next image. Make a new
  // band with more images. A hop of a whole cell needs at least five.
  | off_course(Int)

// Returns a sentence to show a user.
export fn RelaxError.message(self) -> Text {
  match self {
    :bad_setting(setting) => "{setting}"
    :interrupted(reason) => "{reason}"
    :off_course(atom) =>
      "the band has too few images to keep atom {atom} on its way around the cell"
  }
}

// Returns settings that suit electronvolts and angstroms.
export fn default_settings() -> Settings { Settings {} }

// Returns limits of at least 7 images in a hop, and at most 100 in the band.
export fn default_image_limits() -> ImageLimits { ImageLimits {} }

// Spaces `image_count` images evenly along the short way from `start` to `end`, counting those two.
// A route of n hops needs at least 2n + 1, and a band has at most 10,000. Running out of memory
// ends the process.
export fn Band.new(system: System, start: [Vector], end: [Vector], image_count: Int) -> Band
    fails BadInput {
  claim if succeeds {
    images = result.chain.images
    result.freezes(system.frozen)
      and images.size == image_count
      and identical(images[0].positions, start)
      and identical(images[image_count - 1].positions, end)
      and every image in images[..image_count - 1] {
        space.keeps_frozen(result.chain.space.is_frozen, start, image.positions)
      }
  }

  claim if succeeds {
    result.chain.space.has_cell(system.cell) and result.has_no_answers()
  }

  Band.of(Chain.between(system, start, end, image_count))
}

// Starts from a path of the caller's, such as a saved one, or one that steers around another atom.
// It has 3 to 10,000 images.
export fn Band.from_path(system: System, path: [[Vector]]) -> Band fails BadInput {
  claim if succeeds {
    images = result.chain.images
    result.freezes(system.frozen)
      and images.size == path.size
      and every at, image in images { identical(image.positions, path[at]) }
  }

  claim if succeeds {
    result.chain.space.has_cell(system.cell) and result.has_no_answers()
  }

  Band.of(Chain.along(system, path))
}

fn Band.of(take chain: Chain) -> Band {
  claim identical(result.chain, old chain)
    and identical(result.courses, course.long_ways(old chain))

  courses = course.long_ways(chain)
  Band { chain, courses }
}

fn Band.check_course(self) fails RelaxError {
  claim fails == @is_off_course()

  if @courses.first_where(held => not held.is_kept_by(@chain)) is some(lost) {
    fail :off_course(lost.atom)
  }
}

spec fn Band.is_off_course(self) -> Bool {
  any held in @courses { not held.is_kept_by(@chain) }
}

spec fn Band.freezes(self, atoms: [Int]) -> Bool {
  every atom, is_frozen in @chain.space.is_frozen { is_frozen == atoms.has(atom) }
}

spec fn Band.has_no_answers(self) -> Bool {
  every image in @chain.images { image.sample is none }
}

// Gives each free atom of each image between the ends its own random step, of at most `size`. That
// usually takes a path off a hilltop, whether or not a symmetry held it there. A seed always gives
// the same steps.
export fn Band.shake(edit self, size: F64, seed: Int) fails BadShakeSize uses nothing {
  // The ends and the frozen atoms never move, and no image is added or removed.
  claim @chain.keeps_anchors_by_number(old @chain) and identical(@courses, old @courses)

  // No atom moves by more than the size, apart from rounding.
  claim every at, image in @chain.images {
    shake.are_within_reach(old @chain.images[at].positions, image.positions, size)
  }

  // An image keeps its answer if it stays where it was, and otherwise loses it.
  claim every at, image in @chain.images {
    chain.is_kept_or_forgotten(old @chain.images[at], image)
  }

  // It fails just for a size that's out of range. Neither that nor a size of 0 changes anything.
  claim succeeds == (0.0 <= size <= 1e50)
  claim if fails or size == 0.0 { identical(self, old self) }

  shake.check(size)
  if size == 0.0 { return }
  @chain.advance(shake.steps((@chain.images.size - 2) * @chain.space.is_frozen.size, size, seed))

  // The old one would put the change in the forces down to its own last move.
  @stepper = Stepper()
}

// Relaxes the band until its forces meet the tolerance or its steps run out. Another call goes on
// from where this one stopped, even if this one failed.
//
// `potential` gets an image's number, its atoms' positions, and a force of zero for each atom. It
// sets the forces and returns the energy, or returns none to interrupt the call.
export fn Band.relax(
  edit self,
  settings: Settings,
  potential: fn(Int, [Vector], edit [Vector]) -> F64?,
) -> Report fails RelaxError {
  // The ends and the frozen atoms never move, even in what the caller is shown along the way.
  claim @chain.keeps_anchors_by_number(old @chain)
  claim before chain.ask(at, asked) { (old @chain).fits_anchors_by_number(at, asked) }

  // Every answer on record is one that the caller gave for that arrangement.
  claim every image in @chain.images { is_sample_accounted_for(image, old @chain.images) }
  claim never uses chain.call_potential except [chain.ask]

  // Only the forces on the caller's frozen atoms are dropped.
  claim before chain.ask(is_frozen: dropped) { identical(dropped, old @chain.space.is_frozen) }

  // An image keeps its answer until it moves, even if the call fails.
  claim @chain.keeps_answers_by_number(old @chain)

  claim after chain.ask(at, asked) returned answer {
    @chain.has_answer_by_number(at, asked, answer) or was_vacated_by_number(at, asked)
  }

  // The caller isn't asked again about an arrangement until the image that had it has moved.
  claim before chain.ask(positions: asked) {
    every at, image in old @chain.images {
      image.sample is none or image.positions != asked or was_vacated_by_number(at, image.positions)
    }
  }

  claim before chain.ask(positions: asked) {
    after chain.ask(at, earlier) returned _ {
      earlier != asked or was_vacated_by_number(at, earlier)
    }
  }

  // The report is about the band as it now stands, and the forces there bear out its outcome.
  claim if succeeds { result.describes(@chain, settings.min_dip_depth) }
  claim if succeeds {
    result.is_justified(
      @chain,
      nudge.forces(@chain.whole(), settings.spring, @freedom),
      settings.tolerance,
    )
  }

  // A slide or a turn is ignored only if nothing resists it on the path that's returned.
  claim if succeeds { @freedom.suits(@chain) }

  // It doesn't give up early, or go on too long.
  claim if succeeds { Chain.advance.calls.size == result.steps }
  claim if succeeds {
    if result.outcome is :out_of_steps {
      result.steps == settings.max_steps
    } else {
      result.steps <= settings.max_steps
    }
  }

  // Each atom that went the long way around the cell still does so on a finished path.
  claim identical(@courses, old @courses)
  claim if succeeds and result.outcome is not :out_of_steps { not @is_off_course() }

  // It fails only for a setting that's out of range, an answer that was declined or refused, or a
  // path that's off course.
  claim fails == (not settings.is_in_range() or chain.ask failed _ or Band.check_course failed _)

  settings.check() catch setting { fail :bad_setting(setting) }
  var steps = 0
  loop {
    invariant Chain.advance.calls.size == steps
    invariant not chain.ask failed _
    invariant @chain.keeps_anchors_by_number(old @chain)
    invariant every image in @chain.images { is_sample_accounted_for(image, old @chain.images) }
    invariant @chain.keeps_answers_by_number(old @chain)

    invariant after chain.ask(at, asked) returned answer {
      @chain.has_answer_by_number(at, asked, answer) or was_vacated_by_number(at, asked)
    }

    @chain.evaluate(potential) catch reason { fail :interrupted(reason) }
    @freedom.narrow(@chain)
    forces = nudge.forces(@chain.whole(), settings.spring, @freedom)
    is_finished = report.remaining_force(@chain.whole(), forces) <= settings.tolerance
    if is_finished or steps == settings.max_steps {
      if is_finished { @check_course() }
      return Report(@chain, forces, settings, steps)
    }

    prove every image in @chain.images { is_sample_accounted_for(image, old @chain.images) }
    @stepper.relax(edit @chain, forces, settings, @freedom)
    steps += 1
  }
}

// Relaxes the band as a route of single hops. It brings each dip to rest, adds images to each hop
// that has too few, and finds each hop's own pass. A step either adds images or moves them.
//
// `potential` is called as it is by `relax`, and an image's number is its place in the band at that
// time. Another call of either goes on from where this one stopped, even if this one failed.
export fn Band.resolve(
  edit self,
  settings: Settings,
  limits: ImageLimits,
  potential: fn(Int, [Vector], edit [Vector]) -> F64?,
) -> RouteReport fails RelaxError {
  // The ends and the frozen atoms never move, even in what the caller is shown along the way.
  claim @chain.keeps_anchors(old @chain)
  claim before chain.ask(positions: asked) { (old @chain).fits_anchors(asked) }
  claim @chain.images.size <= max(old @chain.images.size, limits.max_in_band)

  // Every answer on record is one that the caller gave for that arrangement.
  claim every image in @chain.images { is_sample_accounted_for(image, old @chain.images) }
  claim never uses chain.call_potential except [chain.ask]
  claim before chain.ask(is_frozen: dropped) { identical(dropped, old @chain.space.is_frozen) }

  // An image keeps its answer until it moves, and until then the caller isn't asked for it again.
  claim @chain.keeps_answers(old @chain)
  claim after chain.ask(positions: asked) returned _ {
    @chain.has_answer(asked) or was_vacated(asked)
  }

  claim before chain.ask(positions: asked) {
    every image in old @chain.images {
      image.sample is none or image.positions != asked or was_vacated(image.positions)
    }
  }

  claim before chain.ask(positions: asked) {
    after chain.ask(positions: earlier) returned _ { earlier != asked or was_vacated(earlier) }
  }

  // With no steps allowed, nothing is moved or added.
  claim if settings.max_steps == 0 {
    @chain.images.size == old @chain.images.size and every at, image in @chain.images {
      identical(image.positions, old @chain.images[at].positions)
    }
  }

  // The report is about the band as it now stands, and its hops cover the path.
  claim if succeeds { result.describes(@chain, settings.min_dip_depth) }
  claim if succeeds {
    result.outcome.is_first_among(result.hops)
      and every hop in result.hops { hop.is_true_of(@chain, settings.tolerance, limits) }
  }

  claim if succeeds {
    every hop in result.hops { hop.is_relaxed_if_done(@chain, settings, @freedom) }
  }

  // A converged route has a pass in every hop, and no force is left there or in a resting place.
  claim if succeeds and result.outcome is :converged {
    result.is_settled(@chain, settings.tolerance)
  }

  // A slide or a turn is ignored only if nothing resists it on the path that's returned.
  claim if succeeds { @freedom.suits(@chain) }

  // It doesn't give up early, or go on too long.
  claim if succeeds { Stepper.resolve.calls.size == result.steps }
  claim if succeeds {
    if result.outcome is :out_of_steps {
      result.steps == settings.max_steps
    } else {
      result.steps <= settings.max_steps
    }
  }

  // Each atom that went the long way around the cell still does so on a finished path.
  claim identical(@courses, old @courses)
  claim if succeeds and result.outcome is not :out_of_steps { not @is_off_course() }

  // It fails only for a setting that's out of range, which it finds before it asks anything, for an
  // answer that was declined or refused, or for a path that's off course.
  claim fails
    == (not settings.is_in_range()
      or not limits.is_in_range()
      or chain.ask failed _
      or Band.check_course failed _)
  claim before chain.ask { settings.is_in_range() and limits.is_in_range() }

  settings.check() catch setting { fail :bad_setting(setting) }
  limits.check() catch setting { fail :bad_setting(setting) }
  var steps = 0
  loop {
    invariant Stepper.resolve.calls.size == steps

    // This is why nothing is moved or added when no steps are allowed.
    invariant steps > 0 or identical(@chain, old @chain)
    invariant not chain.ask failed _
    invariant @chain.keeps_anchors(old @chain)
    invariant @chain.keeps_answers(old @chain)
    invariant every image in @chain.images { is_sample_accounted_for(image, old @chain.images) }
    invariant after chain.ask(positions: asked) returned _ {
      @chain.has_answer(asked) or was_vacated(asked)
    }

    @chain.evaluate(potential) catch reason { fail :interrupted(reason) }
    @freedom.narrow(@chain)
    hops = route.hops_of(@chain, settings, limits, @freedom)
    is_finished = route.outcome_of(hops) is not :out_of_steps
    if is_finished or steps == settings.max_steps {
      if is_finished { @check_course() }
      return RouteReport(@chain, hops, settings.min_dip_depth, steps)
    }

    spec evaluated = @chain
    prove evaluated.keeps_anchors(old @chain)
    prove every image in evaluated.images { is_sample_accounted_for(image, old @chain.images) }
    prove after chain.ask(positions: asked) returned _ {
      evaluated.has_answer(asked) or was_vacated(asked)
    }

    @stepper.resolve(edit @chain, hops, settings, limits, @freedom)
    proof chain.anchors_carry_over(old @chain, evaluated, @chain)
    steps += 1
  }
}
