# neb
A library for C that finds a low-energy route between two arrangements of atoms, by the climbing-image nudged elastic band method. Your program supplies energies and forces. You get back the path, the barrier in each direction, and any dips where the atoms might rest on the way. It can also break a route into its single hops, each with its own barriers.

## Build it, and run the example
hosts/c/vacancy.c finds the barrier to a vacancy's hop in copper, which is 0.747 eV in its model. The physics is in copper.h, beside it.

    stet release neb.stet --lib c -o out
    cc -O2 -iquote out hosts/c/vacancy.c out/neb_rt.c out/libneb.a -pthread -lm -o out/vacancy
    out/vacancy

## Use it
Compile this in the same way. It prints `1.000 forward, 1.000 back`.

```c
#include <stdio.h>
#include "neb.h"

// One atom in a bent valley. The forces arrive as zeros.
static neb_F64OrNone valley(void *context, int64_t image, neb_Vec3F64Slice at,
                            neb_MutableVec3F64Slice forces) {
  double x = at.data[0].x, well = x * x - 1, wall = at.data[0].y + well;
  forces.data[0] = (neb_Vec3F64){-4 * x * well - 20 * x * wall, -10 * wall, 0};
  return (neb_F64OrNone){.is_some = true, .value = well * well + 5 * wall * wall};
}

int main(void) {
  neb_Vec3F64 start[] = {{-1, 0, 0}}, end[] = {{1, 0, 0}};
  neb_System system = {0};  // Nothing repeats, and no atom is frozen.
  neb_BandOrBadInput band =
      neb_Band_new(&system, (neb_Vec3F64Slice){start, 1}, (neb_Vec3F64Slice){end, 1}, 7);
  if (band.kind != neb_BandOrBadInput_ok) return 1;

  neb_Settings settings = neb_default_settings();
  neb_ReportOrRelaxError report = neb_Band_relax(&band.ok, &settings, valley, NULL);
  neb_drop_Band(&band.ok);
  if (report.kind != neb_ReportOrRelaxError_ok) return 1;

  if (report.ok.outcome == neb_Outcome_converged) {
    printf("%.3f forward, %.3f back\n", report.ok.barriers.forward, report.ok.barriers.backward);
  }
  neb_drop_Report(&report.ok);
}
```

out/neb.h documents every field and failure.

- **The system** has a cell vector for each direction that repeats, at any angles, and a list of frozen atoms.
- **`neb_Band_new`** strings images along a straight line, the short way. Bring both ends to rest first. If the line would pass through another atom, or you have a saved path, use **`neb_Band_from_path`**.
- **Use enough images.** About seven suit one hop, counting the ends. Several hops need an inner image for each hump and each dip, so *n* hops need at least 2*n* + 1 images: five for two hops, and seven for three. If the humps are unequal, use at least 4*n* + 1, and more if one is very low or a dip is shallow.
- **A band has at most 10,000 images.** A count or a path with more is refused. Running out of memory still ends the process, and a band needs up to about 1.3 KB for each atom of each image.
- **A hop of a whole cell needs at least five images,** unless you resolve it. The way from one image to the next is always the short one, so no atom may get over half a cell from its place in the next image. If your path takes an atom the long way, and the band settles on one that doesn't, the call fails with `off_course`. Make a new band with more images.
- **A crystal needs no frozen atom,** if your forces add up to zero. The band then doesn't count a shift of all the atoms as progress. If noise leaves a net force of 1% of the largest force or more, subtract it, or freeze an atom far from the route. Otherwise about 3% of our test routes over unequal humps drift or fold back, and such a band can say `converged`.
- **Nor does a molecule,** with or without a cell. If your forces exert no torque, the band doesn't count a turn of the whole molecule as progress, and finds the barrier of its change of shape. If they resist a turn, it counts, and has its barrier. Every turn counts once a torque about any axis, or a net force, reaches 1% of the largest force. So subtract those if they're noise, or freeze three atoms that aren't in a line, or the band can be `converged` with its humps missed. In a cell, no atom may be over half a cell from the molecule's center, and one that's longer than half the cell should be given whole, and not wrapped.
- **`neb_Band_relax`** can be called again to go on, as with a tighter tolerance. To log or save progress, call it with a small `max_steps`, since a call that fails returns no path. To interrupt it, return `.is_some = false`. No answer that you gave is lost.
- **Check the outcome.** `converged` means that the forces meet the tolerance and the top image is above both ends. Given enough images, the barriers are then those of a pass, unless the top is on a hilltop, as below. `out_of_steps` means that some force is still too large, and `no_pass` that the forces are small but no image is above both ends.
- **With too few images, `converged` needn't mean a pass.** The forces vanish in a resting place too, and say nothing of what lies between images. Two hops in a line through the example's copper, with three images and nothing frozen, are `converged` at 0.0001 eV, with the middle image in the resting place and both humps of 0.747 eV missed. If you don't know how many hops a route has, resolve it into hops, as below, or run it again with more images, and compare.
- **A band can be `converged` on a hilltop** that a bent path would avoid, since the forces vanish there too. It's likely if the straight line lies in a mirror plane or along an axis, where nothing pushes the images off it. But it can also happen with no symmetry at all: one lopsided test hill is `converged` at 1.249, where its passes take 0.675 and 0.791. To check, shake the band with a few seeds, as below, and compare. Where there's no symmetry, a tolerance of 0.001 or another count of images can show it too.
- **On a failure,** `neb_BadInput_message` and `neb_RelaxError_message` say what was wrong.

| Setting | Default | What it is |
|-|-|-|
| `tolerance` | 0.01 eV/Å | The largest force that may be left on any one atom |
| `spring` | 5 eV/Å² | The springs' stiffness. It works best near that of your material |
| `max_move` | 0.2 Å | The farthest that an atom moves in one step |
| `min_dip_depth` | 0.01 eV | A dip has to be deeper than this to be reported |
| `max_steps` | 1000 | The most steps in one call |

Other units work if you convert these. The method finds a pass near its starting path, which needn't be the lowest one, and can miss a hump or a dip that falls between two images. Not every band converges, above all on a rough surface. Separate bands can run on separate threads.

## Shake a band off a hilltop
`neb_Band_shake` takes a size and a seed. It gives each free atom of each image between the ends its own random step, in any direction, of at most that size. **Try 0.1 Å,** or half the images' spacing if that's less, however many atoms there are. These lines go before `neb_Band_relax` in the program above.

```c
  neb_NothingOrBadShakeSize shaken = neb_Band_shake(&band.ok, 0.1, 1);
  if (shaken.kind != neb_NothingOrBadShakeSize_ok) return 1;
```

- **A shaken band can still come back to the hilltop,** so it's worth trying a few seeds. Keep the lowest `converged` barrier, once a second seed or more images give it too, since one that's far below the rest may have missed its hump. With one atom on our test hill, 1 seed in 2,000 comes back at a size of 0.1, and 1 in 9 at 0.01. A much larger shake can fold the path into a detour.
- **Shake at any time:** when the band is new, has converged or was interrupted. `neb_Band_relax` and `neb_Band_resolve` both go on from the shaken path. The shake doesn't call your physics or change the number of images, and the next call evaluates the images that moved.
- **Any seed is allowed,** including 0 and negative ones, and each gives different steps. The same band, size and seed give the same path, bit for bit.
- **A size of 0 changes nothing.** One that's negative, NaN or beyond 1e50 is refused, and the band is left as it was. `neb_BadShakeSize_message` says why.
- **A large system is smoothed first.** Its atoms' steps add up to far more than the images' spacing, so both ways of relaxing begin by settling them, with each image held in its place along the route. No image climbs or is added meanwhile, so you can resolve a shaken band at once. The route is told from the atoms that end away from where they start, so this doesn't protect a stage in which atoms only go out and come back.
- **Your physics has to push the atoms back.** A step that no force resists stays in the path, and many such steps can keep a band from converging, or leave it `converged` with a hump missed. So freeze any atom that nothing holds, and give a two-dimensional model a force toward its plane.

## Break a route into its hops
A dip's barriers are only estimates. For a rate model, call `neb_Band_resolve` in place of `neb_Band_relax`. It divides the path at its dips, brings each dip's image to rest, adds images to each hop that has too few, and finds each hop's own pass. This is hosts/c/hops.c.

```c
#include <math.h>
#include <stdio.h>
#include "neb.h"

// One atom on a slope, with a hollow at each whole x.
static neb_F64OrNone washboard(void *context, int64_t image, neb_Vec3F64Slice at,
                               neb_MutableVec3F64Slice forces) {
  (void)context, (void)image;
  double angle = 2 * M_PI * at.data[0].x;
  forces.data[0].x = -(1 - cos(angle)) * 0.2 - M_PI * sin(angle);
  return (neb_F64OrNone){true, (angle - sin(angle)) * 0.1 / M_PI + (1 - cos(angle)) / 2};
}

int main(void) {
  neb_Vec3F64 start[] = {{0, 0, 0}}, end[] = {{2, 0, 0}};
  neb_System system = {0};
  neb_BandOrBadInput band =
      neb_Band_new(&system, (neb_Vec3F64Slice){start, 1}, (neb_Vec3F64Slice){end, 1}, 8);
  if (band.kind != neb_BandOrBadInput_ok) return 1;

  neb_Settings settings = neb_default_settings();
  neb_ImageLimits limits = neb_default_image_limits();
  neb_RouteReportOrRelaxError route = neb_Band_resolve(&band.ok, &settings, &limits, washboard, NULL);
  neb_drop_Band(&band.ok);
  if (route.kind != neb_RouteReportOrRelaxError_ok) return 1;

  for (size_t i = 0; i < route.ok.hops.size; i++) {
    neb_Hop hop = route.ok.hops.data[i];
    printf("images %d to %d: %.3f forward, %.3f back, %s\n", (int)hop.first, (int)hop.last,
           hop.barriers.forward, hop.barriers.backward,
           hop.outcome == neb_HopOutcome_converged ? "converged" : "not converged");
  }
  neb_drop_RouteReport(&route.ok);
}
```

    images 0 to 6: 1.104 forward, 0.904 back, converged
    images 6 to 12: 1.104 forward, 0.904 back, converged

It takes the same physics and settings, and two limits. Either is refused below 3.

| Limit | Default | What it is |
|-|-|-|
| `min_per_hop` | 7 | A hop with fewer images, counting its ends, gets more along its path until it has just enough |
| `max_in_band` | 100 | A band with this many images or more gets none, and relaxes with those it has. One of 10,000 is full, whatever the limits |

- **A hump or a dip between two images can still be missed,** even in a converged hop. To check, call it again with a larger `min_per_hop`, and compare.
- **A low hop can be false,** even with no shake. A vacancy's walk of four hops through the example's copper, with one atom frozen, resolves with a fifth of 0.023 eV. To check, call it again with a tighter tolerance. At 0.001, that walk has four.
- **Each hop has an outcome,** which is the first of these that applies. The route's is the first that any hop has.
  1. `out_of_steps`: its remaining force is over the tolerance, or it's short of images and the band has room.
  2. `out_of_images`: it's short of images, and the band is full.
  3. `no_pass`: no image is above both its ends.
  4. `converged`.
- **Check `start_force` and `end_force`,** which are the largest on a free atom at each end of the band. They affect no outcome, but an end that isn't at rest gives its hop a wrong barrier, or no pass.
- **The band grows.** No image is ever removed, and the number that your physics is given is the image's place in the band at that time. So don't keep data by that number from one step to the next, and allow for numbers up to the limit.
- **You pay only for unfinished hops.** A hop isn't moved while it's converged, and adding images costs the old ones none of their answers.
- **It can be called again to go on,** and mixed with `neb_Band_relax` on one band. `max_steps` is for the whole call, and with 0 nothing is moved or added. Short or interrupted calls end exactly where one long call would.
- **On a rough surface,** a long hop may need more than seven images to converge. The route can also make a detour, out to a resting place and back over the same pass.

## What's proved
These hold for every call that returns. They have three limits.

- **It isn't proved that a converged top is a pass.** The proofs say that it's above both ends, and that your forces meet the tolerance there. A hilltop or a resting place can meet that too, and a hump can lie unseen between two images. The lopsided hill above is such a case, with as many images as are advised.
- **The one line that calls your physics is only tested.** What's proved about your answers, and about what you're asked, assumes that `call_potential` in core/chain.stet passes both on unchanged, and that no other code calls you.
- **The proofs share the code's sums over atoms, its short way and how it takes out a turn,** so a slip in those could go unnoticed in a nudged force or a distance.

These are about making a band and `neb_Band_relax`.

- **The count of images.** No band ever has more than 10,000, however it's made or resolved.
- **Ends and frozen atoms.** Relaxing never changes a bit of either end, or of a frozen atom, in the path or in any arrangement that you're asked about.
- **Your answers.** Each energy and force on record is one that you gave for that arrangement, bit for bit, except that a frozen atom's force is zero. An answer is refused only if its energy, or a free atom's force, is NaN or beyond 1e50. Relaxing fails only for an answer that's refused or declined, a setting that's out of range, or a path that's off course.
- **Evaluations.** An image keeps its answer until it moves, across steps, calls and interruptions. Until then, you aren't asked about that arrangement again.
- **The nudged forces,** which the outcome is judged by, match the formulas in core/formulas.stet bit for bit, as does the choice of which images climb. That those are the published formulas is only tested.
- **The remaining force** is the largest nudged force on any atom. If some image is above both ends, your own forces count too, at the highest image and at each summit (see NOTES.md).
- **The outcome** is `out_of_steps` exactly when the remaining force doesn't meet the tolerance, and then all of `max_steps` were taken. Otherwise it's `converged` if some image is above both ends, and `no_pass` if none is.
- **A shift of all the atoms together** is ignored only if no atom is frozen. That your forces also have to add up to about zero is only tested, and so is when a turn is ignored.
- **A path's course around the cell** is checked on every call whose outcome isn't `out_of_steps`, against the one that the band was made with. Working out a course is only tested.
- **The report** has the band's own positions and energies. Each barrier is the highest of those energies less that of an end. It lists every dip in them that's deeper than `min_dip_depth`, and no other, in order and with its own two barriers.
- **The short way, in part.** A straight band's images, the springs and the reported distances all take the same way across the cell, and it's never longer than the direct one. That it leads to the atom's nearest copy in your cell is only tested.

These are about `neb_Band_resolve`.

- **Ends and frozen atoms.** It never changes a bit of either end. Every image, and every arrangement that you're asked about, has its frozen atoms just where an image had them before the call.
- **Your answers, evaluations and the course.** What's said of those above holds here too, except that it also fails for a limit below 3. Settings and limits are checked before you're asked anything.
- **Images.** The band never shrinks, and never grows beyond `max_in_band`. With `max_steps` of 0, nothing is moved or added. A step that moves images leaves each converged hop as it is, along with its resting places.
- **The report** has the path, the barriers and the dips as above. The hops cover the path from end to end, and meet at the dips. Each hop's top is the first of its highest images, and its barriers are that energy less those of its own ends.
- **In a converged route,** each hop's top is above both its ends, and your own forces meet the tolerance at every top and every resting place.
- **The outcomes** follow the numbered list above, given each hop's remaining force. A hop is `out_of_steps` unless the tolerance is met both by your forces at its resting places and by the nudged forces on its other images. A route is `out_of_steps` only if all of `max_steps` were taken.

These are about `neb_Band_shake`.

- **The size.** Each atom stays where it was, or has one step added to its position. That step is the size times a vector that's no longer than 1, so only rounding can take it farther.
- **Ends, frozen atoms and answers.** It never changes a bit of either end or of a frozen atom, or the number of images. An image keeps its answer if it stays where it was, and otherwise loses it.
- **Refusals.** It fails just for a size that's negative, NaN or beyond 1e50. Neither that nor a size of 0 changes anything in the band.
- **Nothing but the band, the size and the seed** goes into it. It can't reach a clock or the system's random numbers.

## What's only tested
- That the short way ends at a copy of the atom, and at the nearest one. It's compared with a plain search, in skewed and very thin cells.
- Whole runs in cubes, skewed crystals, slabs, wires and molecules, against forces and distances that are worked out afresh, and that no atom goes beyond `max_move`.
- That a band spaces its images and converges on the right pass, on surfaces where the answer is known, such as Müller and Brown's, and a close-packed slab.
- That a route of two to four hops comes back with the barrier of its highest hump, with its dips, and with the other atoms near their sites. hosts/c/routes.c tries equal humps in the example's copper, and tests/humps.tests unequal ones, both with an atom frozen and with none.
- That butane has the barrier of its change of shape, however it's turned or wrapped, with up to two atoms frozen, and that a turn that's resisted keeps its barrier.
- That a converged path goes around the cell as it was given, and that one hop of a whole cell converges in five images or more.
- That resolving finds each hop and its barriers, in copper, on ridges and unequal humps, and on Müller and Brown's surface, with the other atoms near their sites.
- The exact values of a hop's and a route's remaining force and of the forces at the ends, which are compared with ones worked out afresh. Also that a short hop gets just enough images, along the short way, that hops share them when there's no room for all, that you're given their present numbers, and that the two ways of relaxing mix.
- That a shake does move each free atom, evenly in all directions, that seeds differ, and that a seed's steps are the same on every run. Also that either way of relaxing then starts afresh from the shaken path, leaves a hilltop, and finds the same hops in copper.
- That a shaken hop comes back as that one hop, among thousands of other atoms. slow/shakes.sh tries 100 seeds each on an interstitial in 2,049 atoms of copper and a vacancy in 3,999, and takes about five minutes.
- That a band is made from good input and refused for bad, that a saved path is taken back, that an interrupted run resumes exactly, and that calls end without a panic. Indexes and counts that the compiler couldn't prove safe are checked at run time.
