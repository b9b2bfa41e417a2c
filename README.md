# neb
This C library finds how much energy atoms need to get from one arrangement to another, as when an atom hops between two sites in a crystal. It uses the climbing-image nudged elastic band method. It strings arrangements, called images, between your two ends, relaxes that band toward a low route, and lets the highest image climb to the pass.

Your program keeps the physics, and gives the energy and forces of each arrangement that it's asked about. You get back the path, the barrier in each direction, and any dips where the atoms might rest on the way.

## Find a barrier
This program is hosts/c/examples/valley.c.

```c
#include <stdio.h>
#include "neb.h"

// One atom in a bent valley. The forces arrive as zeros.
static neb_F64OrNone valley(void *context, int64_t image, neb_Vec3F64Slice at,
                            neb_MutableVec3F64Slice forces) {
  (void)context, (void)image;
  double x = at.data[0].x, well = x * x - 1, wall = at.data[0].y + well;
  forces.data[0] = (neb_Vec3F64){-4 * x * well - 20 * x * wall, -10 * wall, 0};
  return (neb_F64OrNone){.is_some = true, .value = well * well + 5 * wall * wall};
}

int main(void) {
  neb_Vec3F64 start[] = {{-1, 0, 0}}, end[] = {{1, 0, 0}};
  neb_System system = {0};  // Nothing repeats, and no atom is frozen.
  neb_BandOrBadInput band =
      neb_Band_new(&system, (neb_Vec3F64Slice){start, 1}, (neb_Vec3F64Slice){end, 1}, 7);
  if (band.kind != neb_BandOrBadInput_ok) return 1;

  neb_Settings settings = neb_default_settings();
  neb_ReportOrRelaxError report = neb_Band_relax(&band.ok, &settings, valley, NULL);
  neb_drop_Band(&band.ok);
  if (report.kind != neb_ReportOrRelaxError_ok) return 1;

  if (report.ok.outcome == neb_Outcome_converged) {
    printf("%.3f forward, %.3f back\n", report.ok.barriers.forward, report.ok.barriers.backward);
  }
  neb_drop_Report(&report.ok);
}
```

These commands build and run it, and it prints `1.000 forward, 1.000 back`.

    stet release neb.stet --lib c -o out
    cc -O2 -iquote out hosts/c/examples/valley.c out/neb_rt.c out/libneb.a -pthread -lm -o out/valley
    out/valley

Beside it, vacancy.c finds the barrier of 0.747 eV to a vacancy's hop in a model of copper. Your own program takes the same four steps, and out/neb.h documents every field and failure.

1. **Describe the system.** Give a cell vector for each direction that repeats, at any angles, and list any frozen atoms. Bring both ends to rest, since the library never moves them.
2. **Make a band.** `neb_Band_new` puts the images on a straight line, the short way across the cell. About seven suit one hop, counting the ends. If the line would pass through another atom, or you have a saved path, use `neb_Band_from_path`.
3. **Relax it.** `neb_Band_relax` calls your physics, which can interrupt it by returning `.is_some = false`. Another call goes on from where the last one stopped. A call that fails returns no path, so use a small `max_steps` if you want to save your progress.
4. **Check the outcome.** `converged` means that the forces meet the tolerance and the top image is above both ends. `no_pass` means that they meet it but no image is above both ends, and `out_of_steps` that some force is still too large. Before you rely on a barrier, read the [limits](#limits).

| Setting | Default | What it is |
|-|-|-|
| `tolerance` | 0.01 eV/Å | The largest force that may be left on any one atom |
| `spring` | 5 eV/Å² | The springs' stiffness, which works best near that of your material |
| `max_move` | 0.2 Å | The farthest that an atom moves in one step |
| `min_dip_depth` | 0.01 eV | The depth that a dip has to exceed to be reported |
| `max_steps` | 1000 | The most steps in one call |

Other units work if you convert these. Each failure has a function that says what was wrong, such as `neb_RelaxError_message`. Separate bands can run on separate threads.

## Break a route into its hops
A dip's barriers are only estimates. For a rate model, call `neb_Band_resolve` in place of `neb_Band_relax`. It divides the path at its dips, brings each dip's image to rest, adds images where they're needed, and finds each hop's own pass. hosts/c/examples/hops.c shows how.

It takes the same physics and settings, and two limits that have to be at least 3. A hop gets images until it has `min_per_hop` (7 by default), unless the band already has `max_in_band` (100). The two calls can be mixed on one band, and short or interrupted calls end exactly where one long call would.

Each hop's outcome is the first of these that applies, and the route's is the first that any hop has.

1. It's `out_of_steps` if a force is over the tolerance, or it's short of images and the band has room.
2. It's `out_of_images` if it's short of images and the band is full.
3. It's `no_pass` if no image is above both its ends.
4. Otherwise it's `converged`.

An image's number changes as the band grows. So don't keep data by that number between steps, and allow for numbers up to the limit.

## Shake a band
`neb_Band_shake` gives each free atom of each inner image its own random step, of at most the size that you choose. Try 0.1 Å, or half the images' spacing if that's less, however many atoms there are. Any seed is allowed, and the same band, size and seed always give the same path. These lines go before `neb_Band_relax` in the program above.

```c
  neb_NothingOrBadShakeSize shaken = neb_Band_shake(&band.ok, 0.1, 1);
  if (shaken.kind != neb_NothingOrBadShakeSize_ok) return 1;
```

You can shake a band at any time, and then relax or resolve it at once. The shake itself doesn't call your physics.

## Limits
### Of your system and physics
- **The ends must be stable.** A slab that's settled from its perfect sites can be free of force, and still fall by several eV. An end that isn't at rest gives a wrong barrier, or no pass. Resolving reports `start_force` and `end_force` for you to check, but they affect no outcome.
- **Noisy forces can make a band drift.** A crystal or a molecule needs no frozen atom, since a shift or a turn of all the atoms isn't counted as progress while nothing resists it. But shifts and turns count once a net force reaches 1% of the band's largest force, and every turn counts once a torque about any axis does. If that's noise, the band can be `converged` with its humps missed. Subtract it, or freeze a distant atom in a crystal, or three that aren't in a line in a molecule.
- **A molecule needs room to turn in its cell.** No atom may be farther from its center than half the cell's shortest translation. If it's longer than half the cell, give it whole, and not wrapped.
- **Your physics runs in the default floating-point mode.** Your own mode, such as its rounding, comes back when the call returns.
- **A band doesn't step back from an arrangement where your physics fails,** and asks about it again in the next call. If it always fails there, a small shake can free the band.

### Of the images
- **A hump or a dip can lie unseen between two images.** A route of *n* hops needs at least 2*n* + 1 images, or 4*n* + 1 if its humps are unequal, and more if one is very low or a dip is shallow. In three images, two hops of 0.747 eV through copper are `converged` at 0.0001 eV. To check, run it again with more images, or resolve it with a larger `min_per_hop`, and compare.
- **No atom may get over half a cell from its place in the next image.** So a hop of a whole cell needs a path of your own, and at least five images unless you resolve it. If the band settles on a path that no longer takes an atom the long way, the call fails with `off_course`. Make a new band with more images.
- **A band has at most 10,000 images.** More are refused, and a band of that many is full. It needs up to about 1.3 KB for each atom of each image, and running out of memory ends the process.

### Of the answer
- **The pass is one near the starting path,** and needn't be the lowest.
- **A band can be `converged` on a hilltop.** That's likely if the straight line lies in a mirror plane or along an axis, but it also happens with no symmetry. To check, shake the band with a few seeds, since any one can come back to the hilltop. Keep the lowest `converged` barrier, once a second seed or more images give it too. Where there's no symmetry, a tolerance of 0.001 or another count of images can also show a hilltop.
- **A shake can spoil a path.** One much larger than advised can fold it into a detour. A step that no force resists stays in the path, and many such steps can hide a hump or keep the band from converging. So freeze any atom that nothing holds, and give a two-dimensional model a force toward its plane. A large shaken system is first smoothed along its route, but that doesn't protect a stage in which atoms only go out and come back.
- **A low hop can be false,** even with no shake. One walk of four hops through copper, with an atom frozen, resolves with a fifth of 0.023 eV. To check, resolve it again with a tighter tolerance, such as 0.001.
- **Not every band converges,** above all on a rough surface. There a long hop may need more than seven images, and a route can make a detour to a resting place and back over the same pass.

## What's proved
These hold for every call that returns.

- **The ends and the frozen atoms never move,** by even a bit, in the path or in any arrangement that you're asked about. For resolving, what's proved is that the path keeps its ends, and that each arrangement has its frozen atoms just where some image had them before the call.
- **Each energy and force on record is one that you gave** for that arrangement, except that a frozen atom's force is zero. An image keeps its answer until it moves, even if a call is interrupted, and until then you aren't asked about that arrangement again.
- **The report describes the band's own path.** Each barrier is its highest energy less that of an end. Every dip that's deeper than `min_dip_depth` is listed with its two barriers, and no other is. A route's hops cover the path and meet at the dips, and each hop's barriers are measured from its own ends.
- **The outcomes mean what's said above.** On a converged path, the nudged forces meet the tolerance, and so do your own forces at the top. In a converged route, yours meet it at each hop's top and in each resting place. A call is `out_of_steps` only if it took all of `max_steps`.
- **The nudged forces match the formulas in core/formulas.stet** bit for bit, and so does the choice of which images climb. Relaxing reports the remaining force that NOTES.md defines. A shift of all the atoms is ignored only if none is frozen.
- **A straight band, the springs and the distances all take the same way across the cell,** which is never longer than the direct one.
- **Relaxing and resolving fail only** for a setting or a limit that's out of range, an answer that you declined, an energy or a free atom's force that's NaN or beyond 1e50, or a path that's off course. The course is checked on every call that isn't `out_of_steps`.
- **A band never loses an image,** has more than 10,000, or grows beyond `max_in_band`. Resolving checks its settings before it asks you anything, and with `max_steps` of 0 it moves and adds nothing. A step of it that moves images leaves each converged hop and its resting places alone.
- **A shake moves no atom by more than its size,** apart from rounding, and adds no image. It depends on nothing but the band, the size and the seed. It fails just for a size that's negative, NaN or beyond 1e50, and neither that nor a size of 0 changes the band.

The proofs assume that `call_potential` in core/chain.stet is the only code that calls your physics, and that it passes everything on unchanged. They also share the code's sums over atoms, its short way and how it takes out a turn, so they wouldn't notice a slip in those.

## What's only tested
- **It isn't proved that a band converges, or that its top is then a pass.** Tests relax and resolve routes whose barriers and dips are known. These include one to four hops in copper, unequal humps, Müller and Brown's surface, a close-packed slab, free molecules and paths around the cell.
- **It isn't proved that the short way leads to an atom's nearest copy.** Tests compare it with a plain search, in skewed and very thin cells.
- **A plain model checks whole runs** in crystals, slabs, wires and molecules. It covers whether the formulas are the published ones, when a shift or a turn is ignored, how a course is worked out, the limit on a move, and the forces that resolving reports.
- **Adding images is tested.** A short hop gets just enough along the short way, hops share them when there's no room for all, and your physics is given their present numbers.
- **What a shake achieves is tested.** It moves each free atom, evenly in all directions and differently for each seed. The band then leaves a hilltop, and a single hop comes back as that hop among thousands of atoms.
- **A step's working memory is tested.** Beyond what the band keeps, a step of a large system takes at most about 72 bytes for each atom of each image. The library doesn't tune `malloc`, and keeps nothing once your bands and reports are dropped.
- **Other tests check** that good input is accepted and bad input refused, that a saved path is taken back, that an interrupted run resumes exactly, that your floating-point mode comes back, and that calls end without a panic. Indexes and counts that the compiler couldn't prove safe are checked at run time.

## Work on the library
The calls are in neb.stet, and their parts are in core/, each with its tests beside it. tests/ has whole runs, and tests/drawn/ has the plain model and the generated systems. The scripts in test/ run the C programs in hosts/c/.

Check a change with `stet prove --thorough`, and then `stet test --thorough --scripts`. slow/shakes.sh tries 100 seeds on each hop in large copper, and takes about five minutes. After a change to how a step works, run slow/speed.sh too. It times the library beside an earlier commit, since a count of instructions misses the cost of page faults.
