# Notes

## Rules that must always hold
1. **My two endpoints and my frozen atoms never move.**
2. **Every distance takes the short way across the cell's edges,** however skewed the cell is.
3. **A barrier is marked converged only when the forces left on the path that I get meet my tolerance,** whatever my physics is. In a converged route, every hop has a pass, and my own forces meet the tolerance at every pass and resting place.
4. **I never pay to evaluate an arrangement that hasn't changed.**
5. **The energies, barriers, dips and hops that I get belong to the path that I get,** and not to an earlier one. The hops cover it from end to end.
6. **A route through a resting place, given enough images, comes back with its dip, and atoms that take no part stay near their sites.**
7. **A molecule that's free to turn, given enough images, comes back with the barrier of its change of shape.**
8. **A shake moves no atom by more than my size, apart from rounding.**
9. **The same band, size and seed give the same path, bit for bit, on every run.**
10. **After a shake of the advised size, a single hop comes back as one hop with its barrier, in a large crystal too.**
11. **The library doesn't change how the rest of my program gets its memory.**

## Other rules
### Making a band
- A coordinate that's NaN or beyond 1e50 is refused, so that the arithmetic can't overflow.
- Two given arrangements in a row are refused if no free atom moves between them.
- An atom may be listed as frozen more than once.
- A frozen atom may be given away from its place at the start by whole cells, and by a thousandth of the given path's length, as from rounding in a file. More is refused. A straight band's inner images have it where the start does.
- A band that's made from a saved path knows only that path. It evaluates each arrangement afresh, and takes its courses around the cell, and what's resisted, from there.

### The cell
- Positions are never wrapped into the cell, so the caller can be given atoms that lie outside it.
- If two ways across the cell are equally short, and the coordinates as given are one of them, that one is taken.
- A band that's off its course, as a shake can also leave it, isn't steered back, and is `out_of_steps` until its forces meet the tolerance. An atom that started on the short way may end on any.

### Relaxing
- A summit is an image that's above both its neighbors, and whose drop to one is at least a fifth of its drop to the other.
- A rival is an image that's above the one before, isn't below the one after, and might be on a higher hump than the highest image. That's judged by its energy, plus its lesser drop, plus a third of the rise that its force predicts at the neighbor where that's greater.
- The highest image climbs, and of several that tie, the first. So does every summit and every rival. They climb only while the largest sideways force on any atom, times the mean spacing that the springs see, is within the range of the path's energies.
- On a path with no image above both ends, none climbs, and the barriers are still reported.
- A lower summit or a rival climbs along the mean of its two segments' directions. If the path turns by more than a right angle at the highest image, that does too, and doesn't wait for the sideways forces. If the two directions cancel to within 1e-8, the image follows the caller's force.
- The climbing images divide the path into stretches. Images are evenly spaced in each, but the stretches can differ.
- The remaining force is the largest on any one free atom, among the nudged forces of the inner images and, if there's a pass, the real forces there and at each summit.
- No atom moves by more than half the images' mean spacing in one step, whatever `max_move` is.
- An image stays where it is if its move, or its shake, is within 1e-13 of its farthest atom's distance from the origin.
- Only the answers for the band's present arrangements are kept, so an image that moves away and comes back exactly is evaluated again.
- A dip's barriers run from its lowest image to the highest one before lower ground, and a level floor is one dip. With energies of 0, 0.7, 0.1, 0.7, 0.11, 1.2 and 0, the first dip's forward barrier is 1.1, though its next hop takes 0.6.

### Slides and turns
- A slide, or shift of all the atoms together, and a turn are left out of just the tangents and the springs. Reported distances count them, and so does the limit on a step.
- Once one has been resisted in any image, it counts for the whole band from then on, even after a shake.
- A torque is measured as the part of an image's forces that would turn it, added up over the atoms.
- With nothing frozen, a turn is about the atoms' center. With one atom frozen it's about that atom, and with two, about their line. With more, every turn counts.
- To judge their room to turn, atoms are taken as given, or gathered the short way if that's more compact.
- None of the caller's force is dropped with a slide or a turn. But a recheck with a textbook tangent, which counts the slide, finds about 0.008 eV/Å more in the example's copper with nothing frozen, however tight the tolerance.

### Resolving
- The dips of the path as it stands divide it into hops, so a dip that appears divides its hop, and one that vanishes joins two.
- A resting place follows the caller's own force. In one step, its atoms move by at most a fifth of the mean spacing in either of its hops.
- A hop's other images relax as a band of their own, so the rules for relaxing apply to each hop.
- A hop's remaining force is that band's, or the caller's force at one of its resting places if that's larger. The route's is the largest of its hops'.
- A hop's inner images stay still while they meet the tolerance, whatever its outcome, and so does a resting place.
- Once the path is smooth, a step either adds images or moves them. A short hop gets its images once its resting places are at rest, or after at most 20 steps of waiting, since many dips of an unrelaxed path soon vanish.
- New images go where the hop's spacing is widest. If the band lacks room for them all, the short hops wait for each other, and then those with the fewest come first. A dip that only shows after that gets no share.
- An added image has its frozen atoms where the image before it does.

### Shaking and smoothing
- An atom's step is equally likely to end anywhere in a ball whose radius is the size. Neither `max_move` nor the images' spacing limits it. A size of -0 is taken as 0.
- The steps depend only on the seed, the size and the numbers of images and atoms. So a second shake with the same seed repeats the first one's steps.
- After a shake, both ways of relaxing forget what they had learned from earlier steps.
- An atom's share in the route is how far it gets from one end to the other, as a fraction of the farthest. That share of its way between two images is progress, and the rest is its zigzag where it doubles back.
- The path of a new or a shaken band is rough if its zigzag outweighs its progress, by their squares over all the atoms. Either way of relaxing smooths it first, and those steps count toward `max_steps`.
- While it's smoothed, the tangents, the springs and the limit on a step go by the progress alone. No image climbs or is added, and no dip is brought to rest. The remaining force and the outcomes are judged as at any other time.
- Smoothing ends when the zigzag is down to a fifth of the progress, when its forces are within a hundredth of the tolerance, after 200 steps, or when `neb_Band_resolve` finds a hop that isn't `out_of_steps`. Only a shake starts it again.
