# Notes

## Open questions
- **In rule 4, may "along the path" leave out a slide of the whole crystal?** We say yes, where nothing resists a slide, since rule 7 fails otherwise. None of the caller's force is dropped, and the real force at the pass still meets the tolerance. But someone who works out the sideways forces with a textbook tangent, which counts the slide, finds about 0.008 eV/Å more in the example's copper with nothing frozen, however tight the tolerance. The alternative is a setting that turns this off.
- **Should a straight band start a little off its line?** We say no. So a symmetric path over a hilltop is `converged` there, at 1 in place of 0.44 in tests/surfaces.tests, and README.md says how to check. A small push would find the pass, but would cost evaluations on every symmetric hop.
- **Should a band step back from an arrangement that the caller can't evaluate?** We say no, and ask again. So if the caller's physics always fails there, the band can't go on, and a failed call returns no path. The alternative is to retry with a shorter move.
- **Should a dip's barrier be that of the next hump alone?** We say no, and measure it up to lower ground. So with energies of 0, 0.7, 0.1, 0.7, 0.11, 1.2 and 0, the first dip's forward barrier is 1.1, though its next hop takes 0.6.

## Rules that must always hold
1. **My two endpoints never move.**
2. **My frozen atoms never move.**
3. **Every distance takes the short way across the cell's edges,** however skewed the cell is.
4. **A barrier is marked converged only when the forces left on the path that I get back meet my tolerance,** whatever my physics is.
5. **I never pay to evaluate an arrangement that hasn't changed.**
6. **The energies, barriers and dips that I get belong to the path that I get,** and not to an earlier one.
7. **A route through a resting place, given enough images, comes back with its dip, and atoms that take no part stay near their sites.**

## Other rules
- A path with no image above both ends is `no_pass` and not `converged`, since a pass could be hiding between two images. Its barriers are still reported, and no image climbs.
- Only the answers for the band's present arrangements are kept, so an image that moves away and comes back exactly is evaluated again. A band that's made from a saved path evaluates each arrangement afresh, once.
- A summit is an image that's above both its neighbors, and whose drop to one is at least a fifth of its drop to the other.
- A rival is an image that's above the one before, isn't below the one after, and might be on a higher hump than the highest image. That's judged by its energy, plus its lesser drop, plus a third of the rise that its force predicts at the neighbor where that's greater.
- The remaining force is the largest on any one free atom, among the nudged forces of the inner images and, if there's a pass, the real forces there and at each summit. Forces on the ends and on frozen atoms don't count.
- The highest image climbs, and of several that tie, the first. So does every summit and every rival. They climb only while the largest sideways force on any atom, times the images' mean spacing, is within the range of the path's energies.
- A lower summit or a rival climbs along the mean of its two segments' directions. If the path turns by more than a right angle at the highest image, that does too, and doesn't wait for the sideways forces.
- A slide is a shift of all the atoms together. The tangents and the springs leave it out for as long as no atom is frozen and every image's net force has stayed under a hundredth of the band's largest force. Reported distances count it, and so does the limit on a step. A molecule's turning is never left out.
- The climbing images divide the path into stretches. Images are evenly spaced in each, but the stretches can differ.
- No atom moves by more than half the images' mean spacing in one step, whatever `max_move` is.
- An image stays where it is if its move is within 1e-13 of its farthest atom's distance from the origin.
- Positions are never wrapped into the cell, so the caller can be given atoms that lie outside it.
- If two ways across the cell are equally short, and the coordinates as given are one of them, that one is taken.
- A frozen atom may be given away from its place at the start by whole cells, and by a thousandth of the given path's length, as from rounding in a file. More is refused. A straight band's inner images have it where the start does.
- Two given arrangements in a row are refused if no free atom moves between them. So a hop of a whole cell needs a path of the caller's.
- A dip's barriers run from its lowest image to the highest one before lower ground. No image need be at the very bottom, so they're estimates. A level floor is one dip.
- A coordinate, an energy or a force that's NaN or beyond 1e50 is refused, so that the arithmetic can't overflow. An answer that was refused or declined is asked for again by the next call.
