# Reviews

## 2027-01-08, of f8bc2d0
I called a release build from C. Settings are the defaults unless they're given.

### Bug 1: a free molecule is `converged` with a barrier of zero
**Input.** Butane as four atoms, with no cell and nothing frozen. Its energy, in eV, Å and radians, is

    10 Σ (bond - 1.54)² + 2.7 Σ (angle - 114°)²
      + 0.0306 (1 + cos φ) - 0.0059 (1 - cos 2φ) + 0.0682 (1 + cos 3φ)

over its three bonds, its two angles and its torsion φ, and its forces are exact. With c = 1.54 cos 114° and s = 1.54 sin 114°, the atoms are at (c, s, 0), (0, 0, 0), (1.54, 0, 0) and (1.54 - c, s cos φ, s sin φ). Give `neb_Band_from_path` 7 images, with φ going evenly from 63.45° to 296.55°, and call `neb_Band_relax`. Both ends are at rest.

**Right answer.** 0.107 eV each way, with one dip at 180°. The route is two equal hops, for which README.md asks for five images, and no route gets from one end to the other over less. With the first three atoms frozen, five images give that answer.

**What it did.** It's `converged` after 354 steps, with both barriers under 0.0001 eV. The images have φ = 63°, 180°, -63°, -63°, -64°, -63° and -63°, so none is on either hump, and the "pass" is a resting place. With 6 or 8 images it's also `converged` at zero.

The last digits of the input change which runs go wrong, so here are 100 runs for each count of images, starting from 63.400° to 63.499° and ending as far short of 360°:

| Images | 5 | 6 | 7 | 8 | 9 | 10 | 11 | 12 to 14 |
|-|-|-|-|-|-|-|-|-|
| `converged` with a wrong barrier, nearly always zero | 0 | 78 | 25 | 33 | 2 | 0 | 6 | 0 |
| `converged` with the right barrier, but extra or missing dips | 0 | 6 | 1 | 7 | 3 | 0 | 3 | 0 |
| `no_pass` | 100 | 2 | 1 | 0 | 0 | 0 | 0 | 0 |

- With three atoms frozen, none of those runs was `converged` with a wrong answer. Nor was any that used `neb_Band_resolve` with nothing frozen.
- A tolerance of 0.001 still leaves 20 of 100 wrong at 7 images. After a shake of 0.1, 63 of 200 seeds are wrong at 7 images, and 31 at 9.
- Free clusters of 5 to 13 Morse atoms go astray too. Of 355 straight bands, 39 ran out of steps, and some paths grew to over ten times their length.
- NOTES.md says that a molecule's turning is never left out, but nothing warns that the answer can be wrong, and neb.h offers a system with no cell for a molecule.

### Bug 2: a band is `converged` on a hilltop where there's no symmetry
**Input.** One atom with no cell, from (-1, 0, 0) to (1, 0, 0), by `neb_Band_new` with 7 images. The energy is the ticket's hill, twisted and tilted:

    (x² + y² - 1)² + y²/2 + 5z² + 0.3 x y (x² - 1)² + 0.35 (x - x³/3)

**Right answer.** 0.675 or 0.791 forward, which are the passes on the two sides of the hill. README.md says that, given enough images, a converged band's barriers are those of a pass "unless symmetry holds the path on a hilltop". Here neither x nor y has a mirror, and every other count of images from 5 to 11 gives 0.675.

**What it did.** `neb_Band_relax` and `neb_Band_resolve` are both `converged` at 1.249 after 17 steps. The top is at (0.088, 0.010, 0), which is a maximum in both x and y. A tolerance of 0.001, or a shake of 0.1 with seed 1, gives 0.791.

It's rare: 2 of 10,500 such hills, and 17 of 4,242 converged bands on random sums of six waves in a plane, with 7 to 20 images. But a user with no mirror plane has no reason to check. On five of those 17, more than half of 100 seeds were `converged` on a hilltop after a shake of 0.1, and on the worst, 84.

### Known gaps, for the owner to decide
README.md or NOTES.md names each of these, and I saw each.
- **Too few images.** Two hops in a line through copper, in 3 images, are `converged` at 0.0001 eV in place of 0.747. Resolving doesn't always help: five equal cosine humps in 7 images resolve into one `converged` hop.
- **A shake that nothing resists.** With 500 atoms, no force along z and two humps in 9 images, 7 of 20 seeds were `converged` with a wrong barrier after a shake of 0.1.
- **Noisy forces with nothing frozen.** With noise of 0.002 on the routes of tests/humps.tests, 6 of 300 were `converged` with the wrong number of dips. All 300 noisy routes through copper were right.
- **Physics that always fails at one arrangement.** Every later call fails, even with `max_steps` of 0, so the path can't be read back. A shake of 0.001 freed the band, which README.md doesn't mention.
- **Bands that don't converge,** even on a smooth surface. Butane with three atoms frozen, in 7 images, ran out of its 1,000 steps in 72 of the 100 runs above. With 5, or 9 to 14, it always converged.

### What I tried, and found right
- 20,000 rows of unequal humps with known heights, relaxed and resolved, and rows of equal ones with many ties.
- 900 routes of one to three hops through copper of 107 and 499 atoms, with an atom frozen or none, shaken or not. I didn't see the false hop that README.md warns of, there or in 400 more shaken routes.
- An adatom sent straight over a surface atom. It's `converged` on the hilltop, and each of 12 seeds finds the way around, in two hops.
- The short way against a plain search, in 20,000 skewed wires, slabs and crystals, half of them on a grid that makes ties.
- Lengths from 1e-20 to 1e20, energies offset by 1e7, and a far origin. All gave the same barrier at the same cost.
- Resolving one step at a time, with a fifth of the answers declined or NaN, against one long call. Also the largest and smallest seeds, no atoms, and a negative count of images.
- Time and memory, up to 200,000 atoms, 99 images of 20,000 atoms, and 250 hops. The slowest run took 14 s, and nothing panicked.
