# Reviews

## 2027-01-08, of f8bc2d0
I called a release build from C. Settings are the defaults unless they're given.

### Bug 1: a free molecule is `converged` with a barrier of zero
**Input.** Butane as four atoms, with no cell and nothing frozen. Its energy, in eV, Å and radians, is

    10 Σ (bond - 1.54)² + 2.7 Σ (angle - 114°)²
      + 0.0306 (1 + cos φ) - 0.0059 (1 - cos 2φ) + 0.0682 (1 + cos 3φ)

over its three bonds, its two angles and its torsion φ, and its forces are exact. With c = 1.54 cos 114° and s = 1.54 sin 114°, the atoms are at (c, s, 0), (0, 0, 0), (1.54, 0, 0) and (1.54 - c, s cos φ, s sin φ). Give `neb_Band_from_path` 7 images, with φ going evenly from 63.45° to 296.55°, and call `neb_Band_relax`. Both ends are at rest.

**Right answer.** 0.107 eV each way, with one dip at 180°. The route is two equal hops, for which README.md asks for five images, and no route gets from one end to the other over less. With the first three atoms frozen, five images give that answer.

**What it did.** It's `converged` after 354 steps, with both barriers under 0.0001 eV. The images have φ = 63°, 180°, -63°, -63°, -64°, -63° and -63°, so none is on either hump, and the "pass" is a resting place. With 6 or 8 images it's also `converged` at zero.

The last digits of the input change which runs go wrong, so here are 100 runs for each count of images, starting from 63.400° to 63.499° and ending as far short of 360°:

| Images | 5 | 6 | 7 | 8 | 9 | 10 | 11 | 12 to 14 |
|-|-|-|-|-|-|-|-|-|
| `converged` with a wrong barrier, nearly always zero | 0 | 78 | 25 | 33 | 2 | 0 | 6 | 0 |
| `converged` with the right barrier, but extra or missing dips | 0 | 6 | 1 | 7 | 3 | 0 | 3 | 0 |
| `no_pass` | 100 | 2 | 1 | 0 | 0 | 0 | 0 | 0 |

- With three atoms frozen, none of those runs was `converged` with a wrong answer. Nor was any that used `neb_Band_resolve` with nothing frozen.
- A tolerance of 0.001 still leaves 20 of 100 wrong at 7 images. After a shake of 0.1, 63 of 200 seeds are wrong at 7 images, and 31 at 9.
- Free clusters of 5 to 13 Morse atoms go astray too. Of 355 straight bands, 39 ran out of steps, and some paths grew to over ten times their length.
- NOTES.md says that a molecule's turning is never left out, but nothing warns that the answer can be wrong, and neb.h offers a system with no cell for a molecule.

### Bug 2: a band is `converged` on a hilltop where there's no symmetry
**Input.** One atom with no cell, from (-1, 0, 0) to (1, 0, 0), by `neb_Band_new` with 7 images. The energy is the ticket's hill, twisted and tilted:

    (x² + y² - 1)² + y²/2 + 5z² + 0.3 x y (x² - 1)² + 0.35 (x - x³/3)

**Right answer.** 0.675 or 0.791 forward, which are the passes on the two sides of the hill. README.md says that, given enough images, a converged band's barriers are those of a pass "unless symmetry holds the path on a hilltop". Here neither x nor y has a mirror, and every other count of images from 5 to 11 gives 0.675.

**What it did.** `neb_Band_relax` and `neb_Band_resolve` are both `converged` at 1.249 after 17 steps. The top is at (0.088, 0.010, 0), which is a maximum in both x and y. A tolerance of 0.001, or a shake of 0.1 with seed 1, gives 0.791.

It's rare: 2 of 10,500 such hills, and 17 of 4,242 converged bands on random sums of six waves in a plane, with 7 to 20 images. But a user with no mirror plane has no reason to check. On five of those 17, more than half of 100 seeds were `converged` on a hilltop after a shake of 0.1, and on the worst, 84.

### Known gaps, for the owner to decide
README.md or NOTES.md names each of these, and I saw each.
- **Too few images.** Two hops in a line through copper, in 3 images, are `converged` at 0.0001 eV in place of 0.747. Resolving doesn't always help: five equal cosine humps in 7 images resolve into one `converged` hop.
- **A shake that nothing resists.** With 500 atoms, no force along z and two humps in 9 images, 7 of 20 seeds were `converged` with a wrong barrier after a shake of 0.1.
- **Noisy forces with nothing frozen.** With noise of 0.002 on the routes of tests/humps.tests, 6 of 300 were `converged` with the wrong number of dips. All 300 noisy routes through copper were right.
- **Physics that always fails at one arrangement.** Every later call fails, even with `max_steps` of 0, so the path can't be read back. A shake of 0.001 freed the band, which README.md doesn't mention.
- **Bands that don't converge,** even on a smooth surface. Butane with three atoms frozen, in 7 images, ran out of its 1,000 steps in 72 of the 100 runs above. With 5, or 9 to 14, it always converged.

### What I tried, and found right
- 20,000 rows of unequal humps with known heights, relaxed and resolved, and rows of equal ones with many ties.
- 900 routes of one to three hops through copper of 107 and 499 atoms, with an atom frozen or none, shaken or not. I didn't see the false hop that README.md warns of, there or in 400 more shaken routes.
- An adatom sent straight over a surface atom. It's `converged` on the hilltop, and each of 12 seeds finds the way around, in two hops.
- The short way against a plain search, in 20,000 skewed wires, slabs and crystals, half of them on a grid that makes ties.
- Lengths from 1e-20 to 1e20, energies offset by 1e7, and a far origin. All gave the same barrier at the same cost.
- Resolving one step at a time, with a fifth of the answers declined or NaN, against one long call. Also the largest and smallest seeds, no atoms, and a negative count of images.
- Time and memory, up to 200,000 atoms, 99 images of 20,000 atoms, and 250 hops. The slowest run took 14 s, and nothing panicked.

## 2027-01-08, of 75a3e14
A second look at the same code, where the first didn't go: other defects and larger crystals, other settings, paths around the cell, and the C boundary. I called a release build from C, and numbered the bugs on from those above. Settings are the defaults unless they're given.

"Copper" has the example's physics and its planes of 1.8 Å, in a larger cube. Its atoms are numbered with x changing fastest, then y, then z, and both ends are brought to rest, to under 1e-5 eV/Å. Rounding in the physics may change which seeds go wrong, so I give the counts too.

### Bug 3: after the advised shake, a large crystal with a frozen atom is `converged` at a wrong barrier
**Input.** One hop of an interstitial, in copper of 16 planes each way, with 2,049 atoms. The atom on site (8,8,8) is frozen, as the example freezes one. Before the ends are brought to rest:

| Atom | Start, in Å | End |
|-|-|-|
| 0 | (-1.07, 0, 0) | (0, 0, 0) |
| An extra one, numbered last | (1.07, 0, 0) | (1.8, 0.73, 0) |
| The one on site (1,1,0) | (1.8, 1.8, 0) | (1.8, 2.87, 0) |

Call `neb_Band_new` with 7 images, `neb_Band_shake` with 0.1 and seed 82, and `neb_Band_relax`. That's the count and the size that README.md advises.

**Right answer.** 0.128 eV each way, with no dip. Unshaken bands of 5 to 15 images all give that, and so do 181 of 200 seeds.

**What it did.** It's `converged` at 0.010 eV after 159 steps. The whole hop falls between images 0 and 1, so no image is on the hump. The "pass" is the end's structure, with the crystal shifted 0.06 Å past its frozen atom. `neb_Band_resolve` then takes no step, and calls it one `converged` hop of 0.010. With a tolerance of 0.001 from the start, it's `converged` at 0.008.

- Of seeds 1 to 200, ten are `converged` more than 0.01 eV from the right barrier. Six are too low (11, 56, 82, 85, 120 and 180), and four too high. Three more run out of steps, and six have false dips, as in bug 4.
- **README.md says to try a few seeds and keep the lowest barrier, which picks out the ones that are too low.**
- Shaking the band after it has converged is no safer: 4 of 100 seeds are wrong, from 0.088 to 0.574.
- With planes of 1.96 Å, where this copper is under no pressure, 8 of 100 are wrong, from 0.022 to 0.688 in place of 0.082. With 865 atoms and 11 images, 4 of 100 are, and one is 0.921.
- In 100 seeds each, no barrier was wrong with nothing frozen, with a shake of 0.03, or in a crystal of the example's size. Nor was any with a whole plane frozen, which I tried at 1.96 Å.

### Bug 4: after the advised shake, a single hop comes back as three
**Input.** Copper of 20 planes each way, with 3,999 atoms and nothing frozen. Its vacancy goes from the origin to (1,1,0), in 7 images. Shake it by 0.1 with seed 1, relax it, and then resolve it, which is the order that README.md calls safer.

**Right answer.** One hop of 0.761 eV with no dip, on a path of 3.3 Å, as the unshaken band gives. The atom has nowhere to rest between two neighboring sites.

**What it did.** `neb_Band_relax` is `converged` with two dips, each 0.76 eV deep, on a path of 8.8 Å. The atom hops over, back, and over again, so the two "resting places" are the end and the start. `neb_Band_resolve` is then `converged` with three hops of 0.76 eV, which would give a rate model two states that don't exist. The overall barrier is right.

Seed 30 does the same, so 2 of 100. With bug 3's interstitial and nothing frozen, 4 of 100 do. README.md warns of a detour only on a rough surface or after "a much larger shake", and of a false hop only when a shaken band is resolved at once, and then of under 0.03 eV.

### Bug 5: a hop of a whole cell in 3 or 4 images is `converged` with a barrier of zero
**Input.** One atom, with one cell vector of (3, 0, 0) and the energy (1 - cos(2πx/3))/2 + 5(y² + z²). Give `neb_Band_from_path` the 4 images x = 0, 1, 2 and 3, as NOTES.md says to for a hop of a whole cell, and call `neb_Band_relax`.

**Right answer.** 1 each way, since every way around the cell crosses x = 1.5. It's one hop, for which README.md and neb.h give a minimum of 3 images. The same input with no cell gives 1.

**What it did.** It's `converged` at 0.00002 after 46 steps, with the images at x = 0, 0.002, 0.004 and 3. The path no longer goes around the cell.

Of 500 lopsided humps, 486 were `converged` with a wrong answer in 3 images, and 55 in 4. Each of those was right with no cell, with 5 to 7 images, or through `neb_Band_resolve`.

### Known gaps, for the owner to decide
- **Ends that are at rest, but not stable.** README.md only says to bring the ends to rest. A five-layer slab of the example's copper, settled from its perfect sites, has no force left but can fall by 13 eV. An adatom's hop on it, in 7 images, is `converged` at 0.094 eV by `neb_Band_relax`. `neb_Band_resolve` spends 60,000 evaluations, and runs out of steps with over 40 hops on a path of 1,000 Å.
- **The physics runs in the default floating-point mode,** and not the caller's. Traps, rounding and flushing to zero that the caller had set are off inside the callback, and come back afterward. neb.h's own comments and README.md don't say so.

### What I tried, and found right
- An adatom's hop and exchange, a dimer's hop and its parting, and an interstitial's hop and turn, in stable copper of up to 257 atoms, with atoms frozen or none. One shaken band of the interstitial's was the first sign of bugs 3 and 4.
- Vacancy routes with springs of 0.1 to 50, tolerances of 0.05 to 0.0001, and 8 to 41 images. Six of 384 ran out of steps, all with the stiffest springs and the tightest tolerance.
- Routes of one to three hops through 2,915 atoms, and 30 shakes of 0.5 Å in the example's crystal.
- 240 paths that were saved partway, wrapped into the cell, rounded to 3 or 6 places, and finished the other way. Half had single-precision physics.
- Loops around the cell over two or three humps. Under 1% were wrong at any count of images.
- 30,000 random inputs, each with a mix of relaxing, resolving and shaking, extreme settings, and senseless or failing physics. Nothing panicked, hung or gave the physics a NaN, and valgrind found no leak or bad access in 150 of them.
- A band relaxed inside another's callback, threads with stacks down to 64 KB, and callers in other floating-point modes. All gave the same barrier, bit for bit.
- I couldn't settle one case. On a wire with one frozen atom, 2 of 60 shaken bands were `converged` at 0.149 eV, where the other converged ones gave 0.17 to 0.20. That may be a real, lower pass.
