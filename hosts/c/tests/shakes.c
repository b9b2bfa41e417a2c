// Tests shaking: first in the example's copper, and then that one hop in a large system comes back
// as that hop after a shake of the advised size.
#include <assert.h>
#include <stdio.h>
#include <stdlib.h>
#include <string.h>
#include "calls.h"
#include "lattice.h"
#include "walks.h"

static const Route DIRECT_HOP = {1, {{1, 1, 0}}};

typedef struct { Vector atoms[ATOMS]; } Arrangement;

// Returns image 3 of a band of seven that hasn't been evaluated.
static Arrangement middle_of(neb_Band *band) {
  Caller caller = copper_caller();
  caller.settings.max_steps = 0;
  neb_Report report = relax(band, &caller);
  assert(report.path.size == 7 && caller.answers == 7);
  Arrangement middle;
  memcpy(middle.atoms, report.path.data[3].positions.data, sizeof middle.atoms);
  neb_drop_Report(&report);
  return middle;
}

static void each_atom_takes_its_own_step_and_the_pass_is_still_found(void) {
  Ends ends = ends_of(DIRECT_HOP, false);
  neb_Band straight = band_of(&ends, 7), band = band_of(&ends, 7);
  shake(&band, 0.1, 1);
  Arrangement before = middle_of(&straight), after = middle_of(&band);

  Vector steps[ATOMS], low = {0}, high = {0};
  double longest = 0;
  for (int atom = 0; atom < ATOMS; atom++) {
    Vector step = steps[atom] = add_scaled(after.atoms[atom], before.atoms[atom], -1);
    for (int other = 0; other < atom; other++) assert(length_of(add_scaled(step, steps[other], -1)) > 1e-9);
    longest = fmax(longest, length_of(step));
    low = (Vector){fmin(low.x, step.x), fmin(low.y, step.y), fmin(low.z, step.z)};
    high = (Vector){fmax(high.x, step.x), fmax(high.y, step.y), fmax(high.z, step.z)};
  }
  assert(0.05 < longest && longest <= 0.1);
  assert(low.x < 0 && low.y < 0 && low.z < 0 && high.x > 0 && high.y > 0 && high.z > 0);

  Caller caller = copper_caller();
  neb_Report report = relax(&band, &caller);
  assert(report.outcome == neb_Outcome_converged && 7 + caller.answers <= 200);
  assert(are_near(report.barriers, BARRIER, 0.005));
  neb_drop_Report(&report);
  neb_drop_Band(&band);
  neb_drop_Band(&straight);
}

static void the_seed_decides_the_path(void) {
  Ends ends = ends_of(DIRECT_HOP, false);
  int64_t seeds[] = {7, 7, 0, 1, -1};
  Arrangement middles[5];
  for (int i = 0; i < 5; i++) {
    neb_Band band = band_of(&ends, 7);
    shake(&band, 0.1, seeds[i]);
    middles[i] = middle_of(&band);
    neb_drop_Band(&band);
    for (int j = 0; j < i; j++) {
      assert(is_same_bits(&middles[i], &middles[j], sizeof *middles) == (seeds[i] == seeds[j]));
    }
  }
}

static void check_resolved_after_shake(const Ends *ends, int images, int64_t seed, double margin) {
  neb_Band band = band_of(ends, images);
  Caller caller = copper_caller();
  neb_RouteReport report = resolve(&band, &caller);
  neb_drop_RouteReport(&report);
  shake(&band, 0.05, seed);
  report = resolve(&band, &caller);
  assert(report.steps > 0);
  check_hops(ends, &report, margin);
  neb_drop_RouteReport(&report);
  neb_drop_Band(&band);
}

static void a_shaken_route_resolves_into_the_same_hops(int count) {
  Ends ends = ends_of(SQUARE_TURN, false);
  check_resolved_after_shake(&ends, 10, 3, 0.005);

  // This is where routes.c's draws end, so that these routes aren't the same as those.
  memcpy(draw_state, (unsigned short[]){30366, 46907, 17709}, sizeof draw_state);
  for (int seed = 0; seed < count; seed++) {
    ends = draw_ends(1 + draw(MAX_HOPS));
    check_resolved_after_shake(&ends, 3 + draw(14), seed, 0.015);
  }
}

enum { MAX_ATOMS = 4000 };

// A hop's two ends in a large system. `side` is that of the repeating cube, or 0 if nothing repeats.
typedef struct {
  const char *name;
  double barrier, side;
  int atoms;
  int64_t frozen;
  Vector start[MAX_ATOMS], end[MAX_ATOMS];
} Hop;

// Atom 0 crosses a hump, and each of the others is tied to its own site.
static double tethered(const Hop *hop, const Vector *at, Vector *forces) {
  double angle = 2 * M_PI * at[0].x;
  double energy = 0.065 * (1 - cos(angle)) + 2.5 * (at[0].y * at[0].y + at[0].z * at[0].z);
  forces[0] = (Vector){-0.13 * M_PI * sin(angle), -5 * at[0].y, -5 * at[0].z};
  for (int i = 1; i < hop->atoms; i++) {
    double stiffness = (i % 500 + 1) / 100.0;
    Vector stretch = {at[i].x - i, at[i].y, at[i].z};
    energy += stiffness * dot(stretch, stretch);
    forces[i] = add_scaled(forces[i], stretch, -2 * stiffness);
  }
  return energy;
}

static double into_cube(double x, double side) { return x - side * floor(x / side); }

// This is the example's physics. It sorts the atoms into bins that are at least a cutoff wide, and
// pairs each bin with itself and with half of its 26 neighbors.
static double large_copper(const Hop *hop, const Vector *at, Vector *forces) {
  double side = hop->side, energy = 0, last_slope, last_energy = morse(CUTOFF, &last_slope);
  int row = (int)(side / CUTOFF), bins = row * row * row, first[bins], next[MAX_ATOMS];
  Vector inside[MAX_ATOMS];
  for (int bin = 0; bin < bins; bin++) first[bin] = NO_ATOM;
  for (int i = 0; i < hop->atoms; i++) {
    inside[i] = (Vector){into_cube(at[i].x, side), into_cube(at[i].y, side), into_cube(at[i].z, side)};
    Vector place = add_scaled((Vector){0}, inside[i], row / side * (1 - 1e-12));
    int bin = ((int)place.z * row + (int)place.y) * row + (int)place.x;
    next[i] = first[bin];
    first[bin] = i;
  }

  for (int bin = 0; bin < bins; bin++) {
    for (int near = 13; near < 27; near++) {
      int x = bin % row + near % 3 - 1, y = bin / row % row + near / 3 % 3 - 1, z = bin / row / row + near / 9 - 1;
      int other = ((z + row) % row * row + (y + row) % row) * row + (x + row) % row;
      Vector cells = {floor((double)x / row), floor((double)y / row), floor((double)z / row)};
      for (int i = first[bin]; i != NO_ATOM; i = next[i]) {
        Vector from = add_scaled(inside[i], cells, -side);
        for (int j = other == bin ? next[i] : first[other]; j != NO_ATOM; j = next[j]) {
          Vector bond = add_scaled(inside[j], from, -1);
          if (dot(bond, bond) >= CUTOFF * CUTOFF) continue;
          double slope, distance = sqrt(dot(bond, bond));
          energy += morse(distance, &slope) - last_energy - last_slope * (distance - CUTOFF);
          forces[i] = add_scaled(forces[i], bond, (slope - last_slope) / distance);
          forces[j] = add_scaled(forces[j], bond, (last_slope - slope) / distance);
        }
      }
    }
  }
  return energy;
}

static neb_F64OrNone physics(void *context, int64_t image, Vectors at, neb_MutableVec3F64Slice forces) {
  (void)image;
  const Hop *hop = context;
  return (neb_F64OrNone){true, (hop->side ? large_copper : tethered)(hop, at.data, forces.data)};
}

// Lets the atoms coast downhill, and stops them whenever they start to climb.
static void bring_to_rest(const Hop *hop, Vector *at) {
  Vector speeds[MAX_ATOMS] = {0};
  for (int step = 0; step < 10000; step++) {
    Vector forces[MAX_ATOMS] = {0};
    large_copper(hop, at, forces);
    if (hop->frozen != NO_ATOM) forces[hop->frozen] = (Vector){0};
    double largest = 0, power = 0;
    for (int i = 0; i < hop->atoms; i++) {
      largest = fmax(largest, sqrt(dot(forces[i], forces[i])));
      power += dot(forces[i], speeds[i]);
    }
    if (largest < 1e-5) return;
    if (power < 0 || largest > 0.5) memset(speeds, 0, sizeof speeds);
    for (int i = 0; i < hop->atoms; i++) {
      speeds[i] = add_scaled(speeds[i], forces[i], 0.02);
      at[i] = add_scaled(at[i], speeds[i], 1);
    }
  }
  assert(!"the atoms came to rest");
}

// Puts each atom on its site at both ends.
static void fill_cube(Hop *hop, Lattice lattice) {
  hop->side = lattice.planes * SIDE / PLANES;
  hop->atoms = fill(lattice, hop->start);
  fill(lattice, hop->end);
}

static bool comes_back(Hop *hop, int seed) {
  Vector cell[] = {{hop->side, 0, 0}, {0, hop->side, 0}, {0, 0, hop->side}};
  neb_System system = {.cell = {cell, hop->side ? 3 : 0}, .frozen = {&hop->frozen, hop->frozen != NO_ATOM}};
  neb_Band band = band_between(system, hop->start, hop->end, hop->atoms, 7);
  Caller caller = caller_with(physics, hop);
  shake(&band, 0.1, seed);

  neb_Report relaxed = relax(&band, &caller);
  bool is_right = relaxed.outcome == neb_Outcome_converged && relaxed.dips.size == 0 &&
                  are_near(relaxed.barriers, hop->barrier, 0.01);
  neb_drop_Report(&relaxed);

  if (is_right) {
    neb_RouteReport route = resolve(&band, &caller);
    is_right = route.outcome == neb_HopOutcome_converged && route.hops.size == 1 &&
               are_near(route.hops.data[0].barriers, hop->barrier, 0.01);
    neb_drop_RouteReport(&route);
  }
  neb_drop_Band(&band);
  return is_right;
}

// Expects at least 99% of the seeds to be right.
static void check_seeds(Hop *hop, int seeds) {
  int wrong = 0;
  for (int seed = 1; seed <= seeds; seed++) wrong += !comes_back(hop, seed);
  fprintf(stderr, "%s: %d of %d seeds are wrong\n", hop->name, wrong, seeds);
  assert(100 * wrong <= seeds);
}

static void check_tethered(int seeds) {
  Hop hop = {.name = "tethered atoms", .barrier = 0.13, .atoms = 2000, .frozen = NO_ATOM};
  for (int i = 1; i < hop.atoms; i++) hop.start[i].x = hop.end[i].x = i;
  hop.end[0].x = 1;
  check_seeds(&hop, seeds);
}

static void check_interstitial(const char *name, bool is_anchored, int seeds) {
  Lattice lattice = {.planes = 16};
  int64_t frozen = is_anchored ? atom_on(lattice, (Site){8, 8, 8}) : NO_ATOM;
  Hop hop = {.name = name, .barrier = 0.128, .frozen = frozen};
  fill_cube(&hop, lattice);
  hop.start[0].x = -1.07;
  hop.end[atom_on(lattice, (Site){1, 1, 0})].y = 2.87;
  hop.start[hop.atoms] = (Vector){1.07, 0, 0};
  hop.end[hop.atoms++] = (Vector){1.8, 0.73, 0};
  bring_to_rest(&hop, hop.start);
  bring_to_rest(&hop, hop.end);
  check_seeds(&hop, seeds);
}

static void check_vacancy(int seeds) {
  Hop hop = {.name = "a vacancy", .barrier = 0.761, .frozen = NO_ATOM};
  Lattice lattice = {.planes = 20, .has_vacancy = true};
  fill_cube(&hop, lattice);
  hop.end[atom_on(lattice, (Site){1, 1, 0})] = (Vector){0};
  bring_to_rest(&hop, hop.start);
  bring_to_rest(&hop, hop.end);
  check_seeds(&hop, seeds);
}

// An argument says how many seeds to try in large copper.
int main(int argc, char **argv) {
  int seeds = argc > 1 ? atoi(argv[1]) : 3;
  each_atom_takes_its_own_step_and_the_pass_is_still_found();
  the_seed_decides_the_path();
  a_shaken_route_resolves_into_the_same_hops(20);
  check_tethered(100);
  check_interstitial("an interstitial, with an atom frozen", true, seeds);
  check_interstitial("an interstitial", false, seeds);
  check_vacancy(seeds);
}
