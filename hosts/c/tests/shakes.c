// Tests that one hop in a large system comes back as that hop after a shake of the advised size.
#include <assert.h>
#include <stdio.h>
#include <stdlib.h>
#include <string.h>
#include "../examples/copper.h"
#include "calls.h"

enum { MAX_ATOMS = 4000, NO_ATOM = -1 };
static const double PLANE = SIDE / PLANES;

// A hop's two ends. `side` is that of the repeating cube, or 0 if nothing repeats.
typedef struct {
  const char *name;
  double barrier, side;
  int atoms;
  int64_t frozen;
  Vector start[MAX_ATOMS], end[MAX_ATOMS];
} Hop;

static double dot(Vector a, Vector b) { return a.x * b.x + a.y * b.y + a.z * b.z; }

// Atom 0 crosses a hump, and each of the others is tied to its own site.
static double tethered(const Hop *hop, const Vector *at, Vector *forces) {
  double angle = 2 * M_PI * at[0].x;
  double energy = 0.065 * (1 - cos(angle)) + 2.5 * (at[0].y * at[0].y + at[0].z * at[0].z);
  forces[0] = (Vector){-0.13 * M_PI * sin(angle), -5 * at[0].y, -5 * at[0].z};
  for (int i = 1; i < hop->atoms; i++) {
    double stiffness = (i % 500 + 1) / 100.0;
    Vector stretch = {at[i].x - i, at[i].y, at[i].z};
    energy += stiffness * dot(stretch, stretch);
    forces[i] = add_scaled(forces[i], stretch, -2 * stiffness);
  }
  return energy;
}

static double into_cube(double x, double side) { return x - side * floor(x / side); }

// This is the example's physics. It sorts the atoms into bins that are at least a cutoff wide, and
// pairs each bin with itself and with half of its 26 neighbors.
static double large_copper(const Hop *hop, const Vector *at, Vector *forces) {
  double side = hop->side, energy = 0, last_slope, last_energy = morse(CUTOFF, &last_slope);
  int row = (int)(side / CUTOFF), bins = row * row * row, first[bins], next[MAX_ATOMS];
  Vector inside[MAX_ATOMS];
  for (int bin = 0; bin < bins; bin++) first[bin] = NO_ATOM;
  for (int i = 0; i < hop->atoms; i++) {
    inside[i] = (Vector){into_cube(at[i].x, side), into_cube(at[i].y, side), into_cube(at[i].z, side)};
    Vector place = add_scaled((Vector){0}, inside[i], row / side * (1 - 1e-12));
    int bin = ((int)place.z * row + (int)place.y) * row + (int)place.x;
    next[i] = first[bin];
    first[bin] = i;
  }

  for (int bin = 0; bin < bins; bin++) {
    for (int near = 13; near < 27; near++) {
      int x = bin % row + near % 3 - 1, y = bin / row % row + near / 3 % 3 - 1, z = bin / row / row + near / 9 - 1;
      int other = ((z + row) % row * row + (y + row) % row) * row + (x + row) % row;
      Vector cells = {floor((double)x / row), floor((double)y / row), floor((double)z / row)};
      for (int i = first[bin]; i != NO_ATOM; i = next[i]) {
        Vector from = add_scaled(inside[i], cells, -side);
        for (int j = other == bin ? next[i] : first[other]; j != NO_ATOM; j = next[j]) {
          Vector bond = add_scaled(inside[j], from, -1);
          if (dot(bond, bond) >= CUTOFF * CUTOFF) continue;
          double slope, distance = sqrt(dot(bond, bond));
          energy += morse(distance, &slope) - last_energy - last_slope * (distance - CUTOFF);
          forces[i] = add_scaled(forces[i], bond, (slope - last_slope) / distance);
          forces[j] = add_scaled(forces[j], bond, (last_slope - slope) / distance);
        }
      }
    }
  }
  return energy;
}

static neb_F64OrNone physics(void *context, int64_t image, Vectors at, neb_MutableVec3F64Slice forces) {
  (void)image;
  const Hop *hop = context;
  return (neb_F64OrNone){true, (hop->side ? large_copper : tethered)(hop, at.data, forces.data)};
}

// Lets the atoms coast downhill, and stops them whenever they start to climb.
static void bring_to_rest(const Hop *hop, Vector *at) {
  Vector speeds[MAX_ATOMS] = {0};
  for (int step = 0; step < 10000; step++) {
    Vector forces[MAX_ATOMS] = {0};
    large_copper(hop, at, forces);
    if (hop->frozen != NO_ATOM) forces[hop->frozen] = (Vector){0};
    double largest = 0, power = 0;
    for (int i = 0; i < hop->atoms; i++) {
      largest = fmax(largest, sqrt(dot(forces[i], forces[i])));
      power += dot(forces[i], speeds[i]);
    }
    if (largest < 1e-5) return;
    if (power < 0 || largest > 0.5) memset(speeds, 0, sizeof speeds);
    for (int i = 0; i < hop->atoms; i++) {
      speeds[i] = add_scaled(speeds[i], forces[i], 0.02);
      at[i] = add_scaled(at[i], speeds[i], 1);
    }
  }
  assert(!"the atoms came to rest");
}

static int atom_on(int planes, int x, int y, int z) { return ((z * planes + y) * planes + x) / 2; }

// Puts an atom on each site at both ends, leaving out the first `skipped` sites.
static void fill_cube(Hop *hop, int planes, int skipped) {
  hop->side = planes * PLANE;
  for (int i = skipped; i < planes * planes * planes; i++) {
    int x = i % planes, y = i / planes % planes, z = i / planes / planes;
    if ((x + y + z) % 2) continue;
    hop->start[hop->atoms] = hop->end[hop->atoms] = (Vector){x * PLANE, y * PLANE, z * PLANE};
    hop->atoms++;
  }
}

static bool comes_back(Hop *hop, int seed) {
  Vector cell[] = {{hop->side, 0, 0}, {0, hop->side, 0}, {0, 0, hop->side}};
  neb_System system = {.cell = {cell, hop->side ? 3 : 0}, .frozen = {&hop->frozen, hop->frozen != NO_ATOM}};
  neb_Band band = band_between(system, hop->start, hop->end, hop->atoms, 7);
  Caller caller = caller_with(physics, hop);
  shake(&band, 0.1, seed);

  neb_Report relaxed = relax(&band, &caller);
  bool is_right = relaxed.outcome == neb_Outcome_converged && relaxed.dips.size == 0 &&
                  are_near(relaxed.barriers, hop->barrier, 0.01);
  neb_drop_Report(&relaxed);

  if (is_right) {
    neb_RouteReport route = resolve(&band, &caller);
    is_right = route.outcome == neb_HopOutcome_converged && route.hops.size == 1 &&
               are_near(route.hops.data[0].barriers, hop->barrier, 0.01);
    neb_drop_RouteReport(&route);
  }
  neb_drop_Band(&band);
  return is_right;
}

// Expects at least 99% of the seeds to be right.
static void check_seeds(Hop *hop, int seeds) {
  int wrong = 0;
  for (int seed = 1; seed <= seeds; seed++) wrong += !comes_back(hop, seed);
  fprintf(stderr, "%s: %d of %d seeds are wrong\n", hop->name, wrong, seeds);
  assert(100 * wrong <= seeds);
}

static void check_tethered(int seeds) {
  Hop hop = {.name = "tethered atoms", .barrier = 0.13, .atoms = 2000, .frozen = NO_ATOM};
  for (int i = 1; i < hop.atoms; i++) hop.start[i].x = hop.end[i].x = i;
  hop.end[0].x = 1;
  check_seeds(&hop, seeds);
}

static void check_interstitial(const char *name, int64_t frozen, int seeds) {
  Hop hop = {.name = name, .barrier = 0.128, .frozen = frozen};
  fill_cube(&hop, 16, 0);
  hop.start[0].x = -1.07;
  hop.end[atom_on(16, 1, 1, 0)].y = 2.87;
  hop.start[hop.atoms] = (Vector){1.07, 0, 0};
  hop.end[hop.atoms++] = (Vector){1.8, 0.73, 0};
  bring_to_rest(&hop, hop.start);
  bring_to_rest(&hop, hop.end);
  check_seeds(&hop, seeds);
}

static void check_vacancy(int seeds) {
  Hop hop = {.name = "a vacancy", .barrier = 0.761, .frozen = NO_ATOM};
  fill_cube(&hop, 20, 1);
  hop.end[atom_on(20, 1, 1, 0) - 1] = (Vector){0};
  bring_to_rest(&hop, hop.start);
  bring_to_rest(&hop, hop.end);
  check_seeds(&hop, seeds);
}

// An argument says how many seeds to try in copper.
int main(int argc, char **argv) {
  int seeds = argc > 1 ? atoi(argv[1]) : 3;
  check_tethered(100);
  check_interstitial("an interstitial, with an atom frozen", atom_on(16, 8, 8, 8), seeds);
  check_interstitial("an interstitial", NO_ATOM, seeds);
  check_vacancy(seeds);
}
