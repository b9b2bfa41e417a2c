// A copper crystal with one vacancy.
// The physics is a Morse pair potential, in electronvolts and angstroms.
#pragma once
#include <math.h>
#include "neb.h"

// The crystal is 3 x 3 x 3 face-centered cubes, less the atom at the origin.
enum { PLANES = 6, ATOMS = PLANES * PLANES * PLANES / 2 - 1 };
static const double SIDE = 10.8, CUTOFF = 5.2;

typedef neb_Vec3F64 Vector;

// Girifalco and Weizer's parameters for copper.
static double morse(double distance, double *slope) {
  const double depth = 0.3429, stiffness = 1.3588, rest = 2.866;
  double decay = exp(-stiffness * (distance - rest));
  *slope = 2 * stiffness * depth * decay * (1 - decay);
  return depth * decay * (decay - 2);
}

static double wrap(double difference) { return difference - SIDE * rint(difference / SIDE); }

static Vector add_scaled(Vector a, Vector b, double scale) {
  return (Vector){a.x + b.x * scale, a.y + b.y * scale, a.z + b.z * scale};
}

// Returns the energy, and adds to the forces. Both are shifted to fall to zero at the cutoff.
static inline double copper(const Vector *at, Vector *forces) {
  double energy = 0, last_slope, last_energy = morse(CUTOFF, &last_slope);
  for (int i = 0; i < ATOMS; i++) {
    for (int j = 0; j < i; j++) {
      Vector bond = {wrap(at[j].x - at[i].x), wrap(at[j].y - at[i].y), wrap(at[j].z - at[i].z)};
      double slope, distance = sqrt(bond.x * bond.x + bond.y * bond.y + bond.z * bond.z);
      if (distance >= CUTOFF) continue;
      energy += morse(distance, &slope) - last_energy - last_slope * (distance - CUTOFF);
      forces[i] = add_scaled(forces[i], bond, (slope - last_slope) / distance);
      forces[j] = add_scaled(forces[j], bond, (last_slope - slope) / distance);
    }
  }
  return energy;
}

// The library never moves the ends, so they have to be brought to rest first.
static inline void settle(Vector *positions, int64_t frozen) {
  for (int step = 0; step < 1000; step++) {
    Vector forces[ATOMS] = {0};
    copper(positions, forces);
    for (int i = 0; i < ATOMS; i++) {
      if (i != frozen) positions[i] = add_scaled(positions[i], forces[i], 0.05);
    }
  }
}

// This is what the library calls for each arrangement. The context counts the calls.
static inline neb_F64OrNone evaluate(void *context, int64_t image, neb_Vec3F64Slice positions,
                                     neb_MutableVec3F64Slice forces) {
  (void)image;
  ++*(int *)context;
  return (neb_F64OrNone){.is_some = true, .value = copper(positions.data, forces.data)};
}
