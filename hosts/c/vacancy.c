// How much energy does a copper atom need to hop into the vacancy next to it?
// The physics is a Morse pair potential, in electronvolts and angstroms.
#include <math.h>
#include <stdio.h>
#include <string.h>
#include "neb.h"

// The crystal is 3 x 3 x 3 face-centered cubes, less the atom at the origin.
enum { PLANES = 6, ATOMS = PLANES * PLANES * PLANES / 2 - 1, IMAGES = 8 };
static const double SIDE = 10.8, CUTOFF = 5.2;

typedef neb_Vec3F64 Vector;

// Girifalco and Weizer's parameters for copper.
static double morse(double distance, double *slope) {
  const double depth = 0.3429, stiffness = 1.3588, rest = 2.866;
  double decay = exp(-stiffness * (distance - rest));
  *slope = 2 * stiffness * depth * decay * (1 - decay);
  return depth * decay * (decay - 2);
}

static double wrap(double difference) { return difference - SIDE * rint(difference / SIDE); }

static Vector add_scaled(Vector a, Vector b, double scale) {
  return (Vector){a.x + b.x * scale, a.y + b.y * scale, a.z + b.z * scale};
}

// Returns the energy, and adds to the forces. Both are shifted to fall to zero at the cutoff.
static double copper(const Vector *at, Vector *forces) {
  double energy = 0, last_slope, last_energy = morse(CUTOFF, &last_slope);
  for (int i = 0; i < ATOMS; i++) {
    for (int j = 0; j < i; j++) {
      Vector bond = {wrap(at[j].x - at[i].x), wrap(at[j].y - at[i].y), wrap(at[j].z - at[i].z)};
      double slope, distance = sqrt(bond.x * bond.x + bond.y * bond.y + bond.z * bond.z);
      if (distance >= CUTOFF) continue;
      energy += morse(distance, &slope) - last_energy - last_slope * (distance - CUTOFF);
      forces[i] = add_scaled(forces[i], bond, (slope - last_slope) / distance);
      forces[j] = add_scaled(forces[j], bond, (last_slope - slope) / distance);
    }
  }
  return energy;
}

// The library never moves the ends, so they have to be brought to rest first.
static void settle(Vector *positions, int64_t frozen) {
  for (int step = 0; step < 1000; step++) {
    Vector forces[ATOMS] = {0};
    copper(positions, forces);
    for (int i = 0; i < ATOMS; i++) {
      if (i != frozen) positions[i] = add_scaled(positions[i], forces[i], 0.05);
    }
  }
}

// This is what the library calls for each arrangement. The context counts the calls.
static neb_F64OrNone evaluate(void *context, int64_t image, neb_Vec3F64Slice positions,
                              neb_MutableVec3F64Slice forces) {
  (void)image;
  ++*(int *)context;
  return (neb_F64OrNone){.is_some = true, .value = copper(positions.data, forces.data)};
}

static void print_report(const neb_Report *report, int evaluations) {
  puts("image  distance  energy");
  for (size_t i = 0; i < report->path.size; i++) {
    const neb_Point *point = &report->path.data[i];
    printf("%5zu  %8.3f  %6.3f\n", i, point->distance, point->energy - report->path.data[0].energy);
  }
  printf("%s after %d evaluations.\n",
         report->outcome == neb_Outcome_converged ? "Converged" : "Not converged", evaluations);
  printf("The barrier is %.3f eV forward and %.3f eV back.\n", report->barriers.forward,
         report->barriers.backward);
  for (size_t i = 0; i < report->dips.size; i++) {
    printf("The atom may rest near image %d.\n", (int)report->dips.data[i].image);
  }
}

static int complain(neb_Text message) {
  fprintf(stderr, "%.*s\n", (int)message.size, message.data);
  neb_drop_Text(&message);
  return 1;
}

int main(void) {
  // The hopper is next to the vacancy across two of the cell's faces. A distant atom is frozen, so
  // that the crystal can't drift.
  Vector start[ATOMS], end[ATOMS];
  int64_t count = 0, hopper = 0, frozen = 0;
  for (int site = 1; site < PLANES * PLANES * PLANES; site++) {
    int x = site % PLANES, y = site / PLANES % PLANES, z = site / PLANES / PLANES;
    if ((x + y + z) % 2) continue;
    if (x == 5 && y == 5 && z == 0) hopper = count;
    if (x == 2 && y == 3 && z == 3) frozen = count;
    start[count++] = (Vector){x * SIDE / PLANES, y * SIDE / PLANES, z * SIDE / PLANES};
  }
  memcpy(end, start, sizeof end);
  end[hopper] = (Vector){0, 0, 0};
  settle(start, frozen);
  settle(end, frozen);

  Vector cell[] = {{SIDE, 0, 0}, {0, SIDE, 0}, {0, 0, SIDE}};
  neb_System system = {.cell = {cell, 3}, .frozen = {&frozen, 1}};
  neb_BandOrBadInput band = neb_Band_new(&system, (neb_Vec3F64Slice){start, ATOMS},
                                         (neb_Vec3F64Slice){end, ATOMS}, IMAGES);
  if (band.kind == neb_BandOrBadInput_failed) return complain(neb_BadInput_message(&band.failed));

  int evaluations = 0;
  neb_Settings settings = neb_default_settings();
  neb_ReportOrRelaxError report = neb_Band_relax(&band.ok, &settings, evaluate, &evaluations);
  neb_drop_Band(&band.ok);
  if (report.kind == neb_ReportOrRelaxError_failed) {
    return complain(neb_RelaxError_message(&report.failed));
  }

  print_report(&report.ok, evaluations);
  bool is_converged = report.ok.outcome == neb_Outcome_converged;
  neb_drop_Report(&report.ok);
  return is_converged ? 0 : 1;
}
