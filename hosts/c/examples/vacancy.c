// How much energy does a copper atom need to hop into the vacancy next to it?
#include <stdio.h>
#include <string.h>
#include "copper.h"
#include "neb.h"

enum { IMAGES = 8 };

static void print_report(const neb_Report *report, int evaluations) {
  puts("image  distance  energy");
  for (size_t i = 0; i < report->path.size; i++) {
    const neb_Point *point = &report->path.data[i];
    printf("%5zu  %8.3f  %6.3f\n", i, point->distance, point->energy - report->path.data[0].energy);
  }
  printf("%s after %d evaluations.\n",
         report->outcome == neb_Outcome_converged ? "Converged" : "Not converged", evaluations);
  printf("The barrier is %.3f eV forward and %.3f eV back.\n", report->barriers.forward,
         report->barriers.backward);
  for (size_t i = 0; i < report->dips.size; i++) {
    printf("The atom may rest near image %d.\n", (int)report->dips.data[i].image);
  }
}

static int complain(neb_Text message) {
  fprintf(stderr, "%.*s\n", (int)message.size, message.data);
  neb_drop_Text(&message);
  return 1;
}

int main(void) {
  // The hopper is next to the vacancy across two of the cell's faces. A distant atom is frozen, so
  // that the crystal can't drift.
  Vector start[ATOMS], end[ATOMS];
  int64_t count = 0, hopper = 0, frozen = 0;
  for (int site = 1; site < PLANES * PLANES * PLANES; site++) {
    int x = site % PLANES, y = site / PLANES % PLANES, z = site / PLANES / PLANES;
    if ((x + y + z) % 2) continue;
    if (x == 5 && y == 5 && z == 0) hopper = count;
    if (x == 2 && y == 3 && z == 3) frozen = count;
    start[count++] = (Vector){x * SIDE / PLANES, y * SIDE / PLANES, z * SIDE / PLANES};
  }
  memcpy(end, start, sizeof end);
  end[hopper] = (Vector){0, 0, 0};
  settle(start, frozen);
  settle(end, frozen);

  Vector cell[] = {{SIDE, 0, 0}, {0, SIDE, 0}, {0, 0, SIDE}};
  neb_System system = {.cell = {cell, 3}, .frozen = {&frozen, 1}};
  neb_BandOrBadInput band = neb_Band_new(&system, (neb_Vec3F64Slice){start, ATOMS},
                                         (neb_Vec3F64Slice){end, ATOMS}, IMAGES);
  if (band.kind == neb_BandOrBadInput_failed) return complain(neb_BadInput_message(&band.failed));

  int evaluations = 0;
  neb_Settings settings = neb_default_settings();
  neb_ReportOrRelaxError report = neb_Band_relax(&band.ok, &settings, evaluate, &evaluations);
  neb_drop_Band(&band.ok);
  if (report.kind == neb_ReportOrRelaxError_failed) {
    return complain(neb_RelaxError_message(&report.failed));
  }

  print_report(&report.ok, evaluations);
  bool is_converged = report.ok.outcome == neb_Outcome_converged;
  neb_drop_Report(&report.ok);
  return is_converged ? 0 : 1;
}
