// Usage: loads ATOMS IMAGES relax|resolve
// Runs many shaken bands with cheap physics, so that nearly all the time is the library's. It prints
// the evaluations, the seconds of user and system time, and the page faults.
#include <stdio.h>
#include <stdlib.h>
#include <sys/resource.h>
#include "calls.h"

static const double site_spacing = 3;

// Atom 0 crosses a double well that's 1 high, and each of the others is tied to its site.
static neb_F64OrNone well_in_crowd(void *context, int64_t image, Vectors at, neb_MutableVec3F64Slice forces) {
  (void)context, (void)image;
  Vector hopper = at.data[0];
  double well = hopper.x * hopper.x - 1;
  double energy = well * well + 5 * (hopper.y * hopper.y + hopper.z * hopper.z);
  forces.data[0] = (Vector){-4 * hopper.x * well, -10 * hopper.y, -10 * hopper.z};
  for (size_t i = 1; i < at.size; i++) {
    Vector off = {at.data[i].x - site_spacing * i, at.data[i].y, at.data[i].z};
    energy += 5 * (off.x * off.x + off.y * off.y + off.z * off.z);
    forces.data[i] = (Vector){-10 * off.x, -10 * off.y, -10 * off.z};
  }
  return (neb_F64OrNone){.is_some = true, .value = energy};
}

static void check_relaxing(neb_Band *band, Caller *caller) {
  neb_Report report = relax(band, caller);
  assert(report.outcome == neb_Outcome_converged && are_near(report.barriers, 1, 0.001));
  neb_drop_Report(&report);
}

static void check_resolving(neb_Band *band, Caller *caller) {
  neb_RouteReport report = resolve(band, caller);
  assert(report.outcome == neb_HopOutcome_converged && are_near(report.barriers, 1, 0.001));
  assert(report.hops.size == 1);
  neb_drop_RouteReport(&report);
}

static double seconds(struct timeval time) { return time.tv_sec + time.tv_usec / 1e6; }

int main(int argc, char **argv) {
  assert(argc == 4);
  int atoms = atoi(argv[1]), images = atoi(argv[2]);
  bool resolves = !strcmp(argv[3], "resolve");
  assert(atoms > 0 && (resolves || !strcmp(argv[3], "relax")));

  Vector *start = calloc(atoms, sizeof *start), *end = calloc(atoms, sizeof *end);
  assert(start && end);
  for (int i = 1; i < atoms; i++) start[i].x = end[i].x = site_spacing * i;
  start[0].x = -1;
  end[0].x = 1;

  Caller caller = caller_with(well_in_crowd, NULL);
  for (int seed = 1; seed <= 100000 / atoms; seed++) {
    neb_Band band = band_between((neb_System){0}, start, end, atoms, images);
    shake(&band, 0.1, seed);
    (resolves ? check_resolving : check_relaxing)(&band, &caller);
    neb_drop_Band(&band);
  }
  free(start);
  free(end);

  struct rusage usage;
  getrusage(RUSAGE_SELF, &usage);
  printf("%d %.4f %ld\n", caller.answers, seconds(usage.ru_utime) + seconds(usage.ru_stime), usage.ru_minflt);
}
