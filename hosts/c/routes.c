// Tests routes of several hops through the example's copper. Each hop is the same hump, and the
// vacancy can rest between any two, so the right answer is known for every route.
#include <assert.h>
#include <stdio.h>
#include <stdlib.h>
#include <string.h>
#include "copper.h"
#include "neb.h"

enum { MAX_HOPS = 4, NO_ATOM = -1 };
static const double BARRIER = 0.747;

// A site's coordinates count planes of atoms.
typedef struct { int x, y, z; } Site;

// The sites that the vacancy visits after the origin, none of them twice.
typedef struct { int hops; Site sites[MAX_HOPS]; } Route;

static const Route ONE_HOP = {1, {{5, 5, 0}}};
static const Route STRAIGHT = {2, {{1, 1, 0}, {2, 2, 0}}};
static const Route GENTLE_TURN = {2, {{1, 1, 0}, {2, 1, 1}}};
static const Route SQUARE_TURN = {2, {{1, 1, 0}, {2, 0, 0}}};
static const Route SHARP_TURN = {2, {{1, 1, 0}, {1, 0, 1}}};
static const Route LONG_STRAIGHT = {3, {{1, 1, 0}, {2, 2, 0}, {3, 3, 0}}};
static const Route WINDING = {4, {{1, 5, 0}, {1, 0, 1}, {0, 5, 1}, {0, 0, 2}}};
static const Site ORIGIN = {0, 0, 0}, ANCHOR = {2, 3, 3};

// A route's two ends, both at rest.
typedef struct {
  Route route;
  int64_t frozen;
  bool is_hopper[ATOMS];
  Vector start[ATOMS], end[ATOMS];
} Ends;

static int failures;

// Returns the atom that starts on a site, which is NO_ATOM at the origin.
static int atom_on(Site site) { return ((site.z * PLANES + site.y) * PLANES + site.x) / 2 - 1; }

static Vector position_of(Site site) {
  return (Vector){site.x * SIDE / PLANES, site.y * SIDE / PLANES, site.z * SIDE / PLANES};
}

static double length_of(Vector way) { return sqrt(way.x * way.x + way.y * way.y + way.z * way.z); }

static Ends ends_of(Route route, bool is_anchored) {
  Ends ends = {.route = route, .frozen = is_anchored ? atom_on(ANCHOR) : NO_ATOM};
  for (int i = 1; i < PLANES * PLANES * PLANES; i++) {
    Site site = {i % PLANES, i / PLANES % PLANES, i / PLANES / PLANES};
    if ((site.x + site.y + site.z) % 2 == 0) ends.start[atom_on(site)] = position_of(site);
  }
  memcpy(ends.end, ends.start, sizeof ends.end);
  for (int hop = 0; hop < route.hops; hop++) {
    int hopper = atom_on(route.sites[hop]);
    ends.is_hopper[hopper] = true;
    ends.end[hopper] = position_of(hop ? route.sites[hop - 1] : ORIGIN);
  }
  settle(ends.start, ends.frozen);
  settle(ends.end, ends.frozen);
  return ends;
}

static neb_Report relax(const Ends *ends, int images, int *evaluations) {
  Vector cell[] = {{SIDE, 0, 0}, {0, SIDE, 0}, {0, 0, SIDE}};
  neb_System system = {.cell = {cell, 3}, .frozen = {&ends->frozen, ends->frozen != NO_ATOM}};
  neb_BandOrBadInput band = neb_Band_new(&system, (neb_Vec3F64Slice){ends->start, ATOMS},
                                         (neb_Vec3F64Slice){ends->end, ATOMS}, images);
  assert(band.kind == neb_BandOrBadInput_ok);

  neb_Settings settings = neb_default_settings();
  neb_ReportOrRelaxError report = neb_Band_relax(&band.ok, &settings, evaluate, evaluations);
  neb_drop_Band(&band.ok);
  assert(report.kind == neb_ReportOrRelaxError_ok);
  return report.ok;
}

// Returns the farthest that any atom but a hopper gets from where it starts.
static double farthest_stray(const Ends *ends, const neb_Report *report) {
  double farthest = 0;
  for (size_t image = 0; image < report->path.size; image++) {
    for (int atom = 0; atom < ATOMS; atom++) {
      if (ends->is_hopper[atom]) continue;
      Vector way = add_scaled(report->path.data[image].positions.data[atom], ends->start[atom], -1);
      farthest = fmax(farthest, length_of(way));
    }
  }
  return farthest;
}

// Expects a short, converged path with a dip between each two hops, and the other atoms in place.
static void check_route(const Ends *ends, int images) {
  neb_Report report = relax(ends, images, &(int){0});
  int hops = ends->route.hops, dips = (int)report.dips.size;
  double length = report.path.data[images - 1].distance, stray = farthest_stray(ends, &report);
  bool is_converged = report.outcome == neb_Outcome_converged;
  bool is_right = is_converged && fabs(report.barriers.forward - BARRIER) <= 0.015 &&
                  fabs(report.barriers.backward - BARRIER) <= 0.015 && dips == hops - 1 &&
                  length < 2 + 3 * hops && stray <= 0.4;
  if (!is_right) {
    failures++;
    for (int hop = 0; hop < hops; hop++) {
      Site site = ends->route.sites[hop];
      fprintf(stderr, "(%d,%d,%d) ", site.x, site.y, site.z);
    }
    fprintf(stderr, "in %d images, %d frozen: %s, %.3f eV, %d dips, %.1f long, strays by %.2f\n",
            images, ends->frozen != NO_ATOM, is_converged ? "converged" : "not converged",
            report.barriers.forward, dips, length, stray);
  }
  neb_drop_Report(&report);
}

// That's the two ends, and one for each hump and each dip.
static int fewest_images(Route route) { return 2 * route.hops + 1; }

static void routes_of_each_shape_keep_their_dips(void) {
  Route routes[] = {STRAIGHT, GENTLE_TURN, SQUARE_TURN, SHARP_TURN, LONG_STRAIGHT};
  for (size_t i = 0; i < sizeof routes / sizeof *routes; i++) {
    for (int is_anchored = 0; is_anchored <= 1; is_anchored++) {
      Ends ends = ends_of(routes[i], is_anchored);
      for (int images = fewest_images(routes[i]); images <= 13; images++) check_route(&ends, images);
    }
  }
}

static void a_winding_route_does_not_wander(void) {
  Ends ends = ends_of(WINDING, false);
  check_route(&ends, 10);
}

// Returns a number below `limit`, from a sequence that's the same on every machine.
static int draw(int limit) {
  static unsigned short state[3] = {1, 2, 3};
  return (int)(erand48(state) * limit);
}

static Site draw_neighbor(Site site) {
  int step[3], still = draw(3);
  for (int axis = 0; axis < 3; axis++) step[axis] = axis == still ? 0 : draw(2) ? 1 : PLANES - 1;
  return (Site){(site.x + step[0]) % PLANES, (site.y + step[1]) % PLANES, (site.z + step[2]) % PLANES};
}

static Route draw_route(int hops) {
  Route route = {0};
  bool has_hopped[ATOMS] = {0};
  while (route.hops < hops) {
    Site site = draw_neighbor(route.hops ? route.sites[route.hops - 1] : ORIGIN);
    if (atom_on(site) == NO_ATOM || has_hopped[atom_on(site)]) continue;
    has_hopped[atom_on(site)] = true;
    route.sites[route.hops++] = site;
  }
  return route;
}

// A frozen atom that's within a hopper's reach would change the barrier.
static bool is_clear_of_anchor(Route route) {
  for (int hop = 0; hop < route.hops; hop++) {
    Vector way = add_scaled(position_of(route.sites[hop]), position_of(ANCHOR), -1);
    if (length_of((Vector){wrap(way.x), wrap(way.y), wrap(way.z)}) < CUTOFF) return false;
  }
  return true;
}

static void drawn_routes_keep_their_dips(int count) {
  for (int i = 0; i < count; i++) {
    Route route = draw_route(2 + draw(MAX_HOPS - 1));
    Ends ends = ends_of(route, draw(2) && is_clear_of_anchor(route));
    for (int spare = 0; spare <= 4; spare++) check_route(&ends, fewest_images(route) + spare);
  }
}

static void one_hop_takes_few_evaluations(void) {
  int evaluations = 0;
  Ends ends = ends_of(ONE_HOP, true);
  neb_Report report = relax(&ends, 8, &evaluations);
  assert(report.outcome == neb_Outcome_converged && evaluations <= 250);
  assert(fabs(report.barriers.forward - BARRIER) <= 0.003);
  assert(fabs(report.barriers.backward - BARRIER) <= 0.003);
  neb_drop_Report(&report);
}

// README.md gives this as its example of what `converged` can mean with too few images.
static void three_images_miss_both_humps(void) {
  Ends ends = ends_of(STRAIGHT, false);
  neb_Report report = relax(&ends, 3, &(int){0});
  assert(report.outcome == neb_Outcome_converged && fabs(report.barriers.forward - 1e-4) < 5e-5);
  neb_drop_Report(&report);
}

// An argument says how many routes to draw.
int main(int argc, char **argv) {
  routes_of_each_shape_keep_their_dips();
  a_winding_route_does_not_wander();
  drawn_routes_keep_their_dips(argc > 1 ? atoi(argv[1]) : 40);
  one_hop_takes_few_evaluations();
  three_images_miss_both_humps();
  return failures > 0;
}
