// Tests routes of several hops through the example's copper. Each hop is the same hump, and the
// vacancy can rest between any two, so the right answer is known for every route.
#include <assert.h>
#include <stdio.h>
#include <stdlib.h>
#include <string.h>
#include "../examples/copper.h"
#include "calls.h"

enum { MAX_HOPS = 4, NO_ATOM = -1 };
static const double BARRIER = 0.747;

// A site's coordinates count planes of atoms.
typedef struct { int x, y, z; } Site;

// The sites that the vacancy visits after the origin, none of them twice.
typedef struct { int hops; Site sites[MAX_HOPS]; } Route;

static const Route ONE_HOP = {1, {{5, 5, 0}}};
static const Route DIRECT_HOP = {1, {{1, 1, 0}}};
static const Route STRAIGHT = {2, {{1, 1, 0}, {2, 2, 0}}};
static const Route ACROSS_EDGE = {2, {{5, 5, 0}, {4, 4, 0}}};
static const Route GENTLE_TURN = {2, {{1, 1, 0}, {2, 1, 1}}};
static const Route SQUARE_TURN = {2, {{1, 1, 0}, {2, 0, 0}}};
static const Route SHARP_TURN = {2, {{1, 1, 0}, {1, 0, 1}}};
static const Route LONG_STRAIGHT = {3, {{1, 1, 0}, {2, 2, 0}, {3, 3, 0}}};
static const Route WINDING = {4, {{1, 5, 0}, {1, 0, 1}, {0, 5, 1}, {0, 0, 2}}};
static const Site ORIGIN = {0, 0, 0}, ANCHOR = {2, 3, 3};

// A route's two ends, both at rest.
typedef struct {
  Route route;
  int64_t frozen;
  bool is_hopper[ATOMS];
  Vector start[ATOMS], end[ATOMS];
} Ends;

// Returns the atom that starts on a site, which is NO_ATOM at the origin.
static int atom_on(Site site) { return ((site.z * PLANES + site.y) * PLANES + site.x) / 2 - 1; }

static Vector position_of(Site site) {
  return (Vector){site.x * SIDE / PLANES, site.y * SIDE / PLANES, site.z * SIDE / PLANES};
}

static double length_of(Vector way) { return sqrt(way.x * way.x + way.y * way.y + way.z * way.z); }

static Ends ends_of(Route route, bool is_anchored) {
  Ends ends = {.route = route, .frozen = is_anchored ? atom_on(ANCHOR) : NO_ATOM};
  for (int i = 1; i < PLANES * PLANES * PLANES; i++) {
    Site site = {i % PLANES, i / PLANES % PLANES, i / PLANES / PLANES};
    if ((site.x + site.y + site.z) % 2 == 0) ends.start[atom_on(site)] = position_of(site);
  }
  memcpy(ends.end, ends.start, sizeof ends.end);
  for (int hop = 0; hop < route.hops; hop++) {
    int hopper = atom_on(route.sites[hop]);
    ends.is_hopper[hopper] = true;
    ends.end[hopper] = position_of(hop ? route.sites[hop - 1] : ORIGIN);
  }
  settle(ends.start, ends.frozen);
  settle(ends.end, ends.frozen);
  return ends;
}

static neb_System system_of(const Ends *ends) {
  static const Vector cell[] = {{SIDE, 0, 0}, {0, SIDE, 0}, {0, 0, SIDE}};
  return (neb_System){.cell = {cell, 3}, .frozen = {&ends->frozen, ends->frozen != NO_ATOM}};
}

static neb_Band band_of(const Ends *ends, int images) {
  return band_between(system_of(ends), ends->start, ends->end, ATOMS, images);
}

static neb_F64OrNone small_copper(void *context, int64_t image, Vectors at, neb_MutableVec3F64Slice forces) {
  (void)context, (void)image;
  return (neb_F64OrNone){.is_some = true, .value = copper(at.data, forces.data)};
}

static Caller copper_caller(void) { return caller_with(small_copper, NULL); }

static neb_Report relax_between(const Ends *ends, int images) {
  neb_Band band = band_of(ends, images);
  Caller caller = copper_caller();
  neb_Report report = relax(&band, &caller);
  neb_drop_Band(&band);
  return report;
}

// Returns the farthest that any atom but a hopper gets from where it starts.
static double farthest_stray(const Ends *ends, neb_PointList path) {
  double farthest = 0;
  for (size_t image = 0; image < path.size; image++) {
    for (int atom = 0; atom < ATOMS; atom++) {
      if (ends->is_hopper[atom]) continue;
      Vector way = add_scaled(path.data[image].positions.data[atom], ends->start[atom], -1);
      farthest = fmax(farthest, length_of(way));
    }
  }
  return farthest;
}

// Expects a short, converged path with a dip between each two hops, and the other atoms in place.
static void check_route(const Ends *ends, int images) {
  neb_Report report = relax_between(ends, images);
  int hops = ends->route.hops, dips = (int)report.dips.size;
  double length = report.path.data[images - 1].distance, stray = farthest_stray(ends, report.path);
  bool is_converged = report.outcome == neb_Outcome_converged;
  bool is_right = is_converged && are_near(report.barriers, BARRIER, 0.015) && dips == hops - 1 &&
                  length < 2 + 3 * hops && stray <= 0.4;
  if (!is_right) {
    for (int hop = 0; hop < hops; hop++) {
      Site site = ends->route.sites[hop];
      fprintf(stderr, "(%d,%d,%d) ", site.x, site.y, site.z);
    }
    fprintf(stderr, "in %d images, %d frozen: %s, %.3f eV, %d dips, %.1f long, strays by %.2f\n",
            images, ends->frozen != NO_ATOM, is_converged ? "converged" : "not converged",
            report.barriers.forward, dips, length, stray);
  }
  assert(is_right);
  neb_drop_Report(&report);
}

// That's the two ends, and one for each hump and each dip.
static int fewest_images(Route route) { return 2 * route.hops + 1; }

static void routes_of_each_shape_keep_their_dips(void) {
  Route routes[] = {STRAIGHT, GENTLE_TURN, SQUARE_TURN, SHARP_TURN, LONG_STRAIGHT};
  for (size_t i = 0; i < sizeof routes / sizeof *routes; i++) {
    for (int is_anchored = 0; is_anchored <= 1; is_anchored++) {
      Ends ends = ends_of(routes[i], is_anchored);
      for (int images = fewest_images(routes[i]); images <= 13; images++) check_route(&ends, images);
    }
  }
}

static void a_winding_route_does_not_wander(void) {
  Ends ends = ends_of(WINDING, false);
  check_route(&ends, 10);
}

// Returns a number below `limit`, from a sequence that's the same on every machine.
static int draw(int limit) {
  static unsigned short state[3] = {1, 2, 3};
  return (int)(erand48(state) * limit);
}

static Site draw_neighbor(Site site) {
  int step[3], still = draw(3);
  for (int axis = 0; axis < 3; axis++) step[axis] = axis == still ? 0 : draw(2) ? 1 : PLANES - 1;
  return (Site){(site.x + step[0]) % PLANES, (site.y + step[1]) % PLANES, (site.z + step[2]) % PLANES};
}

static Route draw_route(int hops) {
  Route route = {0};
  bool has_hopped[ATOMS] = {0};
  while (route.hops < hops) {
    Site site = draw_neighbor(route.hops ? route.sites[route.hops - 1] : ORIGIN);
    if (atom_on(site) == NO_ATOM || has_hopped[atom_on(site)]) continue;
    has_hopped[atom_on(site)] = true;
    route.sites[route.hops++] = site;
  }
  return route;
}

// A frozen atom that's within a hopper's reach would change the barrier.
static bool is_clear_of_anchor(Route route) {
  for (int hop = 0; hop < route.hops; hop++) {
    Vector way = add_scaled(position_of(route.sites[hop]), position_of(ANCHOR), -1);
    if (length_of((Vector){wrap(way.x), wrap(way.y), wrap(way.z)}) < CUTOFF) return false;
  }
  return true;
}

static void drawn_routes_keep_their_dips(int count) {
  for (int i = 0; i < count; i++) {
    Route route = draw_route(2 + draw(MAX_HOPS - 1));
    Ends ends = ends_of(route, draw(2) && is_clear_of_anchor(route));
    for (int spare = 0; spare <= 4; spare++) check_route(&ends, fewest_images(route) + spare);
  }
}

static void one_hop_takes_few_evaluations(void) {
  Ends ends = ends_of(ONE_HOP, true);
  neb_Band band = band_of(&ends, 8);
  Caller caller = copper_caller();
  neb_Report report = relax(&band, &caller);
  assert(report.outcome == neb_Outcome_converged && caller.answers <= 250);
  assert(are_near(report.barriers, BARRIER, 0.003));
  neb_drop_Report(&report);
  neb_drop_Band(&band);
}

// README.md gives this as its example of what `converged` can mean with too few images.
static void three_images_miss_both_humps(void) {
  Ends ends = ends_of(STRAIGHT, false);
  neb_Report report = relax_between(&ends, 3);
  assert(report.outcome == neb_Outcome_converged && fabs(report.barriers.forward - 1e-4) < 5e-5);
  neb_drop_Report(&report);
}

// Expects each of the route's hops within `margin`, on a short path with the other atoms in place.
static void check_hops(const Ends *ends, const neb_RouteReport *report, double margin) {
  assert(report->outcome == neb_HopOutcome_converged && (int)report->hops.size == ends->route.hops);
  for (size_t i = 0; i < report->hops.size; i++) {
    const neb_Hop *hop = &report->hops.data[i];
    assert(hop->outcome == neb_HopOutcome_converged && hop->last - hop->first + 1 >= 7);
    assert(are_near(hop->barriers, BARRIER, margin));
  }

  const neb_Point *first = report->path.data, *last = first + report->path.size - 1;
  assert(last->distance < 2 + 3 * ends->route.hops && farthest_stray(ends, report->path) <= 0.4);
  assert(is_same_bits(first->positions.data, ends->start, sizeof ends->start));
  assert(is_same_bits(last->positions.data, ends->end, sizeof ends->end));
  if (ends->frozen == NO_ATOM) return;
  for (const neb_Point *point = first; point <= last; point++) {
    assert(is_same_bits(&point->positions.data[ends->frozen], &ends->start[ends->frozen], sizeof(Vector)));
  }
}

static void check_resolved(const Ends *ends, int images, double margin) {
  neb_Band band = band_of(ends, images);
  Caller caller = copper_caller();
  neb_RouteReport report = resolve(&band, &caller);
  check_hops(ends, &report, margin);
  neb_drop_RouteReport(&report);
  neb_drop_Band(&band);
}

// Frees `found`.
static void expect_same_route(neb_RouteReport found, const neb_RouteReport *expected) {
  assert(found.path.size == expected->path.size && found.hops.size == expected->hops.size);
  for (size_t i = 0; i < found.path.size; i++) {
    const neb_Point *a = &found.path.data[i], *b = &expected->path.data[i];
    assert(is_same_bits(a->positions.data, b->positions.data, ATOMS * sizeof(Vector)));
    assert(a->energy == b->energy && a->distance == b->distance);
  }
  for (size_t i = 0; i < found.hops.size; i++) {
    const neb_Hop *a = &found.hops.data[i], *b = &expected->hops.data[i];
    assert(a->first == b->first && a->last == b->last && a->outcome == b->outcome);
    assert(is_same_bits(&a->barriers, &b->barriers, sizeof a->barriers));
    assert(a->remaining_force == b->remaining_force);
  }
  neb_drop_RouteReport(&found);
}

static void a_square_turn_resolves_cheaply_and_stays_resolved(void) {
  Ends ends = ends_of(SQUARE_TURN, false);
  neb_Band band = band_of(&ends, 10);
  Caller caller = copper_caller();
  neb_RouteReport report = resolve(&band, &caller);
  check_hops(&ends, &report, 0.005);
  assert(caller.answers <= 500);

  caller.answers = 0;
  neb_RouteReport again = resolve(&band, &caller);
  assert(again.steps == 0 && caller.answers == 0);
  expect_same_route(again, &report);
  neb_drop_Band(&band);

  neb_Band restored = restored_band(system_of(&ends), report.path);
  again = resolve(&restored, &caller);
  assert(again.steps == 0 && caller.answers == (int)report.path.size);
  expect_same_route(again, &report);
  neb_drop_Band(&restored);
  neb_drop_RouteReport(&report);
}

static void short_or_interrupted_calls_end_where_a_long_one_does(int max_steps, int period) {
  Ends ends = ends_of(SQUARE_TURN, false);
  neb_Band whole = band_of(&ends, 10), broken = band_of(&ends, 10);
  Caller steady = copper_caller(), fitful = copper_caller();
  fitful.settings.max_steps = max_steps;
  fitful.period = period;
  neb_RouteReport expected = resolve(&whole, &steady), found = resolve(&broken, &fitful);
  for (int calls = 1; found.outcome == neb_HopOutcome_out_of_steps; calls++) {
    assert(found.steps == max_steps && calls < expected.steps);
    neb_drop_RouteReport(&found);
    found = resolve(&broken, &fitful);
  }
  assert(fitful.answers == steady.answers);
  expect_same_route(found, &expected);
  neb_drop_RouteReport(&expected);
  neb_drop_Band(&whole);
  neb_drop_Band(&broken);
}

static void resolving_finds_the_humps_that_too_few_images_miss(void) {
  Ends ends = ends_of(ACROSS_EDGE, false);
  neb_Report missed = relax_between(&ends, 3);
  assert(missed.outcome == neb_Outcome_converged && missed.barriers.forward < 0.001);
  neb_drop_Report(&missed);
  check_resolved(&ends, 3, 0.005);

  ends = ends_of(LONG_STRAIGHT, true);
  check_resolved(&ends, 5, 0.015);
}

static void drawn_routes_resolve_into_their_hops(int count) {
  for (int i = 0; i < count; i++) {
    Route route = draw_route(1 + draw(MAX_HOPS));
    Ends ends = ends_of(route, draw(2) && is_clear_of_anchor(route));
    check_resolved(&ends, 3 + draw(14), 0.015);
  }
}

static void three_hops_share_four_spare_images(void) {
  Ends ends = ends_of(LONG_STRAIGHT, true);
  neb_Band band = band_of(&ends, 7);
  Caller caller = copper_caller();
  caller.limits = (neb_ImageLimits){.min_per_hop = 7, .max_in_band = 11};
  neb_RouteReport report = resolve(&band, &caller);
  assert(report.path.size == 11);
  assert(report.outcome == neb_HopOutcome_out_of_images && report.hops.size == 3);
  for (int i = 0; i < 3; i++) {
    int64_t images = report.hops.data[i].last - report.hops.data[i].first + 1;
    assert(images == 4 || images == 5);
  }
  neb_drop_RouteReport(&report);
  neb_drop_Band(&band);
}

// README.md gives this as its example of a false hop, and of how to check for one.
static void a_tighter_tolerance_removes_a_false_hop(void) {
  Ends ends = ends_of((Route){4, {{0, 1, 1}, {0, 2, 2}, {0, 3, 3}, {1, 3, 4}}}, true);
  neb_Band band = band_of(&ends, 7);
  Caller caller = copper_caller();
  neb_RouteReport loose = resolve(&band, &caller);
  assert(loose.outcome == neb_HopOutcome_converged && loose.hops.size == 5);
  neb_drop_RouteReport(&loose);

  caller.settings.tolerance = 0.001;
  neb_RouteReport tight = resolve(&band, &caller);
  assert(tight.outcome == neb_HopOutcome_converged && tight.hops.size == 4);
  neb_drop_RouteReport(&tight);
  neb_drop_Band(&band);
}

typedef struct { Vector atoms[ATOMS]; } Arrangement;

// Returns image 3 of a band of seven that hasn't been evaluated.
static Arrangement middle_of(neb_Band *band) {
  Caller caller = copper_caller();
  caller.settings.max_steps = 0;
  neb_Report report = relax(band, &caller);
  assert(report.path.size == 7 && caller.answers == 7);
  Arrangement middle;
  memcpy(middle.atoms, report.path.data[3].positions.data, sizeof middle.atoms);
  neb_drop_Report(&report);
  return middle;
}

static void each_atom_takes_its_own_step_and_the_pass_is_still_found(void) {
  Ends ends = ends_of(DIRECT_HOP, false);
  neb_Band straight = band_of(&ends, 7), band = band_of(&ends, 7);
  shake(&band, 0.1, 1);
  Arrangement before = middle_of(&straight), after = middle_of(&band);

  Vector steps[ATOMS], low = {0}, high = {0};
  double longest = 0;
  for (int atom = 0; atom < ATOMS; atom++) {
    Vector step = steps[atom] = add_scaled(after.atoms[atom], before.atoms[atom], -1);
    for (int other = 0; other < atom; other++) assert(length_of(add_scaled(step, steps[other], -1)) > 1e-9);
    longest = fmax(longest, length_of(step));
    low = (Vector){fmin(low.x, step.x), fmin(low.y, step.y), fmin(low.z, step.z)};
    high = (Vector){fmax(high.x, step.x), fmax(high.y, step.y), fmax(high.z, step.z)};
  }
  assert(0.05 < longest && longest <= 0.1);
  assert(low.x < 0 && low.y < 0 && low.z < 0 && high.x > 0 && high.y > 0 && high.z > 0);

  Caller caller = copper_caller();
  neb_Report report = relax(&band, &caller);
  assert(report.outcome == neb_Outcome_converged && 7 + caller.answers <= 200);
  assert(are_near(report.barriers, BARRIER, 0.005));
  neb_drop_Report(&report);
  neb_drop_Band(&band);
  neb_drop_Band(&straight);
}

static void the_seed_decides_the_path(void) {
  Ends ends = ends_of(DIRECT_HOP, false);
  int64_t seeds[] = {7, 7, 0, 1, -1};
  Arrangement middles[5];
  for (int i = 0; i < 5; i++) {
    neb_Band band = band_of(&ends, 7);
    shake(&band, 0.1, seeds[i]);
    middles[i] = middle_of(&band);
    neb_drop_Band(&band);
    for (int j = 0; j < i; j++) {
      assert(is_same_bits(&middles[i], &middles[j], sizeof *middles) == (seeds[i] == seeds[j]));
    }
  }
}

static void check_resolved_after_shake(const Ends *ends, int images, int64_t seed, double margin) {
  neb_Band band = band_of(ends, images);
  Caller caller = copper_caller();
  neb_RouteReport report = resolve(&band, &caller);
  neb_drop_RouteReport(&report);
  shake(&band, 0.05, seed);
  report = resolve(&band, &caller);
  assert(report.steps > 0);
  check_hops(ends, &report, margin);
  neb_drop_RouteReport(&report);
  neb_drop_Band(&band);
}

static void a_shaken_route_resolves_into_the_same_hops(int count) {
  Ends ends = ends_of(SQUARE_TURN, false);
  check_resolved_after_shake(&ends, 10, 3, 0.005);
  for (int seed = 0; seed < count; seed++) {
    Route route = draw_route(1 + draw(MAX_HOPS));
    ends = ends_of(route, draw(2) && is_clear_of_anchor(route));
    check_resolved_after_shake(&ends, 3 + draw(14), seed, 0.015);
  }
}

// An argument says how many routes to draw.
int main(int argc, char **argv) {
  int count = argc > 1 ? atoi(argv[1]) : 40;
  routes_of_each_shape_keep_their_dips();
  a_winding_route_does_not_wander();
  drawn_routes_keep_their_dips(count);
  one_hop_takes_few_evaluations();
  three_images_miss_both_humps();
  a_square_turn_resolves_cheaply_and_stays_resolved();
  short_or_interrupted_calls_end_where_a_long_one_does(1, 0);
  short_or_interrupted_calls_end_where_a_long_one_does(1000, 7);
  resolving_finds_the_humps_that_too_few_images_miss();
  drawn_routes_resolve_into_their_hops(count);
  three_hops_share_four_spare_images();
  a_tighter_tolerance_removes_a_false_hop();
  each_atom_takes_its_own_step_and_the_pass_is_still_found();
  the_seed_decides_the_path();
  a_shaken_route_resolves_into_the_same_hops(count / 2);
}
