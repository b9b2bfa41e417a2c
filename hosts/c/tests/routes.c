// Tests routes of several hops through the example's copper. Each hop is the same hump, and the
// vacancy can rest between any two, so the right answer is known for every route.
#include <assert.h>
#include <stdio.h>
#include <stdlib.h>
#include "calls.h"
#include "walks.h"

static const Route ONE_HOP = {1, {{5, 5, 0}}};
static const Route STRAIGHT = {2, {{1, 1, 0}, {2, 2, 0}}};
static const Route ACROSS_EDGE = {2, {{5, 5, 0}, {4, 4, 0}}};
static const Route GENTLE_TURN = {2, {{1, 1, 0}, {2, 1, 1}}};
static const Route SHARP_TURN = {2, {{1, 1, 0}, {1, 0, 1}}};
static const Route LONG_STRAIGHT = {3, {{1, 1, 0}, {2, 2, 0}, {3, 3, 0}}};
static const Route WINDING = {4, {{1, 5, 0}, {1, 0, 1}, {0, 5, 1}, {0, 0, 2}}};

static neb_Report relax_between(const Ends *ends, int images) {
  neb_Band band = band_of(ends, images);
  Caller caller = copper_caller();
  neb_Report report = relax(&band, &caller);
  neb_drop_Band(&band);
  return report;
}

// Expects a short, converged path with a dip between each two hops, and the other atoms in place.
static void check_route(const Ends *ends, int images) {
  neb_Report report = relax_between(ends, images);
  int hops = ends->route.hops, dips = (int)report.dips.size;
  double length = report.path.data[images - 1].distance, stray = farthest_stray(ends, report.path);
  bool is_converged = report.outcome == neb_Outcome_converged;
  bool is_right = is_converged && are_near(report.barriers, BARRIER, 0.015) && dips == hops - 1 &&
                  length < 2 + 3 * hops && stray <= 0.4;
  if (!is_right) {
    for (int hop = 0; hop < hops; hop++) {
      Site site = ends->route.sites[hop];
      fprintf(stderr, "(%d,%d,%d) ", site.x, site.y, site.z);
    }
    fprintf(stderr, "in %d images, %d frozen: %s, %.3f eV, %d dips, %.1f long, strays by %.2f\n",
            images, ends->frozen != NO_ATOM, is_converged ? "converged" : "not converged",
            report.barriers.forward, dips, length, stray);
  }
  assert(is_right);
  neb_drop_Report(&report);
}

// That's the two ends, and one for each hump and each dip.
static int fewest_images(Route route) { return 2 * route.hops + 1; }

static void routes_of_each_shape_keep_their_dips(void) {
  Route routes[] = {STRAIGHT, GENTLE_TURN, SQUARE_TURN, SHARP_TURN, LONG_STRAIGHT};
  for (size_t i = 0; i < sizeof routes / sizeof *routes; i++) {
    for (int is_anchored = 0; is_anchored <= 1; is_anchored++) {
      Ends ends = ends_of(routes[i], is_anchored);
      for (int images = fewest_images(routes[i]); images <= 13; images++) check_route(&ends, images);
    }
  }
}

static void a_winding_route_does_not_wander(void) {
  Ends ends = ends_of(WINDING, false);
  check_route(&ends, 10);
}

static void drawn_routes_keep_their_dips(int count) {
  for (int i = 0; i < count; i++) {
    Ends ends = draw_ends(2 + draw(MAX_HOPS - 1));
    for (int spare = 0; spare <= 4; spare++) check_route(&ends, fewest_images(ends.route) + spare);
  }
}

static void one_hop_takes_few_evaluations(void) {
  Ends ends = ends_of(ONE_HOP, true);
  neb_Band band = band_of(&ends, 8);
  Caller caller = copper_caller();
  neb_Report report = relax(&band, &caller);
  assert(report.outcome == neb_Outcome_converged && caller.answers <= 250);
  assert(are_near(report.barriers, BARRIER, 0.003));
  neb_drop_Report(&report);
  neb_drop_Band(&band);
}

// README.md gives this as its example of what `converged` can mean with too few images.
static void three_images_miss_both_humps(void) {
  Ends ends = ends_of(STRAIGHT, false);
  neb_Report report = relax_between(&ends, 3);
  assert(report.outcome == neb_Outcome_converged && fabs(report.barriers.forward - 1e-4) < 5e-5);
  neb_drop_Report(&report);
}

static void check_resolved(const Ends *ends, int images, double margin) {
  neb_Band band = band_of(ends, images);
  Caller caller = copper_caller();
  neb_RouteReport report = resolve(&band, &caller);
  check_hops(ends, &report, margin);
  neb_drop_RouteReport(&report);
  neb_drop_Band(&band);
}

// Frees `found`.
static void expect_same_route(neb_RouteReport found, const neb_RouteReport *expected) {
  assert(found.path.size == expected->path.size && found.hops.size == expected->hops.size);
  for (size_t i = 0; i < found.path.size; i++) {
    const neb_Point *a = &found.path.data[i], *b = &expected->path.data[i];
    assert(is_same_bits(a->positions.data, b->positions.data, ATOMS * sizeof(Vector)));
    assert(a->energy == b->energy && a->distance == b->distance);
  }
  for (size_t i = 0; i < found.hops.size; i++) {
    const neb_Hop *a = &found.hops.data[i], *b = &expected->hops.data[i];
    assert(a->first == b->first && a->last == b->last && a->outcome == b->outcome);
    assert(is_same_bits(&a->barriers, &b->barriers, sizeof a->barriers));
    assert(a->remaining_force == b->remaining_force);
  }
  neb_drop_RouteReport(&found);
}

static void a_square_turn_resolves_cheaply_and_stays_resolved(void) {
  Ends ends = ends_of(SQUARE_TURN, false);
  neb_Band band = band_of(&ends, 10);
  Caller caller = copper_caller();
  neb_RouteReport report = resolve(&band, &caller);
  check_hops(&ends, &report, 0.005);
  assert(caller.answers <= 500);

  caller.answers = 0;
  neb_RouteReport again = resolve(&band, &caller);
  assert(again.steps == 0 && caller.answers == 0);
  expect_same_route(again, &report);
  neb_drop_Band(&band);

  neb_Band restored = restored_band(system_of(&ends), report.path);
  again = resolve(&restored, &caller);
  assert(again.steps == 0 && caller.answers == (int)report.path.size);
  expect_same_route(again, &report);
  neb_drop_Band(&restored);
  neb_drop_RouteReport(&report);
}

static void short_or_interrupted_calls_end_where_a_long_one_does(int max_steps, int period) {
  Ends ends = ends_of(SQUARE_TURN, false);
  neb_Band whole = band_of(&ends, 10), broken = band_of(&ends, 10);
  Caller steady = copper_caller(), fitful = copper_caller();
  fitful.settings.max_steps = max_steps;
  fitful.period = period;
  neb_RouteReport expected = resolve(&whole, &steady), found = resolve(&broken, &fitful);
  for (int calls = 1; found.outcome == neb_HopOutcome_out_of_steps; calls++) {
    assert(found.steps == max_steps && calls < expected.steps);
    neb_drop_RouteReport(&found);
    found = resolve(&broken, &fitful);
  }
  assert(fitful.answers == steady.answers);
  expect_same_route(found, &expected);
  neb_drop_RouteReport(&expected);
  neb_drop_Band(&whole);
  neb_drop_Band(&broken);
}

static void resolving_finds_the_humps_that_too_few_images_miss(void) {
  Ends ends = ends_of(ACROSS_EDGE, false);
  neb_Report missed = relax_between(&ends, 3);
  assert(missed.outcome == neb_Outcome_converged && missed.barriers.forward < 0.001);
  neb_drop_Report(&missed);
  check_resolved(&ends, 3, 0.005);

  ends = ends_of(LONG_STRAIGHT, true);
  check_resolved(&ends, 5, 0.015);
}

static void drawn_routes_resolve_into_their_hops(int count) {
  for (int i = 0; i < count; i++) {
    Ends ends = draw_ends(1 + draw(MAX_HOPS));
    check_resolved(&ends, 3 + draw(14), 0.015);
  }
}

static void three_hops_share_four_spare_images(void) {
  Ends ends = ends_of(LONG_STRAIGHT, true);
  neb_Band band = band_of(&ends, 7);
  Caller caller = copper_caller();
  caller.limits = (neb_ImageLimits){.min_per_hop = 7, .max_in_band = 11};
  neb_RouteReport report = resolve(&band, &caller);
  assert(report.path.size == 11);
  assert(report.outcome == neb_HopOutcome_out_of_images && report.hops.size == 3);
  for (int i = 0; i < 3; i++) {
    int64_t images = report.hops.data[i].last - report.hops.data[i].first + 1;
    assert(images == 4 || images == 5);
  }
  neb_drop_RouteReport(&report);
  neb_drop_Band(&band);
}

// README.md gives this as its example of a false hop, and of how to check for one.
static void a_tighter_tolerance_removes_a_false_hop(void) {
  Ends ends = ends_of((Route){4, {{0, 1, 1}, {0, 2, 2}, {0, 3, 3}, {1, 3, 4}}}, true);
  neb_Band band = band_of(&ends, 7);
  Caller caller = copper_caller();
  neb_RouteReport loose = resolve(&band, &caller);
  assert(loose.outcome == neb_HopOutcome_converged && loose.hops.size == 5);
  neb_drop_RouteReport(&loose);

  caller.settings.tolerance = 0.001;
  neb_RouteReport tight = resolve(&band, &caller);
  assert(tight.outcome == neb_HopOutcome_converged && tight.hops.size == 4);
  neb_drop_RouteReport(&tight);
  neb_drop_Band(&band);
}

// An argument says how many routes to draw.
int main(int argc, char **argv) {
  int count = argc > 1 ? atoi(argv[1]) : 40;
  routes_of_each_shape_keep_their_dips();
  a_winding_route_does_not_wander();
  drawn_routes_keep_their_dips(count);
  one_hop_takes_few_evaluations();
  three_images_miss_both_humps();
  a_square_turn_resolves_cheaply_and_stays_resolved();
  short_or_interrupted_calls_end_where_a_long_one_does(1, 0);
  short_or_interrupted_calls_end_where_a_long_one_does(1000, 7);
  resolving_finds_the_humps_that_too_few_images_miss();
  drawn_routes_resolve_into_their_hops(count);
  three_hops_share_four_spare_images();
  a_tighter_tolerance_removes_a_false_hop();
}
