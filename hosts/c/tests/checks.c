// Tests what only a C caller can show: that values and failures cross the boundary intact, that bands
// work on several threads at once, and that a large system is handled.
#include <assert.h>
#include <fenv.h>
#include <math.h>
#include <pthread.h>
#include <stdlib.h>
#include <string.h>
#include "calls.h"

enum { IMAGES = 12 };
static const Vector CELL[] = {{10, 0, 0}, {5, 10, 0}, {0, 5, 10}};
static const neb_System CRYSTAL = {.cell = {CELL, 3}};

// Counts its answers, and declines once it has given `budget` of them. A budget of 0 has no limit.
// `added` is the most images that the band may have gained.
typedef struct { int answers, budget, added; } Meter;

// Each atom lies in a winding groove, with a hollow at each whole x and a pass of height 1 between.
static neb_F64OrNone groove(void *context, int64_t image, Vectors at, neb_MutableVec3F64Slice forces) {
  Meter *meter = context;
  assert(0 <= image && image < IMAGES + meter->added && forces.size == at.size);
  if (meter->budget && meter->answers == meter->budget) return (neb_F64OrNone){.is_some = false};
  meter->answers++;

  double energy = 0;
  for (size_t i = 0; i < at.size; i++) {
    assert(forces.data[i].x == 0 && forces.data[i].y == 0 && forces.data[i].z == 0);
    double angle = 2 * M_PI * at.data[i].x, height = (1 - cos(angle)) / 2, slope = M_PI * sin(angle);
    double aside = at.data[i].y - 0.1 * height, above = at.data[i].z;
    energy += height + 5 * aside * aside + 5 * above * above;
    forces.data[i] = (Vector){slope * (aside - 1), -10 * aside, -10 * above};
  }
  return (neb_F64OrNone){.is_some = true, .value = energy};
}

// The first atom goes two hollows along, across the cell's edge. The others stay in their own.
static neb_Band double_hop(size_t atoms) {
  Vector *start = calloc(atoms, sizeof *start), *end = calloc(atoms, sizeof *end);
  assert(start && end);
  for (size_t i = 0; i < atoms; i++) start[i].x = end[i].x = (double)(i % 10);
  start[0].x = 9;
  end[0].x = 1;

  neb_Band band = band_between(CRYSTAL, start, end, atoms, IMAGES);
  free(start);
  free(end);
  return band;
}

// Relaxes a double hop, checks its report, and frees the band.
static neb_Report finish(neb_Band *band, Meter *meter) {
  Caller caller = caller_with(groove, meter);
  neb_Report report = relax(band, &caller);
  neb_drop_Band(band);

  assert(report.outcome == neb_Outcome_converged && report.remaining_force <= caller.settings.tolerance);
  assert(fabs(report.barriers.forward - 1) < 1e-4 && fabs(report.barriers.backward - 1) < 1e-4);
  assert(report.path.size == IMAGES && fabs(report.path.data[IMAGES - 1].distance - 2) < 0.1);
  assert(report.path.data[0].positions.data[0].x == 9);
  assert(report.path.data[IMAGES - 1].positions.data[0].x == 1);
  assert(report.dips.size == 1);
  assert(fabs(report.path.data[report.dips.data[0].image].positions.data[0].x - 10) < 0.15);
  return report;
}

static int evaluations_needed(size_t atoms) {
  Meter meter = {0};
  neb_Band band = double_hop(atoms);
  neb_Report report = finish(&band, &meter);
  neb_drop_Report(&report);
  return meter.answers;
}

static void expect_message(neb_Text message, const char *expected) {
  assert(message.size == strlen(expected) && memcmp(message.data, expected, message.size) == 0);
  neb_drop_Text(&message);
}

static void an_interruption_costs_no_evaluation(void) {
  Meter meter = {.budget = IMAGES + 2};
  neb_Band band = double_hop(1);
  neb_Settings settings = neb_default_settings();
  neb_ReportOrRelaxError result = neb_Band_relax(&band, &settings, groove, &meter);
  assert(result.kind == neb_ReportOrRelaxError_failed);
  expect_message(neb_RelaxError_message(&result.failed), "the caller declined to evaluate image 3");

  meter.budget = 0;
  neb_Report report = finish(&band, &meter);
  assert(meter.answers == evaluations_needed(1));
  neb_drop_Report(&report);
}

static void a_saved_path_is_still_converged(void) {
  neb_Band band = double_hop(2);
  neb_Report saved = finish(&band, &(Meter){0});
  neb_Band restored = restored_band(CRYSTAL, saved.path);
  neb_drop_Report(&saved);

  Meter meter = {0};
  neb_Report report = finish(&restored, &meter);
  assert(report.steps == 0 && meter.answers == IMAGES);
  neb_drop_Report(&report);
}

static void bad_input_is_refused_without_a_crash(void) {
  Vector start = {0, 0, 0}, end = {NAN, 0, 0};
  neb_BandOrBadInput made = neb_Band_new(&(neb_System){0}, (Vectors){&start, 1}, (Vectors){&end, 1}, 5);
  assert(made.kind == neb_BandOrBadInput_failed);
  expect_message(neb_BadInput_message(&made.failed), "atom 0 of image 4 is at NaN or beyond 1e50");

  end.x = 1;
  made = neb_Band_new(&(neb_System){0}, (Vectors){&start, 1}, (Vectors){&end, 1}, INT64_C(1) << 40);
  assert(made.kind == neb_BandOrBadInput_failed);
  expect_message(neb_BadInput_message(&made.failed), "a band has at most 10,000 images, counting its ends");

  neb_Band band = double_hop(1);
  neb_ReportOrRelaxError result = neb_Band_relax(&band, &(neb_Settings){0}, groove, &(Meter){0});
  assert(result.kind == neb_ReportOrRelaxError_failed);
  expect_message(neb_RelaxError_message(&result.failed), "the setting tolerance is out of range");
  neb_drop_Band(&band);
}

static void *count_evaluations(void *count) {
  *(int *)count = evaluations_needed(500);
  return NULL;
}

static void separate_bands_run_side_by_side(void) {
  pthread_t threads[4];
  int counts[4], alone = evaluations_needed(500);
  for (int i = 0; i < 4; i++) assert(!pthread_create(&threads[i], NULL, count_evaluations, &counts[i]));
  for (int i = 0; i < 4; i++) assert(!pthread_join(threads[i], NULL) && counts[i] == alone);
}

static void bystanders_cost_few_extra_evaluations(void) {
  assert(evaluations_needed(20000) < 2 * evaluations_needed(1));
}

static void a_large_system_resolves_into_its_hops(void) {
  neb_Band band = double_hop(20000);
  neb_Settings settings = neb_default_settings();
  neb_ImageLimits limits = {.min_per_hop = 2, .max_in_band = 100};
  neb_RouteReportOrRelaxError result = neb_Band_resolve(&band, &settings, &limits, groove, NULL);
  assert(result.kind == neb_RouteReportOrRelaxError_failed);
  expect_message(neb_RelaxError_message(&result.failed), "the setting min_per_hop is out of range");

  limits.min_per_hop = 9;
  result = neb_Band_resolve(&band, &settings, &limits, groove, &(Meter){.added = 17 - IMAGES});
  neb_drop_Band(&band);
  assert(result.kind == neb_RouteReportOrRelaxError_ok);
  assert(result.ok.outcome == neb_HopOutcome_converged);
  assert(result.ok.hops.size == 2 && result.ok.path.size == 17);
  for (int i = 0; i < 2; i++) {
    neb_Barriers barriers = result.ok.hops.data[i].barriers;
    assert(fabs(barriers.forward - 1) < 1e-4 && fabs(barriers.backward - 1) < 1e-4);
  }
  neb_drop_RouteReport(&result.ok);
}

static void a_bad_size_is_refused_with_a_message(void) {
  neb_Band band = double_hop(1);
  double sizes[] = {-0.1, NAN, INFINITY, 1e51};
  for (int i = 0; i < 4; i++) {
    neb_NothingOrBadShakeSize result = neb_Band_shake(&band, sizes[i], 1);
    assert(result.kind == neb_NothingOrBadShakeSize_failed);
    expect_message(neb_BadShakeSize_message(&result.failed),
                   "the size of a shake is negative, NaN or beyond 1e50");
  }
  neb_drop_Band(&band);
}

// Together, the atoms' steps are many times as long as the images' spacing.
static void a_large_system_recovers_from_a_shake(void) {
  neb_Band band = double_hop(20000);
  shake(&band, 0.05, INT64_MIN);
  neb_Report report = finish(&band, &(Meter){0});
  neb_drop_Report(&report);
}

static bool rounds_upward(void) {
  volatile double one = 1, tiny = 1e-30, sum = one + tiny;
  return sum > 1;
}

static neb_F64OrNone well(void *context, int64_t image, Vectors at, neb_MutableVec3F64Slice forces) {
  (void)context, (void)image;
  assert(!rounds_upward());
  double x = at.data[0].x, y = at.data[0].y, z = at.data[0].z, depth = x * x - 1;
  forces.data[0] = (Vector){-4 * x * depth, -10 * y, -10 * z};
  return (neb_F64OrNone){.is_some = true, .value = depth * depth + 5 * (y * y + z * z)};
}

static neb_Report relax_well(int rounding) {
  Vector start = {-1, 0, 0}, end = {1, 0, 0};
  Caller caller = caller_with(well, NULL);
  fesetround(rounding);
  neb_Band band = band_between((neb_System){0}, &start, &end, 1, 8);
  neb_Report report = relax(&band, &caller);
  assert(rounds_upward() == (rounding == FE_UPWARD));
  fesetround(FE_TONEAREST);
  neb_drop_Band(&band);
  return report;
}

static void the_callers_rounding_changes_nothing_and_comes_back(void) {
  neb_Report usual = relax_well(FE_TONEAREST), upward = relax_well(FE_UPWARD);
  for (size_t i = 0; i < usual.path.size; i++) {
    const neb_Point *a = &usual.path.data[i], *b = &upward.path.data[i];
    assert(is_same_bits(a->positions.data, b->positions.data, sizeof(Vector)));
    assert(a->energy == b->energy && a->distance == b->distance);
  }
  neb_drop_Report(&usual);
  neb_drop_Report(&upward);
}

int main(void) {
  an_interruption_costs_no_evaluation();
  a_saved_path_is_still_converged();
  bad_input_is_refused_without_a_crash();
  separate_bands_run_side_by_side();
  bystanders_cost_few_extra_evaluations();
  a_large_system_resolves_into_its_hops();
  a_bad_size_is_refused_with_a_message();
  a_large_system_recovers_from_a_shake();
  the_callers_rounding_changes_nothing_and_comes_back();
}
