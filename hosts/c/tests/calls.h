// The library's calls, for tests that expect them to succeed. Every test fails by `assert`.
#pragma once
#include <assert.h>
#include <math.h>
#include <string.h>
#include "neb.h"

typedef neb_Vec3F64 Vector;
typedef neb_Vec3F64Slice Vectors;
typedef neb_F64OrNone Potential(void *context, int64_t image, Vectors at, neb_MutableVec3F64Slice forces);

// All that a caller brings to relaxing or resolving a band.
typedef struct {
  Potential *potential;
  void *context;
  neb_Settings settings;
  neb_ImageLimits limits;
  // It declines every `period`th request. With a period of 0, it declines none.
  int period, requests, answers;
} Caller;

static inline Caller caller_with(Potential *potential, void *context) {
  return (Caller){.potential = potential, .context = context,
                  .settings = neb_default_settings(), .limits = neb_default_image_limits()};
}

static inline neb_F64OrNone answer(void *context, int64_t image, Vectors at, neb_MutableVec3F64Slice forces) {
  Caller *caller = context;
  caller->requests++;
  if (caller->period && caller->requests % caller->period == 0) return (neb_F64OrNone){0};
  caller->answers++;
  return caller->potential(caller->context, image, at, forces);
}

static inline neb_Band band_between(neb_System system, const Vector *start, const Vector *end,
                                    size_t atoms, int images) {
  neb_BandOrBadInput band = neb_Band_new(&system, (Vectors){start, atoms}, (Vectors){end, atoms}, images);
  assert(band.kind == neb_BandOrBadInput_ok);
  return band.ok;
}

static inline neb_Band restored_band(neb_System system, neb_PointList saved) {
  Vectors path[saved.size];
  for (size_t i = 0; i < saved.size; i++) {
    path[i] = (Vectors){saved.data[i].positions.data, saved.data[i].positions.size};
  }
  neb_BandOrBadInput band = neb_Band_from_path(&system, (neb_Vec3F64SliceSlice){path, saved.size});
  assert(band.kind == neb_BandOrBadInput_ok);
  return band.ok;
}

static inline void shake(neb_Band *band, double size, int64_t seed) {
  assert(neb_Band_shake(band, size, seed).kind == neb_NothingOrBadShakeSize_ok);
}

static inline neb_Report relax(neb_Band *band, Caller *caller) {
  neb_ReportOrRelaxError report = neb_Band_relax(band, &caller->settings, answer, caller);
  assert(report.kind == neb_ReportOrRelaxError_ok);
  return report.ok;
}

// Repeats the call for as long as the caller declines.
static inline neb_RouteReport resolve(neb_Band *band, Caller *caller) {
  for (;;) {
    neb_RouteReportOrRelaxError report =
        neb_Band_resolve(band, &caller->settings, &caller->limits, answer, caller);
    if (report.kind == neb_RouteReportOrRelaxError_ok) return report.ok;
    assert(report.failed.kind == neb_RelaxError_interrupted && caller->period);
  }
}

static inline bool are_near(neb_Barriers barriers, double barrier, double margin) {
  return fabs(barriers.forward - barrier) <= margin && fabs(barriers.backward - barrier) <= margin;
}

static inline bool is_same_bits(const void *a, const void *b, size_t size) { return !memcmp(a, b, size); }
