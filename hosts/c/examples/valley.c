#include <stdio.h>
#include "neb.h"

// One atom in a bent valley. The forces arrive as zeros.
static neb_F64OrNone valley(void *context, int64_t image, neb_Vec3F64Slice at,
                            neb_MutableVec3F64Slice forces) {
  (void)context, (void)image;
  double x = at.data[0].x, well = x * x - 1, wall = at.data[0].y + well;
  forces.data[0] = (neb_Vec3F64){-4 * x * well - 20 * x * wall, -10 * wall, 0};
  return (neb_F64OrNone){.is_some = true, .value = well * well + 5 * wall * wall};
}

int main(void) {
  neb_Vec3F64 start[] = {{-1, 0, 0}}, end[] = {{1, 0, 0}};
  neb_System system = {0};  // Nothing repeats, and no atom is frozen.
  neb_BandOrBadInput band =
      neb_Band_new(&system, (neb_Vec3F64Slice){start, 1}, (neb_Vec3F64Slice){end, 1}, 7);
  if (band.kind != neb_BandOrBadInput_ok) return 1;

  neb_Settings settings = neb_default_settings();
  neb_ReportOrRelaxError report = neb_Band_relax(&band.ok, &settings, valley, NULL);
  neb_drop_Band(&band.ok);
  if (report.kind != neb_ReportOrRelaxError_ok) return 1;

  if (report.ok.outcome == neb_Outcome_converged) {
    printf("%.3f forward, %.3f back\n", report.ok.barriers.forward, report.ok.barriers.backward);
  }
  neb_drop_Report(&report.ok);
}
