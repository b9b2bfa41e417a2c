// Prints each hop of a route.
#include <math.h>
#include <stdio.h>
#include "neb.h"

// One atom on a slope, with a hollow at each whole x.
static neb_F64OrNone washboard(void *context, int64_t image, neb_Vec3F64Slice at,
                               neb_MutableVec3F64Slice forces) {
  (void)context, (void)image;
  double angle = 2 * M_PI * at.data[0].x;
  forces.data[0].x = -(1 - cos(angle)) * 0.2 - M_PI * sin(angle);
  return (neb_F64OrNone){true, (angle - sin(angle)) * 0.1 / M_PI + (1 - cos(angle)) / 2};
}

int main(void) {
  neb_Vec3F64 start[] = {{0, 0, 0}}, end[] = {{2, 0, 0}};
  neb_System system = {0};
  neb_BandOrBadInput band =
      neb_Band_new(&system, (neb_Vec3F64Slice){start, 1}, (neb_Vec3F64Slice){end, 1}, 8);
  if (band.kind != neb_BandOrBadInput_ok) return 1;

  neb_Settings settings = neb_default_settings();
  neb_ImageLimits limits = neb_default_image_limits();
  neb_RouteReportOrRelaxError route = neb_Band_resolve(&band.ok, &settings, &limits, washboard, NULL);
  neb_drop_Band(&band.ok);
  if (route.kind != neb_RouteReportOrRelaxError_ok) return 1;

  for (size_t i = 0; i < route.ok.hops.size; i++) {
    neb_Hop hop = route.ok.hops.data[i];
    printf("images %d to %d: %.3f forward, %.3f back, %s\n", (int)hop.first, (int)hop.last,
           hop.barriers.forward, hop.barriers.backward,
           hop.outcome == neb_HopOutcome_converged ? "converged" : "not converged");
  }
  neb_drop_RouteReport(&route.ok);
}
