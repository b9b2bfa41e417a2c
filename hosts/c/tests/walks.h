// A vacancy's walks through the example's copper. Each hop is the same hump, and the vacancy can rest
// between any two, so the right answer is known for every route.
#pragma once
#include <stdlib.h>
#include "calls.h"
#include "lattice.h"

enum { MAX_HOPS = 4 };
static const double BARRIER = 0.747;
static const Lattice SMALL = {PLANES, .has_vacancy = true};

// The sites that the vacancy visits after the origin, none of them twice.
typedef struct { int hops; Site sites[MAX_HOPS]; } Route;

static const Route SQUARE_TURN = {2, {{1, 1, 0}, {2, 0, 0}}};
static const Site ORIGIN = {0, 0, 0}, ANCHOR = {2, 3, 3};

// A route's two ends, both at rest.
typedef struct {
  Route route;
  int64_t frozen;
  bool is_hopper[ATOMS];
  Vector start[ATOMS], end[ATOMS];
} Ends;

static inline Ends ends_of(Route route, bool is_anchored) {
  Ends ends = {.route = route, .frozen = is_anchored ? atom_on(SMALL, ANCHOR) : NO_ATOM};
  fill(SMALL, ends.start);
  memcpy(ends.end, ends.start, sizeof ends.end);
  for (int hop = 0; hop < route.hops; hop++) {
    int hopper = atom_on(SMALL, route.sites[hop]);
    ends.is_hopper[hopper] = true;
    ends.end[hopper] = position_of(hop ? route.sites[hop - 1] : ORIGIN);
  }
  settle(ends.start, ends.frozen);
  settle(ends.end, ends.frozen);
  return ends;
}

static inline neb_System system_of(const Ends *ends) {
  static const Vector cell[] = {{SIDE, 0, 0}, {0, SIDE, 0}, {0, 0, SIDE}};
  return (neb_System){.cell = {cell, 3}, .frozen = {&ends->frozen, ends->frozen != NO_ATOM}};
}

static inline neb_Band band_of(const Ends *ends, int images) {
  return band_between(system_of(ends), ends->start, ends->end, ATOMS, images);
}

static inline neb_F64OrNone small_copper(void *context, int64_t image, Vectors at, neb_MutableVec3F64Slice forces) {
  (void)context, (void)image;
  return (neb_F64OrNone){.is_some = true, .value = copper(at.data, forces.data)};
}

static inline Caller copper_caller(void) { return caller_with(small_copper, NULL); }

static unsigned short draw_state[3] = {1, 2, 3};

// Returns a number below `limit`, from a sequence that's the same on every machine.
static inline int draw(int limit) {
  return (int)(erand48(draw_state) * limit);
}

static inline Site draw_neighbor(Site site) {
  int step[3], still = draw(3);
  for (int axis = 0; axis < 3; axis++) step[axis] = axis == still ? 0 : draw(2) ? 1 : PLANES - 1;
  return (Site){(site.x + step[0]) % PLANES, (site.y + step[1]) % PLANES, (site.z + step[2]) % PLANES};
}

static inline Route draw_route(int hops) {
  Route route = {0};
  bool has_hopped[ATOMS] = {0};
  while (route.hops < hops) {
    Site site = draw_neighbor(route.hops ? route.sites[route.hops - 1] : ORIGIN);
    if (atom_on(SMALL, site) == NO_ATOM || has_hopped[atom_on(SMALL, site)]) continue;
    has_hopped[atom_on(SMALL, site)] = true;
    route.sites[route.hops++] = site;
  }
  return route;
}

// A frozen atom that's within a hopper's reach would change the barrier.
static inline bool is_clear_of_anchor(Route route) {
  for (int hop = 0; hop < route.hops; hop++) {
    Vector way = add_scaled(position_of(route.sites[hop]), position_of(ANCHOR), -1);
    if (length_of((Vector){wrap(way.x), wrap(way.y), wrap(way.z)}) < CUTOFF) return false;
  }
  return true;
}

static inline Ends draw_ends(int hops) {
  Route route = draw_route(hops);
  return ends_of(route, draw(2) && is_clear_of_anchor(route));
}

// Returns the farthest that any atom but a hopper gets from where it starts.
static inline double farthest_stray(const Ends *ends, neb_PointList path) {
  double farthest = 0;
  for (size_t image = 0; image < path.size; image++) {
    for (int atom = 0; atom < ATOMS; atom++) {
      if (ends->is_hopper[atom]) continue;
      Vector way = add_scaled(path.data[image].positions.data[atom], ends->start[atom], -1);
      farthest = fmax(farthest, length_of(way));
    }
  }
  return farthest;
}

// Expects each of the route's hops within `margin`, on a short path with the other atoms in place.
static inline void check_hops(const Ends *ends, const neb_RouteReport *report, double margin) {
  assert(report->outcome == neb_HopOutcome_converged && (int)report->hops.size == ends->route.hops);
  for (size_t i = 0; i < report->hops.size; i++) {
    const neb_Hop *hop = &report->hops.data[i];
    assert(hop->outcome == neb_HopOutcome_converged && hop->last - hop->first + 1 >= 7);
    assert(are_near(hop->barriers, BARRIER, margin));
  }

  const neb_Point *first = report->path.data, *last = first + report->path.size - 1;
  assert(last->distance < 2 + 3 * ends->route.hops && farthest_stray(ends, report->path) <= 0.4);
  assert(is_same_bits(first->positions.data, ends->start, sizeof ends->start));
  assert(is_same_bits(last->positions.data, ends->end, sizeof ends->end));
  if (ends->frozen == NO_ATOM) return;
  for (const neb_Point *point = first; point <= last; point++) {
    assert(is_same_bits(&point->positions.data[ends->frozen], &ends->start[ends->frozen], sizeof(Vector)));
  }
}
