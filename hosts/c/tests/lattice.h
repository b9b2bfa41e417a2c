// The sites of the example's copper, in a cube of any size.
#pragma once
#include "../examples/copper.h"

enum { NO_ATOM = -1 };

// A site's coordinates count planes of atoms.
typedef struct { int x, y, z; } Site;

// A vacancy is at the origin.
typedef struct { int planes; bool has_vacancy; } Lattice;

// Returns the atom that starts on a site, which is NO_ATOM at a vacancy.
static inline int atom_on(Lattice lattice, Site site) {
  return ((site.z * lattice.planes + site.y) * lattice.planes + site.x) / 2 - lattice.has_vacancy;
}

static inline Vector position_of(Site site) {
  return (Vector){site.x * SIDE / PLANES, site.y * SIDE / PLANES, site.z * SIDE / PLANES};
}

// Puts each atom on its site, and returns how many there are.
static inline int fill(Lattice lattice, Vector *positions) {
  int planes = lattice.planes, atoms = 0;
  for (int i = lattice.has_vacancy; i < planes * planes * planes; i++) {
    Site site = {i % planes, i / planes % planes, i / planes / planes};
    if ((site.x + site.y + site.z) % 2 == 0) positions[atoms++] = position_of(site);
  }
  return atoms;
}

static inline double dot(Vector a, Vector b) { return a.x * b.x + a.y * b.y + a.z * b.z; }

static inline double length_of(Vector way) { return sqrt(dot(way, way)); }
