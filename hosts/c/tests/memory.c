// Measures the memory that a step only borrows, in drawn systems of every kind.
//
// malloc returns a large free stretch to the system, and then each page of it costs a fault when
// it's next used. Whether that happens is luck, so this counts bytes, which are the same anywhere.
#include <stddef.h>
#include <stdio.h>
#include <stdlib.h>
#include "calls.h"

enum { max_atoms = 1000, cases = 200 };

// For each image, a step needs a segment, the forces and one more list of vectors: a molecule's
// segment from its other end, or a rough path's other forces. A few are for the image at hand.
static int max_borrowed_lists(int images) { return 3 * images + 3; }

// The bytes that the library holds now, that it held at the last mark, and the most since then.
static size_t held, held_at_mark, most_since_mark;

// The most that it has held between two marks, beyond what it held at either.
static size_t most_borrowed;

// Each evaluation is a mark, so a step lies between two.
static void mark(void) {
  size_t borrowed = most_since_mark - (held > held_at_mark ? held : held_at_mark);
  if (borrowed > most_borrowed) most_borrowed = borrowed;
  held_at_mark = most_since_mark = held;
}

// This comes before each block.
typedef union { size_t size; max_align_t alignment; } Header;

static void *resize(void *block, size_t size) {
  Header *header = block ? (Header *)block - 1 : NULL;
  held += size - (header ? header->size : 0);
  if (held > most_since_mark) most_since_mark = held;
  header = realloc(header, sizeof *header + size);
  assert(header);
  header->size = size;
  return header + 1;
}

static void *allocate(size_t size) { return resize(NULL, size); }

static void *allocate_zeros(size_t size) { return memset(allocate(size), 0, size); }

static void release(void *block) {
  if (block) free((Header *)resize(block, 0) - 1);
}

// A held system resists slides and turns, a crystal only turns, and a molecule neither.
typedef enum { held_system, crystal, molecule, kind_count } Kind;

// Returns an energy that's least at whole numbers, with humps of 1 between, and gives its force.
static double ripple(double x, double *force) {
  *force = -M_PI * sin(2 * M_PI * x);
  return (1 - cos(2 * M_PI * x)) / 2;
}

static double ripples(Vector at, Vector *force) {
  return ripple(at.x, &force->x) + ripple(at.y, &force->y) + ripple(at.z, &force->z);
}

static Vector plus(Vector a, Vector b, double scale) {
  return (Vector){a.x + b.x * scale, a.y + b.y * scale, a.z + b.z * scale};
}

// The ripples are in each atom's place, its way from the next atom, or its distance from that.
static neb_F64OrNone rippled(void *context, int64_t image, Vectors at, neb_MutableVec3F64Slice forces) {
  (void)image;
  mark();
  Kind kind = *(Kind *)context;
  double energy = 0;
  for (size_t i = 0; i < at.size; i++) {
    if (kind == held_system) {
      energy += ripples(at.data[i], &forces.data[i]);
    } else if (i + 1 < at.size) {
      Vector bond = plus(at.data[i], at.data[i + 1], -1), pull;
      if (kind == crystal) {
        energy += ripples(bond, &pull);
      } else {
        double length = sqrt(bond.x * bond.x + bond.y * bond.y + bond.z * bond.z), tension;
        energy += ripple(length, &tension);
        pull = plus((Vector){0}, bond, tension / length);
      }
      forces.data[i] = plus(forces.data[i], pull, 1);
      forces.data[i + 1] = plus(forces.data[i + 1], pull, -1);
    }
  }
  return (neb_F64OrNone){.is_some = true, .value = energy};
}

static int between(int low, int high) { return low + lrand48() % (high - low + 1); }

// Atom 0 hops away from the end of a row of atoms. The band has all the images that it may have.
static bool drawn_case_passes(int number) {
  Kind kind = between(0, kind_count - 1);
  int atoms = between(300, max_atoms), hops = between(1, 3), images = between(3, 24);
  bool is_shaken = between(0, 1), has_frozen_atom = between(0, 3) == 0, resolves = between(0, 1);

  static Vector start[max_atoms], end[max_atoms];
  for (int i = 0; i < atoms; i++) start[i] = end[i] = (Vector){3 * i, 0, 0};
  end[0].x = -hops;
  Vector cell[] = {{3 * atoms, 0, 0}, {0, 9, 0}, {0, 0, 9}};
  int64_t frozen[] = {atoms - 1};
  neb_System system = {.cell = {cell, kind == crystal ? 3 : 0}, .frozen = {frozen, has_frozen_atom}};
  neb_Band band = band_between(system, start, end, atoms, images);
  if (is_shaken) shake(&band, 0.1, number);

  Caller caller = caller_with(rippled, &kind);
  caller.settings.max_steps = 25;
  caller.limits.max_in_band = images;
  mark();
  most_borrowed = 0;
  if (resolves) {
    neb_RouteReport report = resolve(&band, &caller);
    neb_drop_RouteReport(&report);
  } else {
    neb_Report report = relax(&band, &caller);
    neb_drop_Report(&report);
  }
  mark();

  // The library keeps no memory for the next band.
  neb_drop_Band(&band);
  assert(held == 0);

  double borrowed = (double)most_borrowed / (atoms * sizeof(Vector));
  if (borrowed <= max_borrowed_lists(images)) return true;
  printf("case %d borrows %.1f lists for %d images: kind %d, %d atoms, %d hops, shaken %d, frozen %d, resolves %d\n",
         number, borrowed, images, kind, atoms, hops, is_shaken, has_frozen_atom, resolves);
  return false;
}

int main(void) {
  static const neb_Allocator counter = {allocate, allocate_zeros, resize, release};
  neb_use_allocator(&counter);
  srand48(1);
  int passed = 0;
  for (int number = 1; number <= cases; number++) passed += drawn_case_passes(number);
  printf("%d of %d cases borrow no more than they may\n", passed, cases);
  fflush(stdout);
  assert(passed == cases);
}
