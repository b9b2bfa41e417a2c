// Relaxes drawn routes whose humps differ in height and width, on a surface where each pass and
// each resting place is known exactly.

import math { pi }
import random
import vectors { vec3 }
import /core/geometry { Vector }
import /core/report { Report }
import /core/settings { ImageLimits, Settings }
import /core/space { System }
import /neb { Band }

const host_size = 8
const stiffness = 10.0

data Station { x: F64, energy: F64 }

// The stations are resting places and passes by turns, along a groove that winds by `bend`.
data Route { stations: List<Station>, bend: F64 }

fn Route.new(hops: Int, edit rng: random.Rng) -> Route {
  var stations: List<Station> = [Station { x: 0.0, energy: 0.0 }]
  for hop in 0..hops {
    from = stations[2 * hop]
    to = Station { x: from.x + 2.0 + rng.float(), energy: from.energy + 0.4 * rng.float() - 0.2 }
    stations.push(Station {
      x: from.x + (to.x - from.x) * (0.4 + 0.2 * rng.float()),
      energy: max(from.energy, to.energy) + 0.2 + 0.8 * rng.float(),
    })

    stations.push(to)
  }

  Route { stations, bend: 0.5 * rng.float() }
}

// Returns the energy and its slope on the groove's floor, which is half a cosine between each two
// stations.
fn Route.floor_at(self, x: F64) -> (F64, F64) {
  at = @stations[1..@stations.size - 1].count(station => station.x < x)
  (from, to) = (@stations[at], @stations[at + 1])
  (rate, half_rise) = (pi / (to.x - from.x), (to.energy - from.energy) / 2.0)
  angle = rate * (x - from.x)
  (from.energy + half_rise * (1.0 - angle.cos()), half_rise * rate * angle.sin())
}

fn site_of(atom: Int) -> Vector { vec3(0.0, 0.0, F64(atom)) }

// Atom 0 hops, and the rest are the host that holds the groove.
fn Route.arrangement(self, station: Int) -> List<Vector> {
  x = @stations[station].x
  List.filled_by(1 + host_size, atom => if atom == 0 {
    vec3(x, @bend * x.sin(), 0.0)
  } else {
    site_of(atom)
  })
}

fn shift_of(positions: [Vector]) -> Vector {
  var shift = Vector.zero()
  for atom in 1..=host_size { shift += (positions[atom] - site_of(atom)) / F64(host_size) }
  shift
}

// As in a crystal, it costs nothing to shift all the atoms together.
fn Route.potential(self, positions: [Vector], edit forces: [Vector]) -> F64 {
  shift = shift_of(positions)
  at = positions[0] - shift
  (floor, slope) = @floor_at(at.x)
  aside = vec3(0.0, at.y - @bend * at.x.sin(), at.z)
  forces[0] = vec3(stiffness * aside.y * @bend * at.x.cos() - slope, 0.0, 0.0) - aside * stiffness

  var strain = aside.length_squared()
  for atom in 1..=host_size {
    stretch = positions[atom] - site_of(atom) - shift
    strain += stretch.length_squared()
    forces[atom] = stretch * -stiffness - forces[0] / F64(host_size)
  }

  floor + stiffness * strain / 2.0
}

// `offset` shifts every atom of the end.
fn Route.relax(self, image_count: Int, frozen: [Int], offset: Vector = Vector.zero()) -> Report {
  var band = Band(
    System { cell: [], frozen },
    @arrangement(0),
    @arrangement(@stations.size - 1).map(position => position + offset),
    image_count,
  )
  band.relax(
    Settings { tolerance: 1e-3 },
    (_, positions, edit forces) => @potential(positions, edit forces),
  )
}

type Fault = not_converged | wrong_barrier | wrong_dips | host_strays | short_of_pass

// Returns the first way in which a report is untrue to the route.
fn Route.fault_in(self, report: Report) -> Fault? {
  if report.outcome is not :converged { return :not_converged }
  highest = @stations.map(station => station.energy).max() else panic("a route has stations")
  if not report.barriers.forward.is_near(highest, 1e-5) { return :wrong_barrier }
  xs = report.path.map(point => (point.positions[0] - shift_of(point.positions)).x)
  energies = report.path.map(point => point.energy)
  hops = @stations.size / 2
  if report.dips.size != hops - 1 { return :wrong_dips }
  for hop, dip in report.dips {
    if not @stations[2 * hop + 1].x < xs[dip.image] < @stations[2 * hop + 3].x {
      return :wrong_dips
    }
  }

  for point in report.path {
    for atom in 1..=host_size {
      if (point.positions[atom] - site_of(atom)).length() > 0.4 { return :host_strays }
    }
  }

  for hop in 0..hops {
    pass = @stations[2 * hop + 1]
    after = xs.find_where(x => x > pass.x) else panic("the end is after every pass")
    top = if energies[after] > energies[after - 1] { after } else { after - 1 }
    if energies[top].is_near(pass.energy, 1e-5) { continue }

    // Two images that are nearly level may straddle a pass, unless one is the highest of all.
    drops = [top - 1, top + 1].map(image => energies[top] - energies[image]).sorted_by(drop => drop)
    if top == report.barriers.top or drops[0] >= drops[1] / 5.0 { return :short_of_pass }
  }

  none
}

fn fault_in_drawn_route(seed: Int, images_per_hop: Int, frozen: [Int]) -> Fault? {
  var rng = random.new(seed)
  hops = rng.between(2, 4)
  route = Route(hops, edit rng)
  route.fault_in(route.relax(images_per_hop * hops + 1 + rng.below(hops), frozen))
}

// With fewer, a low hump and its dip can both fall between images.
type ImagesPerHop = Int where 4 <= it <= 8

test "with an atom frozen or none, unequal humps keep their barrier and dips, and the host stays" (
  seed: u32,
  images_per_hop: ImagesPerHop,
) {
  expect fault_in_drawn_route(seed, images_per_hop, [1]) == none
  expect fault_in_drawn_route(seed, images_per_hop, []) == none
}

test "the highest of three humps is found though two level images straddle it" {
  energies = [0.0, 0.9, 0.0, 1.0, 0.0, 0.9, 0.0]
  stations = List.filled_by(energies.size, at => Station { x: F64(at), energy: energies[at] })
  report = Route { stations, bend: 0.0 }.relax(each(7..20), [])
  expect report.outcome == :converged and report.barriers.forward.is_near(1.0, 1e-5)
}

test "these bands don't fold back over a hump, and report its dip again" {
  expect fault_in_drawn_route(each(6, 30, 90, 114, 172, 197), 5, []) == none
}

test "with nothing frozen, these bands don't slide, wander or fold" {
  (seed, images_per_hop) = each((370, 8), (476, 2), (599, 6), (622, 8), (677, 7))
  expect fault_in_drawn_route(seed, images_per_hop, []) == none
}

test "with nothing frozen, none of 700 routes over unequal humps goes wrong" {
  set_time_limit(120s)
  faults = List.filled_by(700, seed => fault_in_drawn_route(seed, 2 + seed % 7, []))
  expect faults.count(fault => fault is not none) == 0
}

test "a band converges whether or not noise hides that its forces cancel" {
  (noise, seed) = (each(1e-5, 1e-3, 1.5e-3, 2e-3), each(0..10))
  var rng = random.new(seed)
  route = Route(2, edit rng)
  var band = Band(System { cell: [], frozen: [] }, route.arrangement(0), route.arrangement(4), 11)
  report = band.relax(Settings {}, (_, positions, edit forces) => {
    energy = route.potential(positions, edit forces)
    for edit force in forces {
      force += vec3(rng.normal(), rng.normal(), rng.normal()) * noise
    }

    energy
  })

  expect report.outcome == :converged
}

test "if one end is shifted as a whole, the images share the shift out and find the same route" (
  seed: u32,
  images_per_hop: ImagesPerHop,
) {
  var rng = random.new(seed)
  route = Route(2, edit rng)
  offset = vec3(rng.normal(), rng.normal(), rng.normal()) * 0.3
  last = 2 * images_per_hop
  var report = route.relax(last + 1, [], offset)
  for image, edit point in report.path {
    for edit position in point.positions { position -= offset * (F64(image) / F64(last)) }
  }

  expect route.fault_in(report) == none
}

test "unequal humps resolve into their own hops, and the host stays, with an atom frozen or none" (
  seed: u32,
  images_per_hop: ImagesPerHop,
  is_anchored: Bool,
) {
  var rng = random.new(seed)
  hops = rng.between(2, 4)
  route = Route(hops, edit rng)
  system = System { cell: [], frozen: if is_anchored { [1] } else { [] } }
  var band =
    Band(system, route.arrangement(0), route.arrangement(2 * hops), images_per_hop * hops + 1)
  found = band.resolve(
    Settings { tolerance: 1e-3 },
    ImageLimits {},
    (_, positions, edit forces) => route.potential(positions, edit forces),
  )

  expect found.outcome == :converged and found.hops.size == hops
  for at, hop in found.hops {
    pass = route.stations[2 * at + 1].energy
    expect hop.barriers.forward.is_near(pass - route.stations[2 * at].energy, 1e-5)
    expect hop.barriers.backward.is_near(pass - route.stations[2 * at + 2].energy, 1e-5)
  }

  for point in found.path {
    for atom in 1..=host_size {
      expect (point.positions[atom] - site_of(atom)).length() <= 0.4
    }
  }
}
