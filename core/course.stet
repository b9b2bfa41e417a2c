// A path can take an atom the long way around the cell, but only while the atom is within half a
// cell of its place in the next image. Beyond that, the short way between the two switches sides,
// and the path can shrink to one that misses the hump.

import ./cell { Cell }
import ./chain { Chain }
import ./geometry { Vector }

// An atom that a path takes the long way, and how far it goes from the start to the end.
pub data Course { atom: Int, way: Vector }

pub fn long_ways(chain: Chain) -> List<Course> {
  courses = List.filled_by(chain.space.is_frozen.size, atom => Course {
    atom,
    way: overall_way(chain, atom),
  })

  courses.filter(course => chain.space.cell.short_way(Vector.zero(), course.way) != course.way)
}

pub fn Course.is_kept_by(self, chain: Chain) -> Bool {
  is_same_course(chain.space.cell, overall_way(chain, @atom), @way)
}

// Two ways between the same ends can only differ by rounding or by whole cells, and half an edge
// tells those apart.
fn is_same_course(cell: Cell, a: Vector, b: Vector) -> Bool { cell.is_within_half_edge(a - b) }

fn overall_way(chain: Chain, atom: Int) -> Vector {
  var way = Vector.zero()
  for at in 1..chain.images.size {
    way += chain.space.cell.short_way(
      chain.images[at - 1].positions[atom],
      chain.images[at].positions[atom],
    )
  }

  way
}
