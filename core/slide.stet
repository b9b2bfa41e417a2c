// A slide shifts every atom by the same amount. Where nothing resists one, it changes neither the
// energy nor the structure, so it's no progress along a route. If the springs counted it, images
// could keep their spacing by sliding, while they bunched up in a dip or passed each other.

import ./chain { Chain }
import ./formulas
import ./geometry { Vector, total }
import ./resistance

// Says whether no atom is frozen, and the forces cancel in every image. The chain has to be
// evaluated.
pub fn is_unresisted(chain: Chain) -> Bool {
  claim if result { not chain.space.is_frozen.has(true) }

  if chain.space.is_frozen.has(true) { return false }
  threshold = resistance.threshold(chain)
  chain.images.all(image => total(image.known().forces).length() < threshold)
}

// Returns each atom's way, less the mean of them all.
pub fn removed_from(take way: List<Vector>) -> List<Vector> {
  claim identical(result, formulas.without_slide(old way))

  mean = total(way) / F64(way.size)
  for edit part in way { part -= mean }
  way
}
