// A slide shifts every atom by the same amount. Where nothing resists one, it changes neither the
// energy nor the structure, so it's no progress along a route. If the springs counted it, images
// could keep their spacing by sliding, while they bunched up in a dip or passed each other.

import ./chain { Chain }
import ./formulas
import ./geometry { Vector, longest, total }

// A net force is put down to the caller's rounding if it's under this fraction of the band's
// largest force. An atom that crosses a fixed landscape has a fraction near 1.
const max_net_share = 0.01

// Says whether no atom is frozen, and the forces cancel in every image. The chain has to be
// evaluated.
pub fn is_unresisted(chain: Chain) -> Bool {
  claim if result { not chain.space.is_frozen.has(true) }

  if chain.space.is_frozen.has(true) { return false }
  negligible = negligible_force(chain)
  chain.images.all(image => total(image.known().forces).length() < negligible)
}

// Returns the force on a whole image that's too small to count as resistance.
pub fn negligible_force(chain: Chain) -> F64 {
  var largest = 0.0
  for image in chain.images { largest = max(largest, longest(image.known().forces)) }
  max_net_share * largest
}

// Returns each atom's way, less the mean of them all.
pub fn removed_from(take way: List<Vector>) -> List<Vector> {
  claim identical(result, formulas.without_slide(old way))

  mean = total(way) / F64(way.size)
  for edit part in way { part -= mean }
  way
}
