// How hard the caller's forces have to push on a whole image to count as resisting a slide or a
// turn.

import ./chain { Chain }

// A push is put down to the caller's rounding if it's under this fraction of the band's largest
// force. An atom that crosses a fixed landscape has a fraction near 1.
const min_share = 0.01

// Returns the least push that counts. The chain has to be evaluated.
pub fn threshold(chain: Chain) -> F64 {
  var largest = 0.0
  for image in 0..chain.images.size { largest = max(largest, chain.force_at(image)) }
  min_share * largest
}
