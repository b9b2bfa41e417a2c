// The motions of all the atoms together that a band leaves out of its tangents and springs.

import ./chain { Chain }
import ./slide
import ./turn

// Each is true until something resists it. It never turns true again, since a band whose noisy
// forces kept switching it wouldn't settle.
pub data Freedom { slides: Bool, turns: Bool }

// Gives up what an evaluated chain resists.
pub fn Freedom.narrow(edit self, chain: Chain) {
  claim @suits(chain)

  @slides = @slides and slide.is_unresisted(chain)

  // A turn is about a frozen atom, or else about a center that's free to slide.
  has_pivot = @slides or chain.space.is_frozen.has(true)
  @turns = @turns and has_pivot and turn.is_unresisted(chain)
}

pub spec fn Freedom.suits(self, chain: Chain) -> Bool {
  (not @slides or slide.is_unresisted(chain)) and (not @turns or turn.is_unresisted(chain))
}
