// Decides where a band gets more images.

import ./route { Hop }
import ./settings { ImageLimits }

// Says whether a band of this many images can give each of these hops all that it lacks.
pub fn has_room_for(hops: [Hop], image_count: Size, limits: ImageLimits) -> Bool {
  var room = limits.room_in(image_count)
  for hop in hops {
    lack = max(0, limits.min_per_hop - hop.image_count())
    if lack > room { return false }
    room -= lack
  }

  true
}

// Returns how many images to add after each image but the last, for these hops to have enough.
// `distances` has the length of the path up to each image.
//
// If there isn't room for all that's needed, the hops with the fewest come first, since a hop needs
// a few images to show its pass at all.
pub fn additions(hops: [Hop], distances: [F64], limits: ImageLimits) -> List<Int> {
  claim result.size == distances.size - 1 and every count in result { count >= 0 }
  claim result.sum() <= limits.room_in(distances.size)

  var added = List.filled(distances.size - 1, 0), counts = hops.map(hop => hop.image_count())
  for _ in 0..limits.room_in(distances.size) {
    neediest = counts.find_min_by(count => count) else break
    if counts[neediest] >= limits.min_per_hop { break }
    added[widest_gap(hops[neediest], distances, added)] += 1
    counts[neediest] += 1
  }

  added
}

// Returns the image of a hop after which the spacing would be widest, with those added so far.
fn widest_gap(hop: Hop, distances: [F64], added: [Int]) -> Int {
  spacings = List.filled_by(hop.last - hop.first, gap => {
    at = hop.first + gap
    (distances[at + 1] - distances[at]) / F64(added[at] + 1)
  })

  hop.first + (spacings.find_max_by(spacing => spacing) else panic("a hop has two ends"))
}
