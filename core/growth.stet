// Decides when a band gets more images, which hops get them and where they go.

import ./chain { Chain }
import ./route { Hop }
import ./settings { ImageLimits, max_images }

// A short hop waits for its images until its resting places are at rest, or for this many steps.
// Many dips of an unrelaxed path soon vanish, and images that were added for one would have to be
// paid for at every step after that. They also make more such dips.
const max_steps_waiting = 20

pub type Growth {
  // The steps in a row that have found some hop short, since the last wait ran out.
  steps_waiting: Int = 0,
}

pub fn Growth.new() -> Growth { Growth {} }

// Returns how many images are now due after each image but the last. Each call counts as a step of
// waiting. `hops` has the chain's hops.
pub fn Growth.plan(
  edit self,
  chain: Chain,
  hops: [Hop],
  tolerance: F64,
  limits: ImageLimits,
) -> List<Int> {
  is_overdue = @steps_waiting == max_steps_waiting
  short = hops.filter(hop => hop.image_count() < limits.min_per_hop)
  @steps_waiting = if is_overdue or short.is_empty() { 0 } else { @steps_waiting + 1 }
  due = if is_overdue { short } else { ready(short, chain, tolerance, limits) }
  additions(due, chain.distances(), limits)
}

// Returns the short hops that needn't wait any longer. If there's no room for them all, they wait
// for each other, or the first to come to rest would take the others' share.
fn ready(short: [Hop], chain: Chain, tolerance: F64, limits: ImageLimits) -> List<Hop> {
  at_rest = short.filter(hop => route.resting_force(chain, hop.first, hop.last) <= tolerance)
  if at_rest.size == short.size or has_room_for(short, chain.images.size, limits) {
    at_rest
  } else {
    []
  }
}

// Says whether a band of this many images can give each of these hops all that it lacks.
fn has_room_for(hops: [Hop], image_count: Size, limits: ImageLimits) -> Bool {
  var room = limits.room_in(image_count)
  for hop in hops {
    lack = max(0, limits.min_per_hop - hop.image_count())
    if lack > room { return false }
    room -= lack
  }

  true
}

// Returns how many images to add after each image but the last, for these hops to have enough.
// `distances` has the length of the path up to each image.
//
// If there isn't room for all that's needed, the hops with the fewest come first, since a hop needs
// a few images to show its pass at all.
fn additions(hops: [Hop], distances: [F64], limits: ImageLimits) -> List<Int> {
  claim result.size == distances.size - 1 and every count in result { count >= 0 }
  claim result.sum() <= limits.room_in(distances.size)

  var added = List.filled(distances.size - 1, 0), counts = hops.map(hop => hop.image_count())
  for _ in 0..limits.room_in(distances.size) {
    neediest = counts.find_min_by(count => count) else break
    if counts[neediest] >= limits.min_per_hop { break }
    added[widest_gap(hops[neediest], distances, added)] += 1
    counts[neediest] += 1
  }

  added
}

// Returns the image of a hop after which the spacing would be widest, with those added so far.
fn widest_gap(hop: Hop, distances: [F64], added: [Int]) -> Int {
  spacings = List.filled_by(hop.last - hop.first, gap => {
    at = hop.first + gap
    (distances[at + 1] - distances[at]) / F64(added[at] + 1)
  })

  hop.first + (spacings.find_max_by(spacing => spacing) else panic("a hop has two ends"))
}

// `added` says how many images go after each.
pub fn insert(edit chain: Chain, added: [Int]) {
  proved require chain.images.size + added.sum() <= max_images
  proved require every count in added { count >= 0 }

  claim chain.keeps_anchors(old chain) and chain.has_only_samples_of(old chain)
  claim chain.keeps_answers(old chain)
  claim chain.images.size == old chain.images.size + added.sum()

  for image, count in reverse added {
    invariant chain.keeps_anchors(old chain) and chain.has_only_samples_of(old chain)
    invariant chain.images.size == old chain.images.size + added[image..].sum()

    chain.insert_after(image, count)
  }
}
