// What the caller can choose about a relaxation.

import ./geometry { max_magnitude, min_magnitude }

// The defaults suit electronvolts and angstroms.
pub data Settings {
  // The largest force that may be left on any one atom.
  tolerance: F64 = 0.01,
  // The stiffness of the springs that keep the images spaced, as a force for each unit of length.
  spring: F64 = 5.0,
  // The farthest that any atom moves in one step.
  max_move: F64 = 0.2,
  // A dip is reported only if it takes more energy than this to leave it in either direction.
  min_dip_depth: F64 = 0.01,
  // The most steps that one call takes. With 0, it evaluates the path as it stands.
  max_steps: Int = 1000,
}

// An image that jumped past its neighbor would fold the band, so no atom moves by more than this
// fraction of the images' mean spacing in one step.
const max_move_in_spacings = 0.5

// Returns the farthest that an atom may move in one step, among images that are this far apart.
pub fn Settings.move_limit(self, mean_spacing: F64) -> F64 {
  min(@max_move, max_move_in_spacings * mean_spacing)
}

// No band has more images than this, so that a wild count is refused before it fills the memory.
pub const max_images = 10_000

// How many images a band may have when it's resolved into hops.
pub data ImageLimits {
  // A hop with fewer than this, counting its ends, gets more.
  min_per_hop: Int = 7,
  // A band with this many gets no more, and nor does one with 10,000.
  max_in_band: Int = 100,
}

// Returns how many more images a band of this many may get.
pub fn ImageLimits.room_in(self, image_count: Size) -> Int {
  claim result == max(0, min(@max_in_band, 10_000) - image_count)

  full = min(@max_in_band, max_images)
  if image_count < full { full - image_count } else { 0 }
}

// A setting that's out of range. The first three run from 1e-50 to 1e50, the next two can't be
// negative, and the limits on images are at least 3.
pub type BadSetting =
  | tolerance
  | spring
  | max_move
  | min_dip_depth
  | max_steps
  | min_per_hop
  | max_in_band

BadSetting is Shown {
  fn text(self) -> Text { "the setting {@name} is out of range" }
}

pub fn Settings.check(self) fails BadSetting {
  claim succeeds == @is_in_range()

  if not is_positive(@tolerance) { fail :tolerance }
  if not is_positive(@spring) { fail :spring }
  if not is_positive(@max_move) { fail :max_move }
  if @min_dip_depth.is_nan() or @min_dip_depth < 0.0 { fail :min_dip_depth }
  if @max_steps < 0 { fail :max_steps }
}

pub spec fn Settings.is_in_range(self) -> Bool {
  (every number in [@tolerance, @spring, @max_move] { 1e-50 <= number <= 1e50 })
    and @min_dip_depth >= 0.0
    and @max_steps >= 0
}

pub fn ImageLimits.check(self) fails BadSetting {
  claim succeeds == @is_in_range()

  if @min_per_hop < 3 { fail :min_per_hop }
  if @max_in_band < 3 { fail :max_in_band }
}

pub spec fn ImageLimits.is_in_range(self) -> Bool { @min_per_hop >= 3 and @max_in_band >= 3 }

fn is_positive(number: F64) -> Bool { min_magnitude <= number <= max_magnitude }
