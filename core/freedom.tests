// Other modules' tests use this for a band in which every motion counts.
pub const held = Freedom { slides: false, turns: false }
