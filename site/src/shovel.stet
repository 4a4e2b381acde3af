// The shovel and the bucket: what the one holds and reaches, and where the other stands.
import ./contacts { grate_y }
import ./firebox { Point, point }

pub const full_load = 30_000_000

// The blade takes ash from this many columns on each side of its middle, and from this far below.
pub const blade_columns = 2
const blade_depth = 2.0

// The floor is seen from a little above, so the bed seems to come forward to the hearthstone.
const hearthstone_y = 56.0

// Whether the blade, at a height, is in ash that's this deep.
pub fn reaches_ash(y: F64, depth: F64) -> Bool {
  grate_y + 1.0 < y < hearthstone_y and y + blade_depth > firebox.floor - depth
}

// A tipped load falls over a third of the grate's width, which is this far to each side.
pub const spread = 8.25

// The middle of a load's fall. Beside a wall it's moved in, so that all of it lands in the firebox.
pub fn fall_from(at: Point) -> Point {
  point(at.x.clamp(firebox.left + spread, firebox.right - spread), at.y)
}

// The middle of the bucket's rim. It stands in front of the right jamb, which is in view in any
// window, and which the arrow keys can reach.
pub const bucket_rim = point(63.5, 49.0)
pub const bucket_radius = 4.0
pub const bucket_height = 8.0

// In front of the bucket, or up to its own height above it.
pub fn is_over_bucket(at: Point) -> Bool {
  (at.x - bucket_rim.x).abs() <= bucket_radius and (at.y - bucket_rim.y).abs() <= bucket_height
}

// Ash that has just fallen, from a place down to the height `to`, and out to `reach` on each side
// of `middle`. It's only for show, since its mass is counted where it lands from the start.
pub data Spill { from: Point, middle: F64, reach: F64, to: F64, mass: Int, seconds: F64 = 0.0 }

pub const spill_seconds = 1.2
