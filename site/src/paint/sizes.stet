// The sizes of the numbers on a canvas, of what they're written on, and of the room that they need.
// They have to agree, so that no number is cut off or covered, and tags.tests checks that they do.
//
// Type is measured in pixels, and the rest in the grid's units, each of which is `scale` pixels.
import ../rules/plane { Point }

// No type is smaller than this many pixels. What it's written on stops shrinking too, at the number
// of pixels that each function below divides by `scale`.
const smallest_type = 9.0

// The height in pixels of type that would have this size on a large board.
fn type_pixels(size: F64, scale: F64) -> F64 { max(size * scale, smallest_type) }

// A depth that's on the rim, or has been measured, is written on a small disc.
pub fn disc_radius(scale: F64) -> F64 { max(0.125, 5.5 / scale) }
pub fn disc_type(scale: F64) -> F64 { type_pixels(0.16, scale) }

// A depth that's a clue, or that a hint speaks of, is written in a ring.
pub fn ring_radius(scale: F64) -> F64 { max(0.22, 8.0 / scale) }
pub fn ring_inner_radius(scale: F64) -> F64 { ring_radius(scale) * 0.85 }
pub fn ring_type(scale: F64) -> F64 { type_pixels(ring_radius(scale) * 1.15, scale) }

// A count is written on a tag, and keeps within `count_radius` of its center.
pub fn tag_side(scale: F64) -> F64 { max(0.5, 12.0 / scale) }
pub fn tag_type(scale: F64) -> F64 { type_pixels(0.31, scale) }
pub fn count_radius(scale: F64) -> F64 { 0.4 * tag_side(scale) }
pub const tag_line_width = 0.03

// A tag's center is at least this far beyond the end of its line.
pub const tag_reach = 0.58

// A tag keeps this far from a corner, which leaves half a pixel between it and a disc there.
pub fn tag_clearance(scale: F64) -> F64 { disc_radius(scale) + 0.5 / scale }

// This much is kept clear for the tags on every side of a mask, and never less than these pixels.
pub const margin = 0.95
pub const least_margins = Point { x: 25.0, y: 19.0 }
