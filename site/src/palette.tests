// The colors that the page tests expect on the canvas, as 0xRRGGBB. They're written out again, so
// that a slip in paint/colors shows.

// The Pebble's diamonds have these. A tag that isn't met yet is as light as a light face.
pub const light_face = 0xfbe6c4
pub const middle_face = 0xdd8f55
pub const dark_face = 0x8a4430

pub const slate = 0x2c2a39  // A bare triangle that points down.
pub const ink = 0x15131b    // The disc under a depth.
pub const chalk = 0xf4ecdd  // A pencil mark, the cursor, a plain ring or a pocket's partners.
pub const faded = 0x9f9a93  // A ring that's met.
pub const red = 0xff6b6b    // A mistake, a pocket or a broken clue.
pub const blue = 0x6fe3ff   // A hint's reason or its move.
pub const unpainted = 0     // A hole, or what's outside the mask.

pub fn green_of(color: Int) -> Int { (color >> 8) & 255 }
