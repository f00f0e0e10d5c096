// Fits a mask to a canvas.
import ./shapes
import ../rules/board { Board }
import ../rules/facing { Facing }
import ../rules/plane { Point }

// This much is kept clear on every side, for the counts.
const margin = 0.95

// Tags stop shrinking on a small board, so the margins are never under this many pixels.
const least_margins = Point { x: 25.0, y: 19.0 }

// A small mask would look clumsy if it filled a large screen.
const largest_scale = 104.0

pub data Layout {
  canvas_size: Point,
  mask_center: Point,
  mask_size: Point,
  scale: F64,
  facing: Facing,
}

pub fn Layout.new(board: Board, canvas_size: Point, facing: Facing = :upright) -> Layout {
  (low, high) = shapes.bounds(board.corners().map(plane.position))
  mask_size = high - low
  across = scale_to_fit(mask_size.x, canvas_size.x, least_margins.x)
  down = scale_to_fit(mask_size.y, canvas_size.y, least_margins.y)
  scale = min(across, down).clamp(1.0, largest_scale)
  Layout { canvas_size, mask_center: low.toward(high, 0.5), mask_size, scale, facing }
}

fn scale_to_fit(length: F64, pixels: F64, least_margin: F64) -> F64 {
  min(pixels / (length + 2.0 * margin), (pixels - 2.0 * least_margin) / length)
}

pub fn Layout.pixel(self, point: Point) -> Point {
  (point - @mask_center) * @signed_scale() + @canvas_size / 2.0
}

pub fn Layout.point(self, pixel: Point) -> Point {
  (pixel - @canvas_size / 2.0) / @signed_scale() + @mask_center
}

// These are in the grid's units. Each stops shrinking where its number would be too small to read.
pub fn Layout.disc_radius(self) -> F64 { max(0.125, 5.5 / @scale) }
pub fn Layout.ring_radius(self) -> F64 { max(0.22, 8.0 / @scale) }
pub fn Layout.tag_side(self) -> F64 { max(0.5, 12.0 / @scale) }

fn Layout.signed_scale(self) -> F64 { @scale * F64(@facing.sign) }
