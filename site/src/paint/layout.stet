// Fits a mask to a canvas.
import ./shapes
import ./sizes { least_margins, margin }
import ../rules/board { Board }
import ../rules/facing { Facing }
import ../rules/plane { Point }

// A small mask would look clumsy if it filled a large screen.
const largest_scale = 104.0

pub data Layout {
  canvas_size: Point,
  mask_center: Point,
  mask_size: Point,
  scale: F64,
  facing: Facing,
}

pub fn Layout.new(board: Board, canvas_size: Point, facing: Facing = :upright) -> Layout {
  (low, high) = shapes.bounds(board.corners().map(plane.position))
  mask_size = high - low
  across = scale_to_fit(mask_size.x, canvas_size.x, least_margins.x)
  down = scale_to_fit(mask_size.y, canvas_size.y, least_margins.y)
  scale = min(across, down).clamp(1.0, largest_scale)
  Layout { canvas_size, mask_center: low.toward(high, 0.5), mask_size, scale, facing }
}

fn scale_to_fit(length: F64, pixels: F64, least_margin: F64) -> F64 {
  min(pixels / (length + 2.0 * margin), (pixels - 2.0 * least_margin) / length)
}

pub fn Layout.pixel(self, point: Point) -> Point {
  (point - @mask_center) * @signed_scale() + @canvas_size / 2.0
}

pub fn Layout.point(self, pixel: Point) -> Point {
  (pixel - @canvas_size / 2.0) / @signed_scale() + @mask_center
}

fn Layout.signed_scale(self) -> F64 { @scale * F64(@facing.sign) }
