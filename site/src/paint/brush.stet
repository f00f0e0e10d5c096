// Draws simple shapes on a canvas. Places and sizes are in the grid's units.
import browser
import math { tau }
import ./colors { Color }
import ./layout { Layout }
import ../rules/plane { Point }

pub data Brush { pen: CanvasRenderingContext2D, layout: Layout }

// Wipes the canvas, and gives it one pixel for each of the screen's.
pub fn Brush.begin(canvas: HTMLCanvasElement, layout: Layout) -> Brush? {
  ratio = window.device_pixel_ratio
  width = (layout.canvas_size.x * ratio).round().to_int_clamped()
  height = (layout.canvas_size.y * ratio).round().to_int_clamped()
  if canvas.width != width { canvas.width = width }
  if canvas.height != height { canvas.height = height }

  pen = try canvas.get_context("2d")
  pen.reset_transform()
  pen.clear_rect(0, 0, width, height)
  pen.scale(ratio, ratio)
  pen.line_cap = :round
  pen.line_join = :round
  pen.text_align = :center
  Brush { pen, layout }
}

pub fn Brush.trace(self, polygons: [List<Point>]) {
  @pen.begin_path()
  for polygon in polygons {
    for index, point in polygon {
      pixel = @layout.pixel(point)
      if index == 0 { @pen.move_to(pixel.x, pixel.y) } else { @pen.line_to(pixel.x, pixel.y) }
    }

    if polygon.size > 2 { @pen.close_path() }
  }
}

pub fn Brush.fill(self, polygons: [List<Point>], color: Color, opacity: F64 = 1.0) {
  @trace(polygons)
  @pen.fill_style = color.css(opacity)
  @pen.fill()
}

pub fn Brush.stroke(self, polygons: [List<Point>], color: Color, width: F64, opacity: F64 = 1.0) {
  @trace(polygons)
  @pen.stroke_style = color.css(opacity)
  @pen.line_width = max(width * @layout.scale, 1.0)
  @pen.stroke()
}

pub fn Brush.disc(self, center: Point, radius: F64, color: Color) {
  @pen.fill_style = color.css()
  @fill_circle(center, radius)
}

// Uses whatever fill the pen has.
pub fn Brush.fill_circle(self, center: Point, radius: F64) {
  pixel = @layout.pixel(center)
  @pen.begin_path()
  @pen.arc(pixel.x, pixel.y, radius * @layout.scale, 0, tau)
  @pen.fill()
}

pub fn Brush.glow(self, center: Point, radius: F64) -> CanvasGradient {
  pixel = @layout.pixel(center)
  @pen.create_radial_gradient(pixel.x, pixel.y, 0, pixel.x, pixel.y, radius * @layout.scale)
}

// `height` is the type's size, in pixels.
pub fn Brush.number(self, value: Int, center: Point, height: F64, color: Color) {
  pixel = @layout.pixel(center)
  @pen.font = "600 {height.to_fixed(1)}px system-ui, sans-serif"
  @pen.fill_style = color.css()

  // A digit is about 0.72 of the type's size, and stands on the baseline.
  @pen.fill_text("{value}", pixel.x, pixel.y + height * 0.36)
}

pub fn size_of(canvas: HTMLCanvasElement) -> Point {
  box = canvas.get_bounding_client_rect()
  Point { x: box.width, y: box.height }
}
