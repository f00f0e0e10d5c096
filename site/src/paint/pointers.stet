// Paints what draws the eye to a part of the board.
import ./brush { Brush }
import ./colors { Color, Material, chalk, ink }
import ./shapes
import ./tiles
import ../rules/board { Board, border_of }
import ../rules/clues { Line }
import ../rules/grid { Diamond, Triangle }
import ../rules/stroke { Tool }

// Shows what a click would do.
pub fn paint_aim(brush: Brush, board: Board, tool: Tool, diamond: Diamond, material: Material) {
  shape = shapes.of_diamond(diamond)
  match tool {
    :diamond => brush.fill([shape], material.color(diamond.shade), opacity: 0.45)
    :pencil => if not board.marks.has(diamond) { tiles.paint_mark(brush, diamond, opacity: 0.45) }
  }

  brush.stroke([shape], chalk, 0.02, opacity: 0.55)
}

pub fn paint_cursor(brush: Brush, triangle: Triangle) {
  shape = shapes.scaled(shapes.of_triangle(triangle), 0.62)
  brush.stroke([shape], ink, 0.09)
  brush.stroke([shape], chalk, 0.04)
}

pub fn paint_line(brush: Brush, board: Board, line: Line, color: Color) {
  paint_region(brush, board.outline.filter(triangle => line.holds(triangle)), color)
}

pub fn paint_region(brush: Brush, region: Set<Triangle>, color: Color) {
  brush.fill(region.map(shapes.of_triangle), color, opacity: 0.14)
  border = border_of(region).map(shapes.of_seam)
  brush.stroke(border, ink, 0.1)
  brush.stroke(border, color, 0.045)
}
