// Paints the flat board: its grid, its diamonds and its pencil marks.
import ./brush { Brush }
import ./colors { Color, Material, chalk, ink, slate }
import ./shapes
import ../rules/board { Board }
import ../rules/grid { Diamond }
import ../rules/plane { Point }

pub fn paint(brush: Brush, board: Board, material: Material) {
  paint_grid(brush, board)
  for mark in board.marks {
    if board.shows_mark(mark) { paint_mark(brush, mark) }
  }

  for diamond in board.diamonds() {
    shape = shapes.of_diamond(diamond)
    brush.fill([shape], material.color(diamond.shade))
    brush.stroke([shape], ink, 0.022, opacity: 0.7)
  }

  brush.stroke(board.border().map(shapes.of_seam), material.middle, 0.04)
}

fn paint_grid(brush: Brush, board: Board) {
  triangles = board.outline.map(shapes.of_triangle)
  upward = board.outline.filter(triangle => triangle.pointing == :up).map(shapes.of_triangle)
  brush.fill(triangles, slate)
  brush.fill(upward, chalk, opacity: 0.035)
  brush.stroke(triangles, chalk, 0.012, opacity: 0.17)
}

// A mark is a wall between the two triangles, with a cross on it.
pub fn paint_mark(brush: Brush, mark: Diamond, color: Color = chalk, opacity: F64 = 1.0) {
  middle = plane.middle(mark)
  (falling, rising) = (Point { x: 0.075, y: 0.075 }, Point { x: 0.075, y: -0.075 })
  brush.stroke([shapes.of_seam(mark)], color, 0.025, opacity: opacity * 0.55)
  brush.disc(middle, 0.15, slate)
  for arm in [falling, rising] {
    brush.stroke([[middle - arm, middle + arm]], color, 0.035, opacity)
  }
}
