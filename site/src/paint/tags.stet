// A line's count is written on a tag, which hangs just beyond one end of the line.
import ./layout { Layout }
import ./shapes
import ../rules/board { Board }
import ../rules/clues { Clues, Line }
import ../rules/grid { Diamond, Shade }
import ../rules/plane { Point }

pub data Tag { line: Line, wanted: Int, anchor: Point, center: Point, side: F64 }

const reach = 0.58

// A row's tag goes at its left, and a column's at its top.
pub fn hang(clues: Clues, board: Board, layout: Layout) -> List<Tag> {
  clues.light_counts.map((line, wanted) => {
    (anchor, far_end) = ends(line, board)
    center = anchor.toward(far_end, -reach / anchor.distance_to(far_end))
    Tag { line, wanted, anchor, center, side: layout.tag_side() }
  })
}

// A tag has the shape of the diamonds that it counts.
pub fn Tag.shape(self) -> List<Point> {
  model = Diamond { column: 0, row: 0, shade: :light }
  shapes.of_diamond(model).map(point => @center + (point - plane.middle(model)) * @side)
}

// Where the middle of a line first enters the mask, and where it last leaves.
fn ends(line: Line, board: Board) -> (Point, Point) {
  crossed = [Shade.light, if line is :row(_) { Shade.middle } else { Shade.dark }]
  triangles = board.outline.keys().filter(triangle => line.holds(triangle))
  var points =
    triangles.flat_map(triangle => crossed.map(shade => plane.middle(triangle.diamond(shade))))
  points.sort_with((a, b) => a.x + a.y < b.x + b.y)
  (points[0], points[points.size - 1])
}
