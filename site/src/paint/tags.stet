// A line's count is written on a tag, which hangs just beyond one end of the line.
import ./layout { Layout }
import ./shapes
import ./sizes
import ../rules/board { Board }
import ../rules/clues { Clues, Line }
import ../rules/grid { Diamond, Shade }
import ../rules/plane { Point }

pub data Tag { line: Line, wanted: Int, anchor: Point, center: Point, side: F64 }

// A tag that's crowded moves out by this many pixels at a time.
const nudge = 0.4

// A row's tag goes at its left, and a column's at its top. On a small board it hangs further out,
// so as to clear the rim's numbers.
pub fn hang(clues: Clues, board: Board, layout: Layout) -> List<Tag> {
  corners = board.corners().map(plane.position)
  clues.light_counts.map((line, wanted) => {
    (anchor, far_end) = ends(line, board)
    outward = (anchor - far_end) / anchor.distance_to(far_end)
    var tag = Tag {
      line,
      wanted,
      anchor,
      center: anchor + outward * sizes.tag_reach,
      side: sizes.tag_side(layout.scale),
    }

    while corners.any(corner => tag.is_crowded_by(corner, layout.scale)) {
      tag.center += outward * (nudge / layout.scale)
    }

    tag
  })
}

// A corner's small number keeps off the tag and its border, and a hint's ring there off the count.
fn Tag.is_crowded_by(self, corner: Point, scale: F64) -> Bool {
  distance = @center.distance_to(corner)
  clearance = sizes.tag_clearance(scale)
  distance < sizes.ring_radius(scale) + sizes.count_radius(scale)
    or (distance < @side + clearance and shapes.distance_to_border(@shape(), corner) < clearance)
}

// A tag has the shape of the diamonds that it counts.
pub fn Tag.shape(self) -> List<Point> {
  model = Diamond { column: 0, row: 0, shade: :light }
  shapes.of_diamond(model).map(point => @center + (point - plane.middle(model)) * @side)
}

// Where the middle of a line first enters the mask, and where it last leaves.
fn ends(line: Line, board: Board) -> (Point, Point) {
  crossed = [Shade.light, if line is :row(_) { Shade.middle } else { Shade.dark }]
  triangles = board.outline.keys().filter(triangle => line.holds(triangle))
  var points =
    triangles.flat_map(triangle => crossed.map(shade => plane.middle(triangle.diamond(shade))))
  points.sort_with((a, b) => a.x + a.y < b.x + b.y)
  (points[0], points[points.size - 1])
}
