import ../reader { smallest_canvas, smallest_type, tag_type }
import ../rules/clues { lines_through }
import ../rules/masks { Mask }
import ../rules/pictures

fn every_tag(board: Board, layout: Layout) -> List<Tag> {
  lines = board.outline.keys().flat_map(lines_through).filter(line => line.places(board).size > 1)
  hang(Clues { rim: Map(), light_counts: Map.of(lines, line => (line, 1)) }, board, layout)
}

// These go up from the smallest canvas, closely at first, and end with a very large one.
fn layouts_of(board: Board) -> List<Layout> {
  canvases = List.filled_by(40, at => smallest_canvas * 1.02.pow(F64(at))) + [smallest_canvas * 8.0]
  canvases
    .flat_map(size => [size, Point { ..size, x: 2000.0 }, Point { ..size, y: 2000.0 }])
    .map(size => Layout(board, size))
}

test "each tag that a mask could have is on its own line, outside the mask, and clear of the rest" {
  board = Mask.all[each(0..Mask.all.size)].blank_board()
  for layout in layouts_of(board) {
    tags = every_tag(board, layout)
    for index, tag in tags {
      under = plane.triangle_at(tag.center)
      expect tag.line.holds(under) and not board.outline.has(under)
      expect tags[..index].all(other => other.center.distance_to(tag.center) >= 0.75)
      expect not tags[..index].any(other => other.shape().any(point => covers(tag, point)))
    }
  }
}

fn covers(tag: Tag, point: Point) -> Bool {
  corners = tag.shape()
  List
    .filled_by(4, at => (corners[(at + 1) % 4] - corners[at], point - corners[at]))
    .all(((side, inward)) => side.x * inward.y >= side.y * inward.x)
}

fn points_round(corners: [Point]) -> List<Point> {
  List.filled_by(40, at => corners[at / 10].toward(corners[(at / 10 + 1) % 4], F64(at % 10) / 10.0))
}

// A digit takes up no more than this, in DejaVu Sans, which is a wide font.
fn box_of_count(tag: Tag, layout: Layout) -> List<Point> {
  size = max(tag_type, smallest_type / layout.scale)
  corners = [(-0.35, -0.38), (0.35, -0.38), (0.35, 0.38), (-0.35, 0.38)]
  corners.map(((x, y)) => tag.center + Point { x, y } * size)
}

test "on any canvas, each count is whole on its tag, and no number covers a tag or another number" {
  set_time_limit(120s)
  board = Mask.all[each(0..Mask.all.size)].blank_board()
  corners = board.corners().map(plane.position)
  for layout in layouts_of(board) {
    (disc, ring) = (sizes.disc_radius(layout.scale), sizes.ring_radius(layout.scale))
    expect 2.0 * ring < 1.0 and disc < ring
    for tag in every_tag(board, layout) {
      count = box_of_count(tag, layout)
      expect count.all(point => covers(tag, point))

      // Every corner may have a small number, and a hint may put a ring on any.
      for corner in corners.filter(corner => corner.distance_to(tag.center) < 1.5) {
        expect points_round(tag.shape()).all(it => it.distance_to(corner) > disc)
        expect points_round(count).all(it => it.distance_to(corner) > ring)
      }

      (low, high) = shapes.bounds(tag.shape().map(point => layout.pixel(point)))
      expect low.x >= 0.5 and high.x <= layout.canvas_size.x - 0.5
      expect low.y >= 0.5 and high.y <= layout.canvas_size.y - 0.5
    }
  }
}

// The diamonds that cross a line's two sides are as many in every picture, so the rest are too.
test "no count can need a second digit" {
  picture = pictures.portrait(Mask.all[each(0..Mask.all.size)].blank_board())
  for line in picture.outline.keys().flat_map(lines_through) {
    within = picture.diamonds().filter(it => line.holds(it.upward()) and line.holds(it.downward()))
    expect within.size <= 9
  }
}
