// The one convention for depth. A visible edge goes one step deeper to the left, up to the right,
// or down to the right. Those are the ways that seams run. Nothing here knows how the picture is
// lit.
import ./board { Board }
import ./grid { Corner, Diamond, Shade, Triangle }

pub const along_edge = 1

// The hidden seam is a diagonal of a cube's face, so it spans two edges that run the other way.
pub const across_face = -2

// How much deeper a seam ends than it starts. That isn't known while its pairing is still open.
pub fn change_along(board: Board, diamond: Diamond) -> Int? {
  if board.has(diamond) { return across_face }
  if board.is_open(diamond) or not board.touches(diamond) { return none }
  along_edge
}

// A walk round a covered triangle ends at the depth where it began.
pub proof fn depths_agree_round_a_triangle(board: Board, triangle: Triangle) {
  require board.shades.has(triangle)
  claim every shade: Shade { change_along(board, triangle.diamond(shade)) is not none }
  claim Shade.all.sum(shade => change_along(board, triangle.diamond(shade)) else 0) == 0
}

// Carries the known depths along every settled edge, to all the corners that can be reached.
pub fn survey(board: Board, take known: Map<Corner, Int>) -> Map<Corner, Int> {
  // A Map keeps its order, so it serves as the queue too.
  var next = 0
  while next < known.size {
    (corner, depth) = (known.key_at(next), known.value_at(next))
    next += 1
    for shade in Shade.all {
      (ahead, behind) = (corner.seam_leaving(shade), corner.seam_arriving(shade))
      if not known.has(ahead.seam().to) and change_along(board, ahead) is some(change) {
        known[ahead.seam().to] = depth + change
      }

      if not known.has(behind.seam().from) and change_along(board, behind) is some(change) {
        known[behind.seam().from] = depth - change
      }
    }
  }

  known
}

// The depths in a finished picture, where the corner that's nearest to the viewer is 0.
pub fn of_picture(board: Board) -> Map<Corner, Int> {
  start = board.outline.key_at(0).corners()[0]
  depths = survey(board, Map.of_pairs([(start, 0)]))
  nearest = depths.values().min() else 0
  Map.of_pairs(depths.map((corner, depth) => (corner, depth - nearest)))
}
