// The one convention for depth. A visible edge goes one step deeper to the left, up to the right,
// or down to the right. Those are the ways that seams run. Nothing here knows how the picture is
// lit.
import ./board { Board }
import ./grid { Corner, Diamond, Shade, Triangle }

part proofs/depth

pub const along_edge = 1

// The hidden seam is a diagonal of a cube's face, so it spans two edges that run the other way.
pub const across_face = -2

// How much deeper a seam ends than it starts. That isn't known while its pairing is still open.
pub fn change_along(board: Board, diamond: Diamond) -> Int? {
  if board.has(diamond) { return across_face }
  if board.is_open(diamond) or not board.touches(diamond) { return none }
  along_edge
}

// A walk round a covered triangle ends at the depth where it began.
pub proof fn depths_agree_round_a_triangle(board: Board, triangle: Triangle) {
  require board.shades.has(triangle)
  claim every shade: Shade { change_along(board, triangle.diamond(shade)) is not none }
  claim Shade.all.sum(shade => change_along(board, triangle.diamond(shade)) else 0) == 0
}

// Carries the known depths along every settled edge, to all the corners that can be reached.
pub fn survey(board: Board, take known: Map<Corner, Int>) -> Map<Corner, Int> {
  claim is_survey(result, board, old known)

  // A Map keeps its order, so it serves as the queue too.
  var next = 0
  while next < known.size {
    invariant 0 <= next <= known.size
      and includes(known, old known)
      and are_measured(known, board, old known)
    invariant every at in 0..next {
      every shade: Shade { has_spread(known, board, known.key_at(at), shade) }
    }

    (corner, depth) = (known.key_at(next), known.value_at(next))
    next += 1
    for turn, shade in Shade.all {
      invariant 1 <= next <= known.size
        and known.key_at(next - 1) == corner
        and known.get(corner) == depth
      invariant includes(known, old known) and are_measured(known, board, old known)
      invariant every at in 0..next - 1 {
        every done: Shade { has_spread(known, board, known.key_at(at), done) }
      }

      invariant every done in Shade.all[..turn] { has_spread(known, board, corner, done) }

      (ahead, behind) = (corner.seam_leaving(shade), corner.seam_arriving(shade))
      if not known.has(ahead.seam().to) and change_along(board, ahead) is some(change) {
        known[ahead.seam().to] = depth + change
      }

      if not known.has(behind.seam().from) and change_along(board, behind) is some(change) {
        known[behind.seam().from] = depth - change
      }
    }
  }

  known
}

// A survey keeps the known depths, stops at no settled edge, and makes up no depth.
pub spec fn is_survey(depths: Map<Corner, Int>, board: Board, known: Map<Corner, Int>) -> Bool {
  includes(depths, known) and are_measured(depths, board, known) and every diamond: Diamond {
    if change_along(board, diamond) is not none {
      depths.has(diamond.seam().from) == depths.has(diamond.seam().to)
    }
  }
}

pub spec fn includes(depths: Map<Corner, Int>, known: Map<Corner, Int>) -> Bool {
  every corner, depth in known { depths.get(corner) == depth }
}

// Each depth was either known, or measured along one edge from a corner that came before it.
spec fn are_measured(depths: Map<Corner, Int>, board: Board, known: Map<Corner, Int>) -> Bool {
  every corner, _ in depths {
    known.has(corner) or any diamond: Diamond { leads_to(depths, board, diamond, corner) }
  }
}

spec fn leads_to(depths: Map<Corner, Int>, board: Board, diamond: Diamond, corner: Corner) -> Bool {
  change = change_along(board, diamond) else return false
  (from, to) = (diamond.seam().from, diamond.seam().to)
  depths.has(from)
    and depths.has(to)
    and depths[to] - depths[from] == change
    and if turn_of(depths, from) < turn_of(depths, to) { corner == to } else { corner == from }
}

spec fn turn_of(depths: Map<Corner, Int>, corner: Corner) -> Int { depths.position(corner) else 0 }

// The depths in a finished picture, where the corner that's nearest to the viewer is 0.
pub fn of_picture(board: Board) -> Map<Corner, Int> {
  start = board.outline.key_at(0).corners()[0]
  depths = survey(board, Map.of_pairs([(start, 0)]))
  nearest = depths.values().min() else 0
  Map.of_pairs(depths.map((corner, depth) => (corner, depth - nearest)))
}
