// Sample boards, short names and plain searches, for the other tests.
import random
import ./board { Board }
import ./clues { Clues }
import ./depth
import ./grid { Corner, Diamond, Triangle }
import ./ids { PuzzleId }
import ./masks { Mask }
import ./plane { Point }
import ./sketch

pub const pebble_1 = PuzzleId { mask: :pebble }

// This holds one cube, round the corner at column 1, row 1.
pub const small_hexagon = "AVA\nVAV"

pub fn board_of(picture: Str, diamonds: [Diamond] = []) -> Board {
  var board = Board(sketch.outline_of(picture))
  for diamond in diamonds {
    if not board.is_open(diamond) { panic("a sample diamond has no room") }
    board.lay(diamond)
  }

  board
}

// The two ways to fill the small hexagon. The middle corner is nearest in one and deepest in the
// other.
pub fn cube() -> Board {
  board_of(small_hexagon, [light(0, 0), dark(1, 0), middle(1, 1)])
}

pub fn nook() -> Board {
  board_of(small_hexagon, [dark(0, 0), middle(1, 0), light(1, 1)])
}

pub fn corner_at(column: Int, row: Int) -> Corner { Corner { column, row } }
pub fn light(column: Int, row: Int) -> Diamond { Diamond { column, row, shade: :light } }
pub fn middle(column: Int, row: Int) -> Diamond { Diamond { column, row, shade: :middle } }
pub fn dark(column: Int, row: Int) -> Diamond { Diamond { column, row, shade: :dark } }
pub fn up(column: Int, row: Int) -> Triangle { Triangle { column, row, pointing: :up } }
pub fn down(column: Int, row: Int) -> Triangle { Triangle { column, row, pointing: :down } }

pub const large_hexagon = "\n AVAVA\nAVAVAVA\nVAVAVAV\n VAVAV"

// A mask on which diamonds and pencil marks have been put at random.
pub fn muddle(mask: Mask, seed: Int) -> Board {
  var rng = random.new(seed), board = mask.blank_board()
  for diamond in rng.sample(board.open_diamonds(), 25) {
    if rng.chance(0.7) { board.lay(diamond) } else { board.mark(diamond) }
  }

  board
}

// Whether a step of length 1 goes left, up-right or down-right on the screen.
pub fn is_a_deeper_way(step: Point) -> Bool {
  [270.0, 30.0, 150.0].any(degrees => plane.heading(degrees).distance_to(step) < 1e-9)
}

// Tries every way to fill the rest of a board, and gives up on a branch that `is_hopeful` rejects.
// This slow, plain search is what the cleverer code is compared with.
pub fn completions(board: Board, is_hopeful: fn(Board) -> Bool) -> List<Board> {
  var found = List<Board>(), waiting: List<Board> = [board]
  while waiting.pop() is some(current) {
    if not is_hopeful(current) { continue }
    bare = current.outline.keys().filter(triangle => current.is_bare(triangle))
    choices = bare.map(triangle => triangle.diamonds().filter(diamond => current.is_open(diamond)))
    fewest = choices.min_by(diamonds => diamonds.size) else {
      found.push(current)
      continue
    }

    for diamond in fewest {
      var next = current
      next.lay(diamond)
      waiting.push(next)
    }
  }

  found
}

pub fn could_meet(clues: Clues, board: Board) -> Bool {
  if clues.light_counts.any((line, wanted) => line.standing(board, wanted) == :broken) {
    return false
  }

  measured = depth.survey(board, clues.rim)
  clues.depths.all((corner, wanted) => not measured.has(corner) or measured[corner] == wanted)
}
