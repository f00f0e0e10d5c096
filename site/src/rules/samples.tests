// Small outlines and short names, for the other tests.
import ./board { Board }
import ./clues { Clues }
import ./depth
import ./grid { Corner, Diamond, Triangle }
import ./sketch

// This holds one cube, round the corner at column 1, row 1.
pub const small_hexagon = "AVA\nVAV"

pub fn board_of(picture: Str, diamonds: [Diamond] = []) -> Board {
  var board = Board(sketch.outline_of(picture))
  for diamond in diamonds {
    if not board.is_open(diamond) { panic("a sample diamond has no room") }
    board.lay(diamond)
  }

  board
}

// The two ways to fill the small hexagon. The middle corner is nearest in one and deepest in the
// other.
pub fn cube() -> Board {
  board_of(small_hexagon, [light(0, 0), dark(1, 0), middle(1, 1)])
}

pub fn nook() -> Board {
  board_of(small_hexagon, [dark(0, 0), middle(1, 0), light(1, 1)])
}

pub fn corner_at(column: Int, row: Int) -> Corner { Corner { column, row } }
pub fn light(column: Int, row: Int) -> Diamond { Diamond { column, row, shade: :light } }
pub fn middle(column: Int, row: Int) -> Diamond { Diamond { column, row, shade: :middle } }
pub fn dark(column: Int, row: Int) -> Diamond { Diamond { column, row, shade: :dark } }
pub fn up(column: Int, row: Int) -> Triangle { Triangle { column, row, pointing: :up } }
pub fn down(column: Int, row: Int) -> Triangle { Triangle { column, row, pointing: :down } }

pub const large_hexagon = "\n AVAVA\nAVAVAVA\nVAVAVAV\n VAVAV"

// Tries every way to fill the rest of a board, and gives up on a branch that `is_hopeful` rejects.
// This slow, plain search is what the cleverer code is compared with.
pub fn completions(board: Board, is_hopeful: fn(Board) -> Bool) -> List<Board> {
  var found = List<Board>(), waiting: List<Board> = [board]
  while waiting.pop() is some(current) {
    if not is_hopeful(current) { continue }
    bare = current.outline.keys().filter(triangle => current.is_bare(triangle))
    choices = bare.map(triangle => triangle.diamonds().filter(diamond => current.is_open(diamond)))
    fewest = choices.min_by(diamonds => diamonds.size) else {
      found.push(current)
      continue
    }

    for diamond in fewest {
      var next = current
      next.lay(diamond)
      waiting.push(next)
    }
  }

  found
}

pub fn could_meet(clues: Clues, board: Board) -> Bool {
  if clues.light_counts.any((line, wanted) => line.standing(board, wanted) == :broken) {
    return false
  }

  measured = depth.survey(board, clues.rim)
  clues.depths.all((corner, wanted) => not measured.has(corner) or measured[corner] == wanted)
}
