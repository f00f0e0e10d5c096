// A puzzle's clues, and whether a board meets them.
import ./board { Board }
import ./depth
import ./grid { Corner, Diamond, Triangle }

pub type Line = row(Int) | column(Int)

pub data Clues {
  // The outline alone fixes the depths round its outer rim. All others are measured from these.
  rim: Map<Corner, Int>,
  light_counts: Map<Line, Int> = Map(),
  depths: Map<Corner, Int> = Map(),
}

// A count is `met` when it has its diamonds, and `settled` once there's no room to spoil it.
pub type Standing = pending | met | settled | broken

pub fn Line.holds(self, triangle: Triangle) -> Bool {
  match self {
    :row(row) => triangle.row == row
    :column(column) => triangle.column == column
  }
}

pub fn lines_through(triangle: Triangle) -> List<Line> {
  [:row(triangle.row), :column(triangle.column)]
}

// The places along a line where a light diamond fits.
pub fn Line.places(self, board: Board) -> List<Diamond> {
  upward = board.outline.keys().filter(triangle => triangle.pointing == :up and @holds(triangle))
  upward.map(triangle => triangle.diamond(:light)).filter(diamond => board.fits(diamond))
}

pub fn Line.light_count(self, board: Board) -> Int {
  board.shades.count((triangle, shade) => {
    shade == :light and triangle.pointing == :up and @holds(triangle)
  })
}

pub fn Line.standing(self, board: Board, wanted: Int) -> Standing {
  laid = @light_count(board)
  room = @places(board).count(diamond => board.is_open(diamond))
  if laid > wanted or laid + room < wanted { return :broken }
  if laid < wanted { :pending } else if room > 0 { :met } else { :settled }
}

pub fn depth_standing(measured: Int?, wanted: Int) -> Standing {
  if measured is none { :pending } else if measured == wanted { :settled } else { :broken }
}

// A board is judged by the clues that the player sees, and not by a stored answer.
pub fn Clues.are_solved_by(self, board: Board) -> Bool {
  claim if result {
    every triangle in board.outline { board.shades.has(triangle) }
  }

  claim if result {
    every line, wanted in @light_counts { line.light_count(board) == wanted }
  }

  claim if result {
    every corner, wanted in @depths { depth.survey(board, @rim).get(corner) == wanted }
  }

  if not board.is_full() { return false }
  measured = depth.survey(board, @rim)
  @light_counts.all((line, wanted) => line.light_count(board) == wanted)
    and @depths.all((corner, wanted) => measured.get(corner) == wanted)
}

// Clues for a finished picture that give away nothing yet.
pub fn Clues.new(picture: Board) -> Clues {
  depths = depth.of_picture(picture)
  start = Map.of_pairs([(depths.key_at(0), depths.value_at(0))])
  Clues { rim: depth.survey(Board(picture.outline), start) }
}
