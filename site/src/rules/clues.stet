// A puzzle's clues, and whether a board meets them.
import ./board { Board, counts_grow_into_open_pairings }
import ./depth { Route, fit_every_edge, includes, is_rim, is_survey, some_route_gives }
import ./grid { Corner, Diamond, Triangle }

part proofs/clues

pub type Line = row(Int) | column(Int)

pub data Clues {
  // The rim is the mask's outer border, whose depths the outline alone fixes. All others, even
  // those round a hole, are measured from these.
  rim: Map<Corner, Int>,
  light_counts: Map<Line, Int> = Map(),
  depths: Map<Corner, Int> = Map(),
}

// A count is `met` when it has its diamonds, and `settled` once there's no room to spoil it.
pub type Standing = pending | met | settled | broken

pub fn Line.holds(self, triangle: Triangle) -> Bool {
  match self {
    :row(row) => triangle.row == row
    :column(column) => triangle.column == column
  }
}

pub fn lines_through(triangle: Triangle) -> List<Line> {
  [:row(triangle.row), :column(triangle.column)]
}

// The places along a line where a light diamond fits.
pub fn Line.places(self, board: Board) -> List<Diamond> {
  claim every later: Board {
    if identical(later.outline, board.outline) {
      result.count(diamond => later.has(diamond)) == lights_in(self, later)
    }
  }

  upward = board.outline.keys().filter(triangle => triangle.pointing == :up and @holds(triangle))
  places = upward.map(triangle => triangle.diamond(:light)).filter(diamond => board.fits(diamond))
  prove every later: Board {
    if identical(later.outline, board.outline) {
      places.count(diamond => later.has(diamond)) == lights_in(self, later)
    }
  } by {
    places_hold_the_lights(self, board.outline.keys(), board, later)
  }

  places
}

// What a count stands for: the light diamonds that are laid in its row or column, wherever they are
// in the outline.
pub spec fn lights_in(line: Line, board: Board) -> Int {
  board.outline.keys().count(triangle => starts_a_light(triangle, line, board))
}

spec fn starts_a_light(triangle: Triangle, line: Line, board: Board) -> Bool {
  (column, row) = (triangle.column, triangle.row)
  triangle.pointing == :up
    and board.has(Diamond { column, row, shade: :light })
    and (line == :row(row) or line == :column(column))
}

pub fn Line.light_count(self, board: Board) -> Int {
  claim result == lights_in(self, board)

  proof shades_count_the_lights(self, board)
  board.shades.count((triangle, shade) => {
    shade == :light and triangle.pointing == :up and @holds(triangle)
  })
}

pub fn Line.standing(self, board: Board, wanted: Int) -> Standing {
  claim if board.is_full() {
    result == if lights_in(self, board) == wanted { Standing.settled } else { Standing.broken }
  }

  // A count turns red only if no more diamonds can mend it, and fades only if none can spoil it.
  claim every later: Board {
    if board.can_become(later) {
      (result != :broken or lights_in(self, later) != wanted)
        and (result != :settled or lights_in(self, later) == wanted)
    }
  }

  laid = @light_count(board)
  places = @places(board)
  room = places.count(diamond => board.is_open(diamond))
  prove every later: Board {
    if board.can_become(later) { laid <= lights_in(self, later) <= laid + room }
  } by {
    counts_grow_into_open_pairings(places, board, later)
  }

  if laid > wanted or laid + room < wanted { return :broken }
  if laid < wanted { :pending } else if room > 0 { :met } else { :settled }
}

pub fn depth_standing(measured: Int?, wanted: Int) -> Standing {
  if measured is none { :pending } else if measured == wanted { :settled } else { :broken }
}

// On any board, a ring fades only if every route gives its number, and turns red only if they all
// give the same other one. Either way there has to be a route.
pub proof fn rings_go_by_every_route(
  board: Board,
  rim: Map<Corner, Int>,
  corner: Corner,
  wanted: Int,
) {
  claim if depth.measure(board, rim) returns measured {
    match depth_standing(measured?.get(corner), wanted) {
      :pending => true
      :met | :settled => every_route_gives(board, rim, corner, wanted)
      :broken => any other: Int {
        other != wanted and every_route_gives(board, rim, corner, other)
      }
    }
  }
}

spec fn every_route_gives(board: Board, rim: Map<Corner, Int>, corner: Corner, given: Int) -> Bool {
  some_route_gives(board, rim, corner, given) and every route: Route {
    if route.end == corner and route.runs_on(board, rim) { route.depth(board, rim) == given }
  }
}

// A board is judged by the clues that the player sees, and not by a stored answer.
pub fn Clues.are_solved_by(self, board: Board) -> Bool {
  claim if result {
    every triangle in board.outline { board.shades.has(triangle) }
  }

  claim if board.is_full() {
    any measured: Map<Corner, Int> {
      is_survey(measured, board, @rim)
        and result == (@has_counts_of(board) and includes(measured, @depths))
    }
  }

  if not board.is_full() { return false }
  measured = depth.survey(board, @rim)
  @light_counts.all((line, wanted) => line.light_count(board) == wanted)
    and @depths.all((corner, wanted) => measured.get(corner) == wanted)
}

pub spec fn Clues.has_counts_of(self, board: Board) -> Bool {
  every line, wanted in @light_counts { lights_in(line, board) == wanted }
}

// What an answer is, with no mention of how it's measured: a full picture that has each count, and
// whose corners can be given depths that fit every edge, the rim and each depth clue.
pub spec fn Clues.allow(self, picture: Board) -> Bool {
  any depths: Map<Corner, Int> { @are_met_by(picture, depths) }
}

pub spec fn Clues.are_met_by(self, picture: Board, depths: Map<Corner, Int>) -> Bool {
  picture.is_full()
    and @has_counts_of(picture)
    and fit_every_edge(depths, picture)
    and includes(depths, @rim)
    and includes(depths, @depths)
}

// Clues for a finished picture that give away nothing yet.
pub fn Clues.new(picture: Board) -> Clues {
  claim is_rim(result.rim, picture) and result.light_counts.is_empty() and result.depths.is_empty()

  depths = depth.of_picture(picture)
  start = Map.of_pairs([(depths.key_at(0), depths.value_at(0))])
  Clues { rim: depth.survey(Board(picture.outline), start) }
}
