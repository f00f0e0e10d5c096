// Every rule of the puzzle can be put in one form: exactly so many of these diamonds are laid.
import ./board { Board, counts_grow_into_open_pairings }
import ./clues { Clues, Line, lights_in }
import ./depth { fit_every_edge, includes }
import ./grid { Corner, Diamond, Shade, Triangle }

part proofs/tallies

// A straight stretch of the grid between two corners whose depths are known. It runs the deeper
// way.
pub data Run { from: Corner, from_depth: Int, to: Corner, to_depth: Int }

pub type Source = triangle(Triangle) | line(Line) | run(Run)
pub data Tally { source: Source, diamonds: List<Diamond>, wanted: Int }

pub type Verdict = undecided | impossible | lay_the_rest | forbid_the_rest

pub spec fn Tally.is_met_by(self, picture: Board) -> Bool {
  @diamonds.count(diamond => picture.has(diamond)) == @wanted
}

pub fn Tally.verdict(self, board: Board) -> Verdict {
  claim every later: Board {
    if board.can_become(later) and @is_met_by(later) { @bears_out(result, board, later) }
  }

  claim if result is :lay_the_rest | :forbid_the_rest {
    any diamond in @diamonds { board.is_open(diamond) }
  }

  missing = @wanted - @diamonds.count(diamond => board.has(diamond))
  room = @diamonds.count(diamond => board.is_open(diamond))
  prove every later: Board {
    if board.can_become(later) and @is_met_by(later) {
      0 <= missing <= room
        and (missing != room or @bears_out(:lay_the_rest, board, later))
        and (missing != 0 or @bears_out(:forbid_the_rest, board, later))
    }
  } by {
    counts_grow_into_open_pairings(@diamonds, board, later)
  }

  if missing < 0 or missing > room { return :impossible }
  if room == 0 { return :undecided }
  if missing == room { :lay_the_rest } else if missing == 0 { :forbid_the_rest } else { :undecided }
}

spec fn Tally.bears_out(self, verdict: Verdict, board: Board, later: Board) -> Bool {
  match verdict {
    :undecided => true
    :impossible => false
    :lay_the_rest => every diamond in @diamonds { not board.is_open(diamond) or later.has(diamond) }
    :forbid_the_rest => every diamond in @diamonds {
      not (board.is_open(diamond) and later.has(diamond))
    }
  }
}

pub fn Tally.open_diamonds(self, board: Board) -> List<Diamond> {
  @diamonds.filter(diamond => board.is_open(diamond))
}

pub fn of_triangle(triangle: Triangle) -> Tally {
  claim every picture: Board {
    if picture.is_full() and picture.outline.has(triangle) { result.is_met_by(picture) }
  }

  Tally { source: :triangle(triangle), diamonds: triangle.diamonds(), wanted: 1 }
}

pub fn of_line(board: Board, line: Line, wanted: Int) -> Tally {
  claim every picture: Board {
    if identical(picture.outline, board.outline) and lights_in(line, picture) == wanted {
      result.is_met_by(picture)
    }
  }

  Tally { source: :line(line), diamonds: line.places(board), wanted }
}

pub fn of_clues(clues: Clues, board: Board) -> List<Tally> {
  claim every tally in result { tally.follows_from(clues, board) }

  var tallies = clues.light_counts.map((line, wanted) => of_line(board, line, wanted))
  known = known_depths(clues, board)
  for corner, wanted in clues.depths {
    invariant every tally in tallies { tally.follows_from(clues, board) }

    tallies += of_depth(board, corner, wanted, known)
  }

  tallies
}

// The clues' tallies, and those of the triangles that are still bare.
pub fn of_board(clues: Clues, board: Board) -> List<Tally> {
  claim every tally in result { tally.follows_from(clues, board) }

  bare = board.outline.keys().filter(triangle => board.is_bare(triangle))
  of_clues(clues, board) + bare.map(of_triangle)
}

// Every answer that the board could still become meets this tally.
pub spec fn Tally.follows_from(self, clues: Clues, board: Board) -> Bool {
  every answer: Board {
    if board.can_become(answer) and clues.allow(answer) { @is_met_by(answer) }
  }
}

pub fn known_depths(clues: Clues, board: Board) -> Map<Corner, Int> {
  claim every corner, _ in clues.depths { result.has(corner) }
  claim every answer: Board {
    every depths: Map<Corner, Int> {
      if board.can_become(answer) and clues.are_met_by(answer, depths) { includes(depths, result) }
    }
  }

  var known = depth.survey(board, clues.rim)
  prove every answer: Board {
    every depths: Map<Corner, Int> {
      if board.can_become(answer) and clues.are_met_by(answer, depths) { includes(depths, known) }
    }
  } by {
    depth.measured_depths_last(known, board, clues.rim, answer, depths)
  }

  for corner, wanted in clues.depths { known[corner] = wanted }

  known
}

// The runs from a depth clue to every known corner that lies straight out from it.
pub fn of_depth(board: Board, corner: Corner, wanted: Int, known: Map<Corner, Int>) -> List<Tally> {
  claim every tally in result { tally.is_true_run(board, corner, wanted, known) }

  var tallies = List<Tally>()
  for shade in Shade.all {
    invariant every tally in tallies { tally.is_true_run(board, corner, wanted, known) }

    for (to, seams) in walk(board, corner, known, shade, :deeper) {
      invariant every tally in tallies { tally.is_true_run(board, corner, wanted, known) }

      tallies.push(of_run(Run { from: corner, from_depth: wanted, to, to_depth: known[to] }, seams))
    }

    for (from, seams) in walk(board, corner, known, shade, :nearer) {
      invariant every tally in tallies { tally.is_true_run(board, corner, wanted, known) }

      run = Run { from, from_depth: known[from], to: corner, to_depth: wanted }
      tallies.push(of_run(run, seams))
    }
  }

  tallies.sorted_by(tally => tally.diamonds.size)
}

// Each diamond that lies across a run leaves its far end three steps nearer.
fn of_run(run: Run, take diamonds: List<Diamond>) -> Tally {
  claim every picture: Board {
    if run.to_depth - run.from_depth == descent(diamonds, picture) { result.is_met_by(picture) }
  }

  shortfall = run.from_depth + diamonds.size * depth.along_edge - run.to_depth
  Tally { source: :run(run), diamonds, wanted: shortfall / (depth.along_edge - depth.across_face) }
}

type Way = deeper | nearer

// Follows seams to the outline, and gives each known corner on the way with the seams that led to
// it.
fn walk(
  board: Board,
  start: Corner,
  known: Map<Corner, Int>,
  shade: Shade,
  way: Way,
) -> List<(Corner, List<Diamond>)> {
  claim every (end, seams) in result { known.has(end) and leads(seams, way, start, end, board) }

  var at = start, passed = List<Diamond>(), found = List<(Corner, List<Diamond>)>()
  loop {
    invariant leads(passed, way, start, at, board)
    invariant every (end, seams) in found {
      known.has(end) and leads(seams, way, start, end, board)
    }

    next = if way == :deeper { at.seam_leaving(shade) } else { at.seam_arriving(shade) }
    if not board.touches(next) { return found }
    passed.push(next)
    at = if way == :deeper { next.seam().to } else { next.seam().from }
    if known.has(at) { found.push((at, passed)) }
  }
}
