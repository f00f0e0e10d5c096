// Every rule of the puzzle can be put in one form: exactly so many of these diamonds are laid.
import ./board { Board }
import ./clues { Clues, Line }
import ./depth
import ./grid { Corner, Diamond, Shade, Triangle }

// A straight stretch of the grid between two corners whose depths are known. It runs the deeper
// way.
pub data Run { from: Corner, from_depth: Int, to: Corner, to_depth: Int }

pub type Source = triangle(Triangle) | line(Line) | run(Run)
pub data Tally { source: Source, diamonds: List<Diamond>, wanted: Int }

pub type Verdict = undecided | impossible | lay_the_rest | forbid_the_rest

pub fn Tally.verdict(self, board: Board) -> Verdict {
  missing = @wanted - @diamonds.count(diamond => board.has(diamond))
  room = @diamonds.count(diamond => board.is_open(diamond))
  if missing < 0 or missing > room { return :impossible }
  if room == 0 { return :undecided }
  if missing == room { :lay_the_rest } else if missing == 0 { :forbid_the_rest } else { :undecided }
}

pub fn Tally.open_diamonds(self, board: Board) -> List<Diamond> {
  @diamonds.filter(diamond => board.is_open(diamond))
}

pub fn of_triangle(triangle: Triangle) -> Tally {
  Tally { source: :triangle(triangle), diamonds: triangle.diamonds(), wanted: 1 }
}

pub fn of_line(board: Board, line: Line, wanted: Int) -> Tally {
  Tally { source: :line(line), diamonds: line.places(board), wanted }
}

pub fn of_clues(clues: Clues, board: Board) -> List<Tally> {
  var tallies = clues.light_counts.map((line, wanted) => of_line(board, line, wanted))
  known = known_depths(clues, board)
  for corner, wanted in clues.depths { tallies += of_depth(board, corner, wanted, known) }

  tallies
}

pub fn known_depths(clues: Clues, board: Board) -> Map<Corner, Int> {
  var known = depth.survey(board, clues.rim)
  for corner, wanted in clues.depths { known[corner] = wanted }

  known
}

// The runs from a depth clue to every known corner that lies straight out from it.
pub fn of_depth(board: Board, corner: Corner, wanted: Int, known: Map<Corner, Int>) -> List<Tally> {
  var tallies = List<Tally>()
  for shade in Shade.all {
    for (to, seams) in walk(board, corner, known, at => at.seam_leaving(shade)) {
      tallies.push(of_run(Run { from: corner, from_depth: wanted, to, to_depth: known[to] }, seams))
    }

    for (from, seams) in walk(board, corner, known, at => at.seam_arriving(shade)) {
      run = Run { from, from_depth: known[from], to: corner, to_depth: wanted }
      tallies.push(of_run(run, seams))
    }
  }

  tallies.sorted_by(tally => tally.diamonds.size)
}

// Each diamond that lies across a run leaves its far end three steps nearer.
fn of_run(run: Run, take diamonds: List<Diamond>) -> Tally {
  shortfall = run.from_depth + diamonds.size * depth.along_edge - run.to_depth
  Tally { source: :run(run), diamonds, wanted: shortfall / (depth.along_edge - depth.across_face) }
}

// Follows seams to the outline, and gives each known corner on the way with the seams that led to
// it.
fn walk(
  board: Board,
  start: Corner,
  known: Map<Corner, Int>,
  next_seam: fn(Corner) -> Diamond,
) -> List<(Corner, List<Diamond>)> {
  var at = start, passed = List<Diamond>(), found = List<(Corner, List<Diamond>)>()
  while board.touches(next_seam(at)) {
    passed.push(next_seam(at))
    seam = next_seam(at).seam()
    at = if at == seam.from { seam.to } else { seam.from }
    if known.has(at) { found.push((at, passed)) }
  }

  found
}
