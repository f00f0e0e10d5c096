// Makes puzzles. The maker plays each one itself, and adds a clue whenever it's stuck. Every step
// that it takes is forced, so a puzzle has one answer, and needs no guessing.
import random { Rng }
import ./board { Board }
import ./clues { Clues, Line, lines_through }
import ./depth
import ./grid { Corner }
import ./logic
import ./masks { Mask }
import ./pictures
import ./plane { position }
import ./tallies { Tally }

pub data Puzzle { clues: Clues, answer: Board }

// The same mask and number always give the same puzzle.
pub fn Puzzle.new(mask: Mask, number: Int) -> Puzzle {
  var rng = random.stream(number, Int(mask)), board = mask.blank_board()
  answer = pictures.invent(board, edit rng)
  var puzzle = Puzzle { clues: Clues(answer), answer }
  lines = shuffled_lines(board, edit rng)
  for line in lines[..mask.counts] { puzzle.show_count(line) }

  var corners = board.corners().filter(corner => not puzzle.clues.rim.has(corner))
  rng.shuffle(edit corners)
  loop {
    if puzzle.clues.depths.size >= mask.depths {
      logic.advance(puzzle.clues, edit board, mask.foresight)
      if board.is_full() { return puzzle }
      if lines.first_where(line => puzzle.would_help(line, board)) is some(line) {
        puzzle.show_count(line)
        continue
      }
    }

    puzzle.show_best_depth(corners, board)
  }
}

fn shuffled_lines(board: Board, edit rng: Rng) -> List<Line> {
  var lines = Set.of(board.outline.keys().flat_map(lines_through)).into_list()
  lines.retain(line => line.places(board).size > 1)
  rng.shuffle(edit lines)
  lines
}

fn Puzzle.show_count(edit self, line: Line) {
  @clues.light_counts[line] = line.light_count(@answer)
}

fn Puzzle.would_help(self, line: Line, board: Board) -> Bool {
  settled_by(tallies.of_line(board, line, line.light_count(@answer)), board) > 0
}

// Shows the depth that settles the most pairings at once. Neighbors would mostly repeat each other,
// so they come last.
fn Puzzle.show_best_depth(edit self, corners: [Corner], board: Board) {
  depths = depth.of_picture(@answer)
  known = tallies.known_depths(@clues, board)
  best = corners.filter(corner => not known.has(corner)).max_by(corner => {
    runs = tallies.of_depth(board, corner, depths[corner], known)
    settled = runs.sum(tally => settled_by(tally, board))
    (settled > 0, not @is_beside_a_depth(corner), settled)
  })

  chosen = best else panic("an unfinished picture has a corner of unknown depth")
  @clues.depths[chosen] = depths[chosen]
}

fn Puzzle.is_beside_a_depth(self, corner: Corner) -> Bool {
  @clues.depths.any((other, _) => position(other).distance_to(position(corner)) < 1.9)
}

fn settled_by(tally: Tally, board: Board) -> Int {
  if logic.step_from(tally, board) is none { 0 } else { tally.open_diamonds(board).size }
}
