// Puzzles, and what their two makers share. A maker plays each puzzle itself, and adds a clue
// whenever it's stuck. Every step that it takes is forced, so a puzzle has one answer, and needs no
// guessing.
import random { Rng }
import ./board { Board, only_open_pairings_get_laid }
import ./clues { Clues, Line, lights_in, lines_through }
import ./depth { includes, is_rim, is_survey }
import ./grades { Grade, fewest_deep_tags }
import ./grid { Corner, Diamond }
import ./ids { PuzzleId }
import ./logic { plain_steps_only }
import ./masks { Mask }
import ./pictures
import ./plane { position }
import ./tallies { Tally }

part gentle_and_classic
part deep
part proofs/puzzle

pub data Puzzle { clues: Clues, answer: Board }

// The same mask, number and grade always give the same puzzle.
pub fn Puzzle.new(mask: Mask, number: Int, grade: Grade = :classic) -> Puzzle {
  claim result.is_fair()
  claim identical(result.answer.outline, mask.blank_board().outline)
  claim identical(result.answer, answer_to(mask, number, grade))
  claim result.clues.light_counts.size >= 1 and result.clues.depths.size >= 1
  claim if grade == :deep {
    result.is_deep() and pictures.is_unlike(pictures.portraits[Int(mask)], result.answer)
  }

  match grade {
    :gentle | :classic => make_gentle_or_classic(mask, number, grade)
    :deep => make_deep(mask, number)
  }
}

// A puzzle's answer alone. That saves the work of choosing its clues, except in a Deep puzzle,
// where a picture may be given up for want of them.
pub fn answer_to(mask: Mask, number: Int, grade: Grade = :classic) -> Board {
  match grade {
    :gentle | :classic => opening(mask, number, grade).answer
    :deep => make_deep(mask, number).answer
  }
}

pub fn gives_away(picture: List<Diamond>, id: PuzzleId) -> Bool {
  claim if Puzzle(id.mask, id.number, id.grade) returns made {
    result == not pictures.is_unlike(picture, made.answer)
  }

  // No Deep answer is its mask's portrait, as Puzzle.new claims. That spares the shelf from making
  // a whole puzzle before it can show one.
  if id.grade == :deep and picture == pictures.portraits[Int(id.mask)] { return false }
  answer = answer_to(id.mask, id.number, id.grade)
  picture.all(diamond => answer.has(diamond))
}

// The answer meets the clues, and no other picture does.
pub spec fn Puzzle.is_fair(self) -> Bool {
  is_rim(@clues.rim, @answer) and @has_measured_answer() and every picture: Board {
    if identical(picture.outline, @answer.outline) and @clues.allow(picture) { @is_answer(picture) }
  }
}

spec fn Puzzle.has_measured_answer(self) -> Bool {
  any depths: Map<Corner, Int> {
    is_survey(depths, @answer, @clues.rim) and @clues.are_met_by(@answer, depths)
  }
}

spec fn Puzzle.is_answer(self, board: Board) -> Bool {
  every diamond: Diamond { board.has(diamond) == @answer.has(diamond) }
}

// The proofs start from one picture whose depths fit. A mask that can't be filled, or that has a
// lopsided hole, has none.
fn Puzzle.check_answer(self) {
  proved require @clues.has_counts_of(@answer)
  claim @has_measured_answer()

  depths = depth.survey(@answer, @clues.rim)
  has_each_depth = @clues.depths.all((corner, wanted) => depths.get(corner) == wanted)
  if not (@answer.is_full() and has_each_depth and depth.are_consistent(depths, @answer)) {
    panic("a puzzle's answer meets its own clues")
  }
}

// However a player fills the mask, and whatever pencil marks are left on it, the answer wins and
// nothing else does.
pub proof fn just_the_answer_wins(puzzle: Puzzle, board: Board) {
  require puzzle.is_fair() and identical(board.outline, puzzle.answer.outline)
  claim if puzzle.clues.are_solved_by(board) returns is_won { is_won == puzzle.is_answer(board) }

  if puzzle.is_answer(board) { the_answer_fills_the_board(puzzle, board) }
  prove every depths: Map<Corner, Int> {
    if board.is_full() and is_survey(depths, board, puzzle.clues.rim) {
      puzzle.is_answer(board)
        == (puzzle.clues.has_counts_of(board) and includes(depths, puzzle.clues.depths))
    }
  } by {
    clues_tell_the_answer(puzzle, board, depths)
  }
}

// The depths that are measured on any full board of a puzzle fit every edge.
pub proof fn measured_depths_fit(puzzle: Puzzle, board: Board, depths: Map<Corner, Int>) {
  require puzzle.is_fair() and identical(board.outline, puzzle.answer.outline)
  require board.is_full() and is_survey(depths, board, puzzle.clues.rim)
  claim depth.fit_every_edge(depths, board)

  prove every first: Map<Corner, Int> {
    if is_survey(first, puzzle.answer, puzzle.clues.rim)
        and puzzle.clues.are_met_by(puzzle.answer, first) {
      depth.fit_every_edge(depths, board)
    }
  } by {
    depth.every_filling_has_consistent_depths(puzzle.clues.rim, puzzle.answer, first, board, depths)
  }
}

fn shuffled_lines(board: Board, edit rng: Rng) -> List<Line> {
  var lines = Set.of(board.outline.keys().flat_map(lines_through)).into_list()
  lines.retain(line => line.places(board).size > 1)
  rng.shuffle(edit lines)
  lines
}

fn Puzzle.show_count(edit self, line: Line) {
  proved require @clues.has_counts_of(@answer)
  claim @clues.has_counts_of(@answer) and @adds_clues_to(old self)

  @clues.light_counts[line] = line.light_count(@answer)
}

// Shows the depth that settles the most pairings at once. Neighbors would mostly repeat each other,
// so they come last.
fn Puzzle.show_best_depth(edit self, corners: [Corner], board: Board) {
  claim identical(@clues.light_counts, old @clues.light_counts) and @adds_clues_to(old self)

  depths = depth.of_picture(@answer)
  known = tallies.known_depths(@clues, board)
  best = corners.filter(corner => not known.has(corner)).max_by(corner => {
    runs = tallies.of_depth(board, corner, depths[corner], known)
    settled = runs.sum(tally => settled_by(tally, board))
    (settled > 0, not @is_beside_a_depth(corner), settled)
  })

  chosen = best else panic("an unfinished picture has a corner of unknown depth")
  @clues.depths[chosen] = depths[chosen]
}

fn Puzzle.is_beside_a_depth(self, corner: Corner) -> Bool {
  @clues.depths.any((other, _) => position(other).distance_to(position(corner)) < 1.9)
}

fn settled_by(tally: Tally, board: Board) -> Int {
  if logic.step_from(tally, board) is none { 0 } else { tally.open_diamonds(board).size }
}
