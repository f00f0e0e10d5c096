// Makes Gentle and Classic puzzles. Each keeps the first picture that's invented for it, and gets a
// tag or a ring wherever its grade's foresight isn't enough.
part of puzzle

// A puzzle's answer, and its random numbers as they stand once that's invented.
data Opening { answer: Board, rng: Rng }

fn opening(mask: Mask, number: Int, grade: Grade) -> Opening {
  var rng = grade.rng(mask, number)
  answer = pictures.invent(mask.blank_board(), edit rng)
  Opening { answer, rng }
}

fn make_gentle_or_classic(mask: Mask, number: Int, grade: Grade) -> Puzzle {
  claim result.is_fair()
  claim identical(result.answer.outline, mask.blank_board().outline)
  claim identical(result.answer, opening(mask, number, grade).answer)
  claim result.clues.light_counts.size >= 1 and result.clues.depths.size >= 1

  start = opening(mask, number, grade)
  spec answer = start.answer
  var rng = copy start.rng, board = Board(start.answer.outline)
  var puzzle = Puzzle { clues: Clues(start.answer), answer: start.answer }
  lines = shuffled_lines(board, edit rng)
  for at, line in lines[..grade.starting_tags(mask)] {
    invariant at == 0 or puzzle.clues.light_counts.size >= 1
    invariant puzzle.is_drawn_on(board) and identical(puzzle.answer, answer)

    puzzle.show_count(line)
  }

  var corners = board.corners().filter(corner => not puzzle.clues.rim.has(corner))
  rng.shuffle(edit corners)
  loop {
    invariant puzzle.is_drawn_on(board)
      and puzzle.forces(board)
      and identical(puzzle.answer, answer)

    if puzzle.clues.depths.size >= grade.fewest_rings(mask) {
      logic.advance(puzzle.clues, edit board, grade.foresight(mask))
      if board.is_full() {
        puzzle.check_answer()
        proof a_forced_picture_is_the_only_answer(puzzle, board)
        return puzzle
      }

      if lines.first_where(line => puzzle.would_help(line, board)) is some(line) {
        puzzle.show_count(line)
        continue
      }
    }

    puzzle.show_best_depth(corners, board)
  }
}

fn Puzzle.would_help(self, line: Line, board: Board) -> Bool {
  settled_by(tallies.of_line(board, line, line.light_count(@answer)), board) > 0
}
