part of puzzle

spec fn Puzzle.is_drawn_on(self, board: Board) -> Bool {
  identical(board.outline, @answer.outline)
    and is_rim(@clues.rim, @answer)
    and @clues.has_counts_of(@answer)
}

// Every picture that the clues allow has all that the maker has worked out so far.
spec fn Puzzle.forces(self, board: Board) -> Bool {
  every picture: Board {
    if identical(picture.outline, board.outline) and @clues.allow(picture) {
      board.can_become(picture)
    }
  }
}

spec fn Puzzle.adds_clues_to(self, before: Puzzle) -> Bool {
  identical(@answer, before.answer)
    and identical(@clues.rim, before.clues.rim)
    and every picture: Board {
      every depths: Map<Corner, Int> {
        if @clues.are_met_by(picture, depths) { before.clues.are_met_by(picture, depths) }
      }
    }
}

proof fn a_forced_picture_is_the_only_answer(puzzle: Puzzle, board: Board) {
  require board.is_full()
    and puzzle.is_drawn_on(board)
    and puzzle.forces(board)
    and puzzle.has_measured_answer()
  claim puzzle.is_fair()

  prove every picture: Board {
    every diamond: Diamond {
      if board.can_become(picture) { picture.has(diamond) == board.has(diamond) }
    }
  } by {
    if picture.has(diamond) { only_open_pairings_get_laid(board, picture, diamond) }
  }
}

proof fn the_answer_fills_the_board(puzzle: Puzzle, board: Board) {
  require puzzle.answer.is_full()
    and identical(board.outline, puzzle.answer.outline)
    and puzzle.is_answer(board)
  claim board.is_full()

  prove every triangle, shade in puzzle.answer.shades { board.shades.has(triangle) } by {
    prove puzzle.answer.has(triangle.diamond(shade)) and board.has(triangle.diamond(shade))
  }
}

proof fn clues_tell_the_answer(puzzle: Puzzle, board: Board, depths: Map<Corner, Int>) {
  require puzzle.is_fair() and identical(board.outline, puzzle.answer.outline)
  require board.is_full() and is_survey(depths, board, puzzle.clues.rim)
  claim puzzle.is_answer(board)
    == (puzzle.clues.has_counts_of(board) and includes(depths, puzzle.clues.depths))

  measured_depths_fit(puzzle, board, depths)
  if puzzle.is_answer(board) {
    prove puzzle.answer.can_become(board)
    prove every line, _ in puzzle.clues.light_counts {
      lights_in(line, board) == lights_in(line, puzzle.answer)
    }

    prove every first: Map<Corner, Int> {
      if is_survey(first, puzzle.answer, puzzle.clues.rim)
          and puzzle.clues.are_met_by(puzzle.answer, first) {
        includes(depths, puzzle.clues.depths)
      }
    } by {
      depth.measured_depths_last(first, puzzle.answer, puzzle.clues.rim, board, depths)
    }
  }
}
