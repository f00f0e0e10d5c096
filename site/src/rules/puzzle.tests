import ./samples { completions, could_meet }

test "a plain search finds just one answer to a puzzle" {
  set_time_limit(120s)
  mask = Mask.all[each(0..Mask.all.size)]
  puzzle = Puzzle(mask, each(1..=3))
  filled = completions(mask.blank_board(), board => could_meet(puzzle.clues, board))
  expect filled.filter(board => puzzle.clues.are_solved_by(board)) == [puzzle.answer]
}

test "a puzzle can be worked from a blank board with no guessing" {
  set_time_limit(120s)
  mask = Mask.all[each(0..Mask.all.size)]
  puzzle = Puzzle(mask, each(1..=12))
  var board = mask.blank_board()
  logic.advance(puzzle.clues, edit board, Grade.classic.foresight(mask))
  expect board.shades == puzzle.answer.shades
  expect puzzle.clues.depths.size >= 1 and puzzle.clues.light_counts.size >= 4
}

// Two of these once stalled, when a corner that was found sooner hid the rest of a run.
test "a clue that's added late doesn't hide a step that the maker took early" {
  puzzle = Puzzle(:owl, each(0..150))
  var board = Mask.owl.blank_board()
  logic.advance(puzzle.clues, edit board, 0)
  expect board.is_full()
}
