import random
import ./masks { Mask }

test "from any muddle, hints show each pocket and then lead to the answer" {
  set_time_limit(120s)
  mask = Mask.all[each(0..Mask.all.size)]
  number = each(1..=4)
  puzzle = Puzzle(mask, number)
  var rng = random.new(number), board = mask.blank_board()
  for diamond in rng.sample(board.open_diamonds(), 25) {
    if rng.chance(0.7) { board.lay(diamond) } else { board.mark(diamond) }
  }

  while not puzzle.clues.are_solved_by(board) {
    hints = for_board(puzzle, board)
    expect hints.size == pockets.find(board).size + 1
    before = copy board
    hints[hints.size - 1].apply(edit board)
    expect board != before
  }

  expect for_board(puzzle, board).is_empty()
}
