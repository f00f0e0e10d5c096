// Chooses what to tell a player who's stuck.
import ./board { Board }
import ./grid { Diamond }
import ./logic { Step }
import ./pockets { Pocket }
import ./puzzle { Puzzle }

pub type Hint = pocket(Pocket) | wrong_diamond(Diamond) | wrong_mark(Diamond) | step(Step)

// This is more than any mask calls for.
const foresight = 6

// Gives every pocket first, and then one move.
pub fn for_board(puzzle: Puzzle, board: Board) -> List<Hint> {
  claim every hint in result { hint.is_right(puzzle, board) }
  claim pockets.leaves_nothing_stuck(pockets_among(result), board)
  claim board.is_full() or any hint in result { hint is not :pocket(_) }

  var hints = pockets.find(board).map(pocket => Hint.pocket(pocket))
  if next_move(puzzle, board) is some(hint) { hints.push(hint) }
  hints
}

// Only a real mistake is called one. A step comes only when there's none, and then it's new, it's
// forced by the clues, and it agrees with the answer.
spec fn Hint.is_right(self, puzzle: Puzzle, board: Board) -> Bool {
  match self {
    :pocket(pocket) => pocket.is_stuck(board) and pocket.is_as_told(board)
    :wrong_diamond(diamond) => board.has(diamond) and not puzzle.answer.has(diamond)
    :wrong_mark(diamond) => board.marks.has(diamond) and puzzle.answer.has(diamond)
    :step(step) => step.is_news(board)
      and step.is_forced(puzzle.clues, board)
      and if puzzle.is_fair() and identical(puzzle.answer.outline, board.outline) {
        board.can_become(puzzle.answer) and step.agrees_with(puzzle.answer)
      }
  }
}

spec fn pockets_among(hints: [Hint]) -> [Pocket] {
  hints.flat_map(hint => if hint is :pocket(pocket) { [pocket] } else { [] })
}

// Reasoning from a mistake would lead the player further astray, so mistakes come first.
fn next_move(puzzle: Puzzle, board: Board) -> Hint? {
  claim if result is some(hint) { hint is not :pocket(_) and hint.is_right(puzzle, board) }
  claim board.is_full() or result is not none

  if board.diamonds().first_where(laid => not puzzle.answer.has(laid)) is some(wrong) {
    return :wrong_diamond(wrong)
  }

  if board.marks.keys().first_where(mark => puzzle.answer.has(mark)) is some(wrong) {
    return :wrong_mark(wrong)
  }

  if board.is_full() { return none }
  :step(logic.next_step(puzzle.clues, board, foresight) else panic("a puzzle needs no guessing"))
}

pub fn Hint.apply(self, edit board: Board) {
  match self {
    :pocket(_) => return
    :wrong_diamond(diamond) => board.lift(diamond)
    :wrong_mark(diamond) => board.unmark(diamond)
    :step(step) => step.apply(edit board)
  }
}
