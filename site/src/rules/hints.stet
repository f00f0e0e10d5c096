// Chooses what to tell a player who's stuck.
import ./board { Board }
import ./grid { Diamond }
import ./logic { Step }
import ./pockets { Pocket }
import ./puzzle { Puzzle }

pub type Hint = pocket(Pocket) | wrong_diamond(Diamond) | wrong_mark(Diamond) | step(Step)

// This is more than any mask calls for.
const foresight = 6

// Gives every pocket first, and then one move.
pub fn for_board(puzzle: Puzzle, board: Board) -> List<Hint> {
  claim every hint in result {
    if hint is :pocket(pocket) { pocket.is_stuck(board) and pocket.is_as_told(board) }
  }

  claim pockets.leaves_nothing_stuck(pockets_among(result), board)

  var hints = pockets.find(board).map(pocket => Hint.pocket(pocket))
  if next_move(puzzle, board) is some(hint) { hints.push(hint) }
  hints
}

spec fn pockets_among(hints: [Hint]) -> [Pocket] {
  hints.flat_map(hint => if hint is :pocket(pocket) { [pocket] } else { [] })
}

// Reasoning from a mistake would lead the player further astray, so mistakes come first.
fn next_move(puzzle: Puzzle, board: Board) -> Hint? {
  if board.diamonds().first_where(laid => not puzzle.answer.has(laid)) is some(wrong) {
    return :wrong_diamond(wrong)
  }

  if board.marks.keys().first_where(mark => puzzle.answer.has(mark)) is some(wrong) {
    return :wrong_mark(wrong)
  }

  :step(try logic.next_step(puzzle.clues, board, foresight))
}

pub fn Hint.apply(self, edit board: Board) {
  match self {
    :pocket(_) => return
    :wrong_diamond(diamond) => board.lift(diamond)
    :wrong_mark(diamond) => board.unmark(diamond)
    :step(step) => step.apply(edit board)
  }
}
