// The page runs this module as Wasm, since making a large puzzle is slow in JavaScript.
import random
import ./book { Entry }
import ./clues { Clues }
import ./grades { Grade }
import ./grid { Diamond }
import ./ids { PuzzleId }
import ./masks { Mask }
import ./pictures { is_unlike }
import ./progress { Work }
import ./puzzle { Puzzle }

const spare_seed = 8

// A Board can't be passed out of Wasm, so the answer goes as its diamonds.
export fn make(mask: Mask, number: Int, grade: Grade) -> (Clues, List<Diamond>) {
  made = Puzzle(mask, number, grade)
  (made.clues, made.answer.diamonds())
}

// The entries that stand for a save from before the book. Its win may have been on another number,
// so only a solved board gets the credit.
export fn inherit(works: Map<Mask, Work>) -> Map<PuzzleId, Entry> {
  claim every mask, work in works {
    result.get(PuzzleId { mask, grade: :classic, number: work.number }) is some(entry)
      and entry.spells(mask.board_with(diamonds: work.diamonds, marks: work.marks))
  }

  var entries = Map<PuzzleId, Entry>()
  for mask, work in works {
    board = mask.board_with(diamonds: work.diamonds, marks: work.marks)
    is_solved = board.is_full() and board.shades == puzzle.answer_to(mask, work.number).shades
    entries[PuzzleId { mask, number: work.number }] = Entry(board, is_solved, is_solved)
  }

  entries
}

// The picture to show a mask by while these puzzles are under way.
export fn portrait_during(mask: Mask, ids: List<PuzzleId>, usual: List<Diamond>) -> List<Diamond> {
  // It's never an answer of theirs, and it's the usual one whenever that will do.
  claim every id in ids {
    if Puzzle(id.mask, id.number, id.grade) returns made { is_unlike(result, made.answer) }
  }

  claim result == usual or any id in ids {
    if Puzzle(id.mask, id.number, id.grade) returns made { not is_unlike(usual, made.answer) }
  }

  var picture = usual, rng = random.new(spare_seed)
  while ids.any(id => gives_away(picture, id)) {
    picture = pictures.invent(mask.blank_board(), edit rng).diamonds()
  }

  picture
}

fn gives_away(picture: List<Diamond>, id: PuzzleId) -> Bool {
  claim if Puzzle(id.mask, id.number, id.grade) returns made {
    result == not is_unlike(picture, made.answer)
  }

  if id.grade == :deep and picture == pictures.portraits[Int(id.mask)] { return false }
  answer = puzzle.answer_to(id.mask, id.number, id.grade)
  picture.all(diamond => answer.has(diamond))
}
