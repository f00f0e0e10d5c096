// The page runs this module as Wasm, since making a large puzzle is slow in JavaScript.
import random
import ./book { Entry }
import ./clues { Clues }
import ./grades { Grade }
import ./grid { Diamond }
import ./ids { PuzzleId }
import ./masks { Mask }
import ./old_save { OldWork }
import ./pictures { is_unlike }
import ./puzzle { Puzzle }

const spare_seed = 8

// A Board can't be passed out of Wasm, so the answer goes as its diamonds.
export fn make(mask: Mask, number: Int, grade: Grade) -> (Clues, List<Diamond>) {
  made = Puzzle(mask, number, grade)
  (made.clues, made.answer.diamonds())
}

// Judging an old save's boards takes their answers, which are as slow to make.
export fn old_entries(works: Map<Mask, OldWork>) -> Map<PuzzleId, Entry> { old_save.entries(works) }

// The picture to show a mask by while these puzzles are under way.
export fn portrait_during(mask: Mask, ids: List<PuzzleId>, usual: List<Diamond>) -> List<Diamond> {
  // It's never an answer of theirs, and it's the usual one whenever that will do.
  claim every id in ids {
    if Puzzle(id.mask, id.number, id.grade) returns made { is_unlike(result, made.answer) }
  }

  claim result == usual or any id in ids {
    if Puzzle(id.mask, id.number, id.grade) returns made { not is_unlike(usual, made.answer) }
  }

  var picture = usual, rng = random.new(spare_seed)
  while ids.any(id => puzzle.gives_away(picture, id)) {
    picture = pictures.invent(mask.blank_board(), edit rng).diamonds()
  }

  picture
}
