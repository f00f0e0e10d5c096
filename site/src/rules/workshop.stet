// The page runs this module as Wasm, since making a large puzzle is slow in JavaScript.
import random
import ./clues { Clues }
import ./grades { Grade }
import ./grid { Diamond }
import ./masks { Mask }
import ./pictures { is_unlike }
import ./puzzle { Puzzle }

const spare_seed = 8

// A Board can't be passed out of Wasm, so the answer goes as its diamonds.
export fn make(mask: Mask, number: Int, grade: Grade) -> (Clues, List<Diamond>) {
  made = Puzzle(mask, number, grade)
  (made.clues, made.answer.diamonds())
}

// The picture to show a mask by while that puzzle is its current one.
export fn portrait_during(mask: Mask, number: Int, usual: List<Diamond>) -> List<Diamond> {
  // It's never the answer, and it's the usual one whenever that will do.
  claim if Puzzle(mask, number) returns made { is_unlike(result, made.answer) }
  claim if Puzzle(mask, number) returns made {
    not is_unlike(usual, made.answer) or result == usual
  }

  answer = puzzle.answer_to(mask, number)
  var picture = usual, rng = random.new(spare_seed)
  while picture.all(diamond => answer.has(diamond)) {
    picture = pictures.invent(mask.blank_board(), edit rng).diamonds()
  }

  picture
}
