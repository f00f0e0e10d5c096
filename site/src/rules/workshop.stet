// The page runs this module as Wasm, since making a large puzzle is slow in JavaScript.
import ./board { Board }
import ./clues { Clues }
import ./grid { Diamond }
import ./masks { Mask }
import ./puzzle { Puzzle }

// A Board can't be passed out of Wasm, so the answer goes as its diamonds.
export fn make(mask: Mask, number: Int) -> (Clues, List<Diamond>) {
  made = Puzzle(mask, number)
  (made.clues, made.answer.diamonds())
}

// The picture to show a mask by while that puzzle is its current one.
export fn portrait_during(mask: Mask, number: Int, usual: List<Diamond>) -> List<Diamond> {
  // It's never the answer, and it's the usual one whenever that will do.
  claim is_unlike(result, Puzzle(mask, number).answer)
  claim if is_unlike(usual, Puzzle(mask, number).answer) { result == usual }

  usual
}

spec fn is_unlike(picture: [Diamond], answer: Board) -> Bool {
  any diamond in picture { not answer.has(diamond) }
}
