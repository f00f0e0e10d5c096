// The page runs this module as Wasm, since making a large puzzle is slow in JavaScript.
import ./clues { Clues }
import ./grid { Diamond }
import ./masks { Mask }
import ./puzzle { Puzzle }

// A Board can't be passed out of Wasm, so the answer goes as its diamonds.
export fn make(mask: Mask, number: Int) -> (Clues, List<Diamond>) {
  made = Puzzle(mask, number)
  (made.clues, made.answer.diamonds())
}
