import json { Json }
import ./board { Board, only_open_pairings_get_laid }
import ./faces
import ./grid { Diamond }
import ./sketch

pub table Mask | title: Str | face: Str {
  pebble       | "Pebble"   | faces.pebble
  cat          | "Cat"      | faces.cat
  owl          | "Owl"      | faces.owl
  elder        | "Elder"    | faces.elder
  demon        | "Demon"    | faces.demon
  skull        | "Skull"    | faces.skull
  sun          | "Sun"      | faces.sun
}

pub Mask is Json

pub fn Mask.blank_board(self) -> Board { Board(sketch.outline_of(@face)) }

pub fn Mask.next(self) -> Mask? { Mask.all.get(Int(self) + 1) }

// The moves are made again, so even a save that was edited by hand can't break the board's rules.
// The marks go first, since a diamond may since have covered them.
pub fn Mask.board_with(self, diamonds: [Diamond] = [], marks: [Diamond] = []) -> Board {
  claim identical(result.outline, @blank_board().outline)

  // What was kept comes back, with every diamond and every pencil mark.
  claim every kept: Board {
    if identical(kept.outline, result.outline) and has_just(kept, diamonds, marks) {
      has_just(result, diamonds, marks)
    }
  }

  var board = @blank_board()
  spec outline = board.outline
  for at, mark in marks {
    invariant identical(board.outline, outline) and board.shades.is_empty()
    invariant every other: Diamond {
      board.marks.has(other) == (marks[..at].has(other) and board.fits(other))
    }

    board.mark(mark)
  }

  spec marked = board.marks
  for at, diamond in diamonds {
    invariant identical(board.outline, outline) and identical(board.marks, marked)
    invariant every kept: Board {
      if identical(kept.outline, outline) and has_just(kept, diamonds, marks) {
        every other: Diamond { board.has(other) == diamonds[..at].has(other) }
      }
    }

    prove every kept: Board {
      if identical(kept.outline, outline) and has_just(kept, diamonds, marks) {
        board.has(diamond) or board.is_open(diamond)
      }
    } by {
      only_open_pairings_get_laid(board, kept, diamond)
    }

    board.lay(diamond)
  }

  board
}

spec fn has_just(board: Board, diamonds: [Diamond], marks: [Diamond]) -> Bool {
  every diamond: Diamond {
    diamonds.has(diamond) == board.has(diamond) and marks.has(diamond) == board.marks.has(diamond)
  }
}
