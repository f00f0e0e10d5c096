// What's kept between visits.
import json { Json }
import ./board { Board, only_open_pairings_get_laid }
import ./grid { Diamond }
import ./masks { Mask }

// `number` says which of a mask's puzzles is under way. `is_won` stays true once any is solved.
pub data Work {
  number: Int = 1,
  diamonds: List<Diamond> = [],
  marks: List<Diamond> = [],
  is_won: Bool = false,
}

pub Work is Json

pub data Progress { works: Map<Mask, Work> = Map(), last_mask: Mask? = none }
pub Progress is Json

pub fn Progress.work_on(self, mask: Mask) -> Work { @works.get(mask) else Work {} }

// `seen` is the saved work that the move was made on. Another tab may have replaced that since.
pub fn Progress.keep(
  edit self,
  mask: Mask,
  seen: Work,
  number: Int,
  board: Board,
  is_solved: Bool,
) -> ignorable Bool {
  // Work that the player hasn't seen is never written over, and nothing else is refused.
  claim result == ((old self).work_on(mask) == seen)
  claim result or identical(self, old self)
  claim if result {
    @work_on(mask).number == number and @work_on(mask).records(board)
  }

  claim @work_on(mask).is_won == ((result and is_solved) or (old self).work_on(mask).is_won)
  claim every other: Mask {
    other == mask or @works.get(other) == (old @works).get(other)
  }

  if @work_on(mask) != seen { return false }
  is_won = is_solved or seen.is_won
  @works[mask] = Work { number, diamonds: board.diamonds(), marks: board.marks.keys(), is_won }
  @last_mask = mask
  true
}

// The moves are made again, so even a save that was edited by hand can't break the board's rules.
// The marks go first, since a diamond may since have covered them.
pub fn Work.board(self, mask: Mask) -> Board {
  claim identical(result.outline, mask.blank_board().outline)

  // What was kept comes back, with every diamond and every pencil mark.
  claim every kept: Board {
    if identical(kept.outline, result.outline) and @records(kept) { @records(result) }
  }

  var board = mask.blank_board()
  spec outline = board.outline
  for at, mark in @marks {
    invariant identical(board.outline, outline) and board.shades.is_empty()
    invariant every other: Diamond {
      board.marks.has(other) == (@marks[..at].has(other) and board.fits(other))
    }

    board.mark(mark)
  }

  spec marks = board.marks
  for at, diamond in @diamonds {
    invariant identical(board.outline, outline) and identical(board.marks, marks)
    invariant every kept: Board {
      if identical(kept.outline, outline) and @records(kept) {
        every other: Diamond { board.has(other) == @diamonds[..at].has(other) }
      }
    }

    prove every kept: Board {
      if identical(kept.outline, outline) and @records(kept) {
        board.has(diamond) or board.is_open(diamond)
      }
    } by {
      only_open_pairings_get_laid(board, kept, diamond)
    }

    board.lay(diamond)
  }

  board
}

spec fn Work.records(self, board: Board) -> Bool {
  every diamond: Diamond {
    @diamonds.has(diamond) == board.has(diamond) and @marks.has(diamond) == board.marks.has(diamond)
  }
}
