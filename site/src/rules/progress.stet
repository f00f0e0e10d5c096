// Which puzzle each mask is at, and the work that was saved before there was a book.
import json { Json }
import ./board { Board, only_open_pairings_get_laid }
import ./grades { Grade }
import ./grid { Diamond }
import ./ids { PuzzleId }
import ./masks { Mask }

// `number` says which Classic puzzle this is. `is_won` says that any of the mask's was solved.
pub data Work {
  number: Int = 1,
  diamonds: List<Diamond> = [],
  marks: List<Diamond> = [],
  is_won: Bool = false,
}

pub Work is Json

pub data Bookmark { grade: Grade, number: Int }
pub Bookmark is Json

// Only earlier versions write `works`.
pub data Progress {
  works: Map<Mask, Work> = Map(),
  last_mask: Mask? = none,
  bookmarks: Map<Mask, Bookmark> = Map(),
}

pub Progress is Json

pub fn Progress.work_on(self, mask: Mask) -> Work { @works.get(mask) else Work {} }

pub fn Progress.latest_of(self, mask: Mask) -> PuzzleId {
  claim result.mask == mask

  bookmark = @bookmarks.get(mask) else return PuzzleId { mask, number: @work_on(mask).number }
  PuzzleId { mask, grade: bookmark.grade, number: bookmark.number }
}

pub fn Progress.turn_to(edit self, id: PuzzleId) {
  claim @last_mask == id.mask and @latest_of(id.mask) == id
  claim every other: Mask {
    other == id.mask or @latest_of(other) == (old self).latest_of(other)
  }

  claim identical(@works, old @works)

  @bookmarks[id.mask] = Bookmark { grade: id.grade, number: id.number }
  @last_mask = id.mask
}

// The moves are made again, so even a save that was edited by hand can't break the board's rules.
// The marks go first, since a diamond may since have covered them.
pub fn Work.board(self, mask: Mask) -> Board {
  claim identical(result.outline, mask.blank_board().outline)

  // What was kept comes back, with every diamond and every pencil mark.
  claim every kept: Board {
    if identical(kept.outline, result.outline) and @records(kept) { @records(result) }
  }

  var board = mask.blank_board()
  spec outline = board.outline
  for at, mark in @marks {
    invariant identical(board.outline, outline) and board.shades.is_empty()
    invariant every other: Diamond {
      board.marks.has(other) == (@marks[..at].has(other) and board.fits(other))
    }

    board.mark(mark)
  }

  spec marks = board.marks
  for at, diamond in @diamonds {
    invariant identical(board.outline, outline) and identical(board.marks, marks)
    invariant every kept: Board {
      if identical(kept.outline, outline) and @records(kept) {
        every other: Diamond { board.has(other) == @diamonds[..at].has(other) }
      }
    }

    prove every kept: Board {
      if identical(kept.outline, outline) and @records(kept) {
        board.has(diamond) or board.is_open(diamond)
      }
    } by {
      only_open_pairings_get_laid(board, kept, diamond)
    }

    board.lay(diamond)
  }

  board
}

spec fn Work.records(self, board: Board) -> Bool {
  every diamond: Diamond {
    @diamonds.has(diamond) == board.has(diamond) and @marks.has(diamond) == board.marks.has(diamond)
  }
}
