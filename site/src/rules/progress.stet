// What's kept between visits.
import json { Json }
import ./board { Board }
import ./grid { Diamond }
import ./masks { Mask }

// `number` says which of a mask's puzzles is under way. `is_won` stays true once any is solved.
pub data Work {
  number: Int = 1,
  diamonds: List<Diamond> = [],
  marks: List<Diamond> = [],
  is_won: Bool = false,
}

pub Work is Json

pub data Progress { works: Map<Mask, Work> = Map(), last_mask: Mask? = none }
pub Progress is Json

pub fn Progress.work_on(self, mask: Mask) -> Work { @works.get(mask) else Work {} }

pub fn Progress.keep(edit self, mask: Mask, number: Int, board: Board, is_solved: Bool) {
  is_won = is_solved or @work_on(mask).is_won
  @works[mask] = Work { number, diamonds: board.diamonds(), marks: board.marks.keys(), is_won }
  @last_mask = mask
}

// The moves are made again, so even a save that was edited by hand can't break the board's rules.
// The marks go first, since a diamond may since have covered them.
pub fn Work.board(self, mask: Mask) -> Board {
  var board = mask.blank_board()
  for mark in @marks { board.mark(mark) }
  for diamond in @diamonds { board.lay(diamond) }

  board
}
