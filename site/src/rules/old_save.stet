// An old save is one from before the book. It holds one Classic puzzle for each mask, and is never
// changed. Code that's only for old saves is in this file, or else has `old_` in its name.
import json { Json }
import ./board { Board }
import ./book { Entry }
import ./grid { Diamond }
import ./ids { PuzzleId }
import ./masks { Mask }
import ./puzzle

// `number` says which Classic puzzle this is. `is_won` says that any of the mask's was solved.
pub data OldWork {
  number: Int = 1,
  diamonds: List<Diamond> = [],
  marks: List<Diamond> = [],
  is_won: Bool = false,
}

pub OldWork is Json

// The puzzle that a mask was left at, or its first if it was never played.
pub fn puzzle_of(works: Map<Mask, OldWork>, mask: Mask) -> PuzzleId {
  PuzzleId { mask, number: works.get(mask)?.number else 1 }
}

pub fn has_a_win(works: Map<Mask, OldWork>, mask: Mask) -> Bool { works.get(mask)?.is_won == true }

// The book's entries for this work. A win may have been on another number, so only a solved board
// gets the credit.
pub fn entries(works: Map<Mask, OldWork>) -> Map<PuzzleId, Entry> {
  claim every mask, work in works {
    result.get(PuzzleId { mask, grade: :classic, number: work.number }) is some(entry)
      and entry.spells(work.board(mask))
  }

  var made = Map<PuzzleId, Entry>()
  for mask, work in works {
    board = work.board(mask)
    is_solved = board.is_full() and board.shades == puzzle.answer_to(mask, work.number).shades
    made[PuzzleId { mask, number: work.number }] = Entry(board, is_solved, is_solved)
  }

  made
}

fn OldWork.board(self, mask: Mask) -> Board { mask.board_with(diamonds: @diamonds, marks: @marks) }
