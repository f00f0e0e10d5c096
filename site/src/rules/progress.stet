// Which puzzle each mask is at, and the work that was saved before there was a book.
import json { Json }
import ./grades { Grade }
import ./grid { Diamond }
import ./ids { PuzzleId }
import ./masks { Mask }

// `number` says which Classic puzzle this is. `is_won` says that any of the mask's was solved.
pub data Work {
  number: Int = 1,
  diamonds: List<Diamond> = [],
  marks: List<Diamond> = [],
  is_won: Bool = false,
}

pub Work is Json

pub data Bookmark { grade: Grade, number: Int }
pub Bookmark is Json

// Only earlier versions write `works`.
pub data Progress {
  works: Map<Mask, Work> = Map(),
  last_mask: Mask? = none,
  bookmarks: Map<Mask, Bookmark> = Map(),
}

pub Progress is Json

pub fn Progress.work_on(self, mask: Mask) -> Work { @works.get(mask) else Work {} }

pub fn Progress.latest_of(self, mask: Mask) -> PuzzleId {
  claim result.mask == mask

  bookmark = @bookmarks.get(mask) else return PuzzleId { mask, number: @work_on(mask).number }
  PuzzleId { mask, grade: bookmark.grade, number: bookmark.number }
}

pub fn Progress.turn_to(edit self, id: PuzzleId) {
  claim @last_mask == id.mask and @latest_of(id.mask) == id
  claim every other: Mask {
    other == id.mask or @latest_of(other) == (old self).latest_of(other)
  }

  claim identical(@works, old @works)

  @bookmarks[id.mask] = Bookmark { grade: id.grade, number: id.number }
  @last_mask = id.mask
}
