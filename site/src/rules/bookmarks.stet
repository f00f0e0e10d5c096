// Which puzzle each mask is at, and which mask was used last.
import json { Json }
import ./grades { Grade }
import ./ids { PuzzleId }
import ./masks { Mask }
import ./old_save { OldWork }

pub data Bookmark { grade: Grade, number: Int }
pub Bookmark is Json

// An old save was kept in this same text, so `old_works` is read and written back as it is.
pub data Bookmarks {
  old_works: Map<Mask, OldWork> = Map(),
  last_mask: Mask? = none,
  by_mask: Map<Mask, Bookmark> = Map(),
}

pub Bookmarks is Json {
  old_works as "works"
  by_mask as "bookmarks"
}

pub fn Bookmarks.latest_of(self, mask: Mask) -> PuzzleId {
  claim result.mask == mask

  bookmark = @by_mask.get(mask) else return old_save.puzzle_of(@old_works, mask)
  PuzzleId { mask, grade: bookmark.grade, number: bookmark.number }
}

pub fn Bookmarks.set_latest(edit self, id: PuzzleId) {
  claim @last_mask == id.mask and @latest_of(id.mask) == id
  claim every other: Mask {
    other == id.mask or @latest_of(other) == (old self).latest_of(other)
  }

  claim identical(@old_works, old @old_works)

  @by_mask[id.mask] = Bookmark { grade: id.grade, number: id.number }
  @last_mask = id.mask
}
