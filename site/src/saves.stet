// What's kept between visits, and shared between tabs.
import storage
import ./archive { Archive }
import ./rules/board { Board }
import ./rules/book { Book }
import ./rules/bookmarks { Bookmarks }
import ./rules/ids { PuzzleId }
import ./rules/masks { Mask }
import ./rules/old_save
import ./rules/workshop
import ./words

// The bookmarks share this key with old saves, which gave it its name.
const bookmarks_key = "progress"

// The oldest saves are in the area `:local`. This is only read, and stands in until the first save
// below.
live old_slot = storage.slot(bookmarks_key, Bookmarks {})

// The area `:unsent` outlasts a crash, in which `:local` loses its last minute.
live bookmarks = storage.slot(bookmarks_key, @old_slot.value, area: :unsent, shows_notice: false)

live old_works = @bookmarks.value.old_works
live old_entries = workshop.old_entries(@old_works)

var archive = Archive(@old_entries)

// This counts the moves in this tab, whether or not there was room to save them.
pub var move_count = 0

pub live book: Book = @archive.book
pub live last_mask = @bookmarks.value.last_mask
pub live has_failed = @archive.has_failed() or @bookmarks.has_failed
pub live loss_count = @archive.losses.size

pub live won_masks =
  Mask.all.filter(mask => old_save.has_a_win(@old_works, mask) or @book.has_a_win(mask))

// This is how things stood when the page opened, so a later save doesn't change it.
pub var notice_of_damage = tell_of_damage()

fn tell_of_damage() -> Text? {
  if @bookmarks.is_unreadable {
    return if @old_slot.found is none { words.unread_save } else { words.older_save }
  }

  if @bookmarks.found is none and @old_slot.is_unreadable { return words.unread_save }
  damaged = @archive.damaged
  if damaged.is_empty() { return none }
  if damaged.all(id => @old_entries.has(id)) { words.older_save } else { words.unread_puzzle }
}

pub fn latest_of(mask: Mask) -> PuzzleId { @bookmarks.value.latest_of(mask) }

// A tab that has been frozen hasn't heard of what was saved meanwhile.
pub fn read_again() {
  read_bookmarks()
  @archive.read_all()
}

// A tab that has been open since before the book may still write an old save.
fn read_bookmarks() {
  @bookmarks.read_again()
  @archive.set_old_entries(@old_entries)
}

// Makes this the latest puzzle, and saves whatever is waiting to be.
pub fn turn_to(id: PuzzleId) {
  @archive.save()
  @bookmarks.change(it => it.set_latest(id))
}

// Returns false if another tab has moved on this puzzle since its board was `seen`.
pub fn keep(id: PuzzleId, seen: Board, board: Board, is_solved: Bool) -> Bool {
  read_bookmarks()
  if not @archive.keep(id, seen, board, is_solved) { return false }
  @move_count += 1
  turn_to(id)
  true
}
