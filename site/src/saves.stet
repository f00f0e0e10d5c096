// What's kept between visits and shared between tabs, and the notices that say when that fails.
import storage
import widgets/toasts
import ./archive { Archive }
import ./rules/board { Board }
import ./rules/book { Book }
import ./rules/bookmarks { Bookmarks }
import ./rules/ids { PuzzleId }
import ./rules/masks { Mask }
import ./rules/old_save
import ./rules/workshop
import ./words

// The bookmarks share this key with old saves, which gave it its name.
const bookmarks_key = "progress"

// Some old saves are in the area `:local`. That's only read, until there's a save in `:unsent`.
live old_slot = storage.slot(bookmarks_key, Bookmarks {})

// The area `:unsent` outlasts a crash, in which `:local` loses its last minute.
live bookmarks = storage.slot(bookmarks_key, @old_slot.value, area: :unsent, shows_notice: false)

live old_works = @bookmarks.value.old_works
live old_entries = workshop.old_entries(@old_works)

var archive = Archive(@old_entries)

// This is how things stood when the page opened, so a later save doesn't change it.
var notice_of_damage = describe_damage()

// Once it's dismissed, the notice of a failed save stays away until the next move.
var is_failure_dismissed = false

live has_failed = @archive.has_failed() or @bookmarks.has_failed
live losses = @archive.losses

pub live book: Book = @archive.book
pub live last_mask = @bookmarks.value.last_mask

pub live won_masks =
  Mask.all.filter(mask => old_save.has_a_win(@old_works, mask) or @book.has_a_win(mask))

pub fn latest_of(mask: Mask) -> PuzzleId { @bookmarks.value.latest_of(mask) }

// A tab that has been frozen hasn't heard of what was saved meanwhile.
pub fn read_again() {
  read_bookmarks()
  @archive.read_all()
}

// A tab that has been open since before the book may still write an old save.
fn read_bookmarks() {
  @bookmarks.read_again()
  @archive.set_old_entries(@old_entries)
}

// Writes all the work that's waiting, and a bookmark for the puzzle that's open.
pub fn save(open: PuzzleId) {
  @archive.save()
  @bookmarks.change(it => it.set_latest(open))
}

// Returns false if another tab has moved on this puzzle since its board was `seen`.
pub fn keep(id: PuzzleId, seen: Board, board: Board, is_solved: Bool) -> Bool {
  read_bookmarks()
  if not @archive.keep(id, seen, board, is_solved) { return false }
  @is_failure_dismissed = false
  save(id)
  true
}

fn describe_damage() -> Text? {
  if @bookmarks.is_unreadable {
    return if @old_slot.found is none { words.unread_save } else { words.older_save }
  }

  if @bookmarks.found is none and @old_slot.is_unreadable { return words.unread_save }
  damaged = @archive.damaged
  if damaged.is_empty() { return none }
  if damaged.all(id => @old_entries.has(id)) { words.older_save } else { words.unread_puzzle }
}

task tell_of_damage {
  if @notice_of_damage is some(notice) { toasts.show(notice, kind: :warning, duration: 0s) }
}

// This draws nothing itself. Its toasts go in the page's list, and each goes when its task stops.
pub view SaveNotices(on.try_again) {
  task tell_of_a_failed_save {
    run while @has_failed

    loop {
      if await toasts.show_with_button(words.failed_save, "Try again", kind: :error, duration: 0s) {
        on.try_again()
      } else {
        @is_failure_dismissed = true
        await until not @is_failure_dismissed
      }
    }
  }

  // A second loss replaces the notice of the first.
  task tell_of_lost_moves {
    run while not @losses.is_empty()
    restart on @losses

    _ = await toasts.show_with_button(words.lost_moves, "OK", kind: :warning, duration: 0s)
  }
}
