// Keeps the book in the browser. Each puzzle has a key of its own, since a browser has no lock, and
// two tabs that saved one text at the same moment would lose a move.
import json
import ./rules/board { Board }
import ./rules/book { Book, Entry }
import ./rules/ids { PuzzleId }

pub type Archive {
  pub readonly book: Book = Book {},
  // This is what was under each key when it was last read or written.
  texts: Map<PuzzleId, Text> = Map(),
  // For these, storage doesn't have what the book does. It was full, or its text can't be read.
  pub readonly unsaved: Set<PuzzleId> = Set(),
  // This is how often another tab's save has cost moves that weren't saved.
  pub readonly loss_count: Int = 0,
  // An entry that can't be read is unsaved too, but that's no failure until a write is refused.
  was_refused: Bool = false,
}

pub fn Archive.new(take old_entries: Map<PuzzleId, Entry>) -> Archive {
  var archive = Archive {}
  archive.read_all()

  // This comes last, so that an entry doesn't take a win from the work that it has replaced.
  archive.set_old_entries(old_entries)
  archive
}

pub fn Archive.set_old_entries(edit self, take old_entries: Map<PuzzleId, Entry>) {
  @book.old_entries = old_entries
}

pub fn Archive.has_failed(self) -> Bool { @was_refused and not @unsaved.is_empty() }

pub fn Archive.read_all(edit self) {
  stored = Storage.keys(:unsent).filter_map(key => PuzzleId.from_key(key))
  for id in Set.of(stored + @texts.keys()) { @read(id) }
}

// Takes up what another tab has saved. If that can't be read, the entry stays as it is.
fn Archive.read(edit self, id: PuzzleId) {
  text = Storage.get(:unsent, id.key())
  if text == @texts.get(id) { return }
  (before, saved) = (entry_in(@texts.get(id)), entry_in(text))
  @note_stored(id, text)
  if text is not none and saved is none {
    @unsaved.add(id)
    return
  }

  if @book.take_up(id, before, saved) { @loss_count += 1 }

  // The two differ only if this tab has a win that the other didn't know of.
  if @book.entries.get(id) == saved { @unsaved.swap_remove(id) } else { @save(id) }
}

fn entry_in(text: Text?) -> Entry? { json.try_decode<Entry>(try text) }

// Returns false if the puzzle's saved board is no longer `seen`.
pub fn Archive.keep(edit self, id: PuzzleId, seen: Board, board: Board, is_solved: Bool) -> Bool {
  @read(id)
  if not @book.keep(id, seen, board, is_solved) { return false }
  @unsaved.add(id)
  true
}

pub fn Archive.write_unsaved(edit self) {
  @was_refused = false
  for id in @unsaved.keys() {
    @read(id)
    if @unsaved.has(id) { @save(id) }
  }
}

fn Archive.save(edit self, id: PuzzleId) {
  if @write(id) {
    @unsaved.swap_remove(id)
  } else {
    @unsaved.add(id)
    @was_refused = true
  }
}

fn Archive.write(edit self, id: PuzzleId) -> Bool {
  if @texts.get(id) is some(before) and json.try_decode<Entry>(before) is none {
    if not Storage.set(:unsent, "{id.key()}.unread", before) { return false }
  }

  text = @book.entries.get(id).map(entry => json.encode(entry))
  if not Storage.set(:unsent, id.key(), text) { return false }
  @note_stored(id, text)
  true
}

fn Archive.note_stored(edit self, id: PuzzleId, text: Text?) {
  if text is some(stored) { @texts[id] = stored } else { @texts.swap_remove(id) }
}
