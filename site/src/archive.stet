// Keeps the book in the browser. Each puzzle has a key of its own, since a browser has no lock, and
// two tabs that saved one text at the same moment would lose a move.
import json
import ./rules/board { Board }
import ./rules/book { Book, Entry }
import ./rules/ids { PuzzleId }

pub type Archive {
  pub readonly book: Book = Book {},
  // This is what was under each key when it was last read or written.
  texts: Map<PuzzleId, Text> = Map(),
  // These texts can't be read. Each is set aside before it's written over.
  pub readonly damaged: Set<PuzzleId> = Set(),
  // These entries are to be written at the next save.
  waiting: Set<PuzzleId> = Set(),
  // Storage is taken to be full from the time that it refuses a write until the next save.
  is_storage_full: Bool = false,
  // A puzzle is added here each time that another tab's save costs moves that were waiting.
  pub readonly losses: List<PuzzleId> = [],
}

pub fn Archive.new(take old_entries: Map<PuzzleId, Entry>) -> Archive {
  var archive = Archive {}
  archive.read_all()

  // This comes last, so that an entry doesn't take a win from the work that it has replaced.
  archive.set_old_entries(old_entries)
  archive
}

pub fn Archive.set_old_entries(edit self, take old_entries: Map<PuzzleId, Entry>) {
  @book.old_entries = old_entries
}

pub fn Archive.has_failed(self) -> Bool { @is_storage_full and not @waiting.is_empty() }

pub fn Archive.read_all(edit self) {
  stored = Storage.keys(:unsent).filter_map(key => PuzzleId.from_key(key))
  for id in Set.of(stored + @texts.keys()) { @read(id) }
}

// Takes up what another tab has saved. If that can't be read, this tab's entry stays as it is, and
// will take its place.
fn Archive.read(edit self, id: PuzzleId) {
  text = Storage.get(:unsent, id.key())
  if text == @texts.get(id) { return }
  (before, saved) = (entry_in(@texts.get(id)), entry_in(text))
  is_damaged = text is not none and saved is none
  @note_stored(id, text, is_damaged: is_damaged)
  if is_damaged {
    @waiting.add(id)
    return
  }

  if @book.take_up(id, before, saved) { @losses.push(id) }

  // The two differ only if this tab has a win that the other didn't know of.
  if @book.entries.get(id) == saved { @waiting.swap_remove(id) } else { @write_or_wait(id) }
}

fn entry_in(text: Text?) -> Entry? { json.try_decode<Entry>(try text) }

// Puts a move in the book, where it waits for the next save. Returns false if the puzzle's saved
// board is no longer `seen`.
pub fn Archive.keep(edit self, id: PuzzleId, seen: Board, board: Board, is_solved: Bool) -> Bool {
  @read(id)
  if not @book.keep(id, seen, board, is_solved) { return false }
  @waiting.add(id)
  true
}

// Writes all that's waiting, unless another tab has saved that puzzle meanwhile.
pub fn Archive.save(edit self) {
  @is_storage_full = false
  for id in @waiting.keys() {
    @read(id)
    if @waiting.has(id) { @write_or_wait(id) }
  }
}

fn Archive.write_or_wait(edit self, id: PuzzleId) {
  if @write(id) {
    @waiting.swap_remove(id)
  } else {
    @waiting.add(id)
    @is_storage_full = true
  }
}

fn Archive.write(edit self, id: PuzzleId) -> Bool {
  if @damaged.has(id) and not Storage.set(:unsent, "{id.key()}.unread", @texts[id]) { return false }
  text = @book.entries.get(id).map(entry => json.encode(entry))
  if not Storage.set(:unsent, id.key(), text) { return false }
  @note_stored(id, text)
  true
}

fn Archive.note_stored(edit self, id: PuzzleId, text: Text?, is_damaged: Bool = false) {
  if text is some(stored) { @texts[id] = stored } else { @texts.swap_remove(id) }
  if is_damaged { @damaged.add(id) } else { @damaged.swap_remove(id) }
}
