// The player's work on every puzzle.
import json { Json }
import ./board { Board }
import ./grid { Diamond }
import ./ids { PuzzleId, last_number }
import ./masks { Mask }

const laid = 'o'
const marked = 'x'
const unused = '.'

// `pairings` has a letter for each of a mask's, so that thousands of entries fit in storage.
// `is_solved` is about the board as it stands, and `was_solved` stays true.
pub data Entry { pairings: Text, is_solved: Bool = false, was_solved: Bool = false }
pub Entry is Json { is_saved = true }

// `old_entries` is the work in an old save. It stands in for a puzzle that has no entry of its own.
pub data Book { entries: Map<PuzzleId, Entry> = Map(), old_entries: Map<PuzzleId, Entry> = Map() }

// Saves rely on this order.
fn pairings_of(board: Board) -> List<Diamond> {
  claim every diamond: Diamond { result.has(diamond) == board.fits(diamond) }

  upward = board.outline.keys().filter(triangle => triangle.pointing == :up)
  prove every diamond: Diamond { diamond.upward().diamonds().has(diamond) }
  prove every diamond: Diamond { not board.fits(diamond) or upward.has(diamond.upward()) }
  upward.flat_map(triangle => triangle.diamonds()).filter(diamond => board.fits(diamond))
}

pub fn Entry.new(board: Board, is_solved: Bool, was_solved: Bool) -> Entry {
  claim result.spells(board) and result.is_solved == is_solved and result.was_solved == was_solved
  claim result.has_work() == is_begun(board)

  var pairings = ""
  for diamond in pairings_of(board) { pairings.push(letter_for(diamond, board)) }

  prove every diamond in pairings_of(board) { pairings.has(letter_for(diamond, board)) }
  Entry { pairings, is_solved, was_solved }
}

pub spec fn Entry.spells(self, board: Board) -> Bool {
  @pairings.bytes == pairings_of(board).map(diamond => letter_for(diamond, board))
}

spec fn is_begun(board: Board) -> Bool {
  any diamond: Diamond { board.has(diamond) or board.marks.has(diamond) }
}

fn Entry.has_work(self) -> Bool { @pairings.has(laid) or @pairings.has(marked) }

fn letter_for(diamond: Diamond, board: Board) -> u8 {
  if board.has(diamond) { laid } else if board.marks.has(diamond) { marked } else { unused }
}

pub fn Entry.board(self, mask: Mask) -> Board {
  claim identical(result.outline, mask.blank_board().outline)

  // What was kept comes back, with every diamond and every pencil mark.
  claim every kept: Board {
    if identical(kept.outline, result.outline) and @spells(kept) { are_alike(result, kept) }
  }

  pairings = pairings_of(mask.blank_board())
  mask.board_with(diamonds: @those(pairings, laid), marks: @those(pairings, marked))
}

pub spec fn are_alike(first: Board, second: Board) -> Bool {
  every diamond: Diamond {
    first.has(diamond) == second.has(diamond)
      and first.marks.has(diamond) == second.marks.has(diamond)
  }
}

fn Entry.those(self, pairings: [Diamond], letter: u8) -> List<Diamond> {
  claim every diamond: Diamond {
    result.has(diamond) == any at in 0..pairings.size {
      pairings[at] == diamond and @pairings.bytes.get(at) == letter
    }
  }

  var found = List<Diamond>()
  for at, diamond in pairings {
    if @pairings.bytes.get(at) == letter { found.push(diamond) }
  }

  found
}

pub fn Book.entry(self, id: PuzzleId) -> Entry { @entries.get(id) else @old_or_blank(id) }

fn Book.old_or_blank(self, id: PuzzleId) -> Entry {
  @old_entries.get(id) else Entry { pairings: "" }
}

fn Book.ids(self) -> List<PuzzleId> {
  claim every id: PuzzleId { result.has(id) == (@entries.has(id) or @old_entries.has(id)) }

  @entries.keys() + @old_entries.keys().filter(id => not @entries.has(id))
}

pub fn Book.board(self, id: PuzzleId) -> Board { @entry(id).board(id.mask) }

pub fn Book.lists(self, id: PuzzleId) -> Bool {
  entry = @entry(id)
  entry.was_solved or entry.has_work()
}

// The puzzles that a mask's book lists.
pub fn Book.contents(self, mask: Mask) -> List<PuzzleId> {
  claim every id: PuzzleId { result.has(id) == (id.mask == mask and @lists(id)) }
  claim every at in 1..result.size { place_of(result[at - 1]) <= place_of(result[at]) }

  @ids().filter(id => id.mask == mask and @lists(id)).sorted_by(place_of)
}

fn place_of(id: PuzzleId) -> (Int, Int) { (Int(id.grade), id.number) }

pub fn Book.has_a_win(self, mask: Mask) -> Bool {
  claim result == any id: PuzzleId { id.mask == mask and @entry(id).was_solved }

  @ids().any(id => id.mask == mask and @entry(id).was_solved)
}

// The next puzzle in that grade that isn't listed, going round from the last number to 1.
pub fn Book.next_after(self, id: PuzzleId) -> PuzzleId {
  claim result.mask == id.mask and result.grade == id.grade and 1 <= result.number <= 999_999
  claim not @lists(result)
  claim every number in 1..=999_999 {
    if lies_between(id.number, number, result.number) { @lists(PuzzleId { ..id, number }) }
  }

  passed = id.number.clamp(0, last_number)
  for number in passed + 1..=last_number {
    if not @lists(PuzzleId { ..id, number }) { return PuzzleId { ..id, number } }
  }

  for number in 1..=passed {
    if not @lists(PuzzleId { ..id, number }) { return PuzzleId { ..id, number } }
  }

  panic("storage has no room for an entry for every number")
}

spec fn lies_between(from: Int, number: Int, to: Int) -> Bool {
  if from < to { from < number < to } else { from < number or number < to }
}

// `seen` is the board that the move was made on. Another tab may have replaced that since.
pub fn Book.keep(
  edit self,
  id: PuzzleId,
  seen: Board,
  board: Board,
  is_solved: Bool,
) -> ignorable Bool {
  // Work that the player hasn't seen is never written over, and nothing else is refused.
  claim result == ((old self).board(id) == seen)
  claim result or identical(self, old self)
  claim if result {
    @entry(id).spells(board) and @entry(id).is_solved == is_solved
  }

  // A puzzle is listed while it has a diamond or a pencil mark, and for good once it's solved.
  claim if result { @lists(id) == (@entry(id).was_solved or is_begun(board)) }
  claim @entry(id).was_solved == ((result and is_solved) or (old self).entry(id).was_solved)
  claim every other: PuzzleId { other == id or @entry(other) == (old self).entry(other) }

  if @board(id) != seen { return false }
  @entries[id] = Entry(board, is_solved, is_solved or @entry(id).was_solved)
  true
}

// Another tab has changed what's saved for a puzzle from `before` to `saved`. Returns true if that
// costs moves that this tab hadn't saved.
pub fn Book.take_up(edit self, id: PuzzleId, before: Entry?, saved: Entry?) -> Bool {
  spec mine = (old self).entry(id)
  spec theirs = saved else (old self).old_or_blank(id)
  spec base = before else (old self).old_or_blank(id)

  // The saved board stands, and so does a win in either tab.
  claim @entry(id) == Entry { ..theirs, was_solved: theirs.was_solved or mine.was_solved }
  claim every other: PuzzleId { other == id or @entry(other) == (old self).entry(other) }

  // A board goes untold exactly when it had been saved, or is still there.
  claim result != (mine.pairings == base.pairings or mine.pairings == @entry(id).pairings)

  held = @entry(id)
  if saved is some(entry) { @entries[id] = entry } else { @entries.swap_remove(id) }
  if held.was_solved and not @entry(id).was_solved {
    @entries[id] = Entry { ..@entry(id), was_solved: true }
  }

  was_saved = held.pairings == (before else @old_or_blank(id)).pairings
  not was_saved and held.pairings != @entry(id).pairings
}
