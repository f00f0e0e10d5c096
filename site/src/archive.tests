// Several tabs share one storage, which fills and empties, and each hears of the others at random.
import page { FakeStorage }
import random

with Storage = FakeStorage()

const puzzles = [PuzzleId { mask: :pebble }, PuzzleId { mask: :pebble, number: 2 }]

fn new_tab() -> Archive { Archive(Map()) }

fn wins_in(tab: Archive) -> List<PuzzleId> { puzzles.filter(id => tab.book.entry(id).was_solved) }

// Every number gives a different board.
fn board_for(number: Int) -> Board {
  var board = puzzles[0].mask.blank_board()
  board.mark(board.open_diamonds()[number])
  board
}

test "no tab loses a win, or loses unsaved moves without counting that" (seed: u32) {
  var rng = random.new(seed), tabs = List.filled_by(3, _ => new_tab())
  var waiting = List.filled(3, Set<PuzzleId>()), won = Set<PuzzleId>()
  for number in 0..30 {
    Storage.is_full = rng.chance(0.5)
    (at, id, is_solved) = (rng.below(3), puzzles[rng.below(2)], rng.chance(0.1))
    edit tab = tabs[at]
    before = copy tab
    var boards = Map.of(puzzles, it => (it, before.book.board(it)))
    if rng.chance(0.3) {
      tab.read_all()
    } else if tab.keep(id, boards[id], board_for(number), is_solved) {
      boards[id] = board_for(number)
      waiting[at].add(id)
      if is_solved { won.add(id) }
      tab.save()
    }

    lost = waiting[at].filter(it => tab.book.board(it) != boards[it])
    expect tab.losses.size == before.losses.size + lost.size
    expect Set.of(tab.losses[before.losses.size..]) == lost
    expect wins_in(before).all(it => wins_in(tab).has(it))
    stored = new_tab().book
    waiting[at] = waiting[at].filter(it => not lost.has(it) and stored.board(it) != boards[it])
    is_a_win_waiting = wins_in(tab).any(it => not stored.entry(it).was_solved)
    expect tab.has_failed() or (waiting[at].is_empty() and not is_a_win_waiting)
  }

  Storage.is_full = false
  for edit tab in tabs { tab.save() }

  expect Set.of(wins_in(new_tab())) == won
}

test "a saved win is put back at once if another tab writes over it, or removes its entry" {
  id = puzzles[0]
  var tab = new_tab()
  expect tab.keep(id, tab.book.board(id), board_for(0), true)
  tab.save()
  theirs = each(some(Entry(board_for(1), false, false)), none)
  expect Storage.set(:unsent, id.key(), theirs.map(entry => json.encode(entry)))
  tab.read_all()
  expect wins_in(new_tab()) == [id] and tab.losses.is_empty() and not tab.has_failed()
  expect new_tab().book.board(id) == (theirs?.board(id.mask) else id.mask.blank_board())
}

test "opening the page writes nothing, even over an entry that has replaced an old win" {
  (id, text) = (puzzles[0], json.encode(Entry(board_for(1), false, false)))
  expect Storage.set(:unsent, id.key(), text)
  tab = Archive(Map.of_pairs([(id, Entry(board_for(0), true, true))]))
  expect Storage.get(:unsent, id.key()) == text and tab.losses.is_empty()
}
