// Several tabs share one storage, which fills and empties, and each hears of the others at random.
import page { FakeStorage }
import random

const puzzles = [PuzzleId { mask: :pebble }, PuzzleId { mask: :pebble, number: 2 }]

fn new_tab() -> Archive { Archive(Map()) }

fn wins_in(tab: Archive) -> List<PuzzleId> { puzzles.filter(id => tab.book.entry(id).was_solved) }

// Every number gives a different board.
fn board_for(number: Int) -> Board {
  var board = puzzles[0].mask.blank_board()
  board.mark(board.open_diamonds()[number])
  board
}

test "no tab loses a win, or loses unsaved moves without counting that" (seed: u32)
    with Storage = FakeStorage() {
  var rng = random.new(seed), tabs = List.filled_by(3, _ => new_tab())
  var waiting = List.filled(3, Set<PuzzleId>()), won = Set<PuzzleId>()
  for number in 0..30 {
    Storage.is_full = rng.chance(0.5)
    (at, id, is_solved) = (rng.below(3), puzzles[rng.below(2)], rng.chance(0.1))
    edit tab = tabs[at]
    before = copy tab
    var boards = Map.of(puzzles, it => (it, before.book.board(it)))
    if rng.chance(0.3) {
      tab.read_all()
    } else if tab.keep(id, boards[id], board_for(number), is_solved) {
      boards[id] = board_for(number)
      waiting[at].add(id)
      if is_solved { won.add(id) }
      _ = tab.write_unsaved()
    }

    lost = waiting[at].filter(it => tab.book.board(it) != boards[it])
    expect tab.loss_count == before.loss_count + lost.size
    expect wins_in(before).all(it => wins_in(tab).has(it))
    stored = new_tab().book
    waiting[at] = waiting[at].filter(it => not lost.has(it) and stored.board(it) != boards[it])
  }

  Storage.is_full = false
  for edit tab in tabs { expect tab.write_unsaved() }

  expect Set.of(wins_in(new_tab())) == won
}
