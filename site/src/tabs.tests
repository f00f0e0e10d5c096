// Several tabs share one storage, and one may miss what another saves.
import test_tabs { css, open_tab, role, wait }
import ./player { Player }
import ./rules/ids { PuzzleId }
import ./rules/masks { Mask }
import ./rules/puzzle { Puzzle }
import ./rules/samples { dark, light, middle, pebble_1 }

with test_tabs

const lost_moves = "Another tab changed a puzzle, so your unsaved moves on it were lost."

test "two tabs share one board, and neither can undo the other's work" {
  (first, second) = (Player(), Player())
  first.tap([light(3, 4)])
  second.tap([dark(4, 0)])
  wait(100ms)
  expect first.progress() == "2 of 25 diamonds" and first.tab.is_disabled("Undo")
  expect first.notices().is_empty() and second.notices().is_empty()
}

test "another tab's move costs unsaved moves but not their win, and the page says so" {
  set_time_limit(120s)
  (first, second) = (Player(), Player())
  first.tab.set_storage_full(true)
  first.tap(Puzzle(:pebble, 1).answer.diamonds())
  (chosen, shown) =
    each(("Pebble, solved", "Pebble no. 1 1 of 25 diamonds"), ("Cat", "Cat no. 1 0 of 49 diamonds"))
  first.tab.click(chosen)
  first.tab.set_storage_full(false)
  second.tap([light(3, 4)])
  wait(100ms)
  expect first.tab.texts(css(".puzzle-name")) == [shown] and first.tab.is_visible("Pebble, solved")
  if first.tab.is_visible("Try again") { first.tab.click("Try again") }
  expect first.notices() == [lost_moves] and second.notices().is_empty()
  first.tab.reload()
  for button in ["Pebble, solved", "Book"] { first.tab.click(button) }
  expect first.entries() == ["Classic no. 1 1 of 25 diamonds"]
  expect first.tab.is_visible(role(:img, "Won"))
}

test "lost moves are told of by one notice, which stays until it's dismissed" {
  set_time_limit(120s)
  player = Player()
  for (at, diamond) in [(0, dark(4, 0)), (1, middle(5, 5)), (2, light(2, 1))] {
    player.tab.set_storage_full(true)
    player.tap([light(3, 4)])
    player.tab.set_storage_full(false)
    player.miss_a_save(pebble_1, diamonds: [diamond])
    player.tab.click("Try again")
    wait(1m)
    expect player.notices() == [lost_moves] and player.progress() == "1 of 25 diamonds"
    if at == 1 {
      player.tab.click("Dismiss")
      expect player.notices().is_empty()
    }
  }
}

test "after a loss of unsaved moves, OK ends the notice, and the tabs share their work again" {
  set_time_limit(120s)
  (first, second) = (Player(), Player())
  first.tab.set_storage_full(true)
  first.tap([dark(4, 0), middle(5, 5)])
  first.tab.set_storage_full(false)
  second.tap([light(3, 4)])
  wait(100ms)
  expect first.progress() == "1 of 25 diamonds" and first.notices() == [lost_moves]
  first.tab.click("OK")
  expect first.notices().is_empty()
  first.tap([dark(4, 0)])
  wait(100ms)
  expect [first, second].all(player => player.progress() == "2 of 25 diamonds")
  expect first.notices().is_empty()
}

test "a tab that missed another's save shows it without a notice, and doesn't write over it" {
  player = Player()
  player.miss_a_save(pebble_1, diamonds: [dark(4, 0), middle(5, 5)])
  player.tap([light(3, 4)])
  expect player.progress() == "2 of 25 diamonds" and player.tab.is_disabled("Undo")
  expect player.notices().is_empty()
  player.tab.reload()
  expect player.title() == "Pebble no. 1" and player.progress() == "2 of 25 diamonds"
  expect not player.saved_board(pebble_1).has(light(3, 4))
}

test "a missed save of another puzzle doesn't cost a move on this one" {
  player = Player()
  player.miss_a_save(PuzzleId { mask: each(Mask.owl, Mask.pebble), number: 2 })
  player.tap([light(3, 4), dark(4, 0)])
  expect player.progress() == "2 of 25 diamonds"
}

test "whatever is done after a missed save, that save survives, and the page shows what's kept" {
  set_time_limit(120s)
  (buttons, outcome) = each(
    ("Undo", "Pebble no. 1 0 of 25 diamonds"),
    ("Redo", "Pebble no. 1 2 of 25 diamonds"),
    ("Clear,Clear the board", "Pebble no. 1 0 of 25 diamonds"),
    ("Hint,Do it", "Pebble no. 1 0 of 25 diamonds"),
    ("New puzzle for this mask", "Pebble no. 2 0 of 25 diamonds"),
    ("Cat,Pebble", "Pebble no. 1 1 of 25 diamonds"),
  )

  missed = PuzzleId { mask: each(Mask.pebble, Mask.owl) }
  player = Player()
  player.tap([light(3, 4), dark(4, 0)])
  player.tab.click("Undo")
  theirs = [light(2, 1), light(3, 1), light(4, 1)]
  player.miss_a_save(missed, diamonds: theirs)
  for button in buttons.split(',') { player.tab.click(button) }
  expect player.saved_board(missed) == missed.mask.board_with(diamonds: theirs)
  is_on_theirs = missed == pebble_1 and not buttons.starts_with("New puzzle")
  wanted = if is_on_theirs { "Pebble no. 1 3 of 25 diamonds" } else { outcome }
  expect player.tab.texts(css(".puzzle-name")) == [wanted]
  player.tab.reload()
  expect player.tab.texts(css(".puzzle-name")) == [wanted]
}

test "New puzzle and the shelf go by a save that the tab missed" {
  (buttons, wanted) = each(("New puzzle for this mask", 3), ("Cat,Pebble", 2), ("Pebble", 1))
  player = Player()
  player.miss_a_save(PuzzleId { ..pebble_1, number: 2 }, marks: [light(3, 4)])
  for button in buttons.split(',') { player.tab.click(button) }
  expect player.title() == "Pebble no. {wanted}"
}

fn owl_player(browser: Str) -> Player {
  tab = open_tab("/", browser: browser)
  tab.click("Owl")
  wait(100ms)
  Player { tab, mask: :owl }
}

// Hands one browser's storage to another, whose page isn't told.
fn pass_unheard(from: Player, to: Player) {
  for key in from.tab.stored_keys(:unsent) {
    to.tab.store(:unsent, key, from.tab.stored(:unsent, key), is_heard: false)
  }
}

test "two tabs play two puzzles of one mask by turns, whether or not they hear of each other" {
  set_time_limit(120s)
  are_heard = each(true, false)
  (first, second) = (owl_player("tab"), owl_player(if are_heard { "tab" } else { "deaf" }))
  second.look_up("Deep", "1")
  for diamond in [light(5, 7), middle(8, 7)] {
    for (mover, other) in [(first, second), (second, first)] {
      mover.tap([diamond])
      if not are_heard { pass_unheard(mover, other) }
    }
  }

  expect first.title() == "Owl no. 1" and second.title() == "Deep Owl no. 1"
  for player in [first, second] {
    expect player.progress() == "2 of 59 diamonds"
    player.tab.reload()
    player.tab.click("Book")
    expect player.entries() == ["Classic no. 1 2 of 59 diamonds", "Deep no. 1 2 of 59 diamonds"]
  }
}

// Each moves before the other's write has reached it, and then either one's writes land last.
test "two tabs that move at the same moment on two puzzles both keep their moves" {
  set_time_limit(120s)
  (first, second) = (owl_player("tab"), owl_player("other"))
  second.look_up("Deep", "1")
  for player in [first, second] { player.tap([light(5, 7)]) }
  (earlier, later) = each((first, second), (second, first))
  pass_unheard(later, earlier)
  earlier.tab.reload()
  earlier.tab.click("Book")
  expect earlier.entries() == ["Classic no. 1 1 of 59 diamonds", "Deep no. 1 1 of 59 diamonds"]
}
